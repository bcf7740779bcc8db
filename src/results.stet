// The scores of the completed sessions. All that the leader is told about products comes from here.
import csv
import ./design { ProductCount }
import ./plan { Ballot, fits_ballot }
import ./study { Study, Taster }

// One scored sample. `previous` is the product that was tasted just before it.
pub data Rating {
  taster: Text,
  attempt: Size,
  order: Size,
  position: Size,
  code: Int,
  product: Int,
  previous: Int?,
  scores: List<Int>,  // one for each question
}

pub fn ratings(study: Study) -> List<Rating> {
  // Each rating is a sample's scores from a completed session, for the product that was in that
  // cup.
  claim every rating in result {
    any _, taster in study.tasters { is_rating_by(study, taster, rating) }
  }

  // Each completed session gives a full set.
  claim result.size == samples_in(study, study.tasters.values())

  // Each of their samples has a place of its own, so none is left out or given twice.
  claim lists_each_sample(study, study.tasters.values(), result)

  claim counts_sessions(study.plan.products, study.tasters.values(), result)

  // No question is left without a score, or has one that's off its scale.
  claim every rating in result {
    if study.plan.ballot is some(ballot) {
      fits_ballot(rating.scores, ballot)
    } else {
      rating.scores is [score] and 1 <= score <= study.plan.top_score
    }
  }

  tasters = study.tasters.values()
  var rated = List<Rating>()
  for at, taster in tasters {
    invariant counts_sessions(study.plan.products, tasters[..at], rated)

    rated.append(ratings_by(study, taster))
  }

  rated
}

// There's a rating with a product in a position, or after another product, for each completed
// session that was served it that way.
pub spec fn counts_sessions(products: ProductCount, tasters: [Taster], rated: [Rating]) -> Bool {
  every product in 0..products {
    every other in 0..products {
      rated.count(rating => rating.product == product and rating.position == other)
          == completed_with(tasters, order => design.serves(products, order, other, product))
        and rated.count(rating => rating.product == product and rating.previous == other)
          == completed_with(tasters, order => design.has_neighbors(products, order, other, product))
    }
  }
}

pub spec fn completed_with(tasters: [Taster], is_wanted: fn(Int) -> Bool) -> Int {
  tasters.count(taster => taster.state is :completed(_) and is_wanted(taster.order))
}

spec fn samples_in(study: Study, tasters: [Taster]) -> Int {
  tasters.sum(taster => if taster.state is :completed(_) { study.plan.products } else { 0 })
}

// A completed session's ratings come in the order of serving, after those of the tasters before it.
spec fn lists_each_sample(study: Study, tasters: [Taster], rated: [Rating]) -> Bool {
  every at, taster in tasters {
    every position in 0..study.plan.products {
      if taster.state is :completed(_) {
        rated.get(samples_in(study, tasters[..at]) + position) is some(rating)
          and rating.position == position
          and is_rating_by(study, taster, rating)
      }
    }
  }
}

spec fn is_rating_by(study: Study, taster: Taster, rating: Rating) -> Bool {
  at = rating.position
  questions = study.plan.question_count()
  taster.state is :completed(scores)
    and (at + 1) * questions <= scores.size
    and rating.scores == scores[at * questions..(at + 1) * questions]
    and rating.taster == taster.name
    and rating.attempt == taster.attempts
    and rating.order == taster.order
    and taster.order < study.plan.codes.size
    and at < study.plan.products
    and rating.code == study.plan.codes[taster.order][at]
    and rating.product == design.product_at(study.plan.products, taster.order, at)
    and if at == 0 {
      rating.previous is none
    } else {
      rating.previous == design.product_at(study.plan.products, taster.order, at - 1)
    }
}

fn ratings_by(study: Study, taster: Taster) -> List<Rating> {
  spec products = study.plan.products
  proved require taster.order < study.plan.codes.size
  proved require if taster.state is :completed(scores) {
    scores.size == products * study.plan.question_count()
  }

  claim counts_sessions(products, [taster], result)

  :completed(scores) = taster.state else return []
  served = design.serving_order(study.plan.products, taster.order)
  questions = study.plan.question_count()
  rated = List.filled_by(served.size, position => Rating {
    taster: taster.name,
    attempt: taster.attempts,
    order: taster.order,
    position,
    code: study.plan.codes[taster.order][position],
    product: served[position],
    previous: if position == 0 { none } else { served[position - 1] },
    scores: scores[position * questions..(position + 1) * questions],
  })

  prove every product in 0..products {
    every other in 0..products {
      rated.count(rating => rating.product == product and rating.position == other)
        == Int(design.serves(products, taster.order, other, product))
    }
  } by {
    count_of_unique(rated, rating => rating.product == product and rating.position == other)
  }

  prove every product in 0..products {
    every other in 0..products {
      rated.count(rating => rating.product == product and rating.previous == other)
        == Int(design.has_neighbors(products, taster.order, other, product))
    }
  } by {
    count_of_unique(rated, rating => rating.product == product and rating.previous == other)
  }

  rated
}

proof fn count_of_unique(rated: [Rating], holds: fn(Rating) -> Bool) {
  require every j in 0..rated.size {
    every i in 0..j { not (holds(rated[i]) and holds(rated[j])) }
  }

  claim rated.count(holds) == Int(any rating in rated { holds(rating) })
}

// Tasters type their own IDs, so this is written in a way that a spreadsheet won't run.
pub fn to_csv(rated: [Rating], names: [Text], ballot: Ballot?) -> Text {
  var writer = csv.Writer.for_people(',', line_ending: :lf)
  var header: List<Text> = ["taster", "attempt", "order", "position", "code", "product", "previous"]
  if ballot is not none { header.push("question") }
  header.push("score")
  writer.write_row(header)

  for rating in rated {
    previous = if rating.previous is some(product) { names[product] } else { "" }
    for at, score in rating.scores {
      var row: List<Text> = [
        rating.taster,
        "{rating.attempt}",
        "{rating.order + 1}",
        "{rating.position + 1}",
        "{rating.code}",
        names[rating.product],
        previous,
      ]
      if ballot is some(questions) { row.push(questions[at].name) }
      row.push("{score}")
      writer.write_row(row)
    }
  }

  writer.take_text()
}
