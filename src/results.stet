// The scores of the completed sessions. All that the leader is told about products comes from here.
import csv
import ./design
import ./study { Study, Taster }

// One scored sample. `previous` is the product that was tasted just before it.
pub data Rating {
  taster: Text,
  attempt: Size,
  order: Size,
  position: Size,
  code: Int,
  product: Int,
  previous: Int?,
  score: Int,
}

pub fn ratings(study: Study) -> List<Rating> {
  // Each rating is a score from a completed session, for the product that was in that cup.
  claim every rating in result {
    any _, taster in study.tasters { is_rating_by(study, taster, rating) }
  }

  // Each completed session gives a full set.
  claim result.size == scores_in(study, study.tasters.values())

  // Each of their scores has a place of its own, so none is left out or given twice.
  claim lists_each_score(study, study.tasters.values(), result)

  study.tasters.values().flat_map(taster => ratings_by(study, taster))
}

spec fn scores_in(study: Study, tasters: [Taster]) -> Int {
  tasters.sum(taster => if taster.state is :completed(_) { study.plan.products } else { 0 })
}

// A completed session's ratings come in the order of serving, after those of the tasters before it.
spec fn lists_each_score(study: Study, tasters: [Taster], rated: [Rating]) -> Bool {
  every at, taster in tasters {
    every position in 0..study.plan.products {
      if taster.state is :completed(_) {
        rated.get(scores_in(study, tasters[..at]) + position) is some(rating)
          and rating.position == position
          and is_rating_by(study, taster, rating)
      }
    }
  }
}

spec fn is_rating_by(study: Study, taster: Taster, rating: Rating) -> Bool {
  at = rating.position
  taster.state is :completed(scores)
    and scores.get(at) == rating.score
    and rating.taster == taster.name
    and rating.attempt == taster.attempts
    and rating.order == taster.order
    and taster.order < study.plan.codes.size
    and at < study.plan.products
    and rating.code == study.plan.codes[taster.order][at]
    and rating.product == design.product_at(study.plan.products, taster.order, at)
    and if at == 0 {
      rating.previous is none
    } else {
      rating.previous == design.product_at(study.plan.products, taster.order, at - 1)
    }
}

fn ratings_by(study: Study, taster: Taster) -> List<Rating> {
  :completed(scores) = taster.state else return []
  served = design.serving_order(study.plan.products, taster.order)
  List.filled_by(scores.size, position => Rating {
    taster: taster.name,
    attempt: taster.attempts,
    order: taster.order,
    position,
    code: study.plan.codes[taster.order][position],
    product: served[position],
    previous: if position == 0 { none } else { served[position - 1] },
    score: scores[position],
  })
}

// Tasters type their own IDs, so this is written in a way that a spreadsheet won't run.
pub fn to_csv(rated: [Rating], names: [Text]) -> Text {
  var writer = csv.Writer.for_people(',', line_ending: :lf)
  writer.write_row([
    "taster", "attempt", "order", "position", "code", "product", "previous", "score",
  ])
  for rating in rated {
    previous = if rating.previous is some(product) { names[product] } else { "" }
    writer.write_row([
      rating.taster,
      "{rating.attempt}",
      "{rating.order + 1}",
      "{rating.position + 1}",
      "{rating.code}",
      names[rating.product],
      previous,
      "{rating.score}",
    ])
  }

  writer.take_text()
}
