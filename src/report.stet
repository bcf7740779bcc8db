// The panel leader's report, as text.
import unicode { Align }
import ./balance { Balance, Spread }
import ./design
import ./plan { Plan, Question }
import ./results { Rating }
import ./standing { Standing, Verdict }
import ./study { Study, Taster }

pub fn render(study: Study, names: [Text]) -> Text {
  require names.size == study.plan.products

  tasters = study.tasters.values()
  ratings = results.ratings(study)
  progress = standing.assess(study)
  all = progress.all

  var sections: List<Text> = [
    "Tasters: {all.completed} completed, {all.live} live, {all.abandoned} abandoned\n",
    means_tables(study.plan, ratings, names),
    "Orders\n" + orders_table(progress, names),
    "Times served in each position\n" + positions_table(progress.served, names),
    "Times served straight after each product\n" + predecessors_table(progress.served, names),
    "Imbalance that remains\n" + imbalance_table(progress),
    verdict_line(progress.verdict),
  ]
  if all.live + all.abandoned > 0 { sections.push("Unfinished\n" + unfinished_table(tasters)) }
  sections.join("\n")
}

// Lines up a table whose rows have a label, and then numbers.
fn number_table(rows: [List<Text>]) -> Text {
  alignments =
    List.filled_by(rows[0].size, column => if column == 0 { Align.left } else { Align.right })
  unicode.format_table(rows, alignments)
}

fn means_tables(plan: Plan, ratings: [Rating], names: [Text]) -> Text {
  questions = plan.ballot else [Question { name: "Scores", top: plan.top_score }]
  var tables = List<Text>()
  for at, question in questions {
    title = "{question.name} from 1 to {question.top}, in completed sessions\n"
    tables.push(title + means_table(ratings, names, at))
  }

  tables.join("\n")
}

fn means_table(ratings: [Rating], names: [Text], question: Size) -> Text {
  var rows: List<List<Text>> = [["Product", "Scores", "Mean"]]
  for product, name in names {
    scores = ratings.filter_map(rating => if rating.product == product {
      rating.scores[question]
    } else {
      none
    })

    rows.push([name, "{scores.size}", mean_text(scores)])
  }

  number_table(rows)
}

// This uses whole numbers, since a float holds a mean such as 1.075 as a little less.
fn mean_text(scores: [Int]) -> Text {
  var total: i128 = 0
  for score in scores { total += score }
  hundredths = (100 * total).div_round(scores.size, :half_up) else return "-"
  "{hundredths / 100}.{Int(hundredths % 100).zero_pad(2)}"
}

fn orders_table(progress: Standing, names: [Text]) -> Text {
  var rows: List<List<Text>> = [["Order", "Completed", "Live", "Abandoned", "Short", "Products"]]
  for order, heads in progress.by_order {
    products = design.serving_order(names.size, order).map(product => names[product]).join(", ")
    rows.push([
      "{order + 1}",
      "{heads.completed}",
      "{heads.live}",
      "{heads.abandoned}",
      "{progress.shortfalls[order]}",
      products,
    ])
  }

  unicode.format_table(rows, [:left, :right, :right, :right, :right])
}

fn positions_table(served: Balance, names: [Text]) -> Text {
  product_table(
    names,
    List.filled_by(names.size, at => "{at + 1}"),
    (product, at) => "{served.positions[product][at]}",
  )
}

fn predecessors_table(served: Balance, names: [Text]) -> Text {
  product_table(names, names.map(name => "after {name}"), (product, previous) => {
    if product == previous { "-" } else { "{served.predecessors[product][previous]}" }
  })
}

// A table with a row for each product.
fn product_table(names: [Text], headings: [Text], cell: fn(Int, Int) -> Text) -> Text {
  var rows: List<List<Text>> = [["Product"]]
  rows[0].extend(headings)
  for product, name in names {
    var row: List<Text> = [name]
    for column in 0..headings.size { row.push(cell(product, column)) }
    rows.push(row)
  }

  number_table(rows)
}

fn imbalance_table(progress: Standing) -> Text {
  number_table([
    ["Table", "Fewest", "Most", "Gap"],
    spread_row("Positions", progress.position_spread),
    spread_row("Predecessors", progress.predecessor_spread),
  ])
}

fn spread_row(label: Str, spread: Spread) -> List<Text> {
  [label, "{spread.fewest}", "{spread.most}", "{spread.most - spread.fewest}"]
}

fn verdict_line(verdict: Verdict) -> Text {
  match verdict {
    :nobody_finished => "Nobody has finished yet.\n"
    :balanced => "Balanced: every order has been completed equally often.\n"
    :needs(sessions) => "Evening out the orders takes {sessions.with_noun("more completed session", "more completed sessions")}.\n"
  }
}

fn unfinished_table(tasters: [Taster]) -> Text {
  var rows: List<List<Text>> = [["Taster", "Order", "Session"]]
  for taster in tasters {
    state = match taster.state {
      :live(_) => "live"
      :abandoned => "abandoned"
      :completed(_) => continue
    }

    rows.push([taster.name, "{taster.order + 1}", state])
  }

  unicode.format_table(rows, [:left, :right])
}
