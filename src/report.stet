// The panel leader's report, as text.
import unicode { Align }
import ./balance { Balance, Spread }
import ./design
import ./results { Rating }
import ./study { Study, Taster }

pub fn render(study: Study, names: [Text]) -> Text {
  require names.size == study.plan.products

  tasters = study.tasters.values()
  ratings = results.ratings(study)
  served = balance.tally(study.plan.products, ratings)
  by_order = List.filled_by(
    study.plan.order_count(),
    order => count_heads(tasters.filter(taster => taster.order == order)),
  )
  all = count_heads(tasters)

  var sections: List<Text> = [
    "Tasters: {all.completed} completed, {all.live} live, {all.abandoned} abandoned\n",
    "Scores from 1 to {study.plan.top_score}, in completed sessions\n"
      + means_table(ratings, names),
    "Orders\n" + orders_table(by_order, names),
    "Times served in each position\n" + positions_table(served, names),
    "Times served straight after each product\n" + predecessors_table(served, names),
    "Imbalance that remains\n" + imbalance_table(served),
    verdict(by_order),
  ]
  if all.live + all.abandoned > 0 { sections.push("Unfinished\n" + unfinished_table(tasters)) }
  sections.join("\n")
}

data Heads { completed: Size, live: Size, abandoned: Size }

fn count_heads(tasters: [Taster]) -> Heads {
  Heads {
    completed: tasters.count(taster => taster.state is :completed(_)),
    live: tasters.count(taster => taster.state is :live(_)),
    abandoned: tasters.count(taster => taster.state is :abandoned),
  }
}

// How many completed sessions each order is behind the most completed one.
fn shortfalls(by_order: [Heads]) -> List<Int> {
  completed = by_order.map(heads => heads.completed)
  most = completed.max() else panic("a design has orders")
  completed.map(count => most - count)
}

// Lines up a table whose rows have a label, and then numbers.
fn number_table(rows: [List<Text>]) -> Text {
  alignments =
    List.filled_by(rows[0].size, column => if column == 0 { Align.left } else { Align.right })
  unicode.format_table(rows, alignments)
}

fn means_table(ratings: [Rating], names: [Text]) -> Text {
  var rows: List<List<Text>> = [["Product", "Scores", "Mean"]]
  for product, name in names {
    var count = 0, total = 0.0
    for rating in ratings {
      if rating.product != product { continue }
      count += 1
      total += F64(rating.score)
    }

    rows.push([name, "{count}", if count == 0 { "-" } else { (total / F64(count)).to_fixed(2) }])
  }

  number_table(rows)
}

fn orders_table(by_order: [Heads], names: [Text]) -> Text {
  short = shortfalls(by_order)
  var rows: List<List<Text>> = [["Order", "Completed", "Live", "Abandoned", "Short", "Products"]]
  for order, heads in by_order {
    products = design.serving_order(names.size, order).map(product => names[product]).join(", ")
    rows.push([
      "{order + 1}",
      "{heads.completed}",
      "{heads.live}",
      "{heads.abandoned}",
      "{short[order]}",
      products,
    ])
  }

  unicode.format_table(rows, [:left, :right, :right, :right, :right])
}

fn positions_table(served: Balance, names: [Text]) -> Text {
  product_table(
    names,
    List.filled_by(names.size, at => "{at + 1}"),
    (product, at) => "{served.positions[product][at]}",
  )
}

fn predecessors_table(served: Balance, names: [Text]) -> Text {
  product_table(names, names.map(name => "after {name}"), (product, previous) => {
    if product == previous { "-" } else { "{served.predecessors[product][previous]}" }
  })
}

// A table with a row for each product.
fn product_table(names: [Text], headings: [Text], cell: fn(Int, Int) -> Text) -> Text {
  var rows: List<List<Text>> = [["Product"]]
  rows[0].extend(headings)
  for product, name in names {
    var row: List<Text> = [name]
    for column in 0..headings.size { row.push(cell(product, column)) }
    rows.push(row)
  }

  number_table(rows)
}

fn imbalance_table(served: Balance) -> Text {
  number_table([
    ["Table", "Fewest", "Most", "Gap"],
    spread_row("Positions", served.position_spread()),
    spread_row("Predecessors", served.predecessor_spread()),
  ])
}

fn spread_row(label: Str, spread: Spread) -> List<Text> {
  [label, "{spread.fewest}", "{spread.most}", "{spread.most - spread.fewest}"]
}

fn verdict(by_order: [Heads]) -> Text {
  if by_order.all(heads => heads.completed == 0) { return "Nobody has finished yet.\n" }
  needed = shortfalls(by_order).sum()
  if needed == 0 {
    return "Balanced: every order has been completed equally often.\n"
  }

  "Evening out the orders takes {needed.with_noun("more completed session", "more completed sessions")}.\n"
}

fn unfinished_table(tasters: [Taster]) -> Text {
  var rows: List<List<Text>> = [["Taster", "Order", "Session"]]
  for taster in tasters {
    state = match taster.state {
      :live(_) => "live"
      :abandoned => "abandoned"
      :completed(_) => continue
    }

    rows.push([taster.name, "{taster.order + 1}", state])
  }

  unicode.format_table(rows, [:left, :right])
}
