// Compares days at the booths with a model of the spec, which knows only what the booths and the
// kitchen's sheet show.
import server/scenarios { HostProcess, run_command }
import ./helpers/booths { Leaving, Mark, codes_shown, leave, sit_down, spaced, wait_for_sample }
import ./helpers/commands { codes_of, products_of, scores_header }
import ./helpers/machine { with_study }

type Person = Int where 0 <= it < 5

type Event =
  | arrives(Person)
  | scores(Person, Mark)
  | finishes(Person, Mark)
  | is_killed(Person)
  | all_wander_off

type Day = List<Event> where it.size <= 30

// `scores` is empty for someone who has walked away, and `booth` is none unless they're tasting.
data Panelist { order: Int, attempt: Int, scores: List<Int>, booth: HostProcess? }
data Model { products: Int, orders: List<List<Text>>, panel: Map<Int, Panelist> = Map() }

fn Model.covering(self, order: Int) -> Int {
  @panel.count((_, one) => one.order == order and (one.booth is not none or one.scores.size > 0))
}

fn Model.arrive(edit self, person: Int) {
  known = copy @panel.get(person)
  if known is some(one) and (one.booth is not none or one.scores.size > 0) {
    expect run_command("booth s T{person}", input: "1\n1\n1\n").exit_code == 1
    return
  }

  booth = sit_down("T{person}")
  order = @orders.find(codes_shown(booth.stdout())) else panic("those codes aren't on the sheet")
  if known is some(one) {
    expect order == one.order
  } else {
    for other in 0..@orders.size { expect @covering(order) <= @covering(other) }
  }

  @panel[person] = Panelist { order, attempt: (known?.attempt else 0) + 1, scores: [], booth }
}

fn Model.score(edit self, person: Int, mark: Mark) {
  edit one = @panel.get(person) else return
  booth = one.booth else return
  booth.type_text("{mark}\n")
  one.scores.push(mark)
  if one.scores.size < @products { return wait_for_sample(booth, one.scores.size + 1) }

  expect booth.wait_for_exit(5s) == 0
  expect not ["Oat", "Soy", "Rice"].any(name => (booth.stdout() + booth.stderr()).contains(name))
  one.booth = none
}

fn Panelist.walk_away(edit self, way: Leaving) {
  leave(@booth else return, way)
  (@booth, @scores) = (none, [])
}

fn Model.expected_scores(self) -> Text {
  var rows = copy scores_header
  for person, one in @panel {
    if one.scores.size < @products { continue }
    served = products_of(one.order + 1)
    for at, score in one.scores {
      previous = if at == 0 { "" } else { served[at - 1] }
      rows.add("T{person},{one.attempt},{one.order + 1},{at + 1},{@orders[one.order][at]},")
      rows.add("{served[at]},{previous},{score}\n")
    }
  }

  rows
}

fn place_of(name: Text, tray: [Text]) -> Int { tray.find(name) else panic("a tray has them all") }

fn mean_text(total: Int, count: Int) -> Text {
  if count == 0 { return "-" }
  hundredths = (200 * total + count) / (2 * count)
  "{hundredths / 100}.{(hundredths % 100).zero_pad(2)}"
}

// Each tray has the products of one completed session, in the order of serving.
fn expected_tables(names: [Text], trays: [List<Text>]) -> List<Text> {
  var positions = List<Int>(), neighbors = List<Int>()
  var lines: List<Text> = [
    "Times served in each position",
    "Product {spaced(List.filled_by(names.size, at => at + 1))}",
  ]
  for name in names {
    row = List.filled_by(names.size, at => trays.count(tray => tray[at] == name))
    lines.push("{name} {spaced(row)}")
    positions.extend(row)
  }

  lines.push("Times served straight after each product")
  lines.push("Product after {names.join(" after ")}")
  for name in names {
    var row = copy name
    for earlier in names {
      count = trays.count(tray => place_of(name, tray) == place_of(earlier, tray) + 1)
      row.add(if earlier == name { " -" } else { " {count}" })
      if earlier != name { neighbors.push(count) }
    }

    lines.push(row)
  }

  lines.extend(["Imbalance that remains", "Table Fewest Most Gap"])
  for (label, cells) in [("Positions", positions.sorted()), ("Predecessors", neighbors.sorted())] {
    (fewest, most) = (cells[0], cells[cells.size - 1])
    lines.push("{label} {fewest} {most} {most - fewest}")
  }

  lines
}

// The lines of the report, with single spaces. It's worked out from the kitchen's sheet.
fn Model.expected_report(self, names: [Text]) -> List<Text> {
  served = List.filled_by(@orders.size, order => products_of(order + 1))
  panel = @panel.values()
  done = panel.filter(one => one.scores.size == @products)
  live = panel.filter(one => one.booth is not none)
  gone = panel.filter(one => one.booth is none and one.scores.is_empty())
  var lines: List<Text> = [
    "Tasters: {done.size} completed, {live.size} live, {gone.size} abandoned",
    "Scores from 1 to 9, in completed sessions",
    "Product Scores Mean",
  ]
  for name in names {
    total = done.sum(one => one.scores[place_of(name, served[one.order])])
    lines.push("{name} {done.size} {mean_text(total, done.size)}")
  }

  lines.extend(["Orders", "Order Completed Live Abandoned Short Products"])
  counts = List.filled_by(served.size, order => done.count(one => one.order == order))
  most = counts.sorted()[counts.size - 1]
  for order, count in counts {
    others = [live, gone].map(group => group.count(one => one.order == order))
    lines.push("{order + 1} {count} {spaced(others)} {most - count} {served[order].join(", ")}")
  }

  lines.extend(expected_tables(names, done.map(one => copy served[one.order])))
  needed = most * counts.size - done.size
  lines.push(match needed {
    0 if done.is_empty() => "Nobody has finished yet."
    0 => "Balanced: every order has been completed equally often."
    1 => "Evening out the orders takes 1 more completed session."
    else => "Evening out the orders takes {needed} more completed sessions."
  })

  if done.size < panel.size { lines.extend(["Unfinished", "Taster Order Session"]) }
  for person, one in @panel {
    state = if one.booth is none { "abandoned" } else { "live" }
    if one.scores.size < @products { lines.push("T{person} {one.order + 1} {state}") }
  }

  lines
}

fn Model.check_results(self, names: Str) {
  expect run_command("scores s").stdout == @expected_scores()

  report = run_command("report s").stdout
  lines = report.lines().map(line => line.words().list().join(" "))
  expect lines.filter(line => not line.is_empty())
    == @expected_report(names.words().map(name => copy name))
}

test "the results match the model after each taster of two full rounds" with scenarios {
  (names, products, orders) = each(("Oat Soy Rice", 3, 6), ("Oat Soy Rice Pea", 4, 4))
  with_study(names, () => {
    var model = Model { products, orders: List.filled_by(orders, order => codes_of(order + 1)) }
    for person in 0..2 * orders {
      model.arrive(person)
      for at in 0..products { model.score(person, 1 + (person * person + at) % 9) }
      model.check_results(names)
    }
  })
}

test "any day at the booths matches a model of the spec" (day: Day, has_three: Bool)
    with scenarios {
  (names, products, orders) = if has_three { ("Oat Soy Rice", 3, 6) } else { ("Oat Soy", 2, 2) }
  with_study(names, () => {
    var model = Model { products, orders: List.filled_by(orders, order => codes_of(order + 1)) }
    for event in day {
      match event {
        :arrives(person) => model.arrive(person)
        :scores(person, mark) => model.score(person, mark)
        :finishes(person, mark) => {
          model.arrive(person)
          for _ in 0..products { model.score(person, mark) }
        }
        :is_killed(person) => if edit model.panel.get(person) is some(one) {
          one.walk_away(:is_killed)
        }
        :all_wander_off => for _, edit one in model.panel { one.walk_away(:goes_idle) }
      }
    }

    model.check_results(names)
  })
}
