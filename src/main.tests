// These tests run the real main on a simulated machine.
import server/scenarios { CommandResult, HostProcess, run_command }
import ./scenes/helpers/booths {
  Leaving, Mark, codes_shown, id_prompt, id_query, keep_prompt, leave, samples_screen, sit_down,
  spaced, thanks, wait_for_sample, welcome, welcome_back,
}
import ./scenes/helpers/commands {
  bad_name, codes_of, failure, products_of, renamed, scores_header, taken_name, unknown_name,
}
import ./scenes/helpers/machine { contents_of, with_files, with_study }
import ./scenes/helpers/saved_files { key_file, study_file }

pub fn with_machine(scene: fn()) { scenarios.run(main, autostart: false, scene) }

test "a study from before there were ballots takes one, and runs to its results" with scenarios {
  (aroma, coating) = ("Aroma, from 1 to 9: ", "Mouth coating, from 1 to 5: ")
  both = aroma + coating
  with_files(study_file(products: 3), key_file(["Oat", "Soy", "Rice"]), () => {
    refused = run_command("ballot s Aroma 'Coating, OAT-like:5'")
    expect refused.exit_code == 2 and refused.stdout == "" and refused.stderr.contains("OAT-like")
    expect run_command("ballot s Aroma 'Mouth coating:5'")
      == CommandResult { stdout: "Aroma: 1 to 9\nMouth coating: 1 to 5\n" }

    ann = samples_screen(
      [551, 345, 917],
      [
        both + keep_prompt("7, 3"),
        "{both}Please type a whole number from 1 to 5.\n{coating}{keep_prompt("4, 5")}",
        "{both}{keep_prompt("8, 1")}Please type y or b.\n{keep_prompt("8, 1")}",
      ],
    )
    expect run_command("booth s Ann", input: "7\n3\ny\n4\n6\n5\ny\n8\n1\n8\nY\n")
      == CommandResult { stdout: welcome + ann + thanks }

    bob = run_command("booth s Bob", input: "1\n1\ny\n1\n1\ny\n1\n1\nq\n")
    expect bob.exit_code == 1 and bob.stderr.contains("left")
    expect bob.stdout
      == welcome + samples_screen([415, 600, 576], List.filled(3, both + keep_prompt("1, 1")))

    cy = samples_screen(
      [415, 600, 576],
      [
        "{both}{keep_prompt("2, 2")}{coating}{both}{keep_prompt("5, 1")}",
        "{aroma}Please type a whole number from 1 to 9.\n{both}{keep_prompt("9, 2")}",
        "{both}{keep_prompt("6, 3")}{coating}{keep_prompt("6, 4")}",
      ],
    )
    expect run_command("booth s Cy", input: "2\n2\nb\nB\n5\n1\ny\nb\n9\n2\ny\n6\n3\nb\n4\ny\n")
      == CommandResult { stdout: welcome + cy + thanks }

    expect run_command("ballot s 'Mouth coating:5' Aroma") == failure("the tasting has begun")
    report = """
      Tasters: 2 completed, 0 live, 1 abandoned

      Aroma from 1 to 9, in completed sessions
      Product  Scores  Mean
      Oat           2  6.50
      Soy           2  4.50
      Rice          2  8.50

      Mouth coating from 1 to 5, in completed sessions
      Product  Scores  Mean
      Oat           2  3.50
      Soy           2  3.00
      Rice          2  1.50

      Orders
      Order  Completed  Live  Abandoned  Short  Products
      1              1     0          0      0  Oat, Soy, Rice
      2              1     0          1      0  Soy, Rice, Oat
      3              0     0          0      1  Rice, Oat, Soy
      4              0     0          0      1  Rice, Soy, Oat
      5              0     0          0      1  Oat, Rice, Soy
      6              0     0          0      1  Soy, Oat, Rice

      Times served in each position
      Product  1  2  3
      Oat      1  0  1
      Soy      1  1  0
      Rice     0  1  1

      Times served straight after each product
      Product  after Oat  after Soy  after Rice
      Oat              -          0           1
      Soy              1          -           0
      Rice             0          2           -

      Imbalance that remains
      Table         Fewest  Most  Gap
      Positions          0     1    1
      Predecessors       0     2    2

      Evening out the orders takes 4 more completed sessions.

      Unfinished
      Taster  Order  Session
      Bob         2  abandoned

      """
    expect run_command("report s") == CommandResult { stdout: report }

    scores = """
      taster,attempt,order,position,code,product,previous,question,score
      Ann,1,1,1,551,Oat,,Aroma,7
      Ann,1,1,1,551,Oat,,Mouth coating,3
      Ann,1,1,2,345,Soy,Oat,Aroma,4
      Ann,1,1,2,345,Soy,Oat,Mouth coating,5
      Ann,1,1,3,917,Rice,Soy,Aroma,8
      Ann,1,1,3,917,Rice,Soy,Mouth coating,1
      Cy,1,2,1,415,Soy,,Aroma,5
      Cy,1,2,1,415,Soy,,Mouth coating,1
      Cy,1,2,2,600,Rice,Soy,Aroma,9
      Cy,1,2,2,600,Rice,Soy,Mouth coating,2
      Cy,1,2,3,576,Oat,Rice,Aroma,6
      Cy,1,2,3,576,Oat,Rice,Mouth coating,4

      """
    expect run_command("scores s") == CommandResult { stdout: scores }
  })
}

test "products are renamed in the middle of a tasting, for earlier sessions too" with scenarios {
  saved = study_file(products: 3, tasters: [
    `"ann":{"name":"Ann","order":0,"attempts":1,"session":0,"state":{"completed":[7,4,8]}}`,
    `"bob":{"name":"Bob","order":1,"attempts":1,"session":1,"state":"abandoned"}`,
  ])
  with_files(saved, key_file(["Oatt", "Soy", "Rice"]), () => {
    expect run_command("rename s Oatt Oat") == renamed("Oatt", "Oat")
    expect run_command("rename s ' SOY ' 'Soy, unsweetened'") == renamed("Soy", "Soy, unsweetened")
    expect run_command("rename s Rice oAT") == bad_name("oAT", taken_name)
    expect run_command("rename s Oatt Barley") == bad_name("Oatt", unknown_name)
    expect run_command("rename s rice RICE") == renamed("Rice", "RICE")
    expect contents_of("s/study.json") == saved

    expect run_command("booth s Bob", input: "5\n9\n6\n")
      == CommandResult { stdout: welcome_back + samples_screen([415, 600, 576]) + thanks }

    scores = """
      taster,attempt,order,position,code,product,previous,score
      Ann,1,1,1,551,Oat,,7
      Ann,1,1,2,345,"Soy, unsweetened",Oat,4
      Ann,1,1,3,917,RICE,"Soy, unsweetened",8
      Bob,2,2,1,415,"Soy, unsweetened",,5
      Bob,2,2,2,600,RICE,"Soy, unsweetened",9
      Bob,2,2,3,576,Oat,RICE,6

      """
    expect run_command("scores s") == CommandResult { stdout: scores }

    sheet = """
      Order  Position  Code  Product
      1      1         551   Oat
      1      2         345   Soy, unsweetened
      1      3         917   RICE
      2      1         415   Soy, unsweetened
      2      2         600   RICE
      2      3         576   Oat
      3      1         895   RICE
      3      2         110   Oat
      3      3         704   Soy, unsweetened
      4      1         442   RICE
      4      2         493   Soy, unsweetened
      4      3         928   Oat
      5      1         495   Oat
      5      2         416   RICE
      5      3         307   Soy, unsweetened
      6      1         172   Soy, unsweetened
      6      2         595   Oat
      6      3         215   RICE

      """
    expect run_command("sheet s") == CommandResult { stdout: sheet }
  })
}

test "a tasting with stray answers, a number for an ID and Turkish names runs to its results"
    with scenarios {
  with_files(study_file(products: 2), key_file(["İncir", "Soy"]), () => {
    expect run_command("ballot s Aroma 'incir tadı'").exit_code == 2
    expect run_command("booth s", input: "7\n4\n5\n").exit_code == 1
    expect run_command("booth s", input: "q\nno\n3\nY\nİpek\n5\n6\n") == CommandResult {
      stdout: "{id_prompt}{id_query("q")}{id_prompt}{id_query("3")}{id_query("Y")}"
        + "{welcome}{samples_screen([551, 345])}{thanks}",
    }

    expect run_command("booth s", input: "12\n\n 7 \nYES\n8\n2\n") == CommandResult {
      stdout: "{id_prompt}{id_query("12")}{id_prompt}{id_query("7")}"
        + "{welcome}{samples_screen([415, 600])}{thanks}",
    }

    expect run_command("booth s ipek", input: "1\n2\n") == CommandResult {
      exit_code: 1,
      stderr: "You've already finished this tasting. Thank you.\n",
    }

    expect run_command("rename s incir Fig") == renamed("İncir", "Fig")
    expect run_command("scores s").stdout
      == scores_header
        + "İpek,1,1,1,551,Fig,,5\nİpek,1,1,2,345,Soy,Fig,6\n"
        + "7,1,2,1,415,Soy,,8\n7,1,2,2,600,Fig,Soy,2\n"
  })
}

test "the help lists rename" with scenarios {
  with_machine(() => {
    expect run_command("--help").stdout.contains("rename FOLDER OLD NEW")
  })
}

type Person = Int where 0 <= it < 5

type Event =
  | arrives(Person)
  | scores(Person, Mark)
  | finishes(Person, Mark)
  | is_killed(Person)
  | all_wander_off

type Day = List<Event> where it.size <= 30

// `scores` is empty for someone who has walked away, and `booth` is none unless they're tasting.
data Panelist { order: Int, attempt: Int, scores: List<Int>, booth: HostProcess? }
data Model { products: Int, orders: List<List<Text>>, panel: Map<Int, Panelist> = Map() }

fn Model.covering(self, order: Int) -> Int {
  @panel.count((_, one) => one.order == order and (one.booth is not none or one.scores.size > 0))
}

fn Model.arrive(edit self, person: Int) {
  known = copy @panel.get(person)
  if known is some(one) and (one.booth is not none or one.scores.size > 0) {
    expect run_command("booth s T{person}", input: "1\n1\n1\n").exit_code == 1
    return
  }

  booth = sit_down("T{person}")
  order = @orders.find(codes_shown(booth.stdout())) else panic("those codes aren't on the sheet")
  if known is some(one) {
    expect order == one.order
  } else {
    for other in 0..@orders.size { expect @covering(order) <= @covering(other) }
  }

  @panel[person] = Panelist { order, attempt: (known?.attempt else 0) + 1, scores: [], booth }
}

fn Model.score(edit self, person: Int, mark: Mark) {
  edit one = @panel.get(person) else return
  booth = one.booth else return
  booth.type_text("{mark}\n")
  one.scores.push(mark)
  if one.scores.size < @products { return wait_for_sample(booth, one.scores.size + 1) }

  expect booth.wait_for_exit(5s) == 0
  expect not ["Oat", "Soy", "Rice"].any(name => (booth.stdout() + booth.stderr()).contains(name))
  one.booth = none
}

fn Panelist.walk_away(edit self, way: Leaving) {
  leave(@booth else return, way)
  (@booth, @scores) = (none, [])
}

fn Model.expected_scores(self) -> Text {
  var rows = copy scores_header
  for person, one in @panel {
    if one.scores.size < @products { continue }
    served = products_of(one.order + 1)
    for at, score in one.scores {
      previous = if at == 0 { "" } else { served[at - 1] }
      rows.add("T{person},{one.attempt},{one.order + 1},{at + 1},{@orders[one.order][at]},")
      rows.add("{served[at]},{previous},{score}\n")
    }
  }

  rows
}

// The lines of the report, with single spaces. It's worked out from the kitchen's sheet.
fn Model.expected_report(self, names: [Text]) -> List<Text> {
  served = List.filled_by(@orders.size, order => products_of(order + 1))
  panel = @panel.values()
  done = panel.filter(one => one.scores.size == @products)
  live = panel.filter(one => one.booth is not none)
  gone = panel.filter(one => one.booth is none and one.scores.is_empty())
  var lines: List<Text> = [
    "Tasters: {done.size} completed, {live.size} live, {gone.size} abandoned",
    "Scores from 1 to 9, in completed sessions",
    "Product Scores Mean",
  ]
  for name in names {
    total = done.sum(one => one.scores[place_of(name, served[one.order])])
    lines.push("{name} {done.size} {mean_text(total, done.size)}")
  }

  lines.extend(["Orders", "Order Completed Live Abandoned Short Products"])
  counts = List.filled_by(served.size, order => done.count(one => one.order == order))
  most = counts.sorted()[counts.size - 1]
  for order, count in counts {
    others = [live, gone].map(group => group.count(one => one.order == order))
    lines.push("{order + 1} {count} {spaced(others)} {most - count} {served[order].join(", ")}")
  }

  lines.extend(expected_tables(names, done.map(one => copy served[one.order])))
  needed = most * counts.size - done.size
  lines.push(match needed {
    0 if done.is_empty() => "Nobody has finished yet."
    0 => "Balanced: every order has been completed equally often."
    1 => "Evening out the orders takes 1 more completed session."
    else => "Evening out the orders takes {needed} more completed sessions."
  })

  if done.size < panel.size { lines.extend(["Unfinished", "Taster Order Session"]) }
  for person, one in @panel {
    state = if one.booth is none { "abandoned" } else { "live" }
    if one.scores.size < @products { lines.push("T{person} {one.order + 1} {state}") }
  }

  lines
}

// Each tray has the products of one completed session, in the order of serving.
fn expected_tables(names: [Text], trays: [List<Text>]) -> List<Text> {
  var positions = List<Int>(), neighbors = List<Int>()
  var lines: List<Text> = [
    "Times served in each position",
    "Product {spaced(List.filled_by(names.size, at => at + 1))}",
  ]
  for name in names {
    row = List.filled_by(names.size, at => trays.count(tray => tray[at] == name))
    lines.push("{name} {spaced(row)}")
    positions.extend(row)
  }

  lines.push("Times served straight after each product")
  lines.push("Product after {names.join(" after ")}")
  for name in names {
    var row = copy name
    for earlier in names {
      count = trays.count(tray => place_of(name, tray) == place_of(earlier, tray) + 1)
      row.add(if earlier == name { " -" } else { " {count}" })
      if earlier != name { neighbors.push(count) }
    }

    lines.push(row)
  }

  lines.extend(["Imbalance that remains", "Table Fewest Most Gap"])
  for (label, cells) in [("Positions", positions.sorted()), ("Predecessors", neighbors.sorted())] {
    (fewest, most) = (cells[0], cells[cells.size - 1])
    lines.push("{label} {fewest} {most} {most - fewest}")
  }

  lines
}

fn place_of(name: Text, tray: [Text]) -> Int { tray.find(name) else panic("a tray has them all") }

fn mean_text(total: Int, count: Int) -> Text {
  if count == 0 { return "-" }
  hundredths = (200 * total + count) / (2 * count)
  "{hundredths / 100}.{(hundredths % 100).zero_pad(2)}"
}

fn Model.check_results(self, names: Str) {
  expect run_command("scores s").stdout == @expected_scores()

  report = run_command("report s").stdout
  lines = report.lines().map(line => line.words().list().join(" "))
  expect lines.filter(line => not line.is_empty())
    == @expected_report(names.words().map(name => copy name))
}

test "the results match the model after each taster of two full rounds" with scenarios {
  (names, products, orders) = each(("Oat Soy Rice", 3, 6), ("Oat Soy Rice Pea", 4, 4))
  with_study(names, () => {
    var model = Model { products, orders: List.filled_by(orders, order => codes_of(order + 1)) }
    for person in 0..2 * orders {
      model.arrive(person)
      for at in 0..products { model.score(person, 1 + (person * person + at) % 9) }
      model.check_results(names)
    }
  })
}

test "any day at the booths matches a model of the spec" (day: Day, has_three: Bool)
    with scenarios {
  (names, products, orders) = if has_three { ("Oat Soy Rice", 3, 6) } else { ("Oat Soy", 2, 2) }
  with_study(names, () => {
    var model = Model { products, orders: List.filled_by(orders, order => codes_of(order + 1)) }
    for event in day {
      match event {
        :arrives(person) => model.arrive(person)
        :scores(person, mark) => model.score(person, mark)
        :finishes(person, mark) => {
          model.arrive(person)
          for _ in 0..products { model.score(person, mark) }
        }
        :is_killed(person) => if edit model.panel.get(person) is some(one) {
          one.walk_away(:is_killed)
        }
        :all_wander_off => for _, edit one in model.panel { one.walk_away(:goes_idle) }
      }
    }

    model.check_results(names)
  })
}
