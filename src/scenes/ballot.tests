// Setting and printing a ballot.
import server/scenarios { CommandResult, run_command, wait, write_file }
import ./helpers/booths { Leaving, codes_shown, leave, sit_down, taste }
import ./helpers/commands {
  ballot_scores_header, codes_of, failure, no_study, saved_scores, wrong_key,
}
import ./helpers/machine { contents_of, with_study }

test "a ballot is set, printed and replaced, and the sheet stays the same" with scenarios {
  with_study("Oat Soy --scale 7", () => {
    sheet = run_command("sheet s")
    expect run_command("ballot s") == CommandResult { stdout: "No ballot.\n" }
    for (typed, stdout) in [
      ("Aroma ' Mouth coating :5'", "Aroma: 1 to 7\nMouth coating: 1 to 5\n"),
      ("Sweet:20", "Sweet: 1 to 20\n"),
    ] {
      expect run_command("ballot s {typed}") == CommandResult { stdout }
      expect run_command("ballot s") == CommandResult { stdout }
      expect run_command("sheet s") == sheet
    }

    expect taste("Ann", "20 y 1 y") == codes_of(1) and saved_scores() == ["Ann: 20 1"]
  })
}

test "a bad question is quoted and changes nothing, whether or not the tasting has begun"
    with scenarios {
  (typed, error) = each(
    ("'Coating, OAT-like:5'", `"Coating, OAT-like:5": it names a product`),
    ("AROMA:3", `"AROMA:3": it repeats another`),
    ("Body:1", `"Body:1": only a whole number of at least 2 can follow a colon`),
    ("' '", `" ": its name can't be blank`),
    ("'A\u{1b}B'", `"A\x1bB": it can't have control characters`),
  )
  has_begun = each(false, true)
  with_study("Oat Soy", () => {
    if has_begun { _ = taste("Ann", "1 2") }
    before = contents_of("s/study.json")
    expect run_command("ballot s Aroma {typed}")
      == CommandResult { exit_code: 2, stderr: "tasting: bad question {error}\n" }
    expect contents_of("s/study.json") == before
  })
}

test "setting a ballot needs a study and its own key, and printing one needs no key"
    with scenarios {
  with_study("Oat Soy", () => {
    expect run_command("ballot other Aroma") == failure(no_study)
    expect run_command("init other Rice Hemp").exit_code == 0
    write_file("s/study-key.json", contents_of("other/study-key.json"))
    expect run_command("ballot s Oat") == failure(wrong_key)
    expect run_command("ballot s") == CommandResult { stdout: "No ballot.\n" }
  })
}

fn check_has_begun() {
  before = contents_of("s/study.json")
  expect run_command("ballot s Aroma Body") == failure("the tasting has begun")
  expect contents_of("s/study.json") == before
}

test "a live or completed session prevents a ballot, and an abandoned one doesn't" with scenarios {
  way = each(Leaving.all)
  with_study("Oat Soy", () => {
    ann = sit_down("Ann")
    check_has_begun()
    leave(ann, way)
    expect run_command("ballot s Aroma Body").exit_code == 0
    expect taste("Ann", "1 2 y 3 4 y") == codes_shown(ann.stdout())

    // A refusal doesn't even save that Bob has left.
    leave(sit_down("Bob"), way)
    check_has_begun()
    expect run_command("ballot s").stdout == "Aroma: 1 to 9\nBody: 1 to 9\n"
  })
}

test "a booth that outlives its session can't put its scores under a later ballot" with scenarios {
  (earlier, given, rest) = each(("", "9\n", "9\n"), ("Body Aroma", "9\n8\ny\n7\n6\n", "y\n"))
  later = each("Aroma:2", "Aroma Body")
  with_study("Oat Soy", () => {
    expect run_command("ballot s {earlier}").exit_code == 0
    ann = sit_down("Ann")
    ann.type_text(given)
    wait(1s)
    scenarios.move_clock(11m)
    expect run_command("ballot s {later}").exit_code == 0
    scenarios.move_clock(-11m)
    ann.type_text(rest)
    expect ann.wait_for_exit(5s) == 1 and ann.stderr().starts_with("This session has ended")
    expect run_command("scores s").stdout == ballot_scores_header
  })
}
