// Asking for a taster's ID, and querying what may be a stray answer.
import json
import unicode
import server/scenarios { run_command }
import /src/study { Study }
import ./helpers/booths { id_prompt, id_query, welcome }
import ./helpers/commands { saved_scores }
import ./helpers/machine { contents_of, with_study }

test "an ID with nothing to see is blank" with scenarios {
  with_study("Oat Soy", () => {
    expect run_command("booth s \u{200b}", input: "1\n2\n").exit_code == 2
    expect run_command("booth s", input: "\u{3164} \u{ad}\nAnn\n1\n2\n").exit_code == 0
    expect saved_scores() == ["Ann: 1 2"]
  })
}

test "stray scores at the ID prompt are queried, and start no session" with scenarios {
  with_study("Oat Soy", () => {
    before = contents_of("s/study.json")
    booth = run_command("booth s", input: "7\n4\n5\n")
    expect booth.stdout == id_prompt + id_query("7") + id_query("4") + id_query("5")
    expect booth.exit_code == 1 and booth.stderr.contains("You left")
    expect contents_of("s/study.json") == before
  })
}

test "q or a number is an ID after a yes, or on the command line, and is queried when it's known"
    with scenarios {
  id = each("q", "5")
  (arguments, typed) = each(("", "{id}\nyes\n"), (copy id, ""))
  with_study("Oat Soy", () => {
    expect run_command("booth s {arguments}", input: "{typed}1\n2\n").exit_code == 0
    expect saved_scores() == ["{id}: 1 2"]

    again = run_command("booth s", input: "{id}\nyes\n")
    expect again.stdout == id_prompt + id_query(id) and again.stderr.contains("already finished")
  })
}

type Meaning = stray | yes | no | name | nothing

// What may be typed at the ID prompt, and what it means there.
table IdLine   | typed: Str             | meaning: Meaning {
  score        | "7"                    | :stray
  spaced_score | " 12\u{a0}"            | :stray
  signed_score | "+7"                   | :stray
  padded_score | "007"                  | :stray
  pasted_score | "\u{200b}7"            | :stray
  wide_score   | "７"                   | :stray
  zero         | "0"                    | :stray
  negative     | "-3"                   | :stray
  huge         | "99999999999999999999" | :stray
  q            | "q"                    | :stray
  capital_q    | "Q"                    | :stray
  b            | "b"                    | :stray
  capital_b    | "B"                    | :stray
  y            | "y"                    | :stray
  capital_y    | "Y"                    | :stray
  yes          | "yes"                  | :yes
  loud_yes     | " YeS "                | :yes
  no           | "no"                   | :no
  loud_no      | "NO"                   | :no
  person       | "Ann"                  | :name
  n            | "n"                    | :name
  badge        | "7b"                   | :name
  fraction     | "2.5"                  | :name
  dash         | "-"                    | :name
  blank        | " "                    | :nothing
  arrow_key    | "7\u{1b}[A"            | :nothing
}

// Compares a booth with a model of its ID prompt.
fn check_id_prompt(lines: [IdLine]) {
  var screen = copy id_prompt, input = "", queried: Text? = none, seated: Text? = none
  for line in lines {
    input.add("{line.typed}\n")
    typed = unicode.trim(line.typed)
    match (line.meaning, queried.take()) {
      (:stray, _) => queried = typed
      (:yes, some(id)) => seated = id
      (:no, some(_)) | (:nothing, _) => {}
      else => seated = typed
    }

    if seated is not none { break }
    screen.add(if queried is some(id) { id_query(id) } else { id_prompt })
  }

  with_study("Oat Soy", () => {
    if seated is some(id) {
      booth = run_command("booth s", input: "{input}1\n2\n")
      expect booth.exit_code == 0 and booth.stdout.starts_with(screen + welcome)
      expect json.decode_saved<Study>(contents_of("s/study.json")).tasters
          .map((_, one) => copy one.name)
        == [id]
    } else {
      before = contents_of("s/study.json")
      booth = run_command("booth s", input: input)
      expect booth.exit_code == 1 and booth.stdout == screen
      expect contents_of("s/study.json") == before
    }
  })
}

test "any typing at the ID prompt seats only a name, or an ID that got a yes" (lines: List<IdLine>)
    with scenarios {
  check_id_prompt(lines)
}

test "each kind of line is understood at the ID prompt, and at its query" with scenarios {
  line = each(IdLine.all)
  if each(false, true) {
    check_id_prompt([line, :yes])
  } else {
    check_id_prompt([:score, line, :yes])
  }
}
