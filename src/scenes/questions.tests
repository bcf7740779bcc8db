// Asking for scores, with a ballot and without.
import server/scenarios { CommandResult, run_command, write_file }
import ./helpers/booths {
  Mark, aroma_prompt, body_prompt, codes_label, codes_shown, id_prompt, keep_prompt, samples_screen,
  thanks, welcome,
}
import ./helpers/commands { ballot_scores_header, codes_of, saved_scores }
import ./helpers/machine { contents_of, with_study }
import ./helpers/saved_files { anns_scores, with_ballot_study }

test "a booth asks for an ID and for each score, until the answer makes sense" with scenarios {
  with_study("Oat Soy --scale 5", () => {
    codes = codes_of(1)
    first = "Sample 1 of 2: taste {codes[0]}, and score it from 1 to 5: "
    second = "Sample 2 of 2: taste {codes[1]}, and score it from 1 to 5: "
    retry = "Please type a whole number from 1 to 5.\n{first}"
    input = concat(["\n\u{1b}[A\nAnn\n0\n6\n\n2.5\n99999999999999999999\n", [255], "\n 5 \r\n1\n"])
    expect run_command("booth s", input: input) == CommandResult {
      stdout: id_prompt.repeat(3)
        + "{welcome}{codes_label}{codes.join(" ")}\nType q to leave.\n\n"
        + "{first}{retry.repeat(6)}{second}{thanks}",
    }

    expect run_command("booth s ann") == CommandResult {
      exit_code: 1,
      stderr: "You've already finished this tasting. Thank you.\n",
    }
  })
}

test "a booth asks each question, and goes back as far as the sample's first" with scenarios {
  with_ballot_study(() => {
    typed = "b y 20 6 y 5 3 B b b 12 4 Y b 1 b 2 3 y "
    retry_aroma = "Please type a whole number from 1 to 20.\n{aroma_prompt}"
    retry_body = "Please type a whole number from 1 to 5.\n{body_prompt}"
    screen = samples_screen(
      [243, 280],
      [
        "{aroma_prompt}{retry_aroma.repeat(2)}{body_prompt}{retry_body.repeat(2)}"
          + "{keep_prompt("20, 5")}Please type y or b.\n{keep_prompt("20, 5")}"
          + "{body_prompt}{aroma_prompt}{retry_aroma}{body_prompt}{keep_prompt("12, 4")}",
        "{aroma_prompt}{retry_aroma}{body_prompt}{aroma_prompt}{body_prompt}{keep_prompt("2, 3")}",
      ],
    )
    expect run_command("booth s Bob", input: typed.replace(" ", "\n"))
      == CommandResult { stdout: welcome + screen + thanks }
    expect saved_scores() == [anns_scores, "Bob: 12 4 2 3"]
  })
}

type Keystroke = number(Mark) | y | b

// Any typing, and then enough to finish from wherever that leaves the taster.
data Sitting { keys: List<Keystroke>, stays: Bool } where keys.size <= 30

fn Sitting.typing(self) -> List<Keystroke> {
  var keys = copy @keys
  if @stays {
    for _ in 0..2 { keys.extend([:number(1), :number(2), :number(3), :y]) }
  }

  keys
}

// A model of the booth. It returns the scores that are kept, unless two samples never are.
fn kept_scores(tops: [Int], keys: [Keystroke]) -> List<Int>? {
  var kept = List<Int>(), given = List<Int>()
  for key in keys {
    match key {
      :number(mark) => if given.size < tops.size and mark <= tops[given.size] { given.push(mark) }
      :b => _ = given.pop()
      :y => if given.size == tops.size { kept.append(replace(edit given, [])) }
    }

    if kept.size == 2 * tops.size { return kept }
  }

  none
}

type SmallTop = Int where 3 <= it <= 9
type Tops = List<SmallTop> where 1 <= it.size <= 3

fn balance_tables(folder: Str) -> Text {
  report = run_command("report {folder}").stdout
  report.cut_text("\nOrders\n").1 else panic("a report has its orders")
}

test "any typing gives the scores that were kept, and the balance of a study with no ballot" (
  tops: Tops,
  sittings: [Sitting; 3],
) with scenarios {
  with_study("Oat Soy", () => {
    for file in ["study.json", "study-key.json"] {
      write_file("plain/{file}", contents_of("s/{file}"))
    }

    questions = List.filled_by(tops.size, at => "Q{at}:{tops[at]}")
    expect run_command("ballot s {questions.join(" ")}").exit_code == 0

    // Each taster does the same in the plain study, whose rows then say what they were served.
    var all_kept = List<Int>()
    for person, sitting in sittings {
      keys = sitting.typing()
      input = keys
        .map(key => match key {
          :number(mark) => "{mark}\n"
          :y => "y\n"
          :b => "b\n"
        })
        .join("")
      kept = kept_scores(tops.map(top => Int(top)), keys)
      booth = run_command("booth s T{person}", input: input)
      plain = run_command("booth plain T{person}", input: if kept is none { "" } else { "1\n1\n" })
      expect booth.exit_code == plain.exit_code
      expect codes_shown(booth.stdout) == codes_shown(plain.stdout)
      all_kept.append(kept else [])
    }

    var rows = copy ballot_scores_header
    served = run_command("scores plain").stdout
    for sample, row in served.lines()[1..] {
      for at in 0..tops.size {
        rows.add("{row.cut_last(',').0},Q{at},{all_kept[sample * tops.size + at]}\n")
      }
    }

    expect run_command("scores s").stdout == rows
    expect balance_tables("s") == balance_tables("plain")
  })
}
