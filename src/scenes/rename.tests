// Correcting a product's name.
import server/scenarios { CommandResult, read_file, remove_file, run_command, write_file }
import ./helpers/booths { codes_shown, leave, score_first_sample, sit_down }
import ./helpers/commands {
  bad_name, failure, no_study, renamed, scores_header, taken_name, unknown_name,
}
import ./helpers/machine { contents_of, with_study }
import ./helpers/saved_files { ballot_study, first_key, with_ballot_study }

test "a rename changes only the name in what the leader sees, even with no ID in the study"
    with scenarios {
  command = each("sheet s", "report s", "scores s", "ballot s")
  with_ballot_study(() => {
    before = run_command(command).stdout
    expect run_command("rename s oat Yam") == renamed("Oat", "Yam")
    expect run_command(command) == CommandResult { stdout: before.replace("Oat", "Yam") }

    // The first version refuses a field that it doesn't know.
    expect not contents_of("s/study-key.json").contains("study_id")
  })
}

test "a rename leaves a live session alone, and doesn't even save that a taster has left"
    with scenarios {
  with_study("Oatt Soy", () => {
    ann = score_first_sample("Ann", 7)
    leave(sit_down("Bob"), :is_killed)
    before = contents_of("s/study.json")
    expect run_command("rename s Oatt Oatmeal") == renamed("Oatt", "Oatmeal")
    expect contents_of("s/study.json") == before
    expect scenarios.count_files_containing("Oatmeal") == 1

    ann.type_text("3\n")
    expect ann.wait_for_exit(5s) == 0 and not ann.stdout().contains("Oat")
    codes = codes_shown(ann.stdout())
    expect run_command("scores s").stdout
      == "{scores_header}Ann,1,1,1,{codes[0]},Oatmeal,,7\nAnn,1,1,2,{codes[1]},Soy,Oatmeal,3\n"
  })
}

test "a rename keeps the name as it's typed, and prints one line" with scenarios {
  with_study("Oat Soy", () => {
    expect run_command("rename s Oat ' Oat\nmilk '") == renamed("Oat", " Oat\u{fffd}milk ")
    expect contents_of("s/study-key.json").contains(`" Oat\nmilk "`)
    expect run_command("rename s 'oat milk' '-10% sugar'")
      == renamed(" Oat\u{fffd}milk ", "-10% sugar")
  })
}

test "a bad name is quoted, the old one first, and changes nothing" with scenarios {
  (names, typed, why) = each(
    ("Pea ' '", "Pea", unknown_name),
    ("Pea Soy", "Pea", unknown_name),
    ("Oat ' '", " ", "it can't be blank"),
    ("Oat ''", "", "it can't be blank"),
    ("Oat ' SOY'", " SOY", taken_name),
    ("Oat body", "body", "it's in one of the ballot's questions, which booths show"),
    ("Oat 'Batch 280'", "Batch 280", "it has a number that's one of the codes, which booths show"),
  )
  with_ballot_study(() => {
    expect run_command("rename s {names}") == bad_name(typed, why)
    expect contents_of("s/study.json") == ballot_study
    expect contents_of("s/study-key.json") == first_key
  })
}

test "a later ballot is checked against the new name, and not the old one" with scenarios {
  with_study("Sweet Soy", () => {
    expect run_command("rename s Sweet Oat").exit_code == 0
    expect run_command("ballot s 'Oat flavor'").exit_code == 2
    expect run_command("ballot s Sweet").exit_code == 0
  })
}

test "a rename fails as the sheet does without a sound study and its key" with scenarios {
  file = each("s/study.json", "s/study-key.json")
  contents: Text? = each(none, "\{}", first_key)
  names = each("Oat Pea", "Pea ' '")
  with_study("Oat Soy", () => {
    if contents is some(text) { write_file(file, text) } else { remove_file(file) }
    before = (read_file("s/study.json"), read_file("s/study-key.json"))
    sheet = run_command("sheet s")
    expect sheet.exit_code == 1 and run_command("rename s {names}") == sheet
    expect (read_file("s/study.json"), read_file("s/study-key.json")) == before
    expect run_command("rename other {names}") == failure(no_study)
  })
}
