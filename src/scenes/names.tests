// Which IDs, names and questions count as the same.
import server/scenarios { CommandResult, run_command }
import ./helpers/booths { taste }
import ./helpers/commands { bad_name, codes_of, renamed, saved_scores, taken_name }
import ./helpers/machine { with_study }

test "the scores leave out the spaces around a taster's ID" with scenarios {
  with_study("Oat Soy", () => {
    _ = taste("' Ann '", "1 2")
    expect run_command("scores s").stdout.lines()[1].starts_with("Ann,1,")
  })
}

test "a taster who comes back with an ID that looks the same is the same taster" with scenarios {
  again = each("\u{feff}Ann Lee", "Ann Lee\u{200b}", "Ann  Lee", "Ann\u{a0}Lee")
  with_study("Oat Soy", () => {
    expect run_command("booth s 'Ann Lee'", input: "q\n").exit_code == 1
    _ = taste("Bob", "5 5")
    expect taste("'{again}'", "1 2") == codes_of(1)
    expect run_command("booth s 'Ann Lee'").stderr.contains("already finished")
    expect saved_scores() == ["Ann Lee: 1 2", "Bob: 5 5"]
  })
}

test "a Turkish ID in another case is the same taster's" with scenarios {
  (first, again) = each(("İpek", "ipek"), ("Işık", "IŞIK"))
  with_study("Oat Soy", () => {
    _ = taste(first, "1 2")
    expect run_command("booth s {again}", input: "3\n4\n").stderr.contains("already finished")
  })
}

test "a Turkish product's name in another case is refused in a question, and found by rename"
    with scenarios {
  with_study("İncir Soy", () => {
    expect run_command("ballot s Aroma 'incir tadı'") == CommandResult {
      exit_code: 2,
      stderr: "tasting: bad question \"incir tadı\": it names a product\n",
    }

    expect run_command("rename s incir Fig") == renamed("İncir", "Fig")
  })
}

test "wherever names are compared, the Turkish i's are one letter" with scenarios {
  (first, other) = (each("I", "i", "İ", "ı"), each("I", "i", "İ", "ı"))
  (name, again) = ("K{first}r", "k{other}r")
  with_study("{name} Soy", () => {
    expect run_command("init t {name} {again}").exit_code == 2
    expect run_command("ballot s '{again} tadı'").stderr.contains("it names a product")
    expect run_command("ballot s {first}z {other}z").stderr.contains("it repeats another")
    expect run_command("rename s Soy {again}") == bad_name(again, taken_name)
    expect run_command("rename s {again} Fig") == renamed(name, "Fig")

    expect run_command("ballot s {name}").exit_code == 0
    expect run_command("rename s Fig {again}").stderr.contains("ballot's questions")
    _ = taste(name, "1 y 2 y")
    expect run_command("booth s {again}").stderr.contains("already finished")
  })
}
