// Setting up a study.
import server/scenarios { CommandResult, read_file, run_command }
import /src/main { with_machine }
import ./helpers/booths { taste }
import ./helpers/commands { codes_of, failure, no_study, products_of }
import ./helpers/machine { with_study }

test "init makes a study, and the sheet lists its orders" with scenarios {
  with_machine(() => {
    expect run_command("init s Oat Soy Rice")
      == CommandResult { stdout: "Created 6 serving orders. Aim for a multiple of 6 tasters.\n" }
    expect products_of(1) == ["Oat", "Soy", "Rice"]
    expect products_of(6) == ["Soy", "Oat", "Rice"]
    expect codes_of(6).all(code => code.size == 3)
    expect read_file("s/study.json") is some(saved) and not saved.contains("Oat")
  })
}

test "five products need ten orders, and a new study has no ballot" with scenarios {
  with_machine(() => {
    expect run_command("init s Oat Soy Rice Pea Hemp")
      == CommandResult { stdout: "Created 10 serving orders. Aim for a multiple of 10 tasters.\n" }
    expect run_command("ballot s") == CommandResult { stdout: "No ballot.\n" }
  })
}

test "init draws fresh codes, and none is a number in a name" with scenarios {
  with_study("Oat Soy", () => {
    expect run_command("init t Oat Soy").exit_code == 0
    expect run_command("sheet t").stdout != run_command("sheet s").stdout
  })

  // This name uses up all but 100 to 103.
  taken = List.filled_by(896, at => "{104 + at}").join("/")
  with_study("Plain {taken}", () => {
    expect (codes_of(1) + codes_of(2)).sorted() == ["100", "101", "102", "103"]
  })
}

test "init refuses what can't be a study" with scenarios {
  arguments = each("", "Oat", "Oat OAT", "Oat ' '", "Oat Soy --scale 1", "Oat Soy --idle 0s")
  with_machine(() => {
    expect run_command("init s {arguments}").exit_code == 2
    expect run_command("sheet s") == failure(no_study)
  })
}

test "init refuses names that the kitchen couldn't see, or tell apart" with scenarios {
  names = each("Oat \u{200b}", "Oat \u{feff}Oat", "'Oat milk' 'Oat  milk'")
  with_machine(() => { expect run_command("init s {names}").exit_code == 2 })
}

test "the shortest idle limit that init takes can be read back" with scenarios {
  with_study("Oat Soy --idle 1s", () => { expect taste("Ann", "1 2") == codes_of(1) })
}

test "init never replaces a study" with scenarios {
  with_study("Oat Soy", () => {
    before = run_command("sheet s")
    expect run_command("init s Rice Pea") == failure("that folder already has a study")
    expect run_command("sheet s") == before
  })
}
