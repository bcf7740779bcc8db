// These tests run the real main on a simulated machine.
import server/scenarios {
  CommandResult, check_all_or_nothing, check_concurrent, read_file, remove_file, run_command,
  write_file,
}

fn with_machine(scene: fn()) { scenarios.run(main, autostart: false, scene) }

// Runs the scene with a study in the folder s.
fn with_study(products: Str, scene: fn()) {
  with_machine(() => {
    expect run_command("init s {products}").exit_code == 0
    scene()
  })
}

fn failure(message: Str) -> CommandResult {
  CommandResult { exit_code: 1, stderr: "tasting: {message}\n" }
}

// The words in one column of the kitchen's sheet, for an order that counts from 1.
fn sheet_column(order: Int, column: Int) -> List<Text> {
  sheet = run_command("sheet s").stdout
  var cells = List<Text>()
  for line in sheet.lines() {
    words = line.words().list()
    if words[0] == "{order}" { cells.push(words[column]) }
  }

  cells
}

fn codes_of(order: Int) -> List<Text> { sheet_column(order, 2) }

fn products_of(order: Int) -> List<Text> { sheet_column(order, 3) }

test "init makes a study, and the sheet lists its orders" with scenarios {
  with_machine(() => {
    expect run_command("init s Oat Soy Rice")
      == CommandResult { stdout: "Created 6 serving orders. Aim for a multiple of 6 tasters.\n" }
    expect products_of(1) == ["Oat", "Soy", "Rice"]
    expect products_of(6) == ["Soy", "Oat", "Rice"]
    expect codes_of(6).all(code => code.size == 3)
    expect read_file("s/study.json") is some(saved) and not saved.contains("Oat")
  })
}

test "init refuses what can't be a study" with scenarios {
  arguments = each("", "Oat", "Oat OAT", "Oat ' '", "Oat Soy --scale 1", "Oat Soy --idle 0s")
  with_machine(() => {
    expect run_command("init s {arguments}").exit_code == 2
    expect run_command("sheet s") == failure("there's no study in that folder")
  })
}

test "init never replaces a study" with scenarios {
  with_study("Oat Soy", () => {
    before = run_command("sheet s")
    expect run_command("init s Rice Pea") == failure("that folder already has a study")
    expect run_command("sheet s") == before
  })
}

test "damaged files are reported, and a lost lock file does no harm" with scenarios {
  with_study("Oat Soy", () => {
    remove_file("s/study.lock")
    expect products_of(1) == ["Oat", "Soy"]
    write_file("s/study-key.json", `{"products":["Oat"]}`)
    expect run_command("sheet s") == failure("study-key.json is damaged, or is from another study")
    write_file("s/study.json", "\{}")
    expect run_command("sheet s") == failure("study.json is damaged, or is from a newer version")
  })
}
