// What the leader's commands print, and ways to read it back.
import server/scenarios { CommandResult, run_command }

pub fn failure(message: Str) -> CommandResult {
  CommandResult { exit_code: 1, stderr: "tasting: {message}\n" }
}

pub const no_study = "there's no study in that folder"
pub const damaged_study = "study.json is damaged, or is from a newer version"
pub const wrong_key = "study-key.json is damaged, or is from another study"

pub fn renamed(was: Str, now: Str) -> CommandResult {
  CommandResult { stdout: "Renamed {was} to {now}.\n" }
}

pub fn bad_name(typed: Str, why: Str) -> CommandResult {
  CommandResult { exit_code: 2, stderr: "tasting: bad name \"{typed}\": {why}\n" }
}

pub const unknown_name = "no product has that name"
pub const taken_name = "another product has that name"

// The words in one column of the kitchen's sheet, for an order that counts from 1.
fn sheet_column(order: Int, column: Int) -> List<Text> {
  sheet = run_command("sheet s").stdout
  var cells = List<Text>()
  for line in sheet.lines() {
    words = line.words().list()
    if words[0] == "{order}" { cells.push(words[column]) }
  }

  cells
}

pub fn codes_of(order: Int) -> List<Text> { sheet_column(order, 2) }

pub fn products_of(order: Int) -> List<Text> { sheet_column(order, 3) }

pub const scores_header = "taster,attempt,order,position,code,product,previous,score\n"

pub const ballot_scores_header =
  "taster,attempt,order,position,code,product,previous,question,score\n"

// All the scores in the CSV, with a line such as "Ann: 7 4" for each taster.
pub fn saved_scores() -> List<Text> {
  scores = run_command("scores s")
  expect scores.exit_code == 0
  var lines = List<Text>()
  for rows in scores.stdout.lines()[1..].chunks_by(row => copy row.cut(',').0) {
    lines.push("{rows[0].cut(',').0}: {rows.filter_map(row => row.cut_last(',').1).join(" ")}")
  }

  lines
}

pub fn head_count() -> Text {
  run_command("report s").stdout.cut('\n').0.trim_prefix("Tasters: ")
}
