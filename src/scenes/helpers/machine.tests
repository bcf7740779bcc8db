// Sets up the simulated machine and changes its files. The other helpers use the study in s.
import io
import sim
import server/scenarios { read_file, run_command, write_file }
import /src/main { with_machine }

// Runs the scene with a study in the folder s.
pub fn with_study(products: Str, scene: fn()) {
  with_machine(() => {
    expect run_command("init s {products}").exit_code == 0
    scene()
  })
}

// Runs the scene with these as the study and its key in the folder s.
pub fn with_files(study: Str, key: Str, scene: fn()) {
  with_machine(() => {
    write_file("s/study.json", study)
    write_file("s/study-key.json", key)
    scene()
  })
}

pub fn contents_of(path: Str) -> Text { read_file(path) else panic("the test made that file") }

// Does something to the files, as a person at that machine might.
pub fn by_hand(act: fn() fails io.Error) {
  scenarios.main_host().run_function(() => {
    act() catch error { panic("{error}") }
  })
}

// Stalls the commands before one of the file operations that they make during `work`, for as long
// as `meanwhile` takes. Between them, a test's runs try every operation, and the end.
pub fn stalling<A: Owned, B: Owned>(
  work: concurrent fn() -> A,
  meanwhile: concurrent fn() -> B,
) -> (A, B) {
  beyond_last = 95
  operation = each(1..=beyond_last)
  (stalled, outcome) = sim.pause_at_file_operation(operation, 5m, work, _ => meanwhile())
  if operation == beyond_last { expect outcome is none }
  (stalled, outcome else meanwhile())
}
