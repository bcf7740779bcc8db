// The command line. Exits with 0 when the work is done, 1 when it can't be, and 2 for bad
// arguments.
import cli
import io
import system
import ./ballot { BadQuestion }
import ./booth/id_prompt { TasterId }
import ./booth/session
import ./folder/key_file
import ./folder/place { Place, Problem }
import ./folder/session_locks
import ./folder/study_file
import ./folder/turns
import ./leader
import ./plan { IdleLimit, TopScore }
import ./renaming { BadName, is_fair_change }
import ./study { TastingHasBegun, carries_on }

// Whatever a command saves keeps the orders, codes and completed sessions of the study that it
// loaded, revives no abandoned session, and changes no ballot under a live or completed one. Only a
// folder that has no study gets a fresh one.
claim before study_file.save(_, now) {
  (last study_file.load_as_of returned was and carries_on(was, now))
    or last Place.has_study returned false
}

// A study's key is only replaced by one that corrects a name in the key that was loaded.
claim before key_file.save_key(_, now) {
  (last key_file.load_key returned was
      and last study_file.load_as_of returned study
      and now.study_id == was.study_id
      and is_fair_change(was.products, now.products, study.plan))
    or last Place.has_study returned false
}

// Those are the only ways to change a study. The rest of these make or open the folder and the
// locks.
claim never uses files except [
  files.read,
  study_file.save,
  key_file.save_key,
  turns.lock_to_write,
  turns.lock_to_read,
  session_locks.lock_session,
  session_locks.is_running,
  io.make_folders,
  io.Folder.open_to_edit,
]

// Both are only saved in a turn to write.
claim before study_file.save inside turns.in_turn_to_write { turns.lock_to_write returned _ }
claim before key_file.save_key inside turns.in_turn_to_write { turns.lock_to_write returned _ }

// A study is loaded as of the clock's time, which is read after any wait for the lock.
claim before study_file.load_as_of(_, now) { last Clock.now returned now }

claim before Clock.now inside turns.in_turn_to_write, turns.in_turn_to_read {
  turns.lock_to_write returned _ or turns.lock_to_read returned _
}

// Gives tasters at independent booths balanced serving orders.
type Command =
  | init(folder: cli.File, products: leader.Names, Settings)  // set up a study in a shared folder
  // set the questions for each sample, as NAME or NAME:TOP, or print them
  | ballot(folder: cli.File, questions: List<Text>)
  | rename(folder: cli.File, old: Text, new: Text)  // correct a product's name
  | sheet(folder: cli.File)  // print each order's codes and products, for the kitchen
  | booth(folder: cli.File, taster: TasterId?)  // run one taster's session
  | report(folder: cli.File)  // print the mean scores, and any imbalance that remains
  | scores(folder: cli.File)  // print the completed sessions' scores as CSV

data Settings {
  scale: TopScore = 9,    // scores run from 1 to this
  idle: IdleLimit = 10m,  // abandon a session after this long without a score
}

Command is cli.Cli
Settings is cli.Cli

fn run(command: Command) -> u8 {
  match command {
    :init(folder, products, settings) =>
      leader.init(folder.path(), products, settings.scale, settings.idle)
    :ballot(folder, questions) if questions.is_empty() => leader.print_ballot(folder.path())
    :ballot(folder, questions) => leader.set_ballot(folder.path(), questions)
    :rename(folder, old_name, new_name) => leader.rename(folder.path(), old_name, new_name)
    :sheet(folder) => leader.print_sheet(folder.path())
    :scores(folder) => leader.print_scores(folder.path())
    :report(folder) => leader.print_report(folder.path())
    :booth(folder, taster) => return session.run(folder.path(), taster)
  }

  0
}

fn report_failure(message: Str, code: u8 = 1) -> u8 {
  io.report(code, "tasting: {system.unquoted_line(message)}")
}

fn main() -> u8 {
  command = cli.read<Command>("tasting") catch e { return cli.report(e) }
  run(command) catch failure {
    match failure {
      BadQuestion(bad) =>
        report_failure("bad question \"{bad.typed}\": {bad.flaw.message}", code: 2)
      BadName(bad) => report_failure("bad name \"{bad.typed}\": {bad.flaw.message}", code: 2)
      TastingHasBegun(_) => report_failure("the tasting has begun")
      Problem(problem) => report_failure(problem.message)
      io.Error(error) => report_failure(error.unquoted())
    }
  }
}
