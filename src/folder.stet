// The shared folder, which is all that the processes have in common.
//
//   study.json      the plan and the tasters, always replaced whole
//   study-key.json  the products' names, which only the leader's account can read
//   study.lock      held for a moment by whoever is reading or changing the study
import io
import json { Json }
import ./study { Study }

// A turn takes milliseconds, so a wait this long means that its holder is stuck.
const lock_wait = 30s

pub table Problem | message: Str {
  no_study        | "there's no study in that folder"
  has_study       | "that folder already has a study"
  damaged_study   | "study.json is damaged, or is from a newer version"
  damaged_key     | "study-key.json is damaged, or is from another study"
}

data Key { products: List<Text> }

Key is Json { is_saved = true }

// Saving study.json comes last, so a run that's cut short leaves no study, and can be repeated.
pub fn create(folder: Path, study: Study, names: [Text]) {
  io.make_folders(folder)
  _lock = lock_to_write(folder)
  if io.exists("{folder}/study.json") { fail Problem.has_study }
  io.save_private("{folder}/study-key.json", json.pretty(json.encode(Key { products: names })))
  save(folder, study)
}

pub fn read_study(folder: Path) -> Study {
  _lock = lock_to_read(folder)
  load(folder)
}

pub fn read_names(folder: Path, study: Study) -> List<Text> {
  claim if succeeds { result.size == study.plan.products }

  saved = io.read("{folder}/study-key.json")
  key = json.decode_saved<Key>(saved) catch _ { fail Problem.damaged_key }
  if key.products.size != study.plan.products { fail Problem.damaged_key }
  key.products
}

// The lock is on a file, because on a network disk a folder's lock may only hold on one machine.
// The file has the usual permissions, unlike io.lock's, so booths can run as different users.
fn lock_to_write(folder: Path) -> io.File {
  file = io.open_to_write("{folder}/study.lock", durable: false)
  file.lock(lock_wait)
  file
}

// This works in a read-only folder too.
fn lock_to_read(folder: Path) -> io.File {
  check_has_study(folder)
  file = io.open("{folder}/study.lock") catch io.Error { reason: :missing, .. } {
    return lock_to_write(folder)
  }

  file.lock(lock_wait, shared: true)
  file
}

fn check_has_study(folder: Path) {
  if not io.exists("{folder}/study.json") { fail Problem.no_study }
}

fn load(folder: Path) -> Study {
  saved = io.read("{folder}/study.json")
  json.decode_saved<Study>(saved) catch _ { fail Problem.damaged_study }
}

fn save(folder: Path, study: Study) { io.save("{folder}/study.json", json.encode(study)) }
