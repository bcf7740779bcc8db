// The shared folder, which is all that the processes have in common.
//
//   study.json      the plan and the tasters, always replaced whole
//   study-key.json  the products' names, which only the leader's account can read
//   study.lock      held for a moment by whoever is reading or changing the study
//   study-sessions/ an empty file for each session, which its booth keeps locked
//
// The kernel drops a lock when its process ends, however that happens. So a session's file shows
// whether its booth is running, and a booth that crashes has nothing to clean up.
import io
import json { Json }
import ./plan { Ballot, Plan }
import ./study { Refusal, Study, Ticket }

// A turn takes milliseconds, so a wait this long means that its holder is stuck.
const lock_wait = 30s

pub table Problem | message: Str {
  no_study        | "there's no study in that folder"
  has_study       | "that folder already has a study"
  damaged_study   | "study.json is damaged, or is from a newer version"
  damaged_key     | "study-key.json is damaged, or is from another study"
  replaced_study  | "the study was replaced during this session"
}

data Key { study_id: Text? = none, products: List<Text> }

Key is Json { is_saved = true }

// Saving study.json comes last, so a run that's cut short leaves no study, and can be repeated.
pub fn create(folder: Path, study: Study, names: [Text]) {
  io.make_folders(folder)
  _lock = lock_to_write(folder)
  if has_study(folder) { fail Problem.has_study }
  save_key(folder, Key { study_id: study.plan.id, products: names })
  save(folder, study)
}

pub fn read_study(folder: Path) -> Study {
  _lock = lock_to_read(folder)
  load_as_of(folder, Clock.now())
}

// The ballot is made under the lock, so that it's checked against the study that it's saved in.
pub fn set_ballot<E>(folder: Path, make: fn(Study) -> Ballot fails E) -> Ballot {
  change(folder, (edit study, _) => {
    ballot = make(study)
    study.set_ballot(ballot)
    ballot
  })
}

// This holds the study's lock, so it takes turns with other renames and with setting a ballot. Only
// the key is saved, which no booth reads.
pub fn change_names<R: Owned, E>(folder: Path, apply: fn(edit List<Text>, Plan) -> R fails E) -> R {
  check_has_study(folder)
  _lock = lock_to_write(folder)
  study = load_as_of(folder, Clock.now())
  var names = read_names(folder, study)
  outcome = apply(edit names, study.plan)
  save_key(folder, Key { study_id: study.plan.id, products: names })
  outcome
}

// A booth's place in the study. Dropping it abandons the session, unless that's been completed.
pub type Seat { pub readonly plan: Plan, pub readonly ticket: Ticket, _lock: io.File }
  claim @ticket.codes.size == @plan.products

pub fn take_seat(folder: Path, name: Str) -> Seat {
  // The seat has the codes of the order that was saved for this taster.
  claim if succeeds {
    any save(_, saved) returned _ {
      saved.plan == result.plan
        and saved.tasters.get(result.ticket.key) is some(taster)
        and taster.session == result.ticket.session
        and saved.plan.codes[taster.order] == result.ticket.codes
    }
  }

  // That taster is the one who was named.
  claim if succeeds { Study.arrive(name: name) returned result.ticket }

  change(folder, (edit study, now) => {
    // A backup that's put back has forgotten the later sessions, whose booths may still be running.
    // If the numbers ran in sequence, they'd be given out again.
    ticket = study.arrive(name, now, skipped: Size(Random.below(1_000_000_000)))

    // This is locked before the session is saved, so that nobody finds it live and unlocked.
    Seat { plan: study.plan, ticket, _lock: lock_session(folder, ticket.session) }
  })
}

pub fn record(folder: Path, seat: Seat, scores: [Int]) {
  // A full set of scores is saved as this taster's, in the study that they sat down to.
  claim if succeeds and scores.size == seat.plan.score_count() {
    any save(_, saved) returned _ {
      saved.plan == seat.plan and saved.tasters.get(seat.ticket.key)?.state == :completed(scores)
    }
  }

  // They count for the codes that this booth showed, whatever has become of the files since.
  claim before save(_, saved) {
    saved.tasters.get(seat.ticket.key) is some(taster)
      and saved.plan.codes[taster.order] == seat.ticket.codes
  }

  change(folder, (edit study, now) => {
    if study.plan != Plan { ..seat.plan, ballot: study.plan.ballot } { fail Problem.replaced_study }

    // The ballot can only have changed after this session was abandoned.
    if study.plan.ballot != seat.plan.ballot { fail Refusal.session_ended }

    // allow(slow-guard): a session has a handful of scores, and the save costs far more.
    study.record(seat.ticket, scores, now)
  })
}

// Every change goes through here, one process at a time, so each sees all that came before it.
fn change<R: Owned, E>(folder: Path, apply: fn(edit Study, Moment) -> R fails E) -> R {
  check_has_study(folder)
  _lock = lock_to_write(folder)
  now = Clock.now()
  var study = load_as_of(folder, now)
  outcome = apply(edit study, now)
  save(folder, study)
  outcome
}

pub fn read_names(folder: Path, study: Study) -> List<Text> {
  claim if succeeds { result.size == study.plan.products }

  // The names are those of a key that was made for this study.
  claim if succeeds {
    any load_key(_) returned key { key.study_id == study.plan.id and key.products == result }
  }

  key = load_key(folder)
  if key.study_id != study.plan.id or key.products.size != study.plan.products {
    fail Problem.damaged_key
  }

  key.products
}

fn load_key(folder: Path) -> Key {
  saved = io.read("{folder}/study-key.json")
  json.decode_saved<Key>(saved) catch _ { fail Problem.damaged_key }
}

fn save_key(folder: Path, key: Key) {
  io.save_private("{folder}/study-key.json", json.pretty(json.encode(key)))
}

// It takes two locks to keep the others out. On a network disk, a folder's lock may only hold on
// one machine. A file's holds on all of them, but only until somebody removes the file.
type Turn { _file: io.File, _folder: io.Lock? }

fn lock_to_write(folder: Path) -> Turn {
  deadline = Clock.monotonic() + lock_wait

  // The file has the usual permissions, unlike io.lock's, so booths can run as different users.
  file = io.open_to_write("{folder}/study.lock", durable: false)
  file.lock(lock_wait)
  whole = io.lock("{folder}/", deadline - Clock.monotonic())

  // The last holder may have died between its rename and its sync. Without this, an answer such as
  // "you've already finished" could be undone by a power cut.
  io.sync(folder)
  Turn { _file: file, _folder: whole }
}

// This works in a read-only folder too. A reader can't undo a save, so the file's lock is enough.
fn lock_to_read(folder: Path) -> Turn {
  check_has_study(folder)
  file = io.open("{folder}/study.lock") catch io.Error { reason: :missing, .. } {
    return lock_to_write(folder)
  }

  file.lock(lock_wait, shared: true)
  Turn { _file: file, _folder: none }
}

fn check_has_study(folder: Path) {
  if not has_study(folder) { fail Problem.no_study }
}

fn has_study(folder: Path) -> Bool { io.exists("{folder}/study.json") }

// Loads the study, and abandons the sessions of those who've left since it was saved.
fn load_as_of(folder: Path, now: Moment) -> Study {
  // A live session counts as running if its booth was found, and otherwise only after a search.
  claim before Study.release_absent(_, running, at) {
    at == now and every session in running { is_running(session: session) returned true }
  }

  claim before Study.release_absent(study, running, _) {
    every _, taster in study.tasters {
      if taster.state is :live(_) and not running.has(taster.session) {
        is_running(session: taster.session) returned false
      }
    }
  }

  // It's the study from the file that's returned, with only that done to it.
  claim before Study.release_absent(study, _, _) { json.decode_saved<Study> returned study }
  claim if succeeds {
    any Study.release_absent(released, _, _) returned _ { released == result }
  }

  saved = io.read("{folder}/study.json")
  var study = json.decode_saved<Study>(saved) catch _ { fail Problem.damaged_study }
  var running = Set<Size>()
  live = study.live_sessions()
  for at, session in live {
    invariant every done in live[..at] {
      running.has(done) or is_running(session: done) returned false
    }

    if is_running(folder, session) { running.add(session) }
  }

  study.release_absent(running, now)
  study
}

fn session_file(folder: Path, session: Size) -> Path { "{folder}/study-sessions/{session}.lock" }

fn lock_session(folder: Path, session: Size) -> io.File {
  io.make_folders("{folder}/study-sessions", durable: false)
  file = io.open_to_write(session_file(folder, session), durable: false)
  file.lock(lock_wait)
  file
}

// The probe takes a shared lock, so that two readers can't mistake each other for a booth.
fn is_running(folder: Path, session: Size) -> Bool {
  // A lock that's held means a running booth, and no other failure does.
  claim if succeeds {
    result == (io.File.lock failed io.Error { reason: :busy, .. })
  }

  file = io.open(session_file(folder, session)) catch io.Error { reason: :missing, .. } {
    return false
  }

  file.lock(0s, shared: true) catch io.Error { reason: :busy, .. } { return true }
  false
}

fn save(folder: Path, study: Study) { io.save("{folder}/study.json", json.encode(study)) }
