// The shared folder, which is all that the processes have in common.
//
//   study.json      the plan and the tasters, always replaced whole
//   study-key.json  the products' names, which only the leader's account can read
//   study.lock      held for a moment by whoever is reading or changing the study
//   study-sessions/ an empty file for each session, which its booth keeps locked
//
// The kernel drops a lock when its process ends, however that happens. So a session's file shows
// whether its booth is running, and a booth that crashes has nothing to clean up.
import file_details
import io
import json { Json }
import ./plan { Ballot, Plan }
import ./study { Refusal, Study, Ticket, Update }

// A turn takes milliseconds, so a wait this long means that its holder is stuck.
const lock_wait = 30s

pub table Problem | message: Str {
  no_study        | "there's no study in that folder"
  has_study       | "that folder already has a study"
  damaged_study   | "study.json is damaged, or is from a newer version"
  damaged_key     | "study-key.json is damaged, or is from another study"
  replaced_study  | "the study was replaced during this session"
}

data Key { study_id: Text? = none, products: List<Text> }

Key is Json { is_saved = true }

// The study and its locks are reached through the open folder. If that's moved in the middle of a
// turn, the turn still sees one study, and doesn't save it in whatever has taken the folder's
// place.
pub type Place { path: Path, folder: io.Folder }

pub fn open_study(path: Path) -> Place {
  folder = io.Folder.open_to_edit(path) catch io.Error { reason: :missing | :not_folder, .. } {
    fail Problem.no_study
  }

  place = Place { path, folder }
  if not place.has_study() { fail Problem.no_study }
  place
}

// Opens the folder for a new study.
fn open_or_make(path: Path) -> Place {
  io.make_folders(path)
  Place { path, folder: io.Folder.open_to_edit(path) }
}

// Saving study.json comes last, so a run that's cut short leaves no study, and can be repeated.
pub fn create(path: Path, study: Study, names: [Text]) {
  place = open_or_make(path)
  in_turn_to_write(place, () => {
    if place.has_study() { fail Problem.has_study }
    save_key(place, Key { study_id: study.plan.id, products: names })
    save(place, study)
  })
}

pub fn read_study(place: Place) -> Study {
  in_turn_to_read(place, () => load_as_of(place, Clock.now()))
}

// The ballot is made under the lock, so that it's checked against the study that it's saved in.
pub fn set_ballot<E>(place: Place, make: fn(Study) -> Ballot fails E) -> Ballot {
  change(place, (edit study, _) => {
    ballot = make(study)
    study.set_ballot(ballot)
    ballot
  })
}

// This takes turns with other renames and with setting a ballot. Only the key is saved, which no
// booth reads.
pub fn change_names<R: Owned, E>(place: Place, apply: fn(edit List<Text>, Plan) -> R fails E) -> R {
  in_turn_to_write(place, () => {
    study = load_as_of(place, Clock.now())
    var names = read_names(place, study)
    outcome = apply(edit names, study.plan)
    save_key(place, Key { study_id: study.plan.id, products: names })
    outcome
  })
}

// A booth's place in the study. Dropping it abandons the session, unless that's been completed.
pub type Seat { pub readonly plan: Plan, pub readonly ticket: Ticket, lock: io.File }
  claim @ticket.codes.size == @plan.products

pub fn take_seat(path: Path, name: Str) -> Seat {
  // The seat has the codes of the order that was saved for this taster.
  claim if succeeds {
    any save(_, saved) returned _ {
      saved.plan == result.plan
        and saved.tasters.get(result.ticket.key) is some(taster)
        and taster.session == result.ticket.session
        and saved.plan.codes[taster.order] == result.ticket.codes
    }
  }

  // That taster is the one who was named.
  claim if succeeds { Study.arrive(name: name) returned result.ticket }

  place = open_study(path)
  change(place, (edit study, now) => {
    ticket = study.arrive(name, study.draw_session(), now)

    // This is locked before the session is saved, so that nobody finds it live and unlocked.
    Seat { plan: study.plan, ticket, lock: lock_session(place, ticket.session) }
  })
}

pub fn record(path: Path, edit seat: Seat, update: Update) {
  claim seat.plan == old seat.plan and seat.ticket == old seat.ticket

  // A finished session's scores are saved as this taster's, in the study that they sat down to.
  claim if succeeds and update is :finished(scores) {
    any save(_, saved) returned _ {
      saved.plan == seat.plan and saved.tasters.get(seat.ticket.key)?.state == :completed(scores)
    }
  }

  // They count for the codes that this booth showed, whatever has become of the files since.
  claim before save(_, saved) {
    saved.tasters.get(old seat.ticket.key) is some(taster)
      and saved.plan.codes[taster.order] == old seat.ticket.codes
  }

  place = open_study(path)
  save_update(place, seat, update) catch Refusal.session_ended {
    // If the folder has come back as a copy, it may only be that nobody holds the session's file,
    // or that it has yet to be copied.
    if is_running(place, seat.ticket.session) { fail Refusal.session_ended }
    seat.lock = lock_session(place, seat.ticket.session)
    save_update(place, seat, update)
  }

  // The folder may have been given up for a copy meanwhile, and that wouldn't have this update.
  if not is_in_place(place) { fail Problem.no_study }
}

fn save_update(place: Place, seat: Seat, update: Update) {
  change(place, (edit study, now) => {
    if study.plan != Plan { ..seat.plan, ballot: study.plan.ballot } { fail Problem.replaced_study }

    // The ballot can only have changed after this session was abandoned.
    if study.plan.ballot != seat.plan.ballot { fail Refusal.session_ended }

    // allow(slow-guard): a session has a handful of scores, and the save costs far more.
    study.record(seat.ticket, update, now)
  })
}

// Loads the study, changes it and saves it, all in one turn. Nothing is saved if `apply` fails.
fn change<R: Owned, E>(place: Place, apply: fn(edit Study, Moment) -> R fails E) -> R {
  in_turn_to_write(place, () => {
    now = Clock.now()
    var study = load_as_of(place, now)
    outcome = apply(edit study, now)
    save(place, study)
    outcome
  })
}

pub fn read_names(place: Place, study: Study) -> List<Text> {
  claim if succeeds { result.size == study.plan.products }

  // The names are those of a key that was made for this study.
  claim if succeeds {
    any load_key(_) returned key { key.study_id == study.plan.id and key.products == result }
  }

  key = load_key(place)
  if key.study_id != study.plan.id or key.products.size != study.plan.products {
    fail Problem.damaged_key
  }

  key.products
}

// Unlike the other files, the key is reached by its path. That's what `io.save_private` takes,
// which makes a file private whatever its mode was, and an open folder has no such call.
fn key_path(place: Place) -> Path { "{place.path}/study-key.json" }

fn load_key(place: Place) -> Key {
  saved = io.read(key_path(place))
  json.decode_saved<Key>(saved) catch _ { fail Problem.damaged_key }
}

fn save_key(place: Place, key: Key) {
  io.save_private(key_path(place), json.pretty(json.encode(key)))
}

// The study and the key are only ever saved in here, one process at a time, so each change sees all
// that came before it.
fn in_turn_to_write<R: Owned, E>(place: Place, work: fn() -> R fails E) -> R {
  _locks = lock_to_write(place)
  work()
}

// Readers can share a turn.
fn in_turn_to_read<R: Owned, E>(place: Place, work: fn() -> R fails E) -> R {
  _locks = lock_to_read(place)
  work()
}

// It takes two locks to keep the others out. On a network disk, a folder's lock may only hold on
// one machine. A file's holds on all of them, but only until somebody removes the file.
type Locks { _file: io.File, _folder: io.Lock? }

fn lock_to_write(place: Place) -> Locks {
  deadline = Clock.monotonic() + lock_wait

  // The file has the usual permissions, unlike io.lock's, so booths can run as different users.
  file = place.folder.open_to_write(place.resolve("study.lock"), durable: false)
  file.lock(lock_wait)
  whole = place.folder.lock(deadline - Clock.monotonic())

  // The last holder may have died between its rename and its sync. Without this, an answer such as
  // "you've already finished" could be undone by a power cut.
  place.folder.sync()
  Locks { _file: file, _folder: whole }
}

// This works in a read-only folder too. A reader can't undo a save, so the file's lock is enough.
fn lock_to_read(place: Place) -> Locks {
  file = place.folder.open(place.resolve("study.lock")) catch io.Error { reason: :missing, .. } {
    return lock_to_write(place)
  }

  file.lock(lock_wait, shared: true)
  Locks { _file: file, _folder: none }
}

fn is_in_place(place: Place) -> Bool {
  opened = place.folder.stat() else return false
  io.stat(place.path) is some(there) and there.is_same_file(opened)
}

fn Place.has_study(self) -> Bool { @folder.exists("study.json") }

// An open folder follows no link, and any name in it may be one to somewhere else in there.
fn Place.resolve(self, name: Str) -> Text {
  if @folder.stat(name)?.kind != :link { return name }
  file_details.resolve_inside_text(@path, name, :follow)
}

// Loads the study, and abandons the sessions of those who've left since it was saved.
fn load_as_of(place: Place, now: Moment) -> Study {
  // A live session counts as running if its booth was found, and otherwise only after a search.
  claim before Study.release_absent(_, running, at) {
    at == now and every session in running { is_running(session: session) returned true }
  }

  claim before Study.release_absent(study, running, _) {
    every _, taster in study.tasters {
      if taster.state is :live(_) and not running.has(taster.session) {
        is_running(session: taster.session) returned false
      }
    }
  }

  // It's the study from the file that's returned, with only that done to it.
  claim before Study.release_absent(study, _, _) { json.decode_saved<Study> returned study }
  claim if succeeds {
    any Study.release_absent(released, _, _) returned _ { released == result }
  }

  saved = place.folder.read(place.resolve("study.json"))
  var study = json.decode_saved<Study>(saved) catch _ { fail Problem.damaged_study }
  var running = Set<Size>()
  live = study.live_sessions()
  for at, session in live {
    invariant every done in live[..at] {
      running.has(done) or is_running(session: done) returned false
    }

    if is_running(place, session) { running.add(session) }
  }

  study.release_absent(running, now)
  study
}

fn sessions_folder(place: Place) -> Text { place.resolve("study-sessions") }
fn session_file(place: Place, session: Size) -> Text { "{sessions_folder(place)}/{session}.lock" }

fn lock_session(place: Place, session: Size) -> io.File {
  place.folder.make_folders(sessions_folder(place), durable: false)
  file = place.folder.open_to_write(session_file(place, session), durable: false)
  file.lock(lock_wait)
  file
}

// The probe takes a shared lock, so that two readers can't mistake each other for a booth.
fn is_running(place: Place, session: Size) -> Bool {
  // A lock that's held means a running booth, and no other failure does.
  claim if succeeds {
    result == (io.File.lock failed io.Error { reason: :busy, .. })
  }

  file = place.folder.open(session_file(place, session)) catch io.Error { reason: :missing, .. } {
    return false
  }

  file.lock(0s, shared: true) catch io.Error { reason: :busy, .. } { return true }
  false
}

fn save(place: Place, study: Study) {
  place.folder.save(place.resolve("study.json"), json.encode(study))
}
