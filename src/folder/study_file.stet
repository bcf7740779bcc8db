// Loads and saves study.json, which has the plan and the tasters.
import json
import /src/plan { Ballot }
import /src/study { Study }
import ./key_file
import ./place { Place, Problem, open_or_make }
import ./session_locks { is_running }
import ./turns { in_turn_to_read, in_turn_to_write }

// Saving study.json comes last, so a run that's cut short leaves no study, and can be repeated.
pub fn create(path: Path, study: Study, names: [Text]) {
  place = open_or_make(path)
  in_turn_to_write(place, () => {
    if place.has_study() { fail Problem.has_study }
    key_file.save_names(place, study, names)
    save(place, study)
  })
}

pub fn read_study(place: Place) -> Study {
  in_turn_to_read(place, () => load_as_of(place, Clock.now()))
}

// The ballot is made under the lock, so that it's checked against the study that it's saved in.
pub fn set_ballot<E>(place: Place, make: fn(Study) -> Ballot fails E) -> Ballot {
  change(place, (edit study, _) => {
    ballot = make(study)
    study.set_ballot(ballot)
    ballot
  })
}

// Loads the study, changes it and saves it, all in one turn. Nothing is saved if `apply` fails.
internal fn change<R: Owned, E>(place: Place, apply: fn(edit Study, Moment) -> R fails E) -> R {
  in_turn_to_write(place, () => {
    now = Clock.now()
    var study = load_as_of(place, now)
    outcome = apply(edit study, now)
    save(place, study)
    outcome
  })
}

// Loads the study, and abandons the sessions of those who've left since it was saved.
internal fn load_as_of(place: Place, now: Moment) -> Study {
  // A live session counts as running if its booth was found, and otherwise only after a search.
  claim before Study.release_absent(_, running, at) {
    at == now and every session in running { is_running(session: session) returned true }
  }

  claim before Study.release_absent(study, running, _) {
    every _, taster in study.tasters {
      if taster.state is :live(_) and not running.has(taster.session) {
        is_running(session: taster.session) returned false
      }
    }
  }

  // It's the study from the file that's returned, with only that done to it.
  claim before Study.release_absent(study, _, _) { json.decode_saved<Study> returned study }
  claim if succeeds {
    any Study.release_absent(released, _, _) returned _ { released == result }
  }

  saved = place.folder.read(place.resolve("study.json"))
  var study = json.decode_saved<Study>(saved) catch _ { fail Problem.damaged_study }
  var running = Set<Size>()
  live = study.live_sessions()
  for at, session in live {
    invariant every done in live[..at] {
      running.has(done) or is_running(session: done) returned false
    }

    if is_running(place, session) { running.add(session) }
  }

  study.release_absent(running, now)
  study
}

fn save(place: Place, study: Study) {
  place.folder.save(place.resolve("study.json"), json.encode(study))
}
