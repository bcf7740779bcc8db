// What a booth does in the folder: it takes a seat, and then records its session's updates.
import io
import /src/plan { Plan }
import /src/study { Refusal, Study, Ticket, Update }
import ./place { Place, Problem, open_study }
import ./session_locks { is_running, lock_session }
import ./study_file

// A booth's place in the study. Dropping it abandons the session, unless that's been completed.
pub type Seat {
  pub readonly plan: Plan,
  pub readonly ticket: Ticket,
  internal readonly path: Path,
  lock: io.File,
}
  claim @ticket.codes.size == @plan.products

pub fn take_seat(path: Path, name: Str) -> Seat {
  // The seat has the codes of the order that was saved for this taster.
  claim if succeeds {
    any study_file.save(_, saved) returned _ {
      saved.plan == result.plan
        and saved.tasters.get(result.ticket.key) is some(taster)
        and taster.session == result.ticket.session
        and saved.plan.codes[taster.order] == result.ticket.codes
    }
  }

  // That taster is the one who was named.
  claim if succeeds { Study.arrive(name: name) returned result.ticket }

  place = open_study(path)
  study_file.change(place, (edit study, now) => {
    ticket = study.arrive(name, study.draw_session(), now)

    // This is locked before the session is saved, so that nobody finds it live and unlocked.
    Seat { plan: study.plan, ticket, path, lock: lock_session(place, ticket.session) }
  })
}

// Booths call this through the recovery module, which allows for a folder that's been copied.
internal fn record(place: Place, seat: Seat, update: Update) {
  study_file.change(place, (edit study, now) => {
    if study.plan != Plan { ..seat.plan, ballot: study.plan.ballot } { fail Problem.replaced_study }

    // The ballot can only have changed after this session was abandoned.
    if study.plan.ballot != seat.plan.ballot { fail Refusal.session_ended }

    // allow(slow-guard): a session has a handful of scores, and the save costs far more.
    study.record(seat.ticket, update, now)
  })
}

// Locks the session's file in this folder, and makes the file if it's missing. Returns false if it
// was locked already.
internal fn Seat.take_lock_back(edit self, place: Place) -> Bool {
  if is_running(place, @ticket.session) { return false }
  @lock = lock_session(place, @ticket.session)
  true
}
