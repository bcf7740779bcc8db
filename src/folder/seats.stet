// What a booth does in the folder: it takes a seat, and then records its session's updates.
import io
import /src/plan { Plan }
import /src/study { Refusal, Study, Ticket, Update }
import ./place { Place, Problem, open_study }
import ./session_locks { is_running, lock_session }
import ./study_file

// A booth's place in the study. Dropping it abandons the session, unless that's been completed.
pub type Seat { pub readonly plan: Plan, pub readonly ticket: Ticket, lock: io.File }
  claim @ticket.codes.size == @plan.products

pub fn take_seat(path: Path, name: Str) -> Seat {
  // The seat has the codes of the order that was saved for this taster.
  claim if succeeds {
    any study_file.save(_, saved) returned _ {
      saved.plan == result.plan
        and saved.tasters.get(result.ticket.key) is some(taster)
        and taster.session == result.ticket.session
        and saved.plan.codes[taster.order] == result.ticket.codes
    }
  }

  // That taster is the one who was named.
  claim if succeeds { Study.arrive(name: name) returned result.ticket }

  place = open_study(path)
  study_file.change(place, (edit study, now) => {
    ticket = study.arrive(name, study.draw_session(), now)

    // This is locked before the session is saved, so that nobody finds it live and unlocked.
    Seat { plan: study.plan, ticket, lock: lock_session(place, ticket.session) }
  })
}

pub fn record(path: Path, edit seat: Seat, update: Update) {
  claim seat.plan == old seat.plan and seat.ticket == old seat.ticket

  // A finished session's scores are saved as this taster's, in the study that they sat down to.
  claim if succeeds and update is :finished(scores) {
    any study_file.save(_, saved) returned _ {
      saved.plan == seat.plan and saved.tasters.get(seat.ticket.key)?.state == :completed(scores)
    }
  }

  // They count for the codes that this booth showed, whatever has become of the files since.
  claim before study_file.save(_, saved) {
    saved.tasters.get(old seat.ticket.key) is some(taster)
      and saved.plan.codes[taster.order] == old seat.ticket.codes
  }

  place = open_study(path)
  save_update(place, seat, update) catch Refusal.session_ended {
    // If the folder has come back as a copy, it may only be that nobody holds the session's file,
    // or that it has yet to be copied.
    if is_running(place, seat.ticket.session) { fail Refusal.session_ended }
    seat.lock = lock_session(place, seat.ticket.session)
    save_update(place, seat, update)
  }

  // The folder may have been given up for a copy meanwhile, and that wouldn't have this update.
  if not place.is_current() { fail Problem.no_study }
}

fn save_update(place: Place, seat: Seat, update: Update) {
  study_file.change(place, (edit study, now) => {
    if study.plan != Plan { ..seat.plan, ballot: study.plan.ballot } { fail Problem.replaced_study }

    // The ballot can only have changed after this session was abandoned.
    if study.plan.ballot != seat.plan.ballot { fail Refusal.session_ended }

    // allow(slow-guard): a session has a handful of scores, and the save costs far more.
    study.record(seat.ticket, update, now)
  })
}
