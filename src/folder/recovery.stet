// Keeps a sitting going when its folder comes back from an outage as a copy, as it does if it's
// moved to another disk and back. A booth can't tell when that has happened, so it opens the folder
// anew for each update, and allows for a copy that came before its turn or during it.
import /src/study { Refusal, Update }
import ./place { Place, Problem, open_study }
import ./seats { Seat }
import ./study_file

// Saves an update in the folder that's now at the seat's path.
pub fn record(edit seat: Seat, update: Update) {
  claim seat.plan == old seat.plan and seat.ticket == old seat.ticket

  // A finished session's scores are saved as this taster's, in the study that they sat down to.
  claim if succeeds and update is :finished(scores) {
    any study_file.save(_, saved) returned _ {
      saved.plan == seat.plan and saved.tasters.get(seat.ticket.key)?.state == :completed(scores)
    }
  }

  // They count for the codes that this booth showed, whatever has become of the files since.
  claim before study_file.save(_, saved) {
    saved.tasters.get(old seat.ticket.key) is some(taster)
      and saved.plan.codes[taster.order] == old seat.ticket.codes
  }

  place = open_study(seat.path)
  record_with_lock(place, edit seat, update)

  // A copy that took over during the turn may not have this update. That's reported as an outage,
  // so the booth tries again, in the copy.
  if not place.is_current() { fail Problem.no_study }
}

// Nobody holds the session's file in a copy, which may not even have it yet, so the booth's own
// session looks abandoned. A refusal saves nothing, and so that's undone by taking the lock back,
// unless another command has saved the study there first.
fn record_with_lock(place: Place, edit seat: Seat, update: Update) {
  seats.record(place, seat, update) catch Refusal.session_ended {
    if not seat.take_lock_back(place) { fail Refusal.session_ended }
    seats.record(place, seat, update)
  }
}
