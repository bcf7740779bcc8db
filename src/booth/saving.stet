// Saves a session's updates, and keeps trying if the study is out of reach.
import io
import tasks
import /src/study { Update }
import /src/folder/place { Problem }
import /src/folder/recovery
import /src/folder/seats { Seat }

// A failing disk or an outage shouldn't cost a taster their sitting, so this tries for as long as
// the session could still be live. It tries often, since an outage may end just short of that.
internal fn record_patiently(edit seat: Seat, update: Update) {
  claim if succeeds {
    any recovery.record(seated, given) returned _ {
      seated.plan == old seat.plan and seated.ticket == old seat.ticket and given == update
    }
  }

  deadline = Clock.monotonic() + seat.plan.idle_limit
  var has_warned = false
  loop {
    recovery.record(edit seat, update) catch failure {
      reason: Text = match failure {
        io.Error(error) => "{error.reason}"
        Problem(problem) if problem is :no_study | :damaged_study => problem.message
        else => fail failure
      }

      if Clock.monotonic() >= deadline { fail failure }
      if not has_warned {
        io.print_error("Still trying to save. Please call the panel leader: {reason}.")
      }

      has_warned = true
      if tasks.sleep(100ms) is not :woke { fail failure }
      continue
    }

    return
  }
}
