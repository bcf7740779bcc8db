// One taster's session. A booth can't show a product's name, because it never reads them.
import io
import unicode
import /src/study
import /src/folder/key_file
import /src/folder/place { Problem }
import /src/folder/seats { Seat }
import ./id_prompt { TasterId, ask_for_id }
import ./questions { score_sample }
import ./saving { record_patiently }
import ./terminal { Departure, discard_typing }

// Returns the exit code, which is 0 only if the session was completed and saved.
pub fn run(path: Path, taster: TasterId?) -> u8 {
  claim never uses key_file.load_key

  serve(path, taster) catch failure {
    message: Text = match failure {
      Departure(departure) => "\n{departure.message}"  // The prompt's line is still open.
      study.Refusal(refusal) => refusal.message
      Problem(problem) => "Please call the panel leader: {problem.message}."
      // This leaves out the path, since a folder may be named after its products.
      io.Error(error) => "Please call the panel leader: {error.reason}."
    }

    discard_typing()
    io.print_error(message)
    return 1
  }

  discard_typing()
  0
}

fn serve(path: Path, taster: TasterId?) {
  // A taster is only told that their scores are saved once a full set of them has been.
  claim before confirm_saved {
    any record_patiently(seat, update) returned _ {
      update is :finished(scores) and scores.size == seat.plan.score_count()
    }
  }

  // With a ballot, scores are only sent to the study straight after a y.
  claim before record_patiently(seat, update) {
    seat.plan.ballot is none
      or update is :still_here
      or (last terminal.ask returned answer and answer is "y" | "Y")
  }

  name = taster else ask_for_id()
  var seat = seats.take_seat(path, unicode.trim(name))
  io.write_stdout(greeting(seat))

  var scores = List<Int>()
  for position in 0..seat.ticket.codes.size {
    invariant scores.size == position * seat.plan.question_count()

    scores.append(score_sample(edit seat, position))
    if position + 1 < seat.ticket.codes.size { record_patiently(edit seat, :still_here) }
  }

  record_patiently(edit seat, :finished(scores))
  confirm_saved()
}

fn confirm_saved() { io.write_stdout("\nYour scores are saved. Thank you!\n") }

fn greeting(seat: Seat) -> Text {
  welcome = if seat.ticket.is_returning {
    "Welcome back. Please start again from the first sample."
  } else {
    "Welcome."
  }

  codes = seat.ticket.codes.map(code => "{code}").join(" ")
  going_back = if seat.plan.ballot is none { "" } else { ", or b to go back" }
  "{welcome}\nYour samples, in order: {codes}\nType q to leave{going_back}.\n\n"
}
