// One taster's session. A booth can't show a product's name, because it never reads them.
import io
import system
import tasks
import unicode
import ./folder/key_file
import ./folder/place { Problem }
import ./folder/recovery
import ./folder/seats { Seat }
import ./plan { Ballot, Question, TopScore, fits_ballot }
import ./spelling
import ./study { Update }

pub type TasterId = Text where is_taster_id(it), "can't be blank or have control characters"

fn is_taster_id(text: Str) -> Bool {
  not spelling.looks_blank(text) and not text.chars.any(char => char.is_unsafe_to_print())
}

table Departure | message: Str {
  left          | "You left before the end, so your scores won't be used. You can start again."
  idle          | "No score came in time, so your scores won't be used. You can start again."
}

// Returns the exit code, which is 0 only if the session was completed and saved.
pub fn run(path: Path, taster: TasterId?) -> u8 {
  claim never uses key_file.load_key

  serve(path, taster) catch failure {
    message: Text = match failure {
      Departure(departure) => "\n{departure.message}"  // The prompt's line is still open.
      study.Refusal(refusal) => refusal.message
      Problem(problem) => "Please call the panel leader: {problem.message}."
      // This leaves out the path, since a folder may be named after its products.
      io.Error(error) => "Please call the panel leader: {error.reason}."
    }

    discard_typing()
    io.print_error(message)
    return 1
  }

  discard_typing()
  0
}

fn serve(path: Path, taster: TasterId?) {
  // A taster is only told that their scores are saved once a full set of them has been.
  claim before confirm_saved {
    any record_patiently(seat, update) returned _ {
      update is :finished(scores) and scores.size == seat.plan.score_count()
    }
  }

  // With a ballot, scores are only sent to the study straight after a y.
  claim before record_patiently(seat, update) {
    seat.plan.ballot is none
      or update is :still_here
      or (last ask returned answer and answer is "y" | "Y")
  }

  name = taster else ask_for_id()
  var seat = seats.take_seat(path, unicode.trim(name))
  io.write_stdout(greeting(seat))

  var scores = List<Int>()
  for position in 0..seat.ticket.codes.size {
    invariant scores.size == position * seat.plan.question_count()

    scores.append(score_sample(edit seat, position))
    if position + 1 < seat.ticket.codes.size { record_patiently(edit seat, :still_here) }
  }

  record_patiently(edit seat, :finished(scores))
  confirm_saved()
}

fn confirm_saved() { io.write_stdout("\nYour scores are saved. Thank you!\n") }

// A failing disk or an outage shouldn't cost a taster their sitting, so this tries for as long as
// the session could still be live. It tries often, since an outage may end just short of that.
fn record_patiently(edit seat: Seat, update: Update) {
  claim if succeeds {
    any recovery.record(seated, given) returned _ {
      seated.plan == old seat.plan and seated.ticket == old seat.ticket and given == update
    }
  }

  deadline = Clock.monotonic() + seat.plan.idle_limit
  var has_warned = false
  loop {
    recovery.record(edit seat, update) catch failure {
      reason: Text = match failure {
        io.Error(error) => "{error.reason}"
        Problem(problem) if problem is :no_study | :damaged_study => problem.message
        else => fail failure
      }

      if Clock.monotonic() >= deadline { fail failure }
      if not has_warned {
        io.print_error("Still trying to save. Please call the panel leader: {reason}.")
      }

      has_warned = true
      if tasks.sleep(100ms) is not :woke { fail failure }
      continue
    }

    return
  }
}

fn greeting(seat: Seat) -> Text {
  welcome = if seat.ticket.is_returning {
    "Welcome back. Please start again from the first sample."
  } else {
    "Welcome."
  }

  codes = seat.ticket.codes.map(code => "{code}").join(" ")
  going_back = if seat.plan.ballot is none { "" } else { ", or b to go back" }
  "{welcome}\nYour samples, in order: {codes}\nType q to leave{going_back}.\n\n"
}

fn ask_for_id() -> TasterId {
  var queried: TasterId? = none
  loop {
    answer = ask(match queried {
      none => "Your taster ID: "
      some(id) => "If {id} is your ID, type yes. If not, type your ID: "
    })

    if queried.take() is some(id) {
      if spelling.reading(answer) == "yes" { return id }
      if spelling.reading(answer) == "no" { continue }
    }

    typed = TasterId.of(answer) else continue
    if not may_be_stray(typed) { return typed }
    queried = typed
  }
}

// Whether this could be an answer for a session that has ended. Some panels do have such IDs.
fn may_be_stray(typed: Str) -> Bool {
  seen = spelling.reading(typed)
  digits = seen.strip_prefix("+") else seen.trim_prefix("-")
  seen is "q" | "b" | "y" or (digits != "" and digits.chars.all(char => unicode.is_digit(char)))
}

// Returns the scores that the taster keeps for this sample.
fn score_sample(edit seat: Seat, position: Size) -> List<Int> {
  claim if succeeds { result.size == seat.plan.question_count() }

  codes = seat.ticket.codes
  heading = "Sample {position + 1} of {codes.size}: taste {codes[position]}"
  ballot = seat.plan.ballot
    else return [before_idle(seat, () => ask_for_only_score(heading, seat.plan.top_score))]

  io.write_stdout("{heading}.\n")
  fill_in(edit seat, ballot)
}

fn ask_for_only_score(heading: Str, top: TopScore) -> Int {
  claim if succeeds { 1 <= result <= top }

  loop {
    answer = ask_or_leave("{heading}, and score it from 1 to {top}: ")
    if accept_score(answer, top) is some(score) { return score }
  }
}

// The answers that restart the idle limit.
type Progress = scored(Int) | kept

fn fill_in(edit seat: Seat, ballot: Ballot) -> List<Int> {
  // These are the scores that the taster agreed to keep.
  claim if succeeds { last ask_to_keep(shown) returned true and shown == result }
  claim if succeeds { fits_ballot(result, ballot) }

  var draft = List<Int>()
  loop {
    invariant draft.size <= ballot.size and fits_ballot(draft, ballot[..draft.size])

    match before_idle(seat, () => ask_until_progress(ballot, edit draft)) {
      :scored(score) => draft.push(score)
      :kept => return draft
    }

    record_patiently(edit seat, :still_here)
  }
}

// Asks the first question that the draft has no score for, or else whether to keep it. Going back
// happens in here, so that it doesn't restart the idle limit.
fn ask_until_progress(ballot: Ballot, edit draft: List<Int>) -> Progress {
  loop {
    if ballot.get(draft.size) is some(question) {
      if ask_question(question, can_go_back: draft.size > 0) is some(score) {
        return :scored(score)
      }
    } else if ask_to_keep(draft) {
      return :kept
    }

    _ = draft.pop()
  }
}

// Returns none if the taster goes back.
fn ask_question(question: Question, can_go_back: Bool) -> Int? {
  loop {
    answer = ask_or_leave("{question.name}, from 1 to {question.top}: ")
    if can_go_back and answer is "b" | "B" { return none }
    if accept_score(answer, question.top) is some(score) { return score }
  }
}

// Returns false if the taster goes back.
fn ask_to_keep(draft: [Int]) -> Bool {
  given = draft.map(score => "{score}").join(", ")
  loop {
    match ask_or_leave("You gave {given}. Type y to keep, or b to go back: ") {
      "y" | "Y" => return true
      "b" | "B" => return false
      else => io.write_stdout("Please type y or b.\n")
    }
  }
}

// Tells the taster if their answer isn't a score.
fn accept_score(answer: Str, top: TopScore) -> Int? {
  if answer.to_int() is some(score) and 1 <= score <= top { return score }
  io.write_stdout("Please type a whole number from 1 to {top}.\n")
  none
}

fn before_idle<R: Owned>(seat: Seat, asking: fn() -> R fails Departure | io.Error) -> R {
  tasks.limit_waits(seat.plan.idle_limit, asking) catch io.Error { reason: :busy | :canceled, .. } {
    fail Departure.idle
  }
}

fn ask_or_leave(prompt: Str) -> Text {
  answer = ask(prompt)
  if answer is "q" | "Q" { fail Departure.left }
  answer
}

// This reads no further than the line, which leaves the rest of a pipe for the next taster's booth.
fn ask(prompt: Str) -> Text {
  discard_typing()
  io.write_stdout(prompt)
  typed = io.read_stdin_line(system.no_limit) else fail Departure.left

  // Bytes that aren't text are a wrong answer, like a blank line.
  unicode.trim(typed.utf8() else "")
}

// A terminal keeps what was typed for its next reader, where it would become the score of a sample
// that hasn't been tasted, or the next taster's ID. Raw mode makes a half-typed line readable too.
fn discard_typing() {
  if not Terminal.is_terminal(:input) { return }
  :done(previous) = Terminal.set_input_mode(:raw) else return
  while tasks.limit_waits(50ms, () => Stdin.read(4096)) is :ok(_) {}
  _ = Terminal.set_input_mode(previous)
}
