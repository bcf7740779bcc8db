// Asks for a sample's scores, with a ballot or without one, within the idle limit.
import io
import tasks
import /src/plan { Ballot, Question, TopScore, fits_ballot }
import /src/folder/seats { Seat }
import ./saving { record_patiently }
import ./terminal { Departure, ask }

// Returns the scores that the taster keeps for this sample.
internal fn score_sample(edit seat: Seat, position: Size) -> List<Int> {
  claim if succeeds { result.size == seat.plan.question_count() }

  codes = seat.ticket.codes
  heading = "Sample {position + 1} of {codes.size}: taste {codes[position]}"
  ballot = seat.plan.ballot
    else return [before_idle(seat, () => ask_for_only_score(heading, seat.plan.top_score))]

  io.write_stdout("{heading}.\n")
  fill_in(edit seat, ballot)
}

fn ask_for_only_score(heading: Str, top: TopScore) -> Int {
  claim if succeeds { 1 <= result <= top }

  loop {
    answer = ask_or_leave("{heading}, and score it from 1 to {top}: ")
    if accept_score(answer, top) is some(score) { return score }
  }
}

// The answers that restart the idle limit.
type Progress = scored(Int) | kept

fn fill_in(edit seat: Seat, ballot: Ballot) -> List<Int> {
  // These are the scores that the taster agreed to keep.
  claim if succeeds { last ask_to_keep(shown) returned true and shown == result }
  claim if succeeds { fits_ballot(result, ballot) }

  var draft = List<Int>()
  loop {
    invariant draft.size <= ballot.size and fits_ballot(draft, ballot[..draft.size])

    match before_idle(seat, () => ask_until_progress(ballot, edit draft)) {
      :scored(score) => draft.push(score)
      :kept => return draft
    }

    record_patiently(edit seat, :still_here)
  }
}

// Asks the first question that the draft has no score for, or else whether to keep it. Going back
// happens in here, so that it doesn't restart the idle limit.
fn ask_until_progress(ballot: Ballot, edit draft: List<Int>) -> Progress {
  loop {
    if ballot.get(draft.size) is some(question) {
      if ask_question(question, can_go_back: draft.size > 0) is some(score) {
        return :scored(score)
      }
    } else if ask_to_keep(draft) {
      return :kept
    }

    _ = draft.pop()
  }
}

// Returns none if the taster goes back.
fn ask_question(question: Question, can_go_back: Bool) -> Int? {
  loop {
    answer = ask_or_leave("{question.name}, from 1 to {question.top}: ")
    if can_go_back and answer is "b" | "B" { return none }
    if accept_score(answer, question.top) is some(score) { return score }
  }
}

// Returns false if the taster goes back.
fn ask_to_keep(draft: [Int]) -> Bool {
  given = draft.map(score => "{score}").join(", ")
  loop {
    match ask_or_leave("You gave {given}. Type y to keep, or b to go back: ") {
      "y" | "Y" => return true
      "b" | "B" => return false
      else => io.write_stdout("Please type y or b.\n")
    }
  }
}

// Tells the taster if their answer isn't a score.
fn accept_score(answer: Str, top: TopScore) -> Int? {
  if answer.to_int() is some(score) and 1 <= score <= top { return score }
  io.write_stdout("Please type a whole number from 1 to {top}.\n")
  none
}

fn before_idle<R: Owned>(seat: Seat, asking: fn() -> R fails Departure | io.Error) -> R {
  tasks.limit_waits(seat.plan.idle_limit, asking) catch io.Error { reason: :busy | :canceled, .. } {
    fail Departure.idle
  }
}

fn ask_or_leave(prompt: Str) -> Text {
  answer = ask(prompt)
  if answer is "q" | "Q" { fail Departure.left }
  answer
}
