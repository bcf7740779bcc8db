// What a booth shows, and what tasters do there.
import server/scenarios { HostProcess, becomes_true, run_command, start_command, wait }

// A score on the usual scale.
pub type Mark = Int where 1 <= it <= 9

pub const id_prompt = "Your taster ID: "
pub const welcome = "Welcome.\n"
pub const welcome_back = "Welcome back. Please start again from the first sample.\n"
pub const codes_label = "Your samples, in order: "
pub const thanks = "\nYour scores are saved. Thank you!\n"

pub const session_ended =
  "This session has ended, and its scores won't be used. You can start again.\n"

// These are for the ballot in `with_ballot_study`.
pub const aroma_prompt = "Aroma, from 1 to 20: "
pub const body_prompt = "Body, from 1 to 5: "

pub fn id_query(typed: Str) -> Text { "If {typed} is your ID, type yes. If not, type your ID: " }

pub fn keep_prompt(scores: Str) -> Text { "You gave {scores}. Type y to keep, or b to go back: " }

pub fn spaced(numbers: [Int]) -> Text { numbers.map(number => "{number}").join(" ") }

// What a booth shows between its welcome and its thanks. With a ballot, it takes each sample's
// prompts. With none, the scale is 9 and every score makes sense.
pub fn samples_screen(codes: [Int], prompts: [Text] = []) -> Text {
  going_back = if prompts.is_empty() { "" } else { ", or b to go back" }
  var screen = "{codes_label}{spaced(codes)}\nType q to leave{going_back}.\n\n"
  for at, code in codes {
    screen.add("Sample {at + 1} of {codes.size}: taste {code}")
    screen.add(if prompts.is_empty() { ", and score it from 1 to 9: " } else { ".\n{prompts[at]}" })
  }

  screen
}

pub fn codes_shown(screen: Str) -> List<Text> {
  (_, some(rest)) = screen.cut_text(codes_label) else return []
  rest.cut('\n').0.words().map(code => copy code)
}

pub fn wait_for_sample(booth: HostProcess, number: Int) {
  expect becomes_true(5s, () => booth.stdout().contains("Sample {number} of"))
}

// Starts a booth, and leaves its taster at the first sample.
pub fn sit_down(taster: Str) -> HostProcess {
  booth = start_command("booth s {taster}")
  wait_for_sample(booth, 1)
  booth
}

// Starts a booth, and leaves its taster at the second sample.
pub fn score_first_sample(taster: Str, score: Int) -> HostProcess {
  booth = sit_down(taster)
  booth.type_text("{score}\n")
  wait_for_sample(booth, 2)
  booth
}

// Runs a whole session, and returns its codes.
pub fn taste(taster: Str, scores: Str) -> List<Text> {
  session = run_command("booth s {taster}", input: "{scores.replace(" ", "\n")}\n")
  expect session.exit_code == 0
  codes_shown(session.stdout)
}

pub type Leaving = types_q | closes_input | is_killed | hangs_up | goes_idle

pub fn leave(booth: HostProcess, way: Leaving) {
  match way {
    :types_q => booth.type_text("q\n")
    :closes_input => booth.close_input()
    :is_killed => booth.signal(:kill)
    :hangs_up => booth.signal(:hup)
    :goes_idle => wait(10m)
  }

  expect booth.wait_for_exit(5s) is some(code) and code != 0
  expect booth.stderr() == match way {
    :types_q | :closes_input =>
      "\nYou left before the end, so your scores won't be used. You can start again.\n"
    :goes_idle => "\nNo score came in time, so your scores won't be used. You can start again.\n"
    :is_killed | :hangs_up => ""
  }
}
