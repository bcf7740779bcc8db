// Reads a taster's answers, from a terminal or from a pipe.
import io
import system
import tasks
import unicode

// Why the answers stopped before the end.
internal table Departure | message: Str {
  left                   | "You left before the end, so your scores won't be used. You can start again."
  idle                   | "No score came in time, so your scores won't be used. You can start again."
}

// This reads no further than the line, which leaves the rest of a pipe for the next taster's booth.
internal fn ask(prompt: Str) -> Text {
  discard_typing()
  io.write_stdout(prompt)
  typed = io.read_stdin_line(system.no_limit) else fail Departure.left

  // Bytes that aren't text are a wrong answer, like a blank line.
  unicode.trim(typed.utf8() else "")
}

// Typing is discarded until none has come for this long. It can't be 0s, which would cancel the
// read before it took what's waiting. It also delays every prompt, so it has to stay too short for
// a taster to notice.
const quiet_spell = 50ms

// A terminal keeps what was typed for its next reader, where it would become the score of a sample
// that hasn't been tasted, or the next taster's ID. Raw mode makes a half-typed line readable too.
internal fn discard_typing() {
  if not Terminal.is_terminal(:input) { return }
  :done(previous) = Terminal.set_input_mode(:raw) else return
  while tasks.limit_waits(quiet_spell, () => Stdin.read(4096)) is :ok(_) {}
  _ = Terminal.set_input_mode(previous)
}
