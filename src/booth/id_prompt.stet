// Asks a taster for their ID, and checks one that may have been meant for an earlier session.
import unicode
import /src/spelling
import ./terminal { ask }

pub type TasterId = Text where is_taster_id(it), "can't be blank or have control characters"

fn is_taster_id(text: Str) -> Bool {
  not spelling.looks_blank(text) and not text.chars.any(char => char.is_unsafe_to_print())
}

internal fn ask_for_id() -> TasterId {
  var queried: TasterId? = none
  loop {
    answer = ask(match queried {
      none => "Your taster ID: "
      some(id) => "If {id} is your ID, type yes. If not, type your ID: "
    })

    if queried.take() is some(id) {
      if spelling.reading(answer) == "yes" { return id }
      if spelling.reading(answer) == "no" { continue }
    }

    typed = TasterId.of(answer) else continue
    if not may_be_stray(typed) { return typed }
    queried = typed
  }
}

// Whether this could be an answer for a session that has ended. Some panels do have such IDs.
fn may_be_stray(typed: Str) -> Bool {
  seen = spelling.reading(typed)
  digits = seen.strip_prefix("+") else seen.trim_prefix("-")
  seen is "q" | "b" | "y" or (digits != "" and digits.chars.all(char => unicode.is_digit(char)))
}
