// People tell tasters' IDs and products' names apart by eye, so the program does too. Text that's
// pasted, or read from a file, often has characters that don't show.
import unicode

// Leaves out the characters that don't show, and has one space between words.
pub fn as_seen(text: Str) -> Text {
  var shown = ""
  for char in text.chars {
    if not unicode.is_default_ignorable(char) { shown.push_char(char) }
  }

  unicode.words(shown).join(" ")
}

pub fn looks_blank(text: Str) -> Bool { as_seen(text).is_empty() }

// Two names read the same if these are equal. Case doesn't count.
pub fn reading(name: Str) -> Text { unicode.name_key(as_seen(name)) }
