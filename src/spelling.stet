// People tell tasters' IDs and products' names apart by eye, so the program does too. Text that's
// pasted, or read from a file, often has characters that don't show.
import unicode

// Leaves out the characters that don't show, and has one space between words.
pub fn as_seen(text: Str) -> Text {
  var shown = ""
  for char in text.chars {
    if not unicode.is_default_ignorable(char) { shown.push_char(char) }
  }

  unicode.words(shown).join(" ")
}

pub fn looks_blank(text: Str) -> Bool { as_seen(text).is_empty() }

// Two names read the same if these are equal. Case doesn't count.
pub fn reading(name: Str) -> Text { unicode.name_key(as_seen(name)) }

// Whether part of the text reads as the name, with no letter or digit straight before or after it.
// This goes by graphemes, so that an accent or a vowel sign counts as part of its letter.
pub fn mentions(text: Str, name: Str) -> Bool {
  (text_reading, name_reading) = (reading(text), reading(name))
  whole = unicode.graphemes(text_reading).list()
  wanted = unicode.graphemes(name_reading).list()
  for start in 0..=whole.size - wanted.size {
    end = start + wanted.size
    is_joined = (start > 0 and is_letter_or_digit(whole[start - 1]))
      or (end < whole.size and is_letter_or_digit(whole[end]))
    if not is_joined and whole[start..end] == wanted { return true }
  }

  false
}

fn is_letter_or_digit(grapheme: Str) -> Bool {
  grapheme.chars.any(char => unicode.is_letter(char) or unicode.is_digit(char))
}
