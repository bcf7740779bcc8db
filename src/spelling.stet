// People tell tasters' IDs and products' names apart by eye, so the program does too. Text that's
// pasted, or read from a file, often has characters that don't show.
//
// A name is saved and shown as it was typed. These forms are made from it:
//
//   reading    is what's compared. It's never saved, so its rules can change.
//   saved_key  is what a taster is saved under in study.json, so its rules can't.
//   caseless   only matters to older studies. It was the reading until the four i's became one.
//
// The reading alone decides whether a name matches. But an older study or an edited file may have
// two names that read the same, and the other forms then choose between them.
import unicode

// Leaves out the characters that don't show, and has one space between words.
fn as_seen(text: Str) -> Text {
  var shown = ""
  for char in text.chars {
    if not unicode.is_default_ignorable(char) { shown.push_char(char) }
  }

  unicode.words(shown).join(" ")
}

pub fn looks_blank(text: Str) -> Bool { as_seen(text).is_empty() }

// Two names read the same if these are equal. Case doesn't count. Turkish pairs I with ı and İ with
// i, while other languages pair I with i, so all four are one letter.
pub fn reading(name: Str) -> Text { with_one_i(caseless(name)) }

// This goes by Unicode's usual rules, which turn İ into an i and a separate dot.
fn caseless(name: Str) -> Text { unicode.name_key(as_seen(name)) }

// Unlike `caseless`, this keeps the width of gaps and the characters that don't show.
pub fn saved_key(name: Str) -> Text { unicode.name_key(name) }

fn with_one_i(lower: Str) -> Text {
  if lower.is_ascii() { return lower }

  decomposed = unicode.nfd(lower).replace("ı", "i")
  unicode.graphemes(decomposed)
    .map(letter => if letter.starts_with("i") {
      letter.replace("\u{307}", "")
    } else {
      copy letter
    })
    .join("")
}

// Finds a name that reads as the one that's typed. If several do, it prefers the exact spelling,
// then one with the same caseless form, and then the first.
pub fn find(names: [Text], typed: Str) -> Size? {
  claim match result {
    some(at) => at < names.size and reading(names[at]) == reading(typed)
    none => every name in names { reading(name) != reading(typed) }
  }

  (close, wanted) = (caseless(typed), reading(typed))
  names.find_where(name => name == typed)
    else names.find_where(name => caseless(name) == close)
    else names.find_where(name => reading(name) == wanted)
}

// Does the same for names that are saved under their `saved_key`, and prefers the one under the
// typed name's own. Returns the key of the one that's found, or else the key for a new one.
pub fn key_in<T>(saved: Map<Text, T>, name_of: pure fn(T) -> Text, typed: Str) -> Text {
  claim saved.has(result) or every _, each in saved { reading(name_of(each)) != reading(typed) }
  claim result == saved_key(typed)
    or (saved.get(result) is some(found) and reading(name_of(found)) == reading(typed))

  key = saved_key(typed)
  if saved.has(key) { return key }

  at = find(saved.map((_, each) => name_of(each)), typed) else return key
  saved.keys()[at]
}

// Whether part of the text reads as the name, with no letter or digit straight before or after it.
// This goes by graphemes, so that an accent or a vowel sign counts as part of its letter.
pub fn mentions(text: Str, name: Str) -> Bool {
  (text_reading, name_reading) = (reading(text), reading(name))
  whole = unicode.graphemes(text_reading).list()
  wanted = unicode.graphemes(name_reading).list()
  for start in 0..=whole.size - wanted.size {
    end = start + wanted.size
    is_joined = (start > 0 and is_letter_or_digit(whole[start - 1]))
      or (end < whole.size and is_letter_or_digit(whole[end]))
    if not is_joined and whole[start..end] == wanted { return true }
  }

  false
}

fn is_letter_or_digit(grapheme: Str) -> Bool {
  grapheme.chars.any(char => unicode.is_letter(char) or unicode.is_digit(char))
}

// Recipes are often known by a number, as in "Batch 317", and that number wouldn't be a blind code.
pub fn numbers_in(name: Str) -> List<Int> {
  var ascii = ""
  for char in as_seen(name).chars {
    if unicode.digit_value(char) is some(digit) { ascii.add_int(digit) } else { ascii.push(' ') }
  }

  ascii.words().filter_map(digits => digits.to_int())
}
