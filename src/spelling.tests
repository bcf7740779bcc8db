// Each way to type the one letter. The last two have the dot as a character of its own.
table LetterI     | text: Str {
  small           | "i"
  capital         | "I"
  small_dotless   | "ı"
  capital_dotted  | "İ"
  capital_and_dot | "I\u{307}"
  small_and_dot   | "i\u{307}"
}

// No two of these read the same.
table Letter   | pattern: Str {
  i            | "*"
  i_acute      | "*\u{301}"
  i_circumflex | "*\u{302}"
  i_dot_below  | "*\u{323}"
  s            | "s"
  s_cedilla    | "ş"
  z            | "z"
  z_dotted     | "ż"
  l            | "l"
}

data Typed { letter: Letter, i: LetterI, is_upper: Bool, is_composed: Bool }

fn Typed.text(self) -> Text {
  cased = if @is_upper { unicode.upper(@letter.pattern) } else { copy @letter.pattern }
  text = cased.replace("*", @i.text)
  if @is_composed { unicode.nfc(text) } else { unicode.nfd(text) }
}

fn word(letters: [Typed]) -> Text { letters.map(typed => typed.text()).join("") }

test "a name reads the same however its letters are typed, and is found in a question" (
  letters: List<(Typed, Typed)>,
) {
  name = "K" + word(letters.map(((first, _)) => first))
  again = "k" + word(letters.map(((first, other)) => Typed { ..other, letter: first.letter }))
  expect reading(name) == reading(again)
  expect mentions("Bu {again} tadı", name)
}

test "two letters read the same exactly when they're one letter with the same accents" (
  first: Typed,
  second: Typed,
) {
  expect (reading(first.text()) == reading(second.text())) == (first.letter == second.letter)
  expect mentions(first.text(), second.text()) == (first.letter == second.letter)
}

// Existing studies have their tasters under these keys.
test saved_key {
  " Ann  Lee "  => "ann  lee"
  "Ann\u{200b}" => "ann\u{200b}"
  "Işık"        => "işık"
  "IŞIK"        => "işik"
}

test "of two tasters who read the same, the one under the typed ID's key is found, or else the first" {
  saved: Map<Text, Text> = Map.of_pairs([("al b", "Al B"), ("al  b", "Al  B")])
  (typed, key) = each(("AL  B", "al  b"), ("AL B", "al b"), ("Al   B", "al b"), ("Al C", "al c"))
  expect key_in(saved, name => copy name, typed) == key
}
