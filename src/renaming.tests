const milks: List<Text> = ["Oatt", "Soy milk", "Café"]

fn renamed(names: [Text], old_name: Str, new_name: Str) -> (Text, List<Text>) {
  var after = copy names
  was = rename(edit after, old_name, new_name)
  (was, after)
}

fn refusal(names: [Text], old_name: Str, new_name: Str) -> BadName? {
  var after = copy names
  _ = rename(edit after, old_name, new_name) catch bad {
    expect after == names
    return bad
  }

  none
}

test "the old name is found however it's spelled, and the product keeps its place" {
  typed = each("Soy milk", " SOY  MILK ", "\u{feff}soy\u{a0}milk")
  expect renamed(milks, typed, "Pea") == ("Soy milk", ["Oatt", "Pea", "Café"])
  expect renamed(milks, "CAFE\u{301}", "Pea") == ("Café", ["Oatt", "Soy milk", "Pea"])
}

test "the new name is kept as it's typed, and may be the same name" {
  typed = each(" Oat,  plain ", "Oat\u{200b}", "OATT", "Oatt", "Soy", "Cafe")
  expect renamed(milks, "oatt", typed) == ("Oatt", [typed, "Soy milk", "Café"])
}

test "an old name that isn't a product's is at fault, whatever the new one" {
  (typed, new_name) = (each("Oat", "Soy", "Cafe", ""), each("Pea", " ", "Café"))
  expect refusal(milks, typed, new_name) == BadName { typed, flaw: :unknown }
}

test "the new name can't look blank, or read the same as another product's" {
  (typed, flaw) = each(
    ("", Flaw.blank),
    (" \u{200b}\u{3164}", Flaw.blank),
    ("Café", Flaw.repeated),
    ("cafe\u{301}", Flaw.repeated),
    (" soy  MI\u{ad}LK", Flaw.repeated),
  )
  expect refusal(milks, "Oatt", typed) == BadName { typed, flaw }
}

test "of two names that read the same, the exact spelling is picked, or else the first" {
  twins: List<Text> = ["Oat milk", "Oat  milk"]
  expect renamed(twins, "Oat  milk", "Soy") == ("Oat  milk", ["Oat milk", "Soy"])
  expect renamed(twins, "OAT  MILK", "Soy") == ("Oat milk", ["Soy", "Oat  milk"])
  expect refusal(twins, "Oat milk", "OAT MILK")?.flaw == :repeated
}
