import ./helpers { aroma_and_body, study_of }
import ./plan { Question }

const milks: List<Text> = ["Oatt", "Soy milk", "Café"]

// Its codes are 101, 102, 103, 201 and so on, and it asks about Aroma, Body and Rice-like coating.
fn plan_for(names: [Text]) -> Plan {
  var ballot = aroma_and_body()
  ballot.push(Question { name: "Rice-like coating", top: 9 })
  Plan { ..study_of(names.size).plan, ballot }
}

fn renamed(names: [Text], old_name: Str, new_name: Str) -> (Text, List<Text>) {
  var after = copy names
  was = rename(edit after, plan_for(names), old_name, new_name)
  (was, after)
}

fn refusal(names: [Text], old_name: Str, new_name: Str) -> BadName? {
  var after = copy names
  _ = rename(edit after, plan_for(names), old_name, new_name) catch bad {
    expect after == names
    return bad
  }

  none
}

test "the old name is found however it's spelled, and the product keeps its place" {
  typed = each("Soy milk", " SOY  MILK ", "\u{feff}soy\u{a0}milk")
  expect renamed(milks, typed, "Pea") == ("Soy milk", ["Oatt", "Pea", "Café"])
  expect renamed(milks, "CAFE\u{301}", "Pea") == ("Café", ["Oatt", "Soy milk", "Pea"])
}

test "the new name is kept as it's typed, and may be the same name" {
  typed = each(" Oat,  plain ", "Oat\u{200b}", "OATT", "Oatt", "Soy", "Cafe")
  expect renamed(milks, "oatt", typed) == ("Oatt", [typed, "Soy milk", "Café"])
}

test "an old name that isn't a product's is at fault, whatever the new one" {
  (typed, new_name) = (each("Oat", "Soy", "Cafe", ""), each("Pea", " ", "Café"))
  expect refusal(milks, typed, new_name) == BadName { typed, flaw: :unknown }
}

test "the new name can't look blank, or read the same as another product's" {
  (typed, flaw) = each(
    ("", Flaw.blank),
    (" \u{200b}\u{3164}", Flaw.blank),
    ("Café", Flaw.repeated),
    ("cafe\u{301}", Flaw.repeated),
    (" soy  MI\u{ad}LK", Flaw.repeated),
  )
  expect refusal(milks, "Oatt", typed) == BadName { typed, flaw }
}

test "of two names that read the same, the exact spelling is picked, or else the first" {
  twins: List<Text> = ["Oat milk", "Oat  milk"]
  expect renamed(twins, "Oat  milk", "Soy") == ("Oat  milk", ["Oat milk", "Soy"])
  expect renamed(twins, "OAT  MILK", "Soy") == ("Oat milk", ["Soy", "Oat  milk"])
  expect refusal(twins, "Oat milk", "OAT MILK")?.flaw == :repeated
}

test "two names that an earlier version told apart by an i are each found by their own spelling" {
  twins: List<Text> = ["İncir", "incir"]
  expect renamed(twins, each("İncir", " İNCir"), "Fig") == ("İncir", ["Fig", "incir"])
  expect renamed(twins, each("incir", " INCIR"), "Fig") == ("incir", ["İncir", "Fig"])
}

test "the new name can't be in a question, as the ballot judges that" {
  typed = each("Aroma", " BODY ", "rice", "Ri\u{200b}ce", "like  coating")
  expect refusal(milks, "Oatt", typed) == BadName { typed, flaw: :in_question }
  expect refusal(milks, "Oatt", each("Oat", "Rice milk", "Full body", "Ice")) is none
}

test "the new name can't have one of the codes as a number" {
  typed = each("101", "Batch 603", "7/B302x", "Lot 0201", "Lot ２０１", "Lot 2\u{200b}01")
  expect refusal(milks, "Oatt", typed) == BadName { typed, flaw: :has_code }
  expect refusal(milks, "Oatt", each("Batch 104", "1010", "10 1", "9".repeat(30))) is none
}

test "a name that the booths already show can be respelled or replaced, and holds up no other" {
  edited: List<Text> = ["Rice", "Batch 101", "Soy"]
  (old_name, new_name) = each(
    ("Rice", "RICE"),
    ("Rice", "Oat"),
    ("Batch 101", "batch 101"),
    ("Batch 101", "Batch 104"),
    ("Soy", "Pea"),
  )
  expect refusal(edited, old_name, new_name) is none
}
