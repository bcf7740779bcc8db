const milks: List<Text> = ["Oat", " Soy  milk", "Café", "Rose", "317", "C++", "ha ha", "दाल"]

// What's wrong with a question that comes after Aroma.
fn flaw_of(text: Str) -> Flaw? {
  _ = parse(["Aroma", text], 9, milks) catch bad {
    expect bad.typed == text
    return bad.flaw
  }

  none
}

test "a question has its own top or the study's, and no spaces around its name" {
  expect parse(["Aroma", " Mouth  coating\u{a0}:5", "Sweet: 2 ", "12:100"], 7, milks) == [
    Question { name: "Aroma", top: 7 },
    Question { name: "Mouth  coating", top: 5 },
    Question { name: "Sweet", top: 2 },
    Question { name: "12", top: 100 },
  ]
}

test "a name can't look blank or have control characters" {
  expect flaw_of(each("", " ", ":5", "\u{200b} \u{3164}:5")) == :blank
  expect flaw_of(each("A\nB", "Body\t", "\u{1b}[2J", "A\u{202e}B:5")) == :unprintable
}

test "only a whole number of at least 2 can follow a colon" {
  top = each("", "1", "0", "-3", "2.5", "five", "99999999999999999999", "thin:5", "5:5", ":5")
  expect flaw_of("Body:{top}") == :bad_top
}

test "a name can't read the same as another" {
  expect flaw_of(each("Aroma", "AROMA:5", " aroma ", "Aro\u{ad}ma")) == :repeated
  expect flaw_of(each("Aróma", "Aroma 2", "Aro ma")) is none
}

test "a name can't have a product's name that stands by itself" {
  text = each(
    "Oat",
    "OAT-like",
    "Coating, OAT-like:5",
    "Like oat",
    "(oat)",
    "oat_like",
    "Oat's",
    "O\u{200b}at",
    "soy\u{a0}MILK taste",
    "CAFE\u{301} note",
    "Like 317?",
    "c++ feel",
    "aha ha ha",
    "दाल जैसा",
  )
  expect flaw_of(text) == :names_product
}

test "a product's name is fine with a letter or a digit beside it" {
  text = each(
    "Mouth coating",
    "Oatiness",
    "Goat",
    "Oat2",
    "٣oat",
    "éoat",
    "q\u{301}oat",
    "Oat\u{200b}y",
    "Soy",
    "Cafe",
    "Rosé",
    "Rose\u{301}",
    "3170",
    "Body:317",
    "दालें",
  )
  expect flaw_of(text) is none
}

table Piece | text: Str {
  oat       | "oAt"
  letter    | "é"
  digit     | "7"
  space     | " "
  dash      | "-"
  unseen    | "\u{200b}"
}

test "a name gives a product away exactly when that's one of its words" (pieces: List<Piece>) {
  name = "Body " + pieces.map(piece => piece.text).join("")
  words = name.replace("\u{200b}", "").replace("-", " ")
  expect flaw_of(name) == if words.words().has("oAt") { :names_product } else { none }
}
