fn codes_for(names: [Text], seed: Int) -> List<List<Int>> {
  require names.size >= 2

  var rng = random.new(seed)
  draw_codes(names, edit rng)
}

test "each sample has a code of its own, of three digits while they last" {
  products = each(2..34)
  codes = codes_for(List.filled(products, "Cola"), each(1, 2))
  expect codes.size == design.order_count(products)
  expect codes.all(row => row.size == products)

  all = codes.flat_map(row => copy row)
  digits = if all.size <= 900 { 3 } else { 4 }
  expect Set.of(all).size == all.size
  expect all.all(code => "{code}".size == digits)
}

test "no code is a number in a product's name" {
  // These names use up all but 100 to 103.
  taken = List.filled_by(896, at => "é{104 + at}").join("/")
  codes = codes_for(["Batch {taken}", "Plain"], each(0..5))
  expect codes.flat_map(row => copy row).sorted() == [100, 101, 102, 103]
}

test "a number in a name counts in any script's digits" {
  // These are the zeros of full-width, Arabic and Devanagari text, and plain digits that are
  // split by a character that doesn't show.
  (zero, after) = each(('０', ""), ('\u{660}', ""), ('\u{966}', ""), ('0', "\u{200b}"))
  var taken = ""
  for char in List.filled_by(896, at => "{104 + at}").join("/").chars {
    digit = char.to_digit(10)
    taken.push_char(if digit is some(value) { shifted(zero, value) } else { char })
    taken.add(after)
  }

  codes = codes_for(["Batch {taken}", "Plain"], 1)
  expect codes.flat_map(row => copy row).sorted() == [100, 101, 102, 103]
}

fn shifted(char: Char, by: Int) -> Char { Char.of(u32(Int(char) + by)) else panic("it's a digit") }

test "studies don't share their codes" {
  expect codes_for(["A", "B"], 1) != codes_for(["A", "B"], 2)
}
