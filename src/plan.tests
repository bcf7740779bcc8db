fn codes_for(names: [Text], seed: Int) -> List<List<Int>> {
  require names.size >= 2

  var rng = random.new(seed)
  draw_codes(names, edit rng)
}

test "each sample has a code of its own, of three digits while they last" {
  products = each(2..34)
  codes = codes_for(List.filled(products, "Cola"), each(1, 2))
  expect codes.size == design.order_count(products)
  expect codes.all(row => row.size == products)

  all = codes.flat_map(row => copy row)
  digits = if all.size <= 900 { 3 } else { 4 }
  expect Set.of(all).size == all.size
  expect all.all(code => "{code}".size == digits)
}

test "no code is a number in a product's name" {
  // These names use up all but 100 to 103.
  taken = List.filled_by(896, at => "é{104 + at}").join("/")
  codes = codes_for(["Batch {taken}", "Plain"], each(0..5))
  expect codes.flat_map(row => copy row).sorted() == [100, 101, 102, 103]
}

test "studies don't share their codes" {
  expect codes_for(["A", "B"], 1) != codes_for(["A", "B"], 2)
}
