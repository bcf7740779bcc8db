import ./helpers { study_of }

const noon = Moment.from_seconds(1_800_000_000)

// Has each taster arrive, and returns their first codes.
fn Study.welcome(edit self, names: [Str]) -> List<Int> {
  var codes = List<Int>()
  for name in names { codes.push(@arrive(name, noon).codes[0]) }
  codes
}

test "live sessions count, so arrivals go through all the orders before any repeats" {
  var study = study_of(3)
  expect study.welcome(["a", "b", "c", "d", "e", "f", "g"]) == [101, 201, 301, 401, 501, 601, 101]
}

test "a booth that has ended frees its order for the next arrival" {
  var study = study_of(4)
  _ = study.welcome(["a", "b", "c"])
  study.release_absent(Set.of([0, 2]), noon)
  expect study.live_sessions() == [0, 2]
  expect study.welcome(["d", "e"]) == [201, 401]
}

test "a session is abandoned at the idle limit, though its booth is running" {
  var study = study_of(2)
  _ = study.welcome(["a"])
  study.release_absent(Set.of([0]), noon + each(-24h, 0s, 10m - 1ms))
  expect study.live_sessions() == [0]
  study.release_absent(Set.of([0]), noon + each(10m, 1_000_000h))
  expect study.live_sessions() == []
}

test "a returning taster keeps their codes, even if their order has been refilled" {
  var study = study_of(4)
  first = study.arrive("Zoë", noon)
  study.release_absent(Set(), noon)
  expect study.welcome(["b"]) == [101]
  expect study.arrive(" ZOE\u{308} ", noon) == Ticket { ..first, session: 2, is_returning: true }
}

test "a taster can't be at two booths" {
  var study = study_of(2)
  _ = study.welcome(["a"])
  expect study.arrive("A", noon) fails :at_another_booth
}
