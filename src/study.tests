import ./helpers { aroma_and_body, study_of }

const noon = Moment.from_seconds(1_800_000_000)

// Has a taster arrive at noon. These tests number their sessions 0, 1 and so on.
fn Study.seat(edit self, name: Str) -> Ticket { @arrive(name, @first_free_session, noon) }

// Has each taster arrive, and returns their first codes.
fn Study.welcome(edit self, names: [Str]) -> List<Int> {
  var codes = List<Int>()
  for name in names { codes.push(@seat(name).codes[0]) }
  codes
}

test "live sessions count, so arrivals go through all the orders before any repeats" {
  var study = study_of(3)
  expect study.welcome(["a", "b", "c", "d", "e", "f", "g"]) == [101, 201, 301, 401, 501, 601, 101]
}

test "a booth that has ended frees its order for the next arrival" {
  var study = study_of(4)
  _ = study.welcome(["a", "b", "c"])
  study.release_absent(Set.of([0, 2]), noon)
  expect study.live_sessions() == [0, 2]
  expect study.welcome(["d", "e"]) == [201, 401]
}

test "a session is abandoned at the idle limit, though its booth is running" {
  var study = study_of(2)
  _ = study.welcome(["a"])
  study.release_absent(Set.of([0]), noon + each(-24h, 0s, 10m - 1ms))
  expect study.live_sessions() == [0]
  study.release_absent(Set.of([0]), noon + each(10m, 1_000_000h))
  expect study.live_sessions() == []
}

test "a returning taster keeps their codes, even if their order has been refilled" {
  var study = study_of(4)
  first = study.seat("Zoë")
  study.release_absent(Set(), noon)
  expect study.welcome(["b"]) == [101]
  expect study.seat(" ZOE\u{308} ") == Ticket { ..first, session: 2, is_returning: true }
}

// None of these shows on a screen, and any run of the second kind shows as one gap.
const unseen: List<Char> = [
  '\u{ad}', '\u{34f}', '\u{200b}', '\u{200d}', '\u{2060}', '\u{3164}', '\u{fe0f}', '\u{feff}',
]

const spaces: List<Char> = [' ', '\u{a0}', '\u{2009}', '\u{202f}', '\u{3000}']

// Puts an unseen character before each one of the name's, and widens its gaps, while there are
// picks left. A pick of none leaves that character alone.
fn disguise(name: Str, picks: [u8?]) -> Text {
  var text = ""
  for at, char in name.char_list() {
    if picks.get(at) is some(some(pick)) {
      if char == ' ' { text.push_char(spaces[Int(pick) % spaces.size]) }
      text.push_char(unseen[Int(pick) % unseen.size])
    }

    text.push_char(char)
  }

  text
}

test "two IDs are one taster's exactly when they read the same" (first: [u8?; 9], later: [u8?; 9]) {
  var study = study_of(4)
  seated = study.seat(disguise("Zoë Lee", first))
  for other in ["Zoe Lee", "ZoëLee", "Zoë Le"] {
    expect not study.seat(disguise(other, later)).is_returning
  }

  again = disguise("ZOE\u{308} lee ", later)
  expect study.seat(again) fails :at_another_booth
  study.release_absent(Set(), noon)
  expect study.seat(again) == Ticket { ..seated, session: 4, is_returning: true }
}

test "a taster can't be at two booths" {
  var study = study_of(2)
  _ = study.welcome(["a"])
  expect study.seat("A") fails :at_another_booth
}

test "the last score completes a session, which then counts for good" {
  var study = study_of(2)
  ticket = study.seat("a")
  study.record(ticket, :still_here, noon)
  expect study.tasters["a"].state == :live(noon)
  for _ in 0..2 { study.record(ticket, :finished([7, 3]), noon) }
  expect study.record(ticket, :finished([1, 1]), noon) fails :already_finished
  expect study.record(ticket, :still_here, noon) fails :already_finished

  study.release_absent(Set(), noon + 24h)
  expect study.tasters["a"].state == :completed([7, 3])
  expect study.seat("a") fails :already_finished
  expect study.welcome(["b", "c"]) == [201, 101]
}

test "each score restarts the idle limit" {
  var study = study_of(2)
  ticket = study.seat("a")
  study.record(ticket, :still_here, noon + 9m)
  study.release_absent(Set.of([0]), noon + 18m)
  expect study.live_sessions() == [0]
}

test "an abandoned session can't be completed, even once its taster is back" {
  var study = study_of(2)
  stale = study.seat("a")
  study.release_absent(Set(), noon)
  expect study.record(stale, :finished([1, 1]), noon) fails :session_ended

  fresh = study.seat("a")
  expect study.record(stale, :finished([1, 1]), noon) fails :session_ended
  study.record(fresh, :finished([8, 9]), noon)
  expect study.tasters["a"].state == :completed([8, 9])
}

test "scores for other codes are refused, even if a restored backup reuses a session's number" {
  var study = study_of(2)
  _ = study.welcome(["bob"])
  var restored = copy study
  stale = study.seat("ann")
  restored.release_absent(Set(), noon)
  fresh = restored.seat("ann")
  expect fresh.session == stale.session
  expect restored.record(stale, :finished([9, 1]), noon) fails :session_ended
  restored.record(fresh, :finished([2, 8]), noon)
}

test "a ballot can be set for as long as every session is abandoned" {
  var study = study_of(2)
  first = study.seat("a")
  expect study.set_ballot(aroma_and_body()) fails TastingHasBegun {}
  expect study.plan == study_of(2).plan

  study.release_absent(Set(), noon)
  study.set_ballot(aroma_and_body())
  expect study.plan == Plan { ..study_of(2).plan, ballot: aroma_and_body() }
  expect study.seat("a") == Ticket { ..first, session: 1, is_returning: true }
}

test "with a ballot, a session takes a score for each question, and then the ballot is fixed" {
  var study = study_of(2)
  study.set_ballot(aroma_and_body())
  ticket = study.seat("a")
  study.record(ticket, :still_here, noon)
  expect study.tasters["a"].state == :live(noon)
  study.record(ticket, :finished([20, 5, 11, 1]), noon)
  expect study.tasters["a"].state == :completed([20, 5, 11, 1])
  expect study.set_ballot(aroma_and_body()) fails TastingHasBegun {}
}
