// The mean that's printed for a product with these scores, in hundredths.
fn printed_mean(scores: [Int]) -> i128 {
  rating = Rating {
    taster: "",
    attempt: 1,
    order: 0,
    position: 0,
    code: 100,
    product: 0,
    previous: none,
    scores: [1],
  }

  rows = means_table(scores.map(score => Rating { ..rating, scores: [score] }), ["Oat"], 0)
  (whole, some(places)) = rows.words().list()[5].cut('.') else panic("a mean has a point")
  expect places.size == 2
  i128.parse("{whole}{places}")
}

// It's out by no more than half a hundredth, and only upward by that much.
fn check_mean(scores: [Int]) {
  var total: i128 = 0
  for score in scores { total += score }
  error = printed_mean(scores) * scores.size - 100 * total
  expect -scores.size < 2 * error <= scores.size
}

test "every mean of up to 80 scores out of 9 is printed as the nearest hundredth" {
  for count in 1..=80 {
    for total in count..=9 * count {
      check_mean(List.filled_by(count, at => (total + at) / count))
    }
  }
}

type AnyScore = Int where it >= 1

test "a mean is exact on any scale" (first: AnyScore, others: List<AnyScore>) {
  var scores: List<Int> = [first]
  for score in others { scores.push(score) }
  check_mean(scores)
}
