// All that a booth needs to know about a study. It has no product names.
import json { Json }
import random
import time
import ./design { ProductCount }
import ./spelling { numbers_in }

pub type TopScore = Int where it >= 2
pub type IdleLimit = Duration where it >= 1s, "must be at least 1s"

// What's asked about each sample, in order. A question's scores run from 1 to its top.
pub type Ballot = List<Question> where it.size > 0
pub data Question { name: Text, top: TopScore }

pub data Plan {
  id: Text? = none,  // random, and also in the study's key. The first version saved none.
  products: ProductCount,
  top_score: TopScore,
  idle_limit: time.Milliseconds,
  codes: List<List<Int>>,  // by order, and then by position
  ballot: Ballot? = none,  // none isn't written, so a study without one keeps its older format
}
  where codes.size == design.order_count(products), "needs a row of codes for each order",
    every row in codes { row.size == products }, "needs a code for each product"

pub Plan is Json

pub fn Plan.order_count(self) -> Size { @codes.size }

// With no ballot, there's one question, on the study's scale.
pub fn Plan.question_count(self) -> Size { @ballot?.size else 1 }

pub fn Plan.top_for(self, question: Int) -> Int {
  if @ballot is some(ballot) { ballot[question].top } else { @top_score }
}

// A session's scores are in the order of serving, and each sample's are in the ballot's order.
pub fn Plan.are_in_scale(self, scores: [Int]) -> Bool {
  every at, score in scores { 1 <= score <= @top_for(at % @question_count()) }
}

// How many scores a completed session has.
pub fn Plan.score_count(self) -> Int { @products * @question_count() }

// A sample has one score for each question, within that question's scale.
pub spec fn fits_ballot(scores: [Int], questions: [Question]) -> Bool {
  scores.size == questions.size
    and every at, question in questions { 1 <= scores[at] <= question.top }
}

pub spec fn has_no_repeats(codes: [List<Int>]) -> Bool {
  codes.flat_map(row => row).all_distinct(code => code)
}

// This runs whenever a study is read, so it doesn't compare each pair of codes.
pub fn are_all_different(codes: [List<Int>]) -> Bool {
  claim result == has_no_repeats(codes)

  all = codes.flat_map(row => copy row)
  Set.of(all).size == all.size
}

// Draws a different code for each sample of each order, so that neighbors can't compare notes and
// the kitchen can tell a tray by any of its codes. They have three digits, if there are enough.
pub fn draw_codes(names: [Text], edit rng: random.Rng) -> List<List<Int>> {
  require names.size >= 2
  claim result.size == design.order_count(names.size)
  claim every row in result { row.size == names.size }
  claim has_no_repeats(result)

  // No code is short, or gives a product away.
  claim every row in result {
    every code in row {
      code >= 100 and every name in names { not numbers_in(name).has(code) }
    }
  }

  orders = design.order_count(names.size)
  giveaways = Set.of(names.flat_map(name => numbers_in(name)))
  var lowest = 100
  loop {
    invariant lowest >= 100

    var pool = codes_from(lowest, giveaways)
    if pool.size >= orders * names.size {
      rng.shuffle(edit pool)
      return deal(pool, orders, names.size)
    }

    lowest *= 10
  }
}

// Lists the codes that have as many digits as `lowest`, which is a power of ten.
fn codes_from(lowest: Int, giveaways: Set<Int>) -> List<Int> {
  claim result.all_distinct(code => code)
  claim every code in result { code >= lowest and not giveaways.has(code) }

  var pool = List<Int>()
  for code in lowest..10 * lowest {
    invariant every each in pool { lowest <= each < code and not giveaways.has(each) }

    if not giveaways.has(code) { pool.push(code) }
  }

  pool
}

// Cuts the start of the pool into rows.
fn deal(pool: [Int], rows: Size, width: Size) -> List<List<Int>> {
  require rows * width <= pool.size
  claim result.size == rows
  claim every row in result { row.size == width and row.all(code => pool.has(code)) }
  claim result.flat_map(row => row) == pool[..rows * width]

  var dealt = List<List<Int>>()
  for at in 0..rows { dealt.push(pool[at * width..(at + 1) * width]) }

  dealt
}
