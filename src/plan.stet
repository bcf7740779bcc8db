// All that a booth needs to know about a study. It has no product names.
import json { Json }
import random
import time
import ./design { ProductCount }

pub type TopScore = Int where it >= 2
pub type IdleLimit = Duration where it >= 1s, "must be at least 1s"

pub data Plan {
  id: Text? = none,  // random, and also in the study's key. The first version saved none.
  products: ProductCount,
  top_score: TopScore,
  idle_limit: time.Milliseconds,
  codes: List<List<Int>>,  // by order, and then by position
}
  where codes.size == design.order_count(products), "needs a row of codes for each order",
    every row in codes { row.size == products }, "needs a code for each product"

pub Plan is Json

pub fn Plan.order_count(self) -> Size { @codes.size }

pub fn Plan.is_score(self, number: Int) -> Bool { 1 <= number <= @top_score }

// Draws a different code for each sample of each order, so that neighbors can't compare notes and
// the kitchen can tell a tray by any of its codes. They have three digits, if there are enough.
pub fn draw_codes(names: [Text], edit rng: random.Rng) -> List<List<Int>> {
  require names.size >= 2

  needed = design.order_count(names.size) * names.size
  giveaways = Set.of(names.flat_map(name => numbers_in(name)))
  var lowest = 100
  loop {
    var pool = List<Int>()
    for code in lowest..10 * lowest {
      if not giveaways.has(code) { pool.push(code) }
    }

    if pool.size >= needed {
      rng.shuffle(edit pool)
      return pool[..needed].chunks(names.size).map(row => copy row)
    }

    lowest *= 10
  }
}

// Recipes are often known by a number, as in "Batch 317", and that number wouldn't be a blind code.
fn numbers_in(name: Str) -> List<Int> {
  ascii = name.bytes.map(byte => if byte.is_digit() { byte } else { ' ' })
  ascii.words().filter_map(digits => digits.to_int())
}
