// Counts how the products were really served, to show how far that is from balanced.
import ./design { ProductCount }
import ./results { Rating }

pub data Balance {
  positions: List<List<Int>>,     // by product, and then by position
  predecessors: List<List<Int>>,  // by product, and then by the product just before it
}

pub fn tally(products: ProductCount, ratings: [Rating]) -> Balance {
  claim is_square(result.positions, products) and is_square(result.predecessors, products)
  claim every product in 0..products {
    every other in 0..products {
      result.positions[product][other]
          == ratings.count(rating => rating.product == product and rating.position == other)
        and result.predecessors[product][other]
          == ratings.count(rating => rating.product == product and rating.previous == other)
    }
  }

  Balance {
    positions: count_by(products, ratings, rating => rating.position),
    predecessors: count_by(products, ratings, rating => rating.previous),
  }
}

pub spec fn is_square(rows: [List<Int>], size: Int) -> Bool {
  rows.size == size and every row in rows { row.size == size }
}

fn count_by(size: Size, ratings: [Rating], column_of: pure fn(Rating) -> Int?) -> List<List<Int>> {
  var counts = List.filled(size, List.filled(size, 0))
  for at, rating in ratings {
    invariant every row in 0..size {
      every column in 0..size {
        counts[row][column]
          == ratings[..at].count(each => each.product == row and column_of(each) == column)
      }
    }

    if column_of(rating) is some(column) { counts[rating.product][column] += 1 }
  }

  counts
}

// The smallest and largest counts in a table. It's balanced when they're equal.
pub data Spread { fewest: Int, most: Int }

pub fn Balance.position_spread(self) -> Spread {
  claim every row in @positions {
    every count in row { result.fewest <= count <= result.most }
  }

  claim any row in @positions { row.has(result.fewest) }
  claim any row in @positions { row.has(result.most) }

  spread_of(@positions.flat_map(row => copy row))
}

// No product follows itself, so those cells are left out.
pub fn Balance.predecessor_spread(self) -> Spread {
  claim every product, row in @predecessors {
    every previous, count in row { previous == product or result.fewest <= count <= result.most }
  }

  claim has_off_diagonal(@predecessors, result.fewest)
  claim has_off_diagonal(@predecessors, result.most)

  var counts = List<Int>()
  for product, row in @predecessors {
    invariant every done in 0..product {
      every previous, count in @predecessors[done] { previous == done or counts.has(count) }
    }

    counts.extend(row[..product])
    counts.extend(row[product + 1..])
  }

  spread_of(counts)
}

spec fn has_off_diagonal(rows: [List<Int>], count: Int) -> Bool {
  any at, row in rows {
    any column, cell in row { column != at and cell == count }
  }
}

fn spread_of(counts: [Int]) -> Spread {
  (some(fewest), some(most)) =
    (counts.min(), counts.max()) else panic("a study has at least two products")
  Spread { fewest, most }
}
