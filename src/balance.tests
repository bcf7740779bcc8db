import ./helpers { study_of }

// The balance after this many tasters have each arrived and finished.
fn balance_after(products: ProductCount, tasters: Int) -> Balance {
  var study = study_of(products)
  for number in 0..tasters {
    ticket = study.arrive("{number}", number, Moment.epoch())
    study.record(ticket, :finished(List.filled(products, 5)), Moment.epoch())
  }

  tally(products, results.ratings(study))
}

test "two of four orders leave gaps in both tables" {
  // The orders are 0 1 3 2 and 1 2 0 3.
  expect balance_after(4, 2) == Balance {
    positions: [[1, 0, 1, 0], [1, 1, 0, 0], [0, 1, 0, 1], [0, 0, 1, 1]],
    predecessors: [[0, 0, 1, 0], [1, 0, 0, 0], [0, 1, 0, 1], [1, 1, 0, 0]],
  }
}

test "with an odd number of products, half the orders balance the positions only" {
  balance = balance_after(3, 3)
  expect balance.position_spread() == Spread { fewest: 1, most: 1 }
  expect balance.predecessor_spread() == Spread { fewest: 0, most: 2 }
}

test "whole rounds of tasters leave no imbalance" {
  products = each(2..8)
  rounds = each(0..3)
  balance = balance_after(products, rounds * design.order_count(products))
  times = rounds * if products % 2 == 0 { 1 } else { 2 }
  expect balance.position_spread() == Spread { fewest: times, most: times }
  expect balance.predecessor_spread() == Spread { fewest: times, most: times }
}
