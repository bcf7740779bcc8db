// Why equally completed orders leave no gap: the completed sessions are then whole rounds of the
// design, and each round is balanced.
part of standing

spec fn is_even(served: Balance, times: Int) -> Bool {
  every row in served.positions {
    every count in row { count == times }
  }
    and every product, row in served.predecessors {
      every previous, count in row { previous == product or count == times }
    }
}

proof fn level_orders_fill_tables_evenly(
  served: Balance,
  products: ProductCount,
  tasters: [Taster],
  rounds: Int,
) {
  require is_table_of(served, products, tasters)
  require every taster in tasters { taster.order < design.order_count(products) }
  require every order in 0..design.order_count(products) { completions(tasters, order) == rounds }
  claim is_even(served, rounds * design.repeats(products))

  spec orders = design.order_count(products)
  spec times = rounds * design.repeats(products)
  prove every product in 0..products {
    every position in 0..products { served.positions[product][position] == times }
  } by {
    design.positions_are_balanced(products, product, position)
    count_in_rounds(
      tasters,
      orders,
      rounds,
      order => design.serves(products, order, position, product),
    )
  }

  prove every later in 0..products {
    every earlier in 0..products {
      if earlier != later { served.predecessors[later][earlier] == times }
    }
  } by {
    design.predecessors_are_balanced(products, earlier, later)
    count_in_rounds(
      tasters,
      orders,
      rounds,
      order => design.has_neighbors(products, order, earlier, later),
    )
  }
}

// If every order has been completed equally often, sessions can be counted by their orders.
proof fn count_in_rounds(tasters: [Taster], end: Int, rounds: Int, is_wanted: fn(Int) -> Bool) {
  require end >= 0, every order in 0..end { completions(tasters, order) == rounds }
  claim completed_with(tasters, order => order < end and is_wanted(order))
    == rounds * range_list(0, end).count(is_wanted)

  if end > 0 {
    count_in_rounds(tasters, end - 1, rounds, is_wanted)
    count_last_order(tasters, end - 1, is_wanted)
  }
}

proof fn count_last_order(tasters: [Taster], last: Int, is_wanted: fn(Int) -> Bool) {
  claim completed_with(tasters, order => order < last + 1 and is_wanted(order))
    == completed_with(tasters, order => order < last and is_wanted(order))
      + if is_wanted(last) { completions(tasters, last) } else { 0 }
}

proof fn completions_by_filter(tasters: [Taster], order: Int) {
  claim completions(tasters, order) == tasters
    .filter(taster => taster.order == order)
    .count(taster => taster.state is :completed(_))
}
