fn all_orders(products: ProductCount) -> List<List<Int>> {
  List.filled_by(order_count(products), order => serving_order(products, order))
}

expect all_orders(2) == [[0, 1], [1, 0]]
expect all_orders(3) == [[0, 1, 2], [1, 2, 0], [2, 0, 1], [2, 1, 0], [0, 2, 1], [1, 0, 2]]
expect all_orders(4) == [[0, 1, 3, 2], [1, 2, 0, 3], [2, 3, 1, 0], [3, 0, 2, 1]]

test "a full set of orders balances positions and predecessors" {
  products = each(2..26)
  var positions = Map<(Int, Int), Int>(), neighbors = Map<(Int, Int), Int>()
  for order in all_orders(products) {
    expect order.sorted() == List.filled_by(products, product => product)
    for position, product in order {
      positions.increment((product, position))
      if position > 0 { neighbors.increment((order[position - 1], product)) }
    }
  }

  times = if products % 2 == 0 { 1 } else { 2 }
  expect positions.values() == List.filled(products * products, times)
  expect neighbors.values() == List.filled(products * (products - 1), times)
}
