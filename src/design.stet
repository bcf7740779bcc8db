// A Williams design: serving orders that balance both positions and immediate predecessors.
// Products, orders and positions all count from 0.
//
// The first order zigzags through the products, as 0, 1, n-1, 2, n-2 and so on, and each later one
// adds 1 to every product. For an even n, each step of the zigzag has a different size, so every
// pair of neighbors occurs once. For an odd n, half the sizes occur twice and the rest never, so
// the same orders are also served backward.

pub type ProductCount = Size where it >= 2

pub fn order_count(products: ProductCount) -> Int {
  if products % 2 == 0 { products } else { 2 * products }
}

// Returns the product that an order serves at a position.
pub fn product_at(products: ProductCount, order: Int, position: Int) -> Int {
  require 0 <= order < order_count(products), 0 <= position < products
  claim 0 <= result < products

  (shift, step) = if order < products {
    (order, position)
  } else {
    (order - products, products - 1 - position)
  }

  wrap(products, shift + if step % 2 == 1 { (step + 1) / 2 } else { -(step / 2) })
}

// Takes a number that's less than one turn out of range back into 0..products. It has no `%`, which
// keeps the proofs linear.
fn wrap(products: ProductCount, number: Int) -> Int {
  if number < 0 {
    number + products
  } else if number >= products {
    number - products
  } else {
    number
  }
}

pub fn serving_order(products: ProductCount, order: Int) -> List<Int> {
  require 0 <= order < order_count(products)

  List.filled_by(products, position => product_at(products, order, position))
}

// How often a full set of orders has each product in a position, and each pair of neighbors.
pub spec fn repeats(products: Int) -> Int {
  if products % 2 == 0 { 1 } else { 2 }
}

pub proof fn nothing_is_served_twice(products: ProductCount, order: Int, first: Int, second: Int) {
  require 0 <= order < order_count(products), 0 <= first < second < products
  claim product_at(products, order, first) != product_at(products, order, second)
}

pub proof fn positions_are_balanced(products: ProductCount, product: Int, position: Int) {
  require 0 <= product < products, 0 <= position < products
  claim range_list(0, order_count(products))
      .count(order => serves(products, order, position, product))
    == repeats(products)

  spec forward = shift_serving(products, position, product)
  spec backward = products + shift_serving(products, products - 1 - position, product)
  count_of_two(
    order_count(products),
    forward,
    backward,
    order => serves(products, order, position, product),
  )
}

pub spec fn serves(products: ProductCount, order: Int, position: Int, product: Int) -> Bool {
  0 <= order < order_count(products)
    and 0 <= position < products
    and product_at(products, order, position) == product
}

// The forward order that has this product at this step of the zigzag.
spec fn shift_serving(products: Int, step: Int, product: Int) -> Int {
  shift = product - if step % 2 == 1 { (step + 1) / 2 } else { -(step / 2) }
  if shift < 0 { shift + products } else if shift >= products { shift - products } else { shift }
}

proof fn count_of_two(end: Int, a: Int, b: Int, holds: fn(Int) -> Bool) {
  require end >= 0, a >= 0, b >= 0, a != b
  require every i in 0..end { holds(i) == (i == a or i == b) }
  claim range_list(0, end).count(holds) == Int(a < end) + Int(b < end)

  if end > 0 { count_of_two(end - 1, a, b, holds) }
}

pub proof fn predecessors_are_balanced(products: ProductCount, earlier: Int, later: Int) {
  require 0 <= earlier < products, 0 <= later < products, earlier != later
  claim range_list(0, order_count(products))
      .count(order => has_neighbors(products, order, earlier, later))
    == repeats(products)

  // The zigzag goes up by an odd amount, or down by an even one. So the gap between two products
  // says at which step they can be neighbors, and that gives the orders, a and b. With an even
  // number of products there's only a, and b is put out of range.
  spec up = if later > earlier { later - earlier } else { later - earlier + products }
  spec down = products - up
  spec is_backward = products % 2 == 1 and up % 2 == 0
  spec step_a = if products % 2 == 0 and up % 2 == 0 { down } else { up }
  spec a = if is_backward {
    products + shift_serving(products, step_a, earlier)
  } else {
    shift_serving(products, step_a, later)
  }

  spec b = if products % 2 == 0 {
    products
  } else if is_backward {
    products + shift_serving(products, down, earlier)
  } else {
    shift_serving(products, down, later)
  }

  spec at_a = if is_backward { products - step_a } else { step_a }
  spec at_b = if is_backward { products - down } else { down }
  prove serves(products, a, at_a - 1, earlier) and serves(products, a, at_a, later)
  prove if products % 2 == 1 {
    serves(products, b, at_b - 1, earlier) and serves(products, b, at_b, later)
  }

  prove a != b
  prove every order in 0..order_count(products) {
    every at in 1..products {
      if serves(products, order, at - 1, earlier) and serves(products, order, at, later) {
        order == a or order == b
      }
    }
  }

  count_of_two(order_count(products), a, b, order => has_neighbors(products, order, earlier, later))
}

pub spec fn has_neighbors(products: ProductCount, order: Int, earlier: Int, later: Int) -> Bool {
  any at in 1..products {
    serves(products, order, at - 1, earlier) and serves(products, order, at, later)
  }
}
