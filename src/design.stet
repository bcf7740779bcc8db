// A Williams design: serving orders that balance both positions and immediate predecessors.
// Products, orders and positions all count from 0.
//
// The first order zigzags through the products, as 0, 1, n-1, 2, n-2 and so on, and each later one
// adds 1 to every product. For an even n, each step of the zigzag has a different size, so every
// pair of neighbors occurs once. For an odd n, half the sizes occur twice and the rest never, so
// the same orders are also served backward.

pub type ProductCount = Size where it >= 2

pub fn order_count(products: ProductCount) -> Int {
  if products % 2 == 0 { products } else { 2 * products }
}

// Returns the product that an order serves at a position.
pub fn product_at(products: ProductCount, order: Int, position: Int) -> Int {
  require 0 <= order < order_count(products), 0 <= position < products
  claim 0 <= result < products

  (shift, step) = if order < products {
    (order, position)
  } else {
    (order - products, products - 1 - position)
  }

  wrap(products, shift + if step % 2 == 1 { (step + 1) / 2 } else { -(step / 2) })
}

// Takes a number that's less than one turn out of range back into 0..products. It has no `%`, which
// keeps the proofs linear.
fn wrap(products: ProductCount, number: Int) -> Int {
  if number < 0 {
    number + products
  } else if number >= products {
    number - products
  } else {
    number
  }
}

pub fn serving_order(products: ProductCount, order: Int) -> List<Int> {
  require 0 <= order < order_count(products)

  List.filled_by(products, position => product_at(products, order, position))
}
