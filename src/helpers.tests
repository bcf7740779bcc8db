import ./design { ProductCount }
import ./plan { Ballot, Plan, Question }
import ./study { Study }

// A study whose codes are easy to read: 203 is the third sample of the second order.
pub fn study_of(products: ProductCount) -> Study {
  codes = List.filled_by(
    design.order_count(products),
    order => List.filled_by(products, position => 100 * (order + 1) + position + 1),
  )
  Study.new(Plan { products, top_score: 9, idle_limit: 10m, codes })
}

pub fn aroma_and_body() -> Ballot {
  [Question { name: "Aroma", top: 20 }, Question { name: "Body", top: 5 }]
}
