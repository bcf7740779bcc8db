// How far a study has got, and what it still needs. The report prints this.
part proofs/standing

import ./balance { Balance, Spread }
import ./design { ProductCount }
import ./results { completed_with }
import ./study { Study, Taster }

pub data Heads { completed: Size, live: Size, abandoned: Size }

pub type Verdict = nobody_finished | balanced | needs(sessions: Int)

pub data Standing {
  all: Heads,
  by_order: List<Heads>,
  shortfalls: List<Int>,  // how many completed sessions each order is behind the most completed one
  served: Balance,
  position_spread: Spread,
  predecessor_spread: Spread,
  verdict: Verdict,
}

pub fn assess(study: Study) -> Standing {
  spec panel = study.tasters.values()
  spec orders = study.plan.codes.size
  spec products = study.plan.products
  claim are_heads_of(result.all, panel)
  claim result.by_order.size == orders and result.shortfalls.size == orders
  claim every order, heads in result.by_order {
    are_heads_of(heads, panel.filter(taster => taster.order == order))
  }

  // Making up the shortfalls would level the orders, and no smaller numbers would.
  claim every order, short in result.shortfalls {
    short >= 0 and completions(panel, order) + short == completions(panel, 0) + result.shortfalls[0]
  }

  claim result.shortfalls.has(0)

  claim (result.verdict is :nobody_finished)
    == every order in 0..orders { completions(panel, order) == 0 }
  claim (result.verdict is :balanced)
    == every order in 0..orders { completions(panel, order) == completions(panel, 0) > 0 }
  claim if result.verdict is :needs(sessions) { sessions == result.shortfalls.sum() > 0 }

  // The tables count what the completed sessions were served.
  claim is_table_of(result.served, products, panel)
  claim result.position_spread == result.served.position_spread()
  claim result.predecessor_spread == result.served.predecessor_spread()

  // A leader who stops at "Balanced" is left with no gap in either table.
  claim if result.verdict is :balanced {
    result.position_spread.fewest == result.position_spread.most > 0
      and result.predecessor_spread.fewest == result.predecessor_spread.most > 0
  }

  tasters = study.tasters.values()
  by_order = List.filled_by(
    study.plan.order_count(),
    order => count_heads(tasters.filter(taster => taster.order == order)),
  )
  completed = by_order.map(heads => Int(heads.completed))
  prove every order in 0..orders { completed[order] == completions(tasters, order) } by {
    completions_by_filter(tasters, order)
  }

  most = completed.max() else panic("a design has orders")
  shortfalls = completed.map(count => most - count)
  needed = shortfalls.sum()
  verdict: Verdict = if most == 0 {
    :nobody_finished
  } else if needed == 0 {
    :balanced
  } else {
    :needs(needed)
  }

  served = balance.tally(study.plan.products, results.ratings(study))
  prove if verdict is :balanced { is_even(served, most * design.repeats(products)) } by {
    level_orders_fill_tables_evenly(served, products, tasters, most)
  }

  Standing {
    all: count_heads(tasters),
    by_order,
    shortfalls,
    position_spread: served.position_spread(),
    predecessor_spread: served.predecessor_spread(),
    served,
    verdict,
  }
}

spec fn is_table_of(served: Balance, products: ProductCount, tasters: [Taster]) -> Bool {
  balance.is_square(served.positions, products)
    and balance.is_square(served.predecessors, products)
    and every product in 0..products {
      every other in 0..products {
        served.positions[product][other]
            == completed_with(tasters, order => design.serves(products, order, other, product))
          and served.predecessors[product][other] == completed_with(
            tasters,
            order => design.has_neighbors(products, order, other, product),
          )
      }
    }
}

// The number of completed sessions that have this order.
spec fn completions(tasters: [Taster], order: Int) -> Int {
  tasters.count(taster => taster.order == order and taster.state is :completed(_))
}

spec fn are_heads_of(heads: Heads, tasters: [Taster]) -> Bool {
  heads.completed == tasters.count(taster => taster.state is :completed(_))
    and heads.live == tasters.count(taster => taster.state is :live(_))
    and heads.completed + heads.live + heads.abandoned == tasters.size
}

fn count_heads(tasters: [Taster]) -> Heads {
  claim are_heads_of(result, tasters)

  Heads {
    completed: tasters.count(taster => taster.state is :completed(_)),
    live: tasters.count(taster => taster.state is :live(_)),
    abandoned: tasters.count(taster => taster.state is :abandoned),
  }
}
