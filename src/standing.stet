// How far a study has got, and what it still needs. The report prints this.
import ./study { Study, Taster }

pub data Heads { completed: Size, live: Size, abandoned: Size }

pub type Verdict = nobody_finished | balanced | needs(sessions: Int)

pub data Standing {
  all: Heads,
  by_order: List<Heads>,
  shortfalls: List<Int>,  // how many completed sessions each order is behind the most completed one
  verdict: Verdict,
}

pub fn assess(study: Study) -> Standing {
  spec panel = study.tasters.values()
  spec orders = study.plan.codes.size
  claim are_heads_of(result.all, panel)
  claim result.by_order.size == orders and result.shortfalls.size == orders
  claim every order, heads in result.by_order {
    are_heads_of(heads, panel.filter(taster => taster.order == order))
  }

  // Making up the shortfalls would level the orders, and no smaller numbers would.
  claim every order, short in result.shortfalls {
    short >= 0 and completions(panel, order) + short == completions(panel, 0) + result.shortfalls[0]
  }

  claim result.shortfalls.has(0)

  claim (result.verdict is :nobody_finished)
    == every order in 0..orders { completions(panel, order) == 0 }
  claim (result.verdict is :balanced)
    == every order in 0..orders { completions(panel, order) == completions(panel, 0) > 0 }
  claim if result.verdict is :needs(sessions) { sessions == result.shortfalls.sum() > 0 }

  tasters = study.tasters.values()
  by_order = List.filled_by(
    study.plan.order_count(),
    order => count_heads(tasters.filter(taster => taster.order == order)),
  )
  completed = by_order.map(heads => Int(heads.completed))
  prove every order in 0..orders { completed[order] == completions(tasters, order) } by {
    completions_by_filter(tasters, order)
  }

  most = completed.max() else panic("a design has orders")
  shortfalls = completed.map(count => most - count)
  needed = shortfalls.sum()
  verdict: Verdict = if most == 0 {
    :nobody_finished
  } else if needed == 0 {
    :balanced
  } else {
    :needs(needed)
  }

  Standing { all: count_heads(tasters), by_order, shortfalls, verdict }
}

// The number of completed sessions that have this order.
spec fn completions(tasters: [Taster], order: Int) -> Int {
  tasters.count(taster => taster.order == order and taster.state is :completed(_))
}

proof fn completions_by_filter(tasters: [Taster], order: Int) {
  claim completions(tasters, order) == tasters
    .filter(taster => taster.order == order)
    .count(taster => taster.state is :completed(_))
}

spec fn are_heads_of(heads: Heads, tasters: [Taster]) -> Bool {
  heads.completed == tasters.count(taster => taster.state is :completed(_))
    and heads.live == tasters.count(taster => taster.state is :live(_))
    and heads.completed + heads.live + heads.abandoned == tasters.size
}

fn count_heads(tasters: [Taster]) -> Heads {
  claim are_heads_of(result, tasters)

  Heads {
    completed: tasters.count(taster => taster.state is :completed(_)),
    live: tasters.count(taster => taster.state is :live(_)),
    abandoned: tasters.count(taster => taster.state is :abandoned),
  }
}
