// Corrects a product's name. A study knows its products only by their places in the list of names.
import ./plan { Plan }
import ./spelling { numbers_in, reading }

pub table Flaw | message: Str {
  unknown      | "no product has that name"
  blank        | "it can't be blank"
  repeated     | "another product has that name"
  in_question  | "it's in one of the ballot's questions, which booths show"
  has_code     | "it has a number that's one of the codes, which booths show"
}

pub data BadName { typed: Text, flaw: Flaw }

// What a study's names may be replaced by. At most one changes, and the rest keep their places. The
// kitchen can tell the new name from the others, and the booths give nothing more away.
pub spec fn is_fair_change(was: [Text], now: [Text], plan: Plan) -> Bool {
  now.size == was.size and every at in 0..was.size {
    if now[at] != was[at] {
      not spelling.looks_blank(now[at])
        and (reading(now[at]) == reading(was[at]) or is_blind(now[at], plan))
        and every other in 0..was.size {
          other == at or (now[other] == was[other] and reading(now[other]) != reading(now[at]))
        }
    }
  }
}

spec fn is_blind(name: Text, plan: Plan) -> Bool {
  plan.codes.all(row => row.all(code => not numbers_in(name).has(code)))
    and if plan.ballot is some(ballot) {
      every question in ballot { not spelling.mentions(question.name, name) }
    }
}

// Returns the name that was replaced.
pub fn rename(edit names: List<Text>, plan: Plan, old_name: Str, new_name: Str) -> Text {
  spec was = old names
  claim if fails { names == was } else { is_fair_change(was, names, plan) }

  // It's the product that was named that gets the new name, as it was typed.
  claim if succeeds {
    reading(result) == reading(old_name)
      and any at in 0..was.size { was[at] == result and names[at] == new_name }
  }

  // A product can always be given a fresh name that the booths don't show.
  claim if was.any(name => reading(name) == reading(old_name))
      and was.all(name => reading(name) != reading(new_name))
      and not spelling.looks_blank(new_name)
      and is_blind(new_name, plan) {
    succeeds
  }

  product = spelling.find(names, old_name) else fail BadName { typed: old_name, flaw: :unknown }
  if flaw_in(new_name, names, product, plan) is some(flaw) {
    fail BadName { typed: new_name, flaw }
  }

  replace(edit names[product], new_name)
}

fn flaw_in(name: Str, names: [Text], product: Size, plan: Plan) -> Flaw? {
  if spelling.looks_blank(name) { return :blank }

  wanted = reading(name)
  for other, known in names {
    if other != product and reading(known) == wanted { return :repeated }
  }

  // Another spelling gives nothing more away, even if the key was edited by hand.
  if reading(names[product]) == wanted { return none }
  giveaway(name, plan)
}

// The questions and the codes were chosen to keep the earlier names from the booths, and they stay.
fn giveaway(name: Str, plan: Plan) -> Flaw? {
  if plan.ballot is some(ballot)
      and ballot.any(question => spelling.mentions(question.name, name)) {
    return :in_question
  }

  numbers = Set.of(numbers_in(name))
  if plan.codes.any(row => row.any(code => numbers.has(code))) { return :has_code }
  none
}
