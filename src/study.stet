// Who holds which order, and how far they've got. These are the rules alone: the callers supply
// the time and the locks.
import json { Json }
import ./plan { Ballot, Plan, are_all_different, has_no_repeats }
import ./spelling { reading }

// Only a completed session has anywhere to keep scores. They're by sample, and then by question.
pub type State = live(last_active: Moment) | abandoned | completed(scores: List<Int>)

// A taster, and their latest session. Any earlier ones were abandoned.
pub data Taster { name: Text, order: Size, attempts: Size, session: Size, state: State }

pub type Study {
  pub readonly plan: Plan,
  pub readonly tasters: Map<Text, Taster>,  // by spelling.saved_key
  first_free_session: Size,                 // see `draw_session`
}
  // No two cups have the same code.
  claim are_all_different(@plan.codes)
  claim @plan.idle_limit >= 1s
  claim every _, taster in @tasters { taster.order < @plan.codes.size }
  claim every _, taster in @tasters { taster.session < @first_free_session }
  claim every _, taster in @tasters {
    if taster.state is :completed(scores) {
      scores.size == @plan.products * @plan.question_count() and @plan.are_in_scale(scores)
    }
  }
  // Nobody is forgotten, and nobody's order or codes ever change.
  claim every method {
    same_but_for_ballot(old @plan, @plan) and keeps_orders(old @tasters, @tasters)
  }
  claim every method except [set_ballot] { @plan == old @plan }
  // A taster who has finished is never changed again.
  claim every method { keeps_completed(old @tasters, @tasters) }
  // An abandoned session stays abandoned. Its taster can only go on in a new one.
  claim every method { revives_nothing(old @tasters, @tasters) }

pub Study is Json {
  is_saved = true
  first_free_session as "sessions_started"  // Existing studies and older builds have this name.
}

// What a saved study may be replaced by.
pub spec fn carries_on(was: Study, now: Study) -> Bool {
  same_but_for_ballot(was.plan, now.plan)
    and (now.plan.ballot == was.plan.ballot
      or not (has_begun(was.tasters) or has_begun(now.tasters)))
    and keeps_orders(was.tasters, now.tasters)
    and keeps_completed(was.tasters, now.tasters)
    and revives_nothing(was.tasters, now.tasters)
}

spec fn same_but_for_ballot(was: Plan, now: Plan) -> Bool {
  now == Plan { ..was, ballot: now.ballot }
}

spec fn has_begun(tasters: Map<Text, Taster>) -> Bool {
  any _, taster in tasters { taster.state is :live(_) | :completed(_) }
}

spec fn keeps_orders(was: Map<Text, Taster>, now: Map<Text, Taster>) -> Bool {
  every key, taster in was { now.has(key) and now[key].order == taster.order }
}

spec fn keeps_completed(was: Map<Text, Taster>, now: Map<Text, Taster>) -> Bool {
  every key, taster in was {
    if taster.state is :completed(_) { now.get(key) == taster }
  }
}

spec fn revives_nothing(was: Map<Text, Taster>, now: Map<Text, Taster>) -> Bool {
  every key, taster in was {
    if taster.state is :abandoned and now.get(key) is some(later) {
      later.state is :abandoned or later.session > taster.session
    }
  }
}

// What a booth holds during a session. No two sessions have the same number.
pub data Ticket { key: Text, session: Size, codes: List<Int>, is_returning: Bool }

// What a booth tells the study during a session. No score is sent until the taster has kept them
// all.
pub type Update = still_here | finished(scores: List<Int>)

pub table Refusal  | message: Str {
  already_finished | "You've already finished this tasting. Thank you."
  at_another_booth | "That ID is in use at another booth."
  session_ended    | "This session has ended, and its scores won't be used. You can start again."
}

pub fn Study.new(take plan: Plan) -> Study {
  require are_all_different(plan.codes)
  proved require has_no_repeats(plan.codes), plan.idle_limit >= 1s

  Study { plan, tasters: Map(), first_free_session: 0 }
}

pub data TastingHasBegun {}

pub fn Study.set_ballot(edit self, take ballot: Ballot) {
  claim fails == has_begun(old @tasters)
  claim if fails { identical(self, old self) } else { @plan.ballot == old ballot }
  claim identical(@tasters, old @tasters)

  if @tasters.any((_, taster) => taster.state is not :abandoned) { fail TastingHasBegun {} }
  @plan.ballot = ballot
}

// The number of completed and live sessions that have this order.
spec fn coverage(tasters: Map<Text, Taster>, order: Int) -> Int {
  tasters.values().count(taster => taster.order == order and taster.state is not :abandoned)
}

// Ties go to the earliest order, which fills one Latin square before its mirror image.
fn Study.least_covered_order(self) -> Size {
  claim result < @plan.order_count()
  claim every other in 0..@plan.order_count() {
    coverage(@tasters, result) <= coverage(@tasters, other)
  }

  claim every earlier in 0..result { coverage(@tasters, result) < coverage(@tasters, earlier) }

  tasters = @tasters.values()
  counts = List.filled_by(
    @plan.order_count(),
    order => tasters.count(taster => taster.order == order and taster.state is not :abandoned),
  )
  counts.find_min_by(count => count) else panic("a design has orders")
}

// Returns the key of the taster with this ID, or else the one that they'd be saved under.
fn Study.key_for(self, name: Str) -> Text {
  // Someone who's back is never taken for a new taster, or for one whose ID reads differently.
  claim @tasters.has(result)
    or every _, taster in @tasters { reading(taster.name) != reading(name) }
  claim result == spelling.saved_key(name)
    or (@tasters.get(result) is some(known) and reading(known.name) == reading(name))

  spelling.key_in(@tasters, taster => copy taster.name, name)
}

const session_choices = 1_000_000_000

// Picks the number for a new session. Numbers rise, but by a random step and not by one, so they
// don't count the sessions. That's because a backup that's put back has forgotten the later
// sessions, whose booths may still be running. In sequence, their numbers would be given out again.
// This way, the chance that a new session gets a given one is at most one in `session_choices`.
pub fn Study.draw_session(self) -> Size {
  claim result >= @first_free_session

  @first_free_session + Size(Random.below(session_choices))
}

// Starts a session for a new taster, or for one whose last session was abandoned.
pub fn Study.arrive(edit self, name: Str, session: Size, now: Moment) -> Ticket {
  proved require session >= @first_free_session
  spec id = (old self).key_for(name)
  spec was = old @tasters
  claim fails == (was.get(id) is some(known) and known.state is not :abandoned)
  claim if fails { identical(self, old self) }
  claim if succeeds {
    result.key == id
      and @tasters.has(id)
      and @tasters[id].state == :live(now)
      and result.session == @tasters[id].session
      and result.codes == @plan.codes[@tasters[id].order]
  }

  claim if succeeds {
    every _, taster in was { taster.session != result.session }
  }

  // The results give the spelling from a taster's first visit, and count their visits.
  claim if succeeds {
    @tasters[id].name == (was.get(id)?.name else name)
      and @tasters[id].attempts == (was.get(id)?.attempts else 0) + 1
  }

  claim if succeeds and not was.has(id) {
    every other in 0..@plan.order_count() {
      coverage(was, @tasters[id].order) <= coverage(was, other)
    }
  }

  // A tie goes to the lowest number.
  claim if succeeds and not was.has(id) {
    every earlier in 0..@tasters[id].order {
      coverage(was, @tasters[id].order) < coverage(was, earlier)
    }
  }

  claim every other: Text { other == id or @tasters.get(other) == was.get(other) }

  key = @key_for(name)
  taster = match @tasters.get(key) {
    none => Taster { name, order: @least_covered_order(), attempts: 1, session, state: :live(now) }
    some(known) => match known.state {
      :live(_) => fail Refusal.at_another_booth
      :completed(_) => fail Refusal.already_finished
      :abandoned => Taster { ..known, attempts: known.attempts + 1, session, state: :live(now) }
    }
  }

  ticket = Ticket {
    key,
    session,
    codes: @plan.codes[taster.order],
    is_returning: taster.attempts > 1,
  }

  @first_free_session = session + 1
  @tasters[key] = taster
  ticket
}

pub fn Study.live_sessions(self) -> List<Size> {
  claim every _, taster in @tasters {
    if taster.state is :live(_) { result.has(taster.session) }
  }

  claim every session in result {
    any _, taster in @tasters { taster.session == session and taster.state is :live(_) }
  }

  @tasters.filter_map((_, taster) => if taster.state is :live(_) { taster.session } else { none })
}

// Abandons each live session whose booth isn't running, or whose taster has been idle too long. The
// time limit also covers a booth that's frozen, and so can't end the session itself.
pub fn Study.release_absent(edit self, running: Set<Size>, now: Moment) {
  claim @tasters.size == (old @tasters).size
  claim every key, was in old @tasters {
    if was.state is :live(last_active)
        and (not running.has(was.session) or now - last_active >= @plan.idle_limit) {
      @tasters.get(key) == Taster { ..was, state: :abandoned }
    } else {
      @tasters.get(key) == was
    }
  }

  for _, edit taster in @tasters {
    :live(last_active) = taster.state else continue
    is_present = running.has(taster.session) and now - last_active < @plan.idle_limit
    if not is_present { taster.state = :abandoned }
  }
}

// Restarts a session's idle limit, or completes it. It can be repeated, since a save that failed
// may have taken effect.
pub fn Study.record(edit self, ticket: Ticket, update: Update, now: Moment) {
  require if update is :finished(scores) {
    scores.size == @plan.score_count() and @plan.are_in_scale(scores)
  }

  spec was = old @tasters
  claim if was.get(ticket.key) is some(taster)
      and taster.session == ticket.session
      and @plan.codes[taster.order] == ticket.codes
      and taster.state is :live(_) {
    succeeds
      and @tasters.get(ticket.key) == Taster {
        ..taster,
        state: if update is :finished(scores) { :completed(scores) } else { :live(now) },
      }
  } else {
    identical(self, old self)
  }

  // A session that has ended is refused, unless this repeats the call that completed it.
  claim succeeds
    == (was.get(ticket.key) is some(taster)
      and taster.session == ticket.session
      and @plan.codes[taster.order] == ticket.codes
      and (taster.state is :live(_)
        or (update is :finished(scores) and taster.state == :completed(scores))))

  claim if succeeds and update is :finished(scores) {
    @tasters.has(ticket.key) and @tasters[ticket.key].state == :completed(scores)
  }

  claim every other: Text { other == ticket.key or @tasters.get(other) == was.get(other) }

  edit taster = @tasters.get(ticket.key) else fail Refusal.session_ended
  if taster.session != ticket.session or @plan.codes[taster.order] != ticket.codes {
    fail Refusal.session_ended
  }

  match taster.state {
    :live(_) => taster.state = match update {
      :still_here => :live(now)
      :finished(scores) => :completed(scores)
    }
    :completed(saved) => if update != :finished(saved) { fail Refusal.already_finished }
    :abandoned => fail Refusal.session_ended
  }
}
