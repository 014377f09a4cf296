// Decides when a sweep should pay for a guide or a sifting from the ladder. Many markets are
// quicker without either, so each has to be earned by steps that it would have saved.
import ./budget { Budget }
import ./finder { Finder }
import ./ladder { Ladder, max_goals, steps_to_guide }
import ./market { Market, Position }

pub type Guiding {
  // A market with no minimums, picks or passes needs none.
  ladder: Ladder?,
  // The steps that a guide would have saved, since the last one was made.
  savings: Int = 0,
  // The steps that guides have taken, since the market was last sifted.
  spent: Int = 0,
}

pub fn Guiding.new(market: Market) -> Guiding {
  Guiding { ladder: if market.has_private_terms { some(Ladder(market)) } else { none } }
}

pub fn Guiding.can_help(self) -> Bool { @ladder is not none }

// Counts a try that had no guide. One guide serves `max_goals` listings, so it would have saved all
// but this listing's part of its cost. Tries that are cheaper than that count against it.
pub fn Guiding.count_try(edit self, steps: Int, market: Market) {
  @savings = max(@savings + steps - steps_to_guide(market) / max_goals, 0)
}

// Half a reading of the market. A guide takes several whole ones, but it's made this early because
// the listings that come next are likely to be as costly as those that led to it.
fn savings_to_earn_guide(market: Market) -> Int { market.steps_to_read_all / 2 + 1 }

// A try this long earns a guide by itself, even after `count_try` has taken off its part of the
// cost. So there's no use in letting it go on without one.
pub fn longest_unguided_try(market: Market) -> Int { 2 * savings_to_earn_guide(market) }

pub fn Guiding.guide_if_due(edit self, edit finder: Finder, edit budget: Budget, start: Position) {
  edit ladder = @ladder else return
  if @savings < savings_to_earn_guide(finder.market) { return }

  // Sifting waits until guides have taken as many steps as it will, so it at most doubles their
  // cost.
  ladder.drop_removed(finder.market)
  steps_to_sift = ladder.steps_to_sift(finder.market)
  if steps_to_sift <= min(@spent, budget.steps_left) {
    sift(edit ladder, edit finder.market)
    budget.spend(steps_to_sift)
    @spent = 0
  }

  steps = steps_to_guide(finder.market)
  guide_from(start, ladder, edit finder)
  budget.spend(steps)
  @spent += steps
  @savings = 0
}

// Gives a finder other than the sweep's own a guide to as many of `goals` as one can hold. This one
// doesn't have to be earned, or count toward a sifting.
pub fn Guiding.lend_guide(self, goals: [Position], edit finder: Finder, edit budget: Budget) {
  ladder = @ladder else return
  finder.guide = ladder.guide_to(finder.market, goals.first_items(max_goals))
  budget.spend(steps_to_guide(finder.market))
}

// Removes all that the ladder can rule out.
fn sift(edit ladder: Ladder, edit market: Market) {
  kept = ladder.sift(market)
  for at in 0..market.listings.size {
    if not kept.has(at) { market.remove(at) }
  }

  ladder.drop_removed(market)
}

// Makes a guide to `start` and the listings that come next, and removes any that it rules out.
fn guide_from(start: Position, ladder: Ladder, edit finder: Finder) {
  edit market = finder.market
  var goals = List<Position>()
  for at in start..market.listings.size {
    if goals.size == max_goals { break }
    if not market.is_removed[at] { goals.push(at) }
  }

  finder.guide = ladder.guide_to(market, goals)
  for bit, goal in goals {
    if not finder.guide.may_reach(goal, market.ring_size, bit) { market.remove(goal) }
  }
}
