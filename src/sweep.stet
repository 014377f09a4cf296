// One pass over the market, oldest first, for rings of one size. It gives each listing's search
// (finder.stet) its share of the steps (budget.stet), and spends others on ruling listings out.
//
// The finder follows the market's index of shelves, which knows nothing of minimums, owners or
// passes. So listings that are in no ring can lead it down a great many paths that never close.
// There are five ways to remove those. None removes a listing that has a ring of this size, so they
// only change how many steps a search takes, and with that the round in which a ring comes.
//
// Before every sweep:
// 1. `groups.prune` keeps just the listings that wants lead from and back to, through enough
//    members. That's all it takes for a crowd that only trades up, or for dealers who each ask for
//    their own price. But a few listings that lead back can join any crowd into one group.
//
// Where there are minimums, picks or passes, once tries without a guide have proved costly:
// 2. `guiding.guide_from` follows minimums and picks back to each of the next few hundred listings.
//    It removes those that nothing leads back to, and steers the search for the others. It's for a
//    crowd whose wants would close, but whose minimums don't.
// 3. `guiding.sift` removes every listing that can't be in a ring with one that trades down. It's
//    for such a crowd when few trade down, and it's then quicker than a guide to each listing.
//
// Each time that the other tries have taken `Effort.tidy_after` steps, for paths that need a member
// twice or an item that was passed on, which the first three can't see:
// 4. `tidying.skim` takes a brief look at every listing, at most once in a sweep. It's for many
//    members who each spoil a few paths, as when every city has a way back that needs someone
//    twice.
// 5. `tidying.remove_dead_ends` takes a long look at the listings of the member who was most often
//    in the way. It's for a few members who spoil a great many, as when seven fill a circle of
//    eight.
import ./budget { Budget }
import ./finder { Finder, Finding, Prefix }
import ./guiding { Guiding }
import ./listing { Listing }
import ./market { Market, Position }
import ./ring { RingKey }
import ./tidying { Tidying }

pub type Sweep { pub budget: Budget, finder: Finder, guiding: Guiding, tidying: Tidying }

// `listings` has to be in order of age.
pub fn Sweep.new(listings: [Listing], ring_size: Size, budget: Budget) -> Sweep {
  market = Market(listings, ring_size)
  guiding = Guiding(market)
  Sweep { budget, finder: Finder(market), guiding, tidying: Tidying() }
}

pub fn Sweep.market(self) -> edit Market { @finder.market }

// Looks for the best ring of `start`, which is the market's oldest listing, from `next` on.
pub fn Sweep.ring_of(
  edit self,
  start: Position,
  edit next: Prefix,
  offered: Set<RingKey>,
  may_use_all: Bool,
) -> Finding {
  // A try that drags on is cut short, since the next may be quick once the market has been tidied
  // or there's a guide. The limit doubles, so that a listing that neither helps is still finished.
  var limit: Int = @budget.effort.tidy_after
  loop {
    @tidying.tidy_if_due(edit @finder, edit @budget, @guiding, offered)
    if @lacks_guide(start) { @guiding.guide_if_due(edit @finder, edit @budget, start) }
    if @finder.market.is_removed[start] { return :no_ring }

    lacks_guide = @lacks_guide(start)
    allowance = if may_use_all { @budget.steps_left } else { @budget.share() }
    cutoff = if lacks_guide {
      min(limit, guiding.longest_unguided_try(@finder.market))
    } else {
      limit
    }

    (finding, steps) = @finder.ring_of(start, edit next, offered, min(cutoff, allowance))
    @budget.spend(steps)

    // Steps only count toward tidying if a guide couldn't have saved them.
    if lacks_guide {
      @guiding.count_try(steps, @finder.market)
    } else {
      @tidying.count_try(steps, finding, @budget.effort)
    }

    if finding != :out_of_steps or cutoff >= allowance { return finding }
    limit *= 2
  }
}

// Says whether `start` has no guide, though it could be given one.
fn Sweep.lacks_guide(self, start: Position) -> Bool {
  @guiding.can_help() and @budget.steps_left > 0 and not @finder.guide.bits.has(start)
}
