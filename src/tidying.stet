// The market's index promises too much where listings have gone, and where a path needs one owner
// twice or an item that was passed on. Every so often, this refreshes it, which mends the first.
// For the others it removes dead ends, which are listings that seem to lead back around, but don't.
import ./budget { Budget, Effort }
import ./finder { Finder, Finding }
import ./guiding { Guiding }
import ./market { Position }
import ./ring { RingKey }

pub type Tidying {
  // The steps that tries have taken, since the market was last tidied.
  searched: Int = 0,
  // The steps that tries which found nothing have taken in this sweep, beyond each listing's own.
  wasted: Int = 0,
  has_skimmed: Bool = false,
}

pub fn Tidying.new() -> Tidying { Tidying {} }

pub fn Tidying.count_try(edit self, steps: Int, finding: Finding, effort: Effort) {
  @searched += steps
  if finding is not :ring(_) { @wasted += max(steps - effort.per_listing, 0) }
}

pub fn Tidying.tidy_if_due(
  edit self,
  edit finder: Finder,
  edit budget: Budget,
  guiding: Guiding,
  offered: Set<RingKey>,
) {
  if @searched < budget.effort.tidy_after { return }
  if finder.take_suspect() is some(suspect) {
    if @has_been_misled(budget.effort) and not @has_skimmed {
      skim(edit finder, edit budget, offered)
      @has_skimmed = true
    }

    remove_dead_ends(suspect, edit finder, edit budget, guiding, offered)
  }

  budget.spend(finder.refresh())
  @searched = 0
}

// At the first tidying, this is true if about half of the steps were wasted. So a market whose
// steps go to finding rings doesn't pay for a skim.
fn Tidying.has_been_misled(self, effort: Effort) -> Bool { @wasted >= effort.tidy_after / 2 }

// Takes a brief look at every listing. However many members have made paths that never close, the
// first listing on each is usually quick to rule out.
fn skim(edit finder: Finder, edit budget: Budget, offered: Set<RingKey>) {
  // A check can take this twice over, which still leaves a listing half of the steps that it adds.
  limit = budget.effort.per_listing / 4
  for at in 0..finder.market.listings.size {
    if finder.market.is_removed[at] { continue }
    (is_dead_end, steps) = finder.check_dead_end(at, offered, limit)
    budget.spend(steps)
    if is_dead_end { finder.market.remove(at) }
  }
}

// Removes an owner's dead ends. It checks them against a market without any of their listings,
// whose index can't be misled by that owner.
fn remove_dead_ends(
  owner: Size,
  edit finder: Finder,
  edit budget: Budget,
  guiding: Guiding,
  offered: Set<RingKey>,
) {
  var others = Finder(copy finder.market), own = List<Position>()
  for at, other in finder.market.owners {
    if other == owner and others.market.remove(at) { own.push(at) }
  }

  budget.spend(others.refresh())
  guiding.lend_guide(own, edit others, edit budget)

  // The first may use it all, so that even costly ones get settled. Each is sure of an equal part.
  var allowance = budget.share()
  part = allowance / max(own.size, 1)
  for at in own {
    (is_dead_end, steps) = others.check_dead_end(at, offered, max(allowance, part))
    allowance -= steps
    budget.spend(steps)
    if is_dead_end { finder.market.remove(at) }
  }
}
