// Follows wants until they close into rings.
import bitset { BitSet }
import sql { Row }
import ./finder { Finder, Finding, Prefix, key_of }
import ./groups { Group }
import ./ladder { Ladder, max_goals, steps_to_guide }
import ./listing { Listing }
import ./market { Market, Position }
import ./ring { RingKey }

// Limits a search's work. A step is about one look at a shelf or a listing, and a market of
// 100,000 listings with no minimums, picks or passes takes about 10 million.
pub data Effort {
  // The steps that `find_rings` starts with, for each size of ring.
  reserve: Size = 100_000_000,
  // The steps that each listing adds, which are also the fewest that its own search is allowed.
  per_listing: Size = 1_000,
  // The steps after which `resume` stops.
  per_resume: Size = 300_000_000,
  // The steps after which the market is tidied. That never removes a listing that has a ring.
  tidy_after: Size = 2_000_000,
} where per_resume >= 1 and tidy_after >= 1

pub fn Effort.tenth(self) -> Effort {
  Effort {
    ..self,
    reserve: @reserve / 10,
    per_listing: @per_listing / 10,
    per_resume: @per_resume.ceil_div(10),
  }
}

// Where a search first ran out of steps. Every better ring has been taken or ruled out, and that
// stays true as listings leave the market.
pub data Bookmark {
  ring_size: Size,
  // The ids of listings that are in no further ring of that size.
  settled: List<Int>,
  next: Prefix,
}

pub Bookmark is Row

// `bookmark` is none if the search was finished.
pub data Found { rings: List<RingKey> = [], bookmark: Bookmark? = none }

// Finds rings that share no listing and aren't in `offered`, best first, until no more can be made.
// A shorter ring is better. Among rings of one size, the best has the oldest listing, then gives
// that one the oldest item, and so on around the ring.
//
// Members choose the listings, and can make them as hard to search as they like. If a listing takes
// too many steps, whatever in its group might be in its ring is in doubt. The search goes on, but
// holds back any ring that has one of those. So it only returns rings that a full search would.
pub fn find_rings(
  listings: [Listing],
  offered: Set<RingKey>,
  max_size: Size,
  effort: Effort = Effort {},
) -> Found {
  var waiting = listings.sorted_by(listing => listing.id), found = Found {}
  var group_of = Map<Int, Group>(), doubts = Map<Group, BitSet>()
  for size in 2..=max_size {
    // Groups split as rings are taken, but a doubt has to stay with every part.
    latest = groups.prune(edit waiting, size)
    if found.bookmark is none { group_of = latest }

    var sweep = Sweep(waiting, size, effort, steps_left: effort.reserve)
    for start, listing in waiting {
      sweep.steps_left += effort.per_listing
      group = group_of.get(listing.id) else panic("no listing joins a search")
      edit shelves_in_doubt = doubts.get_or_insert(group, BitSet.new())
      if sweep.finder.market.is_confined_to(start, shelves_in_doubt) {
        // Its ring would be held back, and could put nothing more in doubt.
        sweep.finder.market.remove(start)
        continue
      }

      var next: Prefix = [listing.id]
      finding = sweep.ring_of(start, edit next, offered, may_use_all: false)
      edit market = sweep.finder.market
      match finding {
        :no_ring => {}
        :ring(ring) if not ring.any(at => market.sits_on(at, shelves_in_doubt)) =>
          found.rings.push(take_ring(edit market, ring))
        // If a ring is held back, this listing may end up in any other that it has.
        :ring(_) | :out_of_steps => {
          if found.bookmark is none {
            found.bookmark = Bookmark { ring_size: size, settled: market.removed_ids(), next }
          }

          market.add_shelves_around(start, edit shelves_in_doubt)
        }
      }

      // Whatever its outcome, no younger listing's ring of this size can include it.
      market.remove(start)
    }

    remove_used(edit waiting, found.rings)
  }

  found
}

// Goes on with a search, strictly best first, until it's finished or out of steps. Each call gets
// further than the last. `listings` can't have any that are new or changed since `from` was made.
pub fn resume(
  listings: [Listing],
  offered: Set<RingKey>,
  max_size: Size,
  from: Bookmark,
  effort: Effort,
) -> Found {
  var waiting = listings.sorted_by(listing => listing.id), rings = List<RingKey>()
  var settled = Set.of(from.settled), next = copy from.next, steps_left: Int = effort.per_resume
  for size in from.ring_size..=max_size {
    var unsettled = waiting.filter(listing => not settled.has(listing.id))

    // What's pruned stays settled, so that the next call can prune whatever depended on it.
    kept = groups.prune(edit unsettled, size)
    settled.extend(waiting.map(listing => listing.id).filter(id => not kept.has(id)))

    var sweep = Sweep(unsettled, size, effort, steps_left)
    for start, listing in unsettled {
      if next.first() != some(listing.id) { next = [listing.id] }
      finding = if sweep.steps_left > 0 {
        sweep.ring_of(start, edit next, offered, may_use_all: true)
      } else {
        :out_of_steps
      }

      edit market = sweep.finder.market
      match finding {
        :no_ring => market.remove(start)
        :ring(ring) => rings.push(take_ring(edit market, ring))
        :out_of_steps => {
          // These rings may be too many for any one call, so the next one takes them in parts. No
          // id is below 0, so this skips none of them.
          if next.size < size { next.push(0) }
          settled.extend(market.removed_ids())
          return Found {
            rings,
            bookmark: Bookmark { ring_size: size, settled: settled.keys(), next },
          }
        }
      }
    }

    steps_left = sweep.steps_left
    remove_used(edit waiting, rings)
    settled.clear()
    next.clear()
  }

  Found { rings }
}

pub fn remove_used(edit listings: List<Listing>, rings: [RingKey]) {
  used = Set.of(rings.flat_map(ring => copy ring))
  listings.retain(listing => not used.has(listing.id))
}

fn take_ring(edit market: Market, ring: [Position]) -> RingKey {
  for at in ring { market.remove(at) }
  key_of(market, ring)
}

// ## Sharing out the work

// One pass over the market, oldest first, for rings of one size.
type Sweep {
  finder: Finder,
  effort: Effort,
  steps_left: Int,
  steps_since_tidying: Int = 0,
  // The steps that searches which found nothing have taken, beyond each listing's own.
  wasted: Int = 0,
  has_skimmed: Bool = false,
  // A market with no minimums, picks or passes needs none.
  ladder: Ladder?,
  // The steps that a guide would lately have saved. Many markets are quicker without one.
  guide_savings: Int = 0,
  // The steps that guides have taken since the market was last sifted.
  spent_on_guides: Int = 0,
}

fn Sweep.new(listings: [Listing], size: Size, effort: Effort, steps_left: Int) -> Sweep {
  market = Market(listings, size)
  ladder = if market.has_private_terms { some(Ladder(market)) } else { none }
  Sweep { finder: Finder(market), effort, steps_left, ladder }
}

// The steps that one listing or one suspect may take. It leaves most of them for the others.
fn Sweep.allowance(self) -> Int { max(@steps_left / 8, @effort.per_listing) }

// Looks for the best ring of the market's oldest listing, from `next` on.
fn Sweep.ring_of(
  edit self,
  start: Position,
  edit next: Prefix,
  offered: Set<RingKey>,
  may_use_all: Bool,
) -> Finding {
  // A search that drags on is cut short, since it may be quick once the market has been tidied.
  var limit: Int = @effort.tidy_after
  loop {
    if @steps_since_tidying >= @effort.tidy_after { @tidy(offered) }
    if @lacks_guide(start) and @guide_savings >= @patience() {
      @sift()
      @guide_from(start)
    }

    if @finder.market.is_removed[start] { return :no_ring }

    lacks_guide = @lacks_guide(start)
    allowance = if may_use_all { @steps_left } else { @allowance() }
    cutoff = if lacks_guide { min(limit, 2 * @patience()) } else { limit }
    (finding, steps) = @finder.ring_of(start, edit next, offered, min(cutoff, allowance))
    @steps_left -= steps
    if lacks_guide {
      // These steps call for a guide, so they don't count toward tidying.
      @guide_savings = max(@guide_savings + steps - steps_to_guide(@finder.market) / max_goals, 0)
    } else {
      @steps_since_tidying += steps
      if finding is not :ring(_) { @wasted += max(steps - @effort.per_listing, 0) }
    }

    if finding != :out_of_steps or cutoff >= allowance { return finding }
    limit *= 2
  }
}

// Says whether `start` has no guide, though it could be given one.
fn Sweep.lacks_guide(self, start: Position) -> Bool {
  @ladder is not none and @steps_left > 0 and not @finder.guide.bits.has(start)
}

// The savings at which a guide is made.
fn Sweep.patience(self) -> Int { @finder.market.steps_to_read_all / 2 + 1 }

// Removes all that the ladder can rule out, but only once guides have taken as many steps as that
// will. So it at most doubles their cost.
fn Sweep.sift(edit self) {
  edit ladder = @ladder else return
  edit market = @finder.market
  ladder.drop_removed(market)
  steps = ladder.steps_to_sift(market)
  if steps > min(@spent_on_guides, @steps_left) { return }

  kept = ladder.sift(market)
  for at in 0..market.listings.size {
    if not kept.has(at) { market.remove(at) }
  }

  @steps_left -= steps
  @spent_on_guides = 0
}

// Makes a guide to `start` and the listings that come next, and removes any that it rules out.
fn Sweep.guide_from(edit self, start: Position) {
  edit ladder = @ladder else return
  edit market = @finder.market
  var goals = List<Position>()
  for at in start..market.listings.size {
    if goals.size == max_goals { break }
    if not market.is_removed[at] { goals.push(at) }
  }

  ladder.drop_removed(market)
  @finder.guide = ladder.guide_to(market, goals)
  @steps_left -= steps_to_guide(market)
  @spent_on_guides += steps_to_guide(market)
  @guide_savings = 0
  for bit, goal in goals {
    if not @finder.guide.may_reach(goal, market.ring_size, bit) { market.remove(goal) }
  }
}

// The market's index promises too much where listings have gone, and where a path needs one owner
// twice or an item that was passed on. Refreshing it mends the first. For the others, this removes
// dead ends: the obvious ones once the index has proved misleading, and those of the owner who was
// most often in the way.
fn Sweep.tidy(edit self, offered: Set<RingKey>) {
  if @finder.take_suspect() is some(suspect) {
    if @wasted >= @effort.tidy_after / 2 and not @has_skimmed { @skim(offered) }
    @remove_dead_ends(suspect, offered)
  }

  @steps_left -= @finder.refresh()
  @steps_since_tidying = 0
}

// Takes a brief look at every listing. However many members have made paths that never close, the
// first listing on each is usually quick to rule out.
fn Sweep.skim(edit self, offered: Set<RingKey>) {
  @has_skimmed = true
  for at in 0..@finder.market.listings.size {
    if @finder.market.is_removed[at] { continue }
    (is_dead_end, steps) = @finder.check_dead_end(at, offered, @effort.per_listing / 4)
    @steps_left -= steps
    if is_dead_end { @finder.market.remove(at) }
  }
}

// Removes an owner's dead ends. It checks them against a market without any of their listings,
// whose index can't be misled by that owner.
fn Sweep.remove_dead_ends(edit self, owner: Size, offered: Set<RingKey>) {
  var others = Finder(copy @finder.market), own = List<Position>()
  for at, other in @finder.market.owners {
    if other == owner and others.market.remove(at) { own.push(at) }
  }

  @steps_left -= others.refresh()
  if @ladder is some(ladder) {
    others.guide = ladder.guide_to(others.market, own.first_items(max_goals))
    @steps_left -= steps_to_guide(others.market)
  }

  var allowance = @allowance()

  // The first may use it all, so that even costly ones get settled. Each is sure of an equal part.
  part = allowance / max(own.size, 1)
  for at in own {
    (is_dead_end, steps) = others.check_dead_end(at, offered, max(allowance, part))
    allowance -= steps
    @steps_left -= steps
    if is_dead_end { @finder.market.remove(at) }
  }
}
