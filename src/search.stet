// Decides which rings a market gets, and in what order: shortest first, and then oldest first.
// sweep.stet looks for each listing's ring, and says how the search's other modules fit together.
import bitset { BitSet }
import sql { Row }
import ./budget { Budget, Effort }
import ./finder { Prefix, key_of }
import ./groups { Group }
import ./listing { Listing }
import ./market { Market, Position }
import ./ring { RingKey }
import ./sweep { Sweep }

// Where a search first ran out of steps. Every better ring has been taken or ruled out, and that
// stays true as listings leave the market.
pub data Bookmark {
  ring_size: Size,
  // The ids of listings that are in no further ring of that size.
  settled: List<Int>,
  next: Prefix,
}

pub Bookmark is Row

// `bookmark` is none if the search was finished.
pub data Found { rings: List<RingKey> = [], bookmark: Bookmark? = none }

// Finds rings that share no listing and aren't in `offered`, best first, until no more can be made.
// A shorter ring is better. Among rings of one size, the best has the oldest listing, then gives
// that one the oldest item, and so on around the ring.
//
// Members choose the listings, and can make them as hard to search as they like. If a listing takes
// too many steps, whatever in its group might be in its ring is in doubt. The search goes on, but
// holds back any ring that has one of those. So it only returns rings that a full search would.
pub fn find_rings(
  listings: [Listing],
  offered: Set<RingKey>,
  max_size: Size,
  effort: Effort = Effort {},
) -> Found {
  var waiting = listings.sorted_by(listing => listing.id), found = Found {}
  var group_of = Map<Int, Group>(), doubts = Map<Group, BitSet>()
  for size in 2..=max_size {
    // Groups split as rings are taken, but a doubt has to stay with every part.
    latest = groups.prune(edit waiting, size)
    if found.bookmark is none { group_of = latest }

    var sweep = Sweep(waiting, size, Budget.for_one_size(effort))
    for start, listing in waiting {
      sweep.budget.add_listing()
      group = group_of.get(listing.id) else panic("no listing joins a search")
      edit shelves_in_doubt = doubts.get_or_insert(group, BitSet.new())
      if sweep.market().is_confined_to(start, shelves_in_doubt) {
        // Its ring would be held back, and could put nothing more in doubt.
        sweep.market().remove(start)
        continue
      }

      var next: Prefix = [listing.id]
      finding = sweep.ring_of(start, edit next, offered, may_use_all: false)
      edit market = sweep.market()
      match finding {
        :no_ring => {}
        :ring(ring) if not ring.any(at => market.sits_on(at, shelves_in_doubt)) =>
          found.rings.push(take_ring(edit market, ring))
        // If a ring is held back, this listing may end up in any other that it has.
        :ring(_) | :out_of_steps => {
          if found.bookmark is none {
            found.bookmark = Bookmark { ring_size: size, settled: market.removed_ids(), next }
          }

          market.add_shelves_around(start, edit shelves_in_doubt)
        }
      }

      // Whatever its outcome, no younger listing's ring of this size can include it.
      market.remove(start)
    }

    remove_used(edit waiting, found.rings)
  }

  found
}

// Goes on with a search, strictly best first, until it's finished or out of steps. Each call gets
// further than the last. `listings` can't have any that are new or changed since `from` was made.
pub fn resume(
  listings: [Listing],
  offered: Set<RingKey>,
  max_size: Size,
  from: Bookmark,
  effort: Effort,
) -> Found {
  var waiting = listings.sorted_by(listing => listing.id), rings = List<RingKey>()
  var settled = Set.of(from.settled), next = copy from.next, budget = Budget.for_resuming(effort)
  for size in from.ring_size..=max_size {
    var unsettled = waiting.filter(listing => not settled.has(listing.id))

    // What's pruned stays settled, so that the next call can prune whatever depended on it.
    kept = groups.prune(edit unsettled, size)
    settled.extend(waiting.map(listing => listing.id).filter(id => not kept.has(id)))

    var sweep = Sweep(unsettled, size, budget)
    for start, listing in unsettled {
      if next.first() != some(listing.id) { next = [listing.id] }
      finding = if sweep.budget.steps_left > 0 {
        sweep.ring_of(start, edit next, offered, may_use_all: true)
      } else {
        :out_of_steps
      }

      edit market = sweep.market()
      match finding {
        :no_ring => market.remove(start)
        :ring(ring) => rings.push(take_ring(edit market, ring))
        :out_of_steps => {
          // These rings may be too many for any one call, so the next one takes them in parts. No
          // id is below 0, so this skips none of them.
          if next.size < size { next.push(0) }
          settled.extend(market.removed_ids())
          return Found {
            rings,
            bookmark: Bookmark { ring_size: size, settled: settled.keys(), next },
          }
        }
      }
    }

    budget = sweep.budget
    remove_used(edit waiting, rings)
    settled.clear()
    next.clear()
  }

  Found { rings }
}

pub fn remove_used(edit listings: List<Listing>, rings: [RingKey]) {
  used = Set.of(rings.flat_map(ring => copy ring))
  listings.retain(listing => not used.has(listing.id))
}

fn take_ring(edit market: Market, ring: [Position]) -> RingKey {
  for at in ring { market.remove(at) }
  key_of(market, ring)
}
