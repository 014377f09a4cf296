// A quick way to tell that a listing is in no ring, when every way back to it needs some member
// twice. It follows whole sets of shelves at a time, and never builds a chain.
import bitset { BitSet }
import ./market { Market, Position }

// Returns true only if `first` is in no ring of the market's size, along with the steps that it
// took. False says nothing, and is also the answer once it would take more than `limit` steps.
pub fn check(market: Market, first: Position, limit: Int) -> (Bool, Int) {
  listing = market.listings[first]

  // The shelves that the next item may come from, by the owners who are known to be in the path.
  var reached = Map<List<Size>, BitSet>(), steps = market.steps_to_read(first)
  reached[[market.owners[first]]] =
    BitSet.of(market.sources_among(first, market.shelves_leading_to(listing, market.ring_size - 1)))

  for missing in reverse 0..market.ring_size - 1 {
    promising = market.shelves_leading_to(listing, missing)
    var further = Map<List<Size>, BitSet>()
    for owners, shelves in reached {
      steps_to_gather = 1 + shelves.list().sum(shelf => market.shelves[shelf].size) / 4
      if steps + steps_to_gather > limit { return (false, steps) }
      steps += steps_to_gather
      givers = listings_on(market, shelves).filter(at => not owners.has(market.owners[at]))

      steps_to_follow = givers.sum(at => market.steps_to_read(at))
      if steps + steps_to_follow > limit { return (false, steps) }
      steps += steps_to_follow
      follow(market, owners, givers, promising, edit further)
    }

    if further.is_empty() { return (true, steps) }
    reached = further
  }

  (false, steps)
}

fn listings_on(market: Market, shelves: BitSet) -> List<Position> {
  var seen = BitSet.new(), found = List<Position>()
  for shelf in shelves.iter() {
    for at in market.shelves[shelf] {
      if not market.is_removed[at] and seen.add(at) { found.push(at) }
    }
  }

  found
}

// Adds what `givers` want to `further`. Where there are enough different owners to fill a ring,
// one of them is probably free, so it doesn't record which was taken. That keeps a crowd to one
// entry.
fn follow(
  market: Market,
  owners: [Size],
  givers: [Position],
  promising: BitSet,
  edit further: Map<List<Size>, BitSet>,
) {
  var by_owner = Map<Size, BitSet>(), by_anyone = BitSet.new()
  for at in givers {
    wanted = market.sources_among(at, promising)
    for shelf in wanted { by_anyone.add(shelf) }
    if by_owner.size < market.ring_size and not wanted.is_empty() {
      by_owner.get_or_insert(market.owners[at], BitSet.new()).add_all(BitSet.of(wanted))
    }
  }

  if by_owner.size == market.ring_size {
    return further.get_or_insert(owners, BitSet.new()).add_all(by_anyone)
  }

  for owner, wanted in by_owner {
    further.get_or_insert((owners + [owner]).sorted(), BitSet.new()).add_all(wanted)
  }
}
