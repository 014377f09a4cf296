// Follows wants until they close into rings.
import bitset { BitSet }
import ./catalog { Category, City }
import ./listing { Listing }
import ./market { Market, Position, Shelf, shelf_of }

// A ring's identity: its listings' ids in the order of their wants, beginning with the oldest.
pub type RingKey = List<Int>

// Returns rings that share no listing and aren't in `offered`, best first, until no more can be
// made. A shorter ring is better. Among rings of one size, the best has the oldest listing, then
// gives that one the oldest item, and so on around the ring.
//
// The market is refreshed each time the search has tried `refresh_after` listings. That only
// affects its speed.
pub fn find_rings(
  listings: [Listing],
  offered: Set<RingKey>,
  max_size: Size,
  refresh_after: Size = 1_000_000,
) -> List<RingKey> {
  var waiting = listings.sorted_by(listing => listing.id), rings = List<RingKey>()
  for size in 2..=max_size {
    found = find_rings_of_size(waiting, offered, size, refresh_after)
    used = Set.of(found.flat_map(ring => copy ring))
    waiting.retain(listing => not used.has(listing.id))
    rings.append(found)
  }

  rings
}

fn find_rings_of_size(
  listings: [Listing],
  offered: Set<RingKey>,
  size: Size,
  refresh_after: Size,
) -> List<RingKey> {
  var search = Search { market: Market(listings, size) }, rings = List<RingKey>()
  for start in 0..listings.size {
    // If it has no ring of this size, then no later listing's ring can include it either.
    if not search.market.remove(start) { continue }
    if search.tried >= refresh_after { search.refresh() }

    search.aim_at(listings[start])
    ring = search.best_new_ring([start], offered) else continue
    rings.push(key_of(search.market, ring))
    for at in ring { search.market.remove(at) }
  }

  rings
}

// Listings in which each one's owner can receive the next. Of two chains of one size, the lesser is
// the better.
type Chain = List<Position>

fn key_of(market: Market, ring: [Position]) -> RingKey { ring.map(at => market.listings[at].id) }

// Asks for the best chain of `size` listings that begins on `shelf`, whose last owner can receive
// the `goal`, and whose owners differ and aren't in `excluded`.
data Question { goal: Size, shelf: Shelf, size: Size, excluded: List<Size> }

// The search for rings of one size.
type Search {
  market: Market,
  // The number for the category and cities of the listing that the ring has to close on. Listings
  // that are alike in those have the same goal, and so share their answers.
  goal: Size = 0,
  goals: Map<(Category, List<City>), Size> = Map(),
  // For each size of chain, the shelves on which one that reaches the goal might begin.
  promising: List<BitSet> = [],
  answers: Map<Question, Chain?> = Map(),
  tried: Int = 0,
}

fn Search.aim_at(edit self, first: Listing) {
  @goal =
    @goals.get_or_insert((first.category, first.cities.sorted_by(city => Int(city))), @goals.size)
  @promising = List.filled_by(@market.ring_size, steps => @market.shelves_leading_to(first, steps))
}

// Dropping the answers keeps their memory bounded.
fn Search.refresh(edit self) {
  @market.refresh()
  @answers.clear()
  @tried = 0
}

// Returns the best ring that begins with `path` and hasn't been offered. It only branches along
// rings that have been, so each of those adds a bounded amount of work.
// allow(may-not-terminate): each call lengthens the path, which stops at the ring's size.
fn Search.best_new_ring(edit self, path: [Position], offered: Set<RingKey>) -> Chain? {
  (last, missing) = (path[path.size - 1], @market.ring_size - path.size)
  owners = path.map(at => @market.owners[at])
  ring = path + (try @best_chain_after(last, missing, owners))
  if not offered.has(key_of(@market, ring)) { return ring }
  if missing == 0 { return none }

  var choices = @promising_shelves(last, missing).flat_map(shelf => copy @market.shelves[shelf])
  choices.sort()
  choices.dedup()
  for next in choices {
    if owners.has(@market.owners[next]) { continue }
    if @best_new_ring(path + [next], offered) is some(other) { return other }
  }

  none
}

// Returns the shelves that `at`'s owner wants, from which `size` listings might close the ring.
fn Search.promising_shelves(self, at: Position, size: Size) -> List<Shelf> {
  var shelves = List<Shelf>()
  for want in @market.listings[at].wants {
    for city in @market.listings[at].cities {
      shelf = shelf_of(want, city)
      if @promising[size].has(shelf) { shelves.push(shelf) }
    }
  }

  shelves
}

// Returns the best chain of `size` listings that follows `at` and closes the ring, without any of
// `owners`.
// allow(may-not-terminate): each time around, the chain that's asked for is one shorter.
fn Search.best_chain_after(edit self, at: Position, size: Size, owners: [Size]) -> Chain? {
  @tried += 1
  var best: Chain? = none
  for shelf in @promising_shelves(at, size) {
    // For a size of 0, the promising shelves are exactly those that the first listing sits on.
    if size == 0 { return some([]) }
    chain = @best_chain_from(shelf, size, owners) else continue
    if not (best is some(earlier) and earlier < chain) { best = chain }
  }

  best
}

// Most paths to a shelf have different owners, so asking about all of them would never reuse an
// answer, and could take exponential time. So this excludes an owner only once they've turned up in
// an answer. The number of questions about a shelf then depends on the ring's size alone.
fn Search.best_chain_from(edit self, shelf: Shelf, size: Size, owners: [Size]) -> Chain? {
  var question = Question { goal: @goal, shelf, size, excluded: [] }
  loop {
    chain = try @answer(question)
    clash = chain.first_where(at => owners.has(@market.owners[at])) else return chain
    question.excluded.push(@market.owners[clash])
    question.excluded.sort()
  }
}

fn Search.answer(edit self, question: Question) -> Chain? {
  // Listings are only ever removed, so an answer holds until one of its own has gone.
  if @answers.get(question) is some(known) {
    chain = try known
    if not chain.any(at => @market.is_removed[at]) { return chain }
  }

  var found: Chain? = none
  for index in reverse 0..@market.shelves[question.shelf].size {
    at = @market.shelves[question.shelf][index]
    owner = @market.owners[at]
    if question.excluded.has(owner) { continue }
    rest = @best_chain_after(at, question.size - 1, copy question.excluded + [owner]) else continue
    found = [at] + rest
    break
  }

  @answers[question] = found
  found
}
