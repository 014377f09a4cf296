// Follows wants until they close into rings.
import bitset { BitSet }
import sql { Row }
import ./dead_end
import ./groups { Group }
import ./ladder { Guide, Ladder, max_goals, steps_to_guide }
import ./listing { Listing }
import ./market { Appeal, Market, Position, Shelf, in_any_city }

// A ring's identity: its listings' ids in the order of their wants, beginning with the oldest.
pub type RingKey = List<Int>

// Limits a search's work. A step is about one look at a shelf or a listing, and a market of
// 100,000 listings with no minimums, picks or passes takes about 10 million.
pub data Effort {
  // The steps that `find_rings` starts with, for each size of ring.
  reserve: Size = 100_000_000,
  // The steps that each listing adds, which are also the fewest that its own search is allowed.
  per_listing: Size = 1_000,
  // The steps after which `resume` stops.
  per_resume: Size = 300_000_000,
  // The steps after which the market is tidied. That never removes a listing that has a ring.
  tidy_after: Size = 2_000_000,
} where per_resume >= 1 and tidy_after >= 1

pub fn Effort.tenth(self) -> Effort {
  Effort {
    ..self,
    reserve: @reserve / 10,
    per_listing: @per_listing / 10,
    per_resume: @per_resume.ceil_div(10),
  }
}

// Where a search first ran out of steps. Every better ring has been taken or ruled out, and that
// stays true as listings leave the market.
pub data Bookmark {
  ring_size: Size,
  // The ids of listings that are in no further ring of that size.
  settled: List<Int>,
  next: Prefix,
}

pub Bookmark is Row

// The start of a ring's key, as a place in the order of rings. Its ids needn't be in the market.
pub type Prefix = List<Int>

// `bookmark` is none if the search was finished.
pub data Found { rings: List<RingKey> = [], bookmark: Bookmark? = none }

// Finds rings that share no listing and aren't in `offered`, best first, until no more can be made.
// A shorter ring is better. Among rings of one size, the best has the oldest listing, then gives
// that one the oldest item, and so on around the ring.
//
// Members choose the listings, and can make them as hard to search as they like. If a listing takes
// too many steps, whatever in its group might be in its ring is in doubt. The search goes on, but
// holds back any ring that has one of those. So it only returns rings that a full search would.
pub fn find_rings(
  listings: [Listing],
  offered: Set<RingKey>,
  max_size: Size,
  effort: Effort = Effort {},
) -> Found {
  var waiting = listings.sorted_by(listing => listing.id), found = Found {}
  var group_of = Map<Int, Group>(), doubts = Map<Group, BitSet>()
  for size in 2..=max_size {
    // Groups split as rings are taken, but a doubt has to stay with every part.
    latest = groups.prune(edit waiting, size)
    if found.bookmark is none { group_of = latest }

    var sweep = Sweep(waiting, size, effort, steps_left: effort.reserve)
    for start, listing in waiting {
      sweep.steps_left += effort.per_listing
      group = group_of.get(listing.id) else panic("no listing joins a search")
      edit shelves_in_doubt = doubts.get_or_insert(group, BitSet.new())
      if sweep.search.market.is_confined_to(start, shelves_in_doubt) {
        // Its ring would be held back, and could put nothing more in doubt.
        sweep.search.market.remove(start)
        continue
      }

      var next: Prefix = [listing.id]
      finding = sweep.ring_of(start, edit next, offered, may_use_all: false)
      edit market = sweep.search.market
      match finding {
        :no_ring => {}
        :ring(ring) if not ring.any(at => market.sits_on(at, shelves_in_doubt)) =>
          found.rings.push(take_ring(edit market, ring))
        // If a ring is held back, this listing may end up in any other that it has.
        :ring(_) | :out_of_steps => {
          if found.bookmark is none {
            found.bookmark = Bookmark { ring_size: size, settled: market.removed_ids(), next }
          }

          market.add_shelves_around(start, edit shelves_in_doubt)
        }
      }

      // Whatever its outcome, no younger listing's ring of this size can include it.
      market.remove(start)
    }

    remove_used(edit waiting, found.rings)
  }

  found
}

// Goes on with a search, strictly best first, until it's finished or out of steps. Each call gets
// further than the last. `listings` can't have any that are new or changed since `from` was made.
pub fn resume(
  listings: [Listing],
  offered: Set<RingKey>,
  max_size: Size,
  from: Bookmark,
  effort: Effort,
) -> Found {
  var waiting = listings.sorted_by(listing => listing.id), rings = List<RingKey>()
  var settled = Set.of(from.settled), next = copy from.next, steps_left: Int = effort.per_resume
  for size in from.ring_size..=max_size {
    var unsettled = waiting.filter(listing => not settled.has(listing.id))

    // What's pruned stays settled, so that the next call can prune whatever depended on it.
    kept = groups.prune(edit unsettled, size)
    settled.extend(waiting.map(listing => listing.id).filter(id => not kept.has(id)))

    var sweep = Sweep(unsettled, size, effort, steps_left)
    for start, listing in unsettled {
      if next.first() != some(listing.id) { next = [listing.id] }
      finding = if sweep.steps_left > 0 {
        sweep.ring_of(start, edit next, offered, may_use_all: true)
      } else {
        :out_of_steps
      }

      edit market = sweep.search.market
      match finding {
        :no_ring => market.remove(start)
        :ring(ring) => rings.push(take_ring(edit market, ring))
        :out_of_steps => {
          // These rings may be too many for any one call, so the next one takes them in parts. No
          // id is below 0, so this skips none of them.
          if next.size < size { next.push(0) }
          settled.extend(market.removed_ids())
          return Found {
            rings,
            bookmark: Bookmark { ring_size: size, settled: settled.keys(), next },
          }
        }
      }
    }

    steps_left = sweep.steps_left
    remove_used(edit waiting, rings)
    settled.clear()
    next.clear()
  }

  Found { rings }
}

pub fn remove_used(edit listings: List<Listing>, rings: [RingKey]) {
  used = Set.of(rings.flat_map(ring => copy ring))
  listings.retain(listing => not used.has(listing.id))
}

fn take_ring(edit market: Market, ring: [Position]) -> RingKey {
  for at in ring { market.remove(at) }
  key_of(market, ring)
}

// ## Sharing out the work

// One pass over the market, oldest first, for rings of one size.
type Sweep {
  search: Search,
  effort: Effort,
  steps_left: Int,
  // The steps that searches which found nothing have taken, beyond each listing's own.
  wasted: Int = 0,
  has_skimmed: Bool = false,
  // A market with no minimums, picks or passes needs none.
  ladder: Ladder?,
  // The steps that a guide would lately have saved. Many markets are quicker without one.
  guide_savings: Int = 0,
  // The steps that guides have taken since the market was last sifted.
  spent_on_guides: Int = 0,
}

fn Sweep.new(listings: [Listing], size: Size, effort: Effort, steps_left: Int) -> Sweep {
  market = Market(listings, size)
  ladder = if market.has_private_terms { some(Ladder(market)) } else { none }
  Sweep { search: Search { market }, effort, steps_left, ladder }
}

// The steps that one listing or one suspect may take. It leaves most of them for the others.
fn Sweep.allowance(self) -> Int { max(@steps_left / 8, @effort.per_listing) }

// Looks for the best ring of the market's oldest listing, from `next` on.
fn Sweep.ring_of(
  edit self,
  start: Position,
  edit next: Prefix,
  offered: Set<RingKey>,
  may_use_all: Bool,
) -> Finding {
  // A search that drags on is cut short, since it may be quick once the market has been tidied.
  var limit: Int = @effort.tidy_after
  loop {
    if @search.steps >= @effort.tidy_after { @tidy(offered) }
    if @lacks_guide(start) and @guide_savings >= @patience() {
      @sift()
      @guide_from(start)
    }

    if @search.market.is_removed[start] { return :no_ring }

    lacks_guide = @lacks_guide(start)
    allowance = if may_use_all { @steps_left } else { @allowance() }
    cutoff = if lacks_guide { min(limit, 2 * @patience()) } else { limit }
    (finding, steps) = @search.ring_of(start, edit next, offered, min(cutoff, allowance))
    @steps_left -= steps
    if lacks_guide {
      // These steps call for a guide, so they don't count toward tidying.
      @search.steps -= steps
      @guide_savings = max(@guide_savings + steps - steps_to_guide(@search.market) / max_goals, 0)
    } else if finding is not :ring(_) {
      @wasted += max(steps - @effort.per_listing, 0)
    }

    if finding != :out_of_steps or cutoff >= allowance { return finding }
    limit *= 2
  }
}

// Says whether `start` has no guide, though it could be given one.
fn Sweep.lacks_guide(self, start: Position) -> Bool {
  @ladder is not none and @steps_left > 0 and not @search.guide.bits.has(start)
}

// The savings at which a guide is made.
fn Sweep.patience(self) -> Int { @search.market.steps_to_read_all / 2 + 1 }

// Removes all that the ladder can rule out, but only once guides have taken as many steps as that
// will. So it at most doubles their cost.
fn Sweep.sift(edit self) {
  edit ladder = @ladder else return
  edit market = @search.market
  ladder.drop_removed(market)
  steps = ladder.steps_to_sift(market)
  if steps > min(@spent_on_guides, @steps_left) { return }

  kept = ladder.sift(market)
  for at in 0..market.listings.size {
    if not kept.has(at) { market.remove(at) }
  }

  @steps_left -= steps
  @spent_on_guides = 0
}

// Makes a guide to `start` and the listings that come next, and removes any that it rules out.
fn Sweep.guide_from(edit self, start: Position) {
  edit ladder = @ladder else return
  edit market = @search.market
  var goals = List<Position>()
  for at in start..market.listings.size {
    if goals.size == max_goals { break }
    if not market.is_removed[at] { goals.push(at) }
  }

  ladder.drop_removed(market)
  @search.guide = ladder.guide_to(market, goals)
  @steps_left -= steps_to_guide(market)
  @spent_on_guides += steps_to_guide(market)
  @guide_savings = 0
  for bit, goal in goals {
    if not @search.guide.may_reach(goal, market.ring_size, bit) { market.remove(goal) }
  }
}

// The market's index promises too much where listings have gone, and where a path needs one owner
// twice or an item that was passed on. Refreshing it mends the first. For the others, this removes
// dead ends: the obvious ones once the index has proved misleading, and those of the owner who was
// most often in the way.
fn Sweep.tidy(edit self, offered: Set<RingKey>) {
  if @search.clashes.entry_list().max_by(entry => entry.value) is some(suspect) {
    _ = @search.clashes.swap_remove(suspect.key)
    if @wasted >= @effort.tidy_after / 2 and not @has_skimmed { @skim(offered) }
    @remove_dead_ends(suspect.key, offered)
  }

  @steps_left -= @search.refresh()
}

// Takes a brief look at every listing. However many members have made paths that never close, the
// first listing on each is usually quick to rule out.
fn Sweep.skim(edit self, offered: Set<RingKey>) {
  @has_skimmed = true
  for at in 0..@search.market.listings.size {
    if @search.market.is_removed[at] { continue }
    (is_dead_end, steps) = @search.check_dead_end(at, offered, @effort.per_listing / 4)
    @steps_left -= steps
    if is_dead_end { @search.market.remove(at) }
  }
}

// Removes an owner's dead ends. It checks them against a market without any of their listings,
// whose index can't be misled by that owner.
fn Sweep.remove_dead_ends(edit self, owner: Size, offered: Set<RingKey>) {
  var others = Search { market: copy @search.market }, own = List<Position>()
  for at, other in @search.market.owners {
    if other == owner and others.market.remove(at) { own.push(at) }
  }

  @steps_left -= others.refresh()
  if @ladder is some(ladder) {
    others.guide = ladder.guide_to(others.market, own.first_items(max_goals))
    @steps_left -= steps_to_guide(others.market)
  }

  var allowance = @allowance()

  // The first may use it all, so that even costly ones get settled. Each is sure of an equal part.
  part = allowance / max(own.size, 1)
  for at in own {
    (is_dead_end, steps) = others.check_dead_end(at, offered, max(allowance, part))
    allowance -= steps
    @steps_left -= steps
    if is_dead_end { @search.market.remove(at) }
  }
}

// ## Finding one listing's ring

// Listings in which each one's owner can receive the next. Of two chains of one size, the lesser is
// the better.
type Chain = List<Position>

fn key_of(market: Market, ring: [Position]) -> RingKey {
  oldest = ring.find_min_by(at => at) else panic("a ring has listings")
  (ring[oldest..] + ring[..oldest]).map(at => market.listings[at].id)
}

type Origin = shelf(Shelf) | listing(Position)

// Asks for the best chain of `size` listings that begins at `origin`, whose last owner can receive
// the `goal`, and whose owners differ and aren't in `excluded`.
data Question { goal: Size, origin: Origin, size: Size, excluded: List<Size> }

// This many take about 100 MB.
const max_answers = 500_000

// Finds rings of one size.
type Search {
  market: Market,
  // The listing that the ring has to close on, and the number for its appeal. Listings that are
  // alike in that have the same goal, and so share their answers.
  first: Position = 0,
  goal: Size = 0,
  goals: Map<Appeal, Size> = Map(),
  // For each size of chain, the shelves on which one that reaches the goal might begin.
  promising: List<BitSet> = [],
  guide: Guide = Guide.empty(),
  // The guide's bit for `first`, if it has one.
  bit: Size? = none,
  // The owners that every question excludes from the start.
  excluded: List<Size> = [],
  answers: Map<Question, Chain?> = Map(),
  // For each owner, how often a chain was no use because they were in the path already, or had
  // passed on its item.
  clashes: Map<Size, Int> = Map(),
  // The steps taken since the last refresh, and the count at which this listing's search stops.
  steps: Int = 0,
  stop_at: Int = 0,
}

type Finding = ring(Chain) | no_ring | out_of_steps
type OutOfSteps {}

// Looks for the best ring that begins with `first`, and also returns the steps that it took. It
// skips the rings before `next`, and moves that on as it rules out more.
fn Search.ring_of(
  edit self,
  first: Position,
  edit next: Prefix,
  offered: Set<RingKey>,
  limit: Int,
) -> (Finding, Int) {
  before = @steps
  @stop_at = before + limit
  @aim_at(first)
  ring = @best_ring_from([first], edit next, offered) catch _ {
    return (:out_of_steps, @steps - before)
  }

  (if ring is some(found) { :ring(found) } else { :no_ring }, @steps - before)
}

// Like `dead_end.check`. That only knows of shelves, so if there are finer terms, this also tries a
// real search.
fn Search.check_dead_end(
  edit self,
  at: Position,
  offered: Set<RingKey>,
  limit: Int,
) -> (Bool, Int) {
  (is_dead_end, steps) = dead_end.check(@market, at, limit)
  if is_dead_end or not @market.has_private_terms { return (is_dead_end, steps) }

  // A path then fails as soon as it meets this owner again, before the rest of it is worked out.
  @excluded = [@market.owners[at]]
  var next: Prefix = [@market.listings[at].id]
  (finding, more_steps) = @ring_of(at, edit next, offered, limit)
  @excluded = []
  (finding == :no_ring, steps + more_steps)
}

// Call this before the work that it pays for, since that may be far more than the search is
// allowed.
fn Search.take_steps(edit self, count: Size) {
  if @steps + count > @stop_at {
    @steps = max(@steps, @stop_at)
    fail OutOfSteps {}
  }

  @steps += count
}

fn Search.aim_at(edit self, first: Position) {
  @first = first
  @bit = @guide.bits.get(first)
  @goal = @goals.get_or_insert(@market.appeal_of(first), @goals.size)
  @promising = List.filled_by(@market.ring_size, steps => {
    @market.shelves_leading_to(@market.listings[first], steps)
  })
}

// Says whether a chain of `size` listings that begins with `at` might close the ring.
fn Search.may_close(self, at: Position, size: Size) -> Bool {
  not @market.is_removed[at] and @guide.may_reach(at, size, @bit else return true)
}

// Dropping the answers keeps their memory bounded, and the guide may be out of date. Returns the
// steps that it took.
fn Search.refresh(edit self) -> Int {
  @answers.clear()
  @guide = Guide.empty()
  @steps = 0
  @market.refresh()
}

// Like `best_new_ring`, but where `next` is longer than `path`, it tries the listings that can
// follow one at a time, so that it can stop between them.
// allow(may-not-terminate): each call lengthens the path, which stops at the size of `next`.
fn Search.best_ring_from(
  edit self,
  path: [Position],
  edit next: Prefix,
  offered: Set<RingKey>,
) -> Chain? {
  if next.size == path.size { return @best_new_ring(path, offered) }
  for at in 0..@market.listings.size {
    id = @market.listings[at].id
    if id < next[path.size] or not @market.can_follow(path, at) { continue }
    if id > next[path.size] { next = next[..path.size] + [id] }
    if @best_ring_from(path + [at], edit next, offered) is some(ring) { return ring }
  }

  none
}

// Returns the best ring that begins with `path` and hasn't been offered. It only branches along
// rings that have been, so each of those adds a bounded amount of work.
// allow(may-not-terminate): each call lengthens the path, which stops at the ring's size.
fn Search.best_new_ring(edit self, path: [Position], offered: Set<RingKey>) -> Chain? {
  (last, missing) = (path[path.size - 1], @market.ring_size - path.size)
  owners = path.map(at => @market.owners[at])
  ring = path + (try @best_chain_after(last, missing, owners))
  if not offered.has(key_of(@market, ring)) { return ring }
  if missing == 0 { return none }

  shelves = @promising_shelves(last, missing)
  @take_steps(shelves.sum(shelf => @market.shelves[shelf].size) + @market.picks[last].size)
  var choices = shelves.flat_map(shelf => copy @market.shelves[shelf])
  choices.extend(@market.picks[last])
  choices.retain(next => @may_close(next, missing))
  choices.sort()
  choices.dedup()
  for next in choices {
    if not @market.can_follow(path, next) { continue }
    if @best_new_ring(path + [next], offered) is some(other) { return other }
  }

  none
}

// Returns the shelves that `at`'s owner wants, from which `size` listings might close the ring.
fn Search.promising_shelves(edit self, at: Position, size: Size) -> List<Shelf> {
  @take_steps(@market.steps_to_read(at))
  @market.wanted_among(at, @promising[size])
}

// Returns the best chain of `size` listings that follows `at` and closes the ring, without any of
// `owners`.
// allow(may-not-terminate): each time around, the chain that's asked for is one shorter.
fn Search.best_chain_after(edit self, at: Position, size: Size, owners: [Size]) -> Chain? {
  if size == 0 {
    @take_steps(@market.steps_to_read(at))
    return if @market.can_receive(at, @first) { some([]) } else { none }
  }

  var best = @best_picked_chain(at, size, owners)
  var shelves = @promising_shelves(at, size)

  // With this many cities, it would come across the same items again and again.
  if @market.listings[at].is_choosy() and @market.listings[at].cities.size > 12 {
    shelves = shelves.map(in_any_city)
    shelves.dedup()
  }

  for shelf in shelves {
    // A shelf can only have a better chain if it has an older listing.
    to_beat = if best is some(earlier) { earlier[0] } else { @market.listings.size }
    oldest = @market.shelves[shelf].last() else continue
    if oldest >= to_beat { continue }
    found = if @market.listings[at].is_choosy() {
      @best_acceptable_chain(at, shelf, to_beat, size, owners)
    } else {
      @best_chain_from(:shelf(shelf), size, owners)
    }

    if found is some(chain) and chain[0] < to_beat { best = chain }
  }

  best
}

fn Search.best_picked_chain(edit self, at: Position, size: Size, owners: [Size]) -> Chain? {
  for index in 0..@market.picks[at].size {
    pick = @market.picks[at][index]
    is_promising = @promising[size].has(@market.first_shelves[pick]) and @may_close(pick, size)
    if not is_promising { continue }
    if @best_chain_from(:listing(pick), size, owners) is some(chain) { return chain }
  }

  none
}

// A choosy listing can't use a shelf's shared answer, so this tries each item there that it takes.
fn Search.best_acceptable_chain(
  edit self,
  at: Position,
  shelf: Shelf,
  older_than: Position,
  size: Size,
  owners: [Size],
) -> Chain? {
  minimum = @market.listings[at].min_value
  for index in reverse 0..@market.shelves[shelf].size {
    item = @market.shelves[shelf][index]
    if item >= older_than { break }

    // Skipping an item is much quicker than a step.
    if index % 16 == 0 { @take_steps(1) }
    if @market.values[item] < minimum or not @may_close(item, size) { continue }
    @take_steps(1)
    if @market.can_receive(at, item) {
      if @best_chain_from(:listing(item), size, owners) is some(chain) { return chain }
    } else if @market.listings[at].passes.has(@market.listings[item].id) {
      @clashes.increment(@market.owners[at])
    }
  }

  none
}

// Most paths to a shelf have different owners, so asking about all of them would never reuse an
// answer, and could take exponential time. So this excludes an owner only once they've turned up in
// an answer. The number of questions about a shelf then depends on the ring's size alone.
fn Search.best_chain_from(edit self, origin: Origin, size: Size, owners: [Size]) -> Chain? {
  var question = Question { goal: @goal, origin, size, excluded: @excluded }
  loop {
    chain = try @answer(question)
    clash = chain.first_where(at => owners.has(@market.owners[at])) else return chain
    @clashes.increment(@market.owners[clash])
    question.excluded.push(@market.owners[clash])
    question.excluded.sort()
  }
}

fn Search.answer(edit self, question: Question) -> Chain? {
  @take_steps(1)

  // Listings are only ever removed, so an answer holds until one of its own has gone.
  if @answers.get(question) is some(known) {
    chain = try known
    if not chain.any(at => @market.is_removed[at]) { return chain }
  }

  found = match question.origin {
    :shelf(shelf) => @answer_from_shelf(shelf, question)
    :listing(at) => @answer_from_listing(at, question)
  }

  if @answers.size >= max_answers { @answers.clear() }
  @answers[question] = found
  found
}

fn Search.answer_from_shelf(edit self, shelf: Shelf, question: Question) -> Chain? {
  for index in reverse 0..@market.shelves[shelf].size {
    at = @market.shelves[shelf][index]
    @take_steps(1)
    if question.excluded.has(@market.owners[at]) or not @may_close(at, question.size) { continue }

    // A listing's own answer is only worth keeping if many shelves will ask for it.
    found = if @market.listings[at].cities.size > 4 {
      @answer(Question { ..copy question, origin: :listing(at) })
    } else {
      @answer_from_listing(at, question)
    }

    if found is not none { return found }
  }

  none
}

fn Search.answer_from_listing(edit self, at: Position, question: Question) -> Chain? {
  if question.excluded.has(@market.owners[at]) { return none }
  [at] + (try @best_chain_after(at, question.size - 1, question.excluded + [@market.owners[at]]))
}
