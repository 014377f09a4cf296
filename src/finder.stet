// Finds one listing's best ring of one size, within the steps that it's given.
import bitset { BitSet }
import ./dead_end
import ./ladder { Guide }
import ./market { Appeal, Market, Position, Shelf, in_any_city }
import ./ring { RingKey }

// The start of a ring's key, as a place in the order of rings. Its ids needn't be in the market.
pub type Prefix = List<Int>

// Listings in which each one's owner can receive the next. Of two chains of one size, the lesser is
// the better.
pub type Chain = List<Position>

pub fn key_of(market: Market, ring: [Position]) -> RingKey {
  oldest = ring.find_min_by(at => at) else panic("a ring has listings")
  (ring[oldest..] + ring[..oldest]).map(at => market.listings[at].id)
}

type Origin = shelf(Shelf) | listing(Position)

// Asks for the best chain of `size` listings that begins at `origin`, whose last owner can receive
// the `goal`, and whose owners differ and aren't in `excluded`.
data Question { goal: Size, origin: Origin, size: Size, excluded: List<Size> }

// This many take about 100 MB.
const max_answers = 500_000

// It remembers its answers, so its market may lose listings, but mustn't change in any other way.
pub type Finder {
  pub market: Market,
  // A guide makes the search for its goals quicker, and doesn't change what's found.
  pub guide: Guide = Guide.empty(),
  // The listing that the ring has to close on, and the number for its appeal. Listings that are
  // alike in that have the same goal, and so share their answers.
  first: Position = 0,
  goal: Size = 0,
  goals: Map<Appeal, Size> = Map(),
  // For each size of chain, the shelves on which one that reaches the goal might begin.
  promising: List<BitSet> = [],
  // The guide's bit for `first`, if it has one.
  bit: Size? = none,
  // The owners that every question excludes from the start.
  excluded: List<Size> = [],
  answers: Map<Question, Chain?> = Map(),
  // For each owner, how often a chain was no use because they were in the path already, or had
  // passed on its item.
  clashes: Map<Size, Int> = Map(),
  // What's left of the steps that the search for `first` was given.
  steps_left: Int = 0,
}

pub fn Finder.new(take market: Market) -> Finder { Finder { market } }

pub type Finding = ring(Chain) | no_ring | out_of_steps
type OutOfSteps {}

// Looks for the best ring that begins with `first`, and also returns the steps that it took. It
// skips the rings before `next`, and moves that on as it rules out more.
pub fn Finder.ring_of(
  edit self,
  first: Position,
  edit next: Prefix,
  offered: Set<RingKey>,
  limit: Int,
) -> (Finding, Int) {
  @steps_left = limit
  @aim_at(first)
  ring = @best_ring_from([first], edit next, offered) catch _ {
    return (:out_of_steps, limit - @steps_left)
  }

  (if ring is some(found) { :ring(found) } else { :no_ring }, limit - @steps_left)
}

// Like `dead_end.check`. That only knows of shelves, so if there are finer terms, this also tries a
// real search.
pub fn Finder.check_dead_end(
  edit self,
  at: Position,
  offered: Set<RingKey>,
  limit: Int,
) -> (Bool, Int) {
  (is_dead_end, steps) = dead_end.check(@market, at, limit)
  if is_dead_end or not @market.has_private_terms { return (is_dead_end, steps) }

  // A path then fails as soon as it meets this owner again, before the rest of it is worked out.
  @excluded = [@market.owners[at]]
  var next: Prefix = [@market.listings[at].id]
  (finding, more_steps) = @ring_of(at, edit next, offered, limit)
  @excluded = []
  (finding == :no_ring, steps + more_steps)
}

// Returns the owner who has most often been in the way, and starts their count afresh.
pub fn Finder.take_suspect(edit self) -> Size? {
  suspect = try @clashes.entry_list().max_by(entry => entry.value)
  _ = @clashes.swap_remove(suspect.key)
  suspect.key
}

// Dropping the answers keeps their memory bounded, and the guide may be out of date. Returns the
// steps that it took.
pub fn Finder.refresh(edit self) -> Int {
  @answers.clear()
  @guide = Guide.empty()
  @market.refresh()
}

// Call this before the work that it pays for, since that may be far more than the search is
// allowed.
fn Finder.take_steps(edit self, count: Size) {
  if count > @steps_left {
    @steps_left = min(@steps_left, 0)
    fail OutOfSteps {}
  }

  @steps_left -= count
}

fn Finder.aim_at(edit self, first: Position) {
  @first = first
  @bit = @guide.bits.get(first)
  @goal = @goals.get_or_insert(@market.appeal_of(first), @goals.size)
  @promising = List.filled_by(@market.ring_size, steps => {
    @market.shelves_leading_to(@market.listings[first], steps)
  })
}

// Says whether a chain of `size` listings that begins with `at` might close the ring.
fn Finder.may_close(self, at: Position, size: Size) -> Bool {
  not @market.is_removed[at] and @guide.may_reach(at, size, @bit else return true)
}

// Like `best_new_ring`, but where `next` is longer than `path`, it tries the listings that can
// follow one at a time, so that it can stop between them.
// allow(may-not-terminate): each call lengthens the path, which stops at the size of `next`.
fn Finder.best_ring_from(
  edit self,
  path: [Position],
  edit next: Prefix,
  offered: Set<RingKey>,
) -> Chain? {
  if next.size == path.size { return @best_new_ring(path, offered) }
  for at in 0..@market.listings.size {
    id = @market.listings[at].id
    if id < next[path.size] or not @market.can_follow(path, at) { continue }
    if id > next[path.size] { next = next[..path.size] + [id] }
    if @best_ring_from(path + [at], edit next, offered) is some(ring) { return ring }
  }

  none
}

// Returns the best ring that begins with `path` and hasn't been offered. It only branches along
// rings that have been, so each of those adds a bounded amount of work.
// allow(may-not-terminate): each call lengthens the path, which stops at the ring's size.
fn Finder.best_new_ring(edit self, path: [Position], offered: Set<RingKey>) -> Chain? {
  (last, missing) = (path[path.size - 1], @market.ring_size - path.size)
  owners = path.map(at => @market.owners[at])
  ring = path + (try @best_chain_after(last, missing, owners))
  if not offered.has(key_of(@market, ring)) { return ring }
  if missing == 0 { return none }

  shelves = @promising_shelves(last, missing)
  @take_steps(shelves.sum(shelf => @market.shelves[shelf].size) + @market.picks[last].size)
  var choices = shelves.flat_map(shelf => copy @market.shelves[shelf])
  choices.extend(@market.picks[last])
  choices.retain(next => @may_close(next, missing))
  choices.sort()
  choices.dedup()
  for next in choices {
    if not @market.can_follow(path, next) { continue }
    if @best_new_ring(path + [next], offered) is some(other) { return other }
  }

  none
}

// Returns the shelves that `at`'s owner wants, from which `size` listings might close the ring.
fn Finder.promising_shelves(edit self, at: Position, size: Size) -> List<Shelf> {
  @take_steps(@market.steps_to_read(at))
  @market.wanted_among(at, @promising[size])
}

// Returns the best chain of `size` listings that follows `at` and closes the ring, without any of
// `owners`.
// allow(may-not-terminate): each time around, the chain that's asked for is one shorter.
fn Finder.best_chain_after(edit self, at: Position, size: Size, owners: [Size]) -> Chain? {
  if size == 0 {
    @take_steps(@market.steps_to_read(at))
    return if @market.can_receive(at, @first) { some([]) } else { none }
  }

  var best = @best_picked_chain(at, size, owners)
  var shelves = @promising_shelves(at, size)

  // With this many cities, it would come across the same items again and again.
  if @market.listings[at].is_choosy() and @market.listings[at].cities.size > 12 {
    shelves = shelves.map(in_any_city)
    shelves.dedup()
  }

  for shelf in shelves {
    // A shelf can only have a better chain if it has an older listing.
    to_beat = if best is some(earlier) { earlier[0] } else { @market.listings.size }
    oldest = @market.shelves[shelf].last() else continue
    if oldest >= to_beat { continue }
    found = if @market.listings[at].is_choosy() {
      @best_acceptable_chain(at, shelf, to_beat, size, owners)
    } else {
      @best_chain_from(:shelf(shelf), size, owners)
    }

    if found is some(chain) and chain[0] < to_beat { best = chain }
  }

  best
}

fn Finder.best_picked_chain(edit self, at: Position, size: Size, owners: [Size]) -> Chain? {
  for index in 0..@market.picks[at].size {
    pick = @market.picks[at][index]
    is_promising = @promising[size].has(@market.first_shelves[pick]) and @may_close(pick, size)
    if not is_promising { continue }
    if @best_chain_from(:listing(pick), size, owners) is some(chain) { return chain }
  }

  none
}

// A choosy listing can't use a shelf's shared answer, so this tries each item there that it takes.
fn Finder.best_acceptable_chain(
  edit self,
  at: Position,
  shelf: Shelf,
  older_than: Position,
  size: Size,
  owners: [Size],
) -> Chain? {
  minimum = @market.listings[at].min_value
  for index in reverse 0..@market.shelves[shelf].size {
    item = @market.shelves[shelf][index]
    if item >= older_than { break }

    // Skipping an item is much quicker than a step.
    if index % 16 == 0 { @take_steps(1) }
    if @market.values[item] < minimum or not @may_close(item, size) { continue }
    @take_steps(1)
    if @market.can_receive(at, item) {
      if @best_chain_from(:listing(item), size, owners) is some(chain) { return chain }
    } else if @market.listings[at].passes.has(@market.listings[item].id) {
      @clashes.increment(@market.owners[at])
    }
  }

  none
}

// Most paths to a shelf have different owners, so asking about all of them would never reuse an
// answer, and could take exponential time. So this excludes an owner only once they've turned up in
// an answer. The number of questions about a shelf then depends on the ring's size alone.
fn Finder.best_chain_from(edit self, origin: Origin, size: Size, owners: [Size]) -> Chain? {
  var question = Question { goal: @goal, origin, size, excluded: @excluded }
  loop {
    chain = try @answer(question)
    clash = chain.first_where(at => owners.has(@market.owners[at])) else return chain
    @clashes.increment(@market.owners[clash])
    question.excluded.push(@market.owners[clash])
    question.excluded.sort()
  }
}

fn Finder.answer(edit self, question: Question) -> Chain? {
  @take_steps(1)

  // Listings are only ever removed, so an answer holds until one of its own has gone.
  if @answers.get(question) is some(known) {
    chain = try known
    if not chain.any(at => @market.is_removed[at]) { return chain }
  }

  found = match question.origin {
    :shelf(shelf) => @answer_from_shelf(shelf, question)
    :listing(at) => @answer_from_listing(at, question)
  }

  if @answers.size >= max_answers { @answers.clear() }
  @answers[question] = found
  found
}

fn Finder.answer_from_shelf(edit self, shelf: Shelf, question: Question) -> Chain? {
  for index in reverse 0..@market.shelves[shelf].size {
    at = @market.shelves[shelf][index]
    @take_steps(1)
    if question.excluded.has(@market.owners[at]) or not @may_close(at, question.size) { continue }

    // A listing's own answer is only worth keeping if many shelves will ask for it.
    found = if @market.listings[at].cities.size > 4 {
      @answer(Question { ..copy question, origin: :listing(at) })
    } else {
      @answer_from_listing(at, question)
    }

    if found is not none { return found }
  }

  none
}

fn Finder.answer_from_listing(edit self, at: Position, question: Question) -> Chain? {
  if question.excluded.has(@market.owners[at]) { return none }
  [at] + (try @best_chain_after(at, question.size - 1, question.excluded + [@market.owners[at]]))
}
