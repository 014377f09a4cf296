// A finer index than the market's shelves, which follows minimums and picks listing by listing. It
// still ignores owners and passes, so it too may promise too much, but never too little.
//
// Each listing offers its item at its value, and asks for others at its minimum. With those in
// order of price, an ask can take from just the offers above it. So one pass down the ladder
// follows every want in the market, and it does that for many goals at once.
import bitset { BitSet }
import ./catalog { Category, City }
import ./market { Market, Position, Shelf, shelf_count, shelf_of }

const words = 8
pub const max_goals = 64 * words

// A set of goals, with a bit for each.
type Marks = [u64; words]

const no_marks: Marks = [0; words]

inline fn add_marks(edit marks: Marks, more: Marks) {
  for word in 0..words { marks[word] |= more[word] }
}

fn share_a_mark(marks: Marks, others: Marks) -> Bool {
  for word in 0..words {
    if marks[word] & others[word] != 0 { return true }
  }

  false
}

type Rung { at: Position, is_ask: Bool, categories: List<Category>, cities: List<City> }

inline fn Rung.each_shelf(self, visit: fn(Shelf)) {
  for category in @categories {
    for city in @cities { visit(shelf_of(category, city)) }
  }
}

pub type Ladder {
  // The highest price is first, and at one price the offers come before the asks.
  rungs: List<Rung>,
  // The listings that might take an item that's offered below their own. Not everyone in a ring can
  // trade up, so each ring has one of these.
  trading_down: List<Position>,
}

pub fn Ladder.new(market: Market) -> Ladder {
  var order = List<(Int, Bool, Position)>()
  for at, listing in market.listings {
    order.push((-listing.value, false, at))
    order.push((-listing.min_value, true, at))
  }

  order.sort()
  rungs = order.map(((_, is_ask, at)) => {
    listing = market.listings[at]
    categories: List<Category> = if is_ask { listing.wants } else { [listing.category] }
    Rung { at, is_ask, categories, cities: listing.cities }
  })

  trading_down = find_trading_down(market, rungs)
  Ladder { rungs, trading_down }
}

fn find_trading_down(market: Market, rungs: [Rung]) -> List<Position> {
  var depths = List.filled(market.listings.size, 0)
  for depth, rung in rungs {
    if not rung.is_ask { depths[rung.at] = depth }
  }

  var deepest = List.filled(shelf_count, 0), found = List<Position>()
  for depth, rung in rungs {
    if rung.is_ask {
      var trades_down = market.picks[rung.at].any(pick => depths[pick] > depths[rung.at])
      rung.each_shelf(shelf => if deepest[shelf] > depths[rung.at] { trades_down = true })
      if trades_down { found.push(rung.at) }
    } else {
      rung.each_shelf(shelf => deepest[shelf] = depth)
    }
  }

  found
}

pub fn Ladder.drop_removed(edit self, market: Market) {
  @rungs.retain(rung => not market.is_removed[rung.at])
  @trading_down.retain(at => not market.is_removed[at])
}

// ## Guiding a search

// Says which listings might lead to each of a few goals.
pub type Guide {
  // The bit that stands for each goal.
  pub readonly bits: Map<Position, Size>,
  // `reaches[n][at]` has the goals that a chain of n listings which begins with `at` might close
  // on.
  reaches: List<List<Marks>>,
}

pub fn Guide.empty() -> Guide { Guide { bits: Map(), reaches: [] } }

pub fn Guide.may_reach(self, at: Position, size: Size, bit: Size) -> Bool {
  (@reaches[size][at][bit / 64] >> (bit % 64)) & 1 == 1
}

// Takes about `steps_to_guide` steps. A goal may have been removed since the last `drop_removed`.
pub fn Ladder.guide_to(self, market: Market, goals: [Position]) -> Guide {
  require goals.size <= max_goals

  var guide = Guide { bits: Map(), reaches: [List.filled(market.listings.size, no_marks)] }
  for bit, goal in goals {
    guide.bits[goal] = bit
    guide.reaches[0][goal][bit / 64] |= u64(1) << (bit % 64)
  }

  for size in 1..=market.ring_size {
    guide.reaches.push(@to_takers(market, guide.reaches[size - 1]))
  }

  guide
}

pub fn steps_to_guide(market: Market) -> Int { market.steps_to_read_all * market.ring_size }

// Gives each listing the marks of the items that it might take.
simd fn Ladder.to_takers(self, market: Market, marks: [Marks]) -> List<Marks> {
  var found = List.filled(marks.size, no_marks), on_shelf = List.filled(shelf_count, no_marks)
  for rung in @rungs {
    if not rung.is_ask {
      own = marks[rung.at]
      rung.each_shelf(shelf => add_marks(edit on_shelf[shelf], own))
    } else if not market.is_removed[rung.at] {
      var taken = no_marks
      rung.each_shelf(shelf => add_marks(edit taken, on_shelf[shelf]))
      for pick in market.picks[rung.at] { add_marks(edit taken, marks[pick]) }
      found[rung.at] = taken
    }
  }

  found
}

// ## Sifting the market

// Returns the listings that might be in a ring with one that trades down, and so in any ring. Where
// few trade down, that's much quicker than making a guide to every listing.
pub fn Ladder.sift(self, market: Market) -> BitSet {
  var kept = BitSet.new()
  for goals in @trading_down.chunks(max_goals) {
    guide = @guide_to(market, goals)
    var reached = copy guide.reaches[0]
    for missing in reverse 0..market.ring_size {
      reached = @to_items(market, reached)
      for at, marks in reached {
        if share_a_mark(marks, guide.reaches[missing][at]) { kept.add(at) }
      }
    }
  }

  kept
}

pub fn Ladder.steps_to_sift(self, market: Market) -> Int {
  2 * @trading_down.size.ceil_div(max_goals) * steps_to_guide(market)
}

// Gives each listing the marks of those that might take its item.
simd fn Ladder.to_items(self, market: Market, marks: [Marks]) -> List<Marks> {
  var found = List.filled(marks.size, no_marks), on_shelf = List.filled(shelf_count, no_marks)
  for rung in reverse @rungs {
    if rung.is_ask {
      own = marks[rung.at]
      rung.each_shelf(shelf => add_marks(edit on_shelf[shelf], own))
      for pick in market.picks[rung.at] { add_marks(edit found[pick], own) }
    } else {
      rung.each_shelf(shelf => add_marks(edit found[rung.at], on_shelf[shelf]))
    }
  }

  found
}
