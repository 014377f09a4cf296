// A finer index than the market's shelves, which follows minimums and picks listing by listing. It
// still ignores owners and passes, so it too may promise too much, but never too little.
//
// Each listing offers its item at its value, and asks for others at its minimum. With those in
// order of price, an ask can take from just the offers above it. So one pass down the ladder
// follows every want in the market, and it does that for many goals at once.
import ./catalog { Category, City }
import ./market { Market, Position, Shelf, shelf_count, shelf_of }

const words = 8
pub const max_goals = 64 * words

// A set of goals, with a bit for each.
type Marks = [u64; words]

const no_marks: Marks = [0; words]

inline fn add_marks(edit marks: Marks, more: Marks) {
  for word in 0..words { marks[word] |= more[word] }
}

type Rung { at: Position, is_ask: Bool, categories: List<Category>, cities: List<City> }

inline fn Rung.each_shelf(self, visit: fn(Shelf)) {
  for category in @categories {
    for city in @cities { visit(shelf_of(category, city)) }
  }
}

// The highest price is first, and at one price the offers come before the asks.
pub type Ladder { rungs: List<Rung> }

pub fn Ladder.new(market: Market) -> Ladder {
  var order = List<(Int, Bool, Position)>()
  for at, listing in market.listings {
    order.push((-listing.value, false, at))
    order.push((-listing.min_value, true, at))
  }

  order.sort()
  Ladder {
    rungs: order.map(((_, is_ask, at)) => {
      listing = market.listings[at]
      categories: List<Category> = if is_ask { listing.wants } else { [listing.category] }
      Rung { at, is_ask, categories, cities: listing.cities }
    }),
  }
}

pub fn Ladder.drop_removed(edit self, market: Market) {
  @rungs.retain(rung => not market.is_removed[rung.at])
}

// ## Guiding a search

// Says which listings might lead to each of a few goals.
pub type Guide {
  // The bit that stands for each goal.
  pub readonly bits: Map<Position, Size>,
  // `reaches[n][at]` has the goals that a chain of n listings which begins with `at` might close
  // on.
  reaches: List<List<Marks>>,
}

pub fn Guide.empty() -> Guide { Guide { bits: Map(), reaches: [] } }

pub fn Guide.may_reach(self, at: Position, size: Size, bit: Size) -> Bool {
  (@reaches[size][at][bit / 64] >> (bit % 64)) & 1 == 1
}

// Takes about `steps_to_guide` steps. A goal may have been removed since the last `drop_removed`.
pub fn Ladder.guide_to(self, market: Market, goals: [Position]) -> Guide {
  require goals.size <= max_goals

  var guide = Guide { bits: Map(), reaches: [List.filled(market.listings.size, no_marks)] }
  for bit, goal in goals {
    guide.bits[goal] = bit
    guide.reaches[0][goal][bit / 64] |= u64(1) << (bit % 64)
  }

  for size in 1..=market.ring_size {
    guide.reaches.push(@to_takers(market, guide.reaches[size - 1]))
  }

  guide
}

pub fn steps_to_guide(market: Market) -> Int { market.steps_to_read_all * market.ring_size }

// Gives each listing the marks of the items that it might take.
simd fn Ladder.to_takers(self, market: Market, marks: [Marks]) -> List<Marks> {
  var found = List.filled(marks.size, no_marks), on_shelf = List.filled(shelf_count, no_marks)
  for rung in @rungs {
    if not rung.is_ask {
      own = marks[rung.at]
      rung.each_shelf(shelf => add_marks(edit on_shelf[shelf], own))
    } else if not market.is_removed[rung.at] {
      var taken = no_marks
      rung.each_shelf(shelf => add_marks(edit taken, on_shelf[shelf]))
      for pick in market.picks[rung.at] { add_marks(edit taken, marks[pick]) }
      found[rung.at] = taken
    }
  }

  found
}
