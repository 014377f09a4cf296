// An index of the listings that a search can still use.
//
// A shelf is one category in one city. A listing sits on its category's shelf in each of its
// cities, and its owner receives from a shelf that they want, or one that has a pick of theirs.
// However many listings there are, the shelves are few, so it's cheap to work out which ones lead
// to which.
import bitset { BitSet }
import ./catalog { Category, City }
import ./listing { Listing }

pub type Shelf = Size

// A listing's index in the market's list, so a lower position is an older listing.
pub type Position = Size

pub const shelf_count = Category.all.size * City.all.size

pub fn shelf_of(category: Category, city: City) -> Shelf {
  Int(category) * City.all.size + Int(city)
}

// The extra shelf that has all of this one's category, from every city. `leads_to` has none of
// these.
pub fn in_any_city(shelf: Shelf) -> Shelf { shelf_count + shelf / City.all.size }

fn shelves_of(listing: Listing) -> List<Shelf> {
  var shelves = listing.cities.map(city => shelf_of(listing.category, city))
  shelves.push(in_any_city(shelves[0]))
  shelves
}

// Listings with the same appeal can be received by just the same others.
pub data Appeal {
  category: Category,
  cities: List<City>,
  minimums_met: Size,
  // A listing that someone has picked or passed on is like no other.
  named: Position?,
}

pub type Market {
  pub readonly listings: [Listing],
  pub readonly ring_size: Size,
  pub readonly has_private_terms: Bool,
  // Each listing's owner, as a number.
  pub readonly owners: List<Size>,
  // The listings on each shelf. The oldest is last, since those are removed first. Up to an eighth
  // of the others may have been removed already.
  pub readonly shelves: List<List<Position>>,
  // How many removed listings are still on each shelf.
  gaps: List<Int>,
  // Each listing's picks that it can receive, oldest first. They may have been removed since.
  pub readonly picks: List<List<Position>> = [],
  // One of each listing's shelves, which stands for it where it's picked.
  pub readonly first_shelves: List<Shelf>,
  // Each listing's value. This is much quicker to read than the listings are.
  pub readonly values: List<Int>,
  pub readonly is_removed: List<Bool>,
  pub readonly steps_to_read_all: Int = 0,
  // Everyone's minimums, in order.
  minimums: List<Int>,
  // The listings that are in anyone's picks or passes.
  named: BitSet = BitSet.new(),
  // `leads_to[n][shelf]` has the shelves from which following n listings' wants can reach `shelf`.
  // It ignores owners, minimums, passes and later removals, so it may promise too much, but never
  // too little.
  leads_to: List<List<BitSet>> = [],
}

// `listings` has to be in order of age.
pub fn Market.new(listings: [Listing], ring_size: Size) -> Market {
  var numbers = Map<Text, Size>(), owners = List<Size>()
  var shelves = List.filled(shelf_count + Category.all.size, List<Position>())
  for at, listing in listings { owners.push(numbers.get_or_insert(listing.member_id, at)) }
  for at, listing in reverse listings {
    for shelf in shelves_of(listing) { shelves[shelf].push(at) }
  }

  var market = Market {
    listings,
    ring_size,
    has_private_terms: listings.any(listing => listing.has_private_terms()),
    owners,
    gaps: List.filled(shelves.size, 0),
    shelves,
    first_shelves: listings.map(listing => shelf_of(listing.category, listing.cities[0])),
    values: listings.map(listing => listing.value),
    is_removed: List.filled(listings.size, false),
    minimums: listings.map(listing => listing.min_value).sorted(),
  }

  market.find_named_listings()
  market.refresh()
  market
}

fn Market.find_named_listings(edit self) {
  var positions = Map<Int, Position>()
  for at, listing in @listings { positions[listing.id] = at }
  for at, listing in @listings {
    picked = listing.picks.filter_map(id => positions.get(id))
    for other in picked + listing.passes.filter_map(id => positions.get(id)) { @named.add(other) }
    @picks.push(picked.filter(other => @can_receive(at, other)).sorted())
  }
}

pub fn Market.appeal_of(self, at: Position) -> Appeal {
  Appeal {
    category: @listings[at].category,
    cities: @listings[at].cities.sorted_by(city => Int(city)),
    minimums_met: @minimums.partition_point(minimum => minimum <= @values[at]),
    named: if @named.has(at) { at } else { none },
  }
}

pub fn Market.can_receive(self, at: Position, item: Position) -> Bool {
  @listings[at].can_receive(@listings[item])
}

// Returns false if the listing had been removed already. Closing each gap at once would move much
// of a shelf every time, so they're closed in batches.
pub fn Market.remove(edit self, at: Position) -> ignorable Bool {
  if replace(edit @is_removed[at], true) { return false }
  @steps_to_read_all -= @steps_to_read(at)
  for number in shelves_of(@listings[at]) {
    edit shelf = @shelves[number]
    @gaps[number] += 1
    while shelf.last() is some(oldest) and @is_removed[oldest] {
      _ = shelf.pop()
      @gaps[number] -= 1
    }

    if @gaps[number] > shelf.size / 8 {
      shelf.retain(other => not @is_removed[other])
      @gaps[number] = 0
    }
  }

  true
}

pub fn Market.removed_ids(self) -> List<Int> {
  var ids = List<Int>()
  for at, listing in @listings {
    if @is_removed[at] { ids.push(listing.id) }
  }

  ids
}

// Says whether the last owner in `path` can receive `at`, from someone who isn't in it yet.
pub fn Market.can_follow(self, path: [Position], at: Position) -> Bool {
  not @is_removed[at]
    and path.all(earlier => @owners[earlier] != @owners[at])
    and @can_receive(path[path.size - 1], at)
}

// Works out again which shelves lead to which, from the listings that are left. Returns the
// steps that it took.
pub fn Market.refresh(edit self) -> ignorable Int {
  var wanted_from = List.filled(shelf_count, BitSet.new()), wanted = BitSet.new()
  @steps_to_read_all = 0
  for at, listing in @listings {
    if @is_removed[at] { continue }
    @steps_to_read_all += @steps_to_read(at)
    wanted.clear()
    for want in listing.wants {
      for city in listing.cities { wanted.add(shelf_of(want, city)) }
    }

    for pick in @picks[at] { wanted.add(@first_shelves[pick]) }
    for city in listing.cities {
      wanted_from[shelf_of(listing.category, city)].add_all(wanted)
    }
  }

  @leads_to = [List.filled_by(shelf_count, shelf => BitSet.of([shelf]))]
  for steps in 1..@ring_size {
    var further = List.filled(shelf_count, BitSet.new())
    for from, targets in wanted_from {
      for target in targets.iter() { further[target].add_all(@leads_to[steps - 1][from]) }
    }

    @leads_to.push(further)
  }

  // A few listings are enough to link every shelf with every other.
  @steps_to_read_all + wanted_from.sum(targets => targets.count()) * @ring_size / 16
}

// Returns the shelves from which following `steps` listings' wants might reach `listing`.
pub fn Market.shelves_leading_to(self, listing: Listing, steps: Size) -> BitSet {
  var found = BitSet.new()
  for city in listing.cities {
    found.add_all(@leads_to[steps][shelf_of(listing.category, city)])
  }

  found
}

// Returns those of `shelves` that `at`'s owner wants.
pub fn Market.wanted_among(self, at: Position, shelves: BitSet) -> List<Shelf> {
  var wanted = List<Shelf>()
  for want in @listings[at].wants {
    for city in @listings[at].cities {
      shelf = shelf_of(want, city)
      if shelves.has(shelf) { wanted.push(shelf) }
    }
  }

  wanted
}

// Returns those of `shelves` that `at`'s owner wants or has picked from. Some may be repeated.
pub fn Market.sources_among(self, at: Position, shelves: BitSet) -> List<Shelf> {
  var sources = @wanted_among(at, shelves)
  for pick in @picks[at] {
    if shelves.has(@first_shelves[pick]) { sources.push(@first_shelves[pick]) }
  }

  sources
}

// What it costs to go through a listing's wants and picks. Each is much quicker than a search's
// step.
pub fn Market.steps_to_read(self, at: Position) -> Size {
  1 + @listings[at].wants.size * @listings[at].cities.size / 32 + @picks[at].size / 8
}

pub fn Market.sits_on(self, at: Position, shelves: BitSet) -> Bool {
  @listings[at].cities.any(city => shelves.has(shelf_of(@listings[at].category, city)))
}

// Adds every shelf that a ring with `at` in it might pass through.
pub fn Market.add_shelves_around(self, at: Position, edit shelves: BitSet) {
  listing = @listings[at]
  wanted = BitSet.of(@sources_among(at, @shelves_leading_to(listing, @ring_size - 1)))
  for steps in 0..@ring_size {
    var leading_back = @shelves_leading_to(listing, @ring_size - 1 - steps)
    leading_back.remove_all(shelves)
    for shelf in leading_back.iter() {
      if @leads_to[steps][shelf].has_any(wanted) { shelves.add(shelf) }
    }
  }
}

// Says whether `at` sits on one of `shelves`, and none of its rings could pass through any other.
pub fn Market.is_confined_to(self, at: Position, shelves: BitSet) -> Bool {
  if not @sits_on(at, shelves) { return false }
  var around = copy shelves
  @add_shelves_around(at, edit around)
  shelves.has_all(around)
}
