// Splits a market into groups, such that wants and picks lead from each listing in a group to every
// other. A ring never leaves its group. This follows minimums and cities, but not owners or passes,
// so a group may be too large, but never too small.
//
// These are a graph's strongly connected components, found by Kosaraju's two walks. The graph may
// have billions of edges, so it's never built.
import bitset { BitSet }
import ./catalog { Category, City }
import ./listing { Listing }
import ./market { Position, shelf_count, shelf_of }

// A group goes by the id of one of its listings.
pub type Group = Int

// Drops each want that can't be met, and each group that has too few members for a ring of `size`.
// Returns the group of every listing that's left, by its id.
pub fn prune(edit listings: List<Listing>, size: Size) -> ignorable Map<Int, Group> {
  drop_unmet_wants(edit listings)
  var group_of = Map<Int, Group>()
  for group in split(listings) {
    if not has_members(listings, group, size) { continue }
    for at in group { group_of[listings[at].id] = listings[group[0]].id }
  }

  listings.retain(listing => group_of.has(listing.id))
  group_of
}

// The walks would follow a want to an item that's passed on, or that's the member's own.
fn drop_unmet_wants(edit listings: [Listing]) {
  var dearest_first = List.filled(Category.all.size, List<Position>())
  for at, item in listings { dearest_first[Int(item.category)].push(at) }
  for edit items in dearest_first { items.sort_by_int(at => -listings[at].value) }
  for at in 0..listings.size {
    taker = listings[at]
    listings[at].wants = taker.wants.filter(want => {
      best = dearest_first[Int(want)].first_where(item => {
        listings[item].member_id != taker.member_id and not taker.passes.has(listings[item].id)
      })

      best is some(item) and listings[item].value >= taker.min_value
    })
  }
}

fn has_members(listings: [Listing], group: [Position], count: Size) -> Bool {
  var members = List<Str>()
  for at in group {
    members.push_unique(listings[at].member_id)
    if members.size >= count { return true }
  }

  false
}

fn split(listings: [Listing]) -> List<List<Position>> {
  var to_items = Walk(listings, :to_items), finished = List<Position>()
  for at in 0..listings.size { finished.append(to_items.visit_from(at)) }

  var to_takers = Walk(listings, :to_takers), groups = List<List<Position>>()
  for at in reverse finished {
    if not to_takers.is_visited[at] { groups.push(to_takers.visit_from(at)) }
  }

  groups
}

// A walk goes from a listing to the items that it takes, or to the listings that take its item.
type Direction = to_items | to_takers

// A listing that a walk can come to from any other whose reach is at least its rank.
type Stop { at: Position, rank: Int }

type Walk {
  listings: [Listing],
  direction: Direction,
  // The stops for each category, in order of rank.
  stops: List<List<Stop>>,
  // For each shelf, how many of its category's stops have been visited or aren't in its city.
  passed: List<Size>,
  in_city: List<BitSet>,
  // Where picks lead from each listing, apart from those that have been followed.
  picks: List<List<Position>>,
  is_visited: List<Bool>,
}

fn Walk.new(listings: [Listing], direction: Direction) -> Walk {
  var stops = List.filled(Category.all.size, List<Stop>())
  var in_city = List.filled(City.all.size, BitSet.new()), positions = Map<Int, Position>()
  for at, listing in listings {
    positions[listing.id] = at
    for city in listing.cities { in_city[Int(city)].add(at) }
    match direction {
      :to_items => stops[Int(listing.category)].push(Stop { at, rank: -listing.value })
      :to_takers => for want in listing.wants {
        stops[Int(want)].push(Stop { at, rank: listing.min_value })
      }
    }
  }

  for edit line in stops { line.sort_by_int(stop => stop.rank) }

  var picks = List.filled(listings.size, List<Position>())
  for at, listing in listings {
    for pick in listing.picks.filter_map(id => positions.get(id)) {
      if not listing.can_receive(listings[pick]) { continue }
      if direction == :to_items { picks[at].push(pick) } else { picks[pick].push(at) }
    }
  }

  (passed, is_visited) = (List.filled<Size>(shelf_count, 0), List.filled(listings.size, false))
  Walk { listings, direction, stops, passed, in_city, picks, is_visited }
}

// Goes depth first through the listings that haven't been visited, and returns them in the order
// that it finished with them.
fn Walk.visit_from(edit self, start: Position) -> List<Position> {
  if replace(edit @is_visited[start], true) { return [] }
  var path: List<Position> = [start], finished = List<Position>()
  while path.last() is some(at) {
    if @next_from(at) is some(next) {
      @is_visited[next] = true
      path.push(next)
    } else {
      finished.push(at)
      _ = path.pop()
    }
  }

  finished
}

// Returns a listing that `at` leads to, and that hasn't been visited.
fn Walk.next_from(edit self, at: Position) -> Position? {
  while @picks[at].pop() is some(pick) {
    if not @is_visited[pick] { return pick }
  }

  listing = @listings[at]
  match @direction {
    :to_items => @next_stop(listing.wants, listing.cities, reach: -listing.min_value)
    :to_takers => @next_stop([listing.category], listing.cities, reach: listing.value)
  }
}

fn Walk.next_stop(edit self, categories: [Category], cities: [City], reach: Int) -> Position? {
  for category in categories {
    for city in cities {
      edit passed = @passed[shelf_of(category, city)]
      while @stops[Int(category)].get(passed) is some(stop) and stop.rank <= reach {
        passed += 1
        if @in_city[Int(city)].has(stop.at) and not @is_visited[stop.at] { return stop.at }
      }
    }
  }

  none
}
