// A slow model of the search, written from the spec. It has to share no code with the search, or
// one slip would change both.
import ./listing { Listing }

fn can_receive(receiver: Listing, item: Listing) -> Bool {
  if not receiver.cities.any(city => item.cities.has(city)) { return false }
  if receiver.passes.has(item.id) { return false }
  if receiver.picks.has(item.id) { return true }
  receiver.wants.has(item.category) and item.value >= receiver.min_value
}

// Returns every ring of any size, each from its oldest listing.
pub fn every_ring(listings: [Listing]) -> List<List<Int>> {
  var rings = List<List<Int>>()
  for first in listings { add_rings(edit rings, listings, [first]) }
  rings
}

// Adds every ring that begins with `path`, and has no listing older than the path's first.
fn add_rings(edit rings: List<List<Int>>, listings: [Listing], path: [Listing]) {
  (first, last) = (path[0], path[path.size - 1])
  if path.size >= 2 and can_receive(last, first) { rings.push(path.map(each => each.id)) }
  for next in listings {
    is_new_member = path.all(each => each.member_id != next.member_id)
    if next.id > first.id and is_new_member and can_receive(last, next) {
      add_rings(edit rings, listings, path + [next])
    }
  }
}

pub fn choose(rings: [List<Int>], offered: Set<List<Int>>, max_size: Int) -> List<List<Int>> {
  var chosen = List<List<Int>>()
  for ring in rings.sorted_by(ring => (ring.size, copy ring)) {
    is_free = chosen.all(other => ring.all(id => not other.has(id)))
    if is_free and ring.size <= max_size and not offered.has(ring) { chosen.push(ring) }
  }

  chosen
}

// Returns the ids of the listings that wants and picks lead to from `first`.
pub fn reach(listings: [Listing], first: Listing) -> Set<Int> {
  var reached = Set.of([first.id]), to_follow: List<Listing> = [first]
  while to_follow.pop() is some(last) {
    for next in listings {
      if can_receive(last, next) and reached.add(next.id) { to_follow.push(next) }
    }
  }

  reached
}
