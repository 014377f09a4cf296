// Chooses one round's rings. Every round searches the whole market afresh, so that hard listings
// can't hold up easy rings. If that isn't finished, it also goes on with the backlog.
import sha256
import sql { Row }
import ./catalog { Category }
import ./listing { Listing }
import ./search { Bookmark, Effort, RingKey }

// A search that takes more than one round. It keeps to the listings that it began with, and drops
// any that close or change. So nothing that members do can set it back, and it always ends.
pub data Backlog {
  fingerprints: List<Int>,
  // The value that each of those was last searched at. An older build saved none.
  item_values: List<Int>,
  bookmark: Bookmark,
}

pub Backlog is Row

// `backlog` is for the next round.
pub data Round { rings: List<RingKey>, backlog: Backlog? = none }

pub fn choose_rings(
  listings: [Listing],
  offered: Set<RingKey>,
  max_size: Size,
  backlog: Backlog?,
  effort: Effort = Effort {},
) -> Round {
  fresh = search.find_rings(listings, offered, max_size, effort)
  var from = fresh.bookmark else return Round { rings: fresh.rings }
  var waiting = copy listings
  search.remove_used(edit waiting, fresh.rings)
  if backlog is some(earlier) and earlier.item_values.size == earlier.fingerprints.size {
    earlier.keep_covered(edit waiting)
    from = earlier.bookmark
  }

  resumed = search.resume(waiting, offered, max_size, from, effort)
  rings = fresh.rings + resumed.rings
  bookmark = resumed.bookmark else return Round { rings }
  search.remove_used(edit waiting, resumed.rings)
  item_values = waiting.map(listing => listing.value)
  Round {
    rings,
    backlog: Backlog { fingerprints: waiting.map(fingerprint), item_values, bookmark },
  }
}

// Keeps the listings that the bookmark still holds for. A corrected item keeps its place, unless it
// has come to meet someone's minimum, since that could make a ring that the search has gone past.
fn Backlog.keep_covered(self, edit listings: List<Listing>) {
  var saved = Map<Int, Int>(), searched_values = Map<Int, Int>()
  for at, known in @fingerprints { saved[known] = @item_values[at] }
  for listing in listings {
    if saved.get(fingerprint(listing)) is some(value) { searched_values[listing.id] = value }
  }

  listings.retain(listing => searched_values.has(listing.id))
  minimums = minimums_by_want(listings)
  listings.retain(item => {
    searched = searched_values.get(item.id) else panic("the others have been dropped")
    asked = minimums[Int(item.category)]
    asked.partition_point(minimum => minimum <= item.value)
      <= asked.partition_point(minimum => minimum <= searched)
  })
}

// For each category, returns the minimums of the listings that want it, in order.
fn minimums_by_want(listings: [Listing]) -> List<List<Int>> {
  var minimums = List.filled(Category.all.size, List<Int>())
  for listing in listings {
    for want in listing.wants { minimums[Int(want)].push(listing.min_value) }
  }

  for edit asked in minimums { asked.sort() }
  minimums
}

// Stands for one listing with its present terms.
fn fingerprint(listing: Listing) -> Int {
  var terms = "{listing.id} {listing.wants} {listing.cities}"

  // Other listings keep the fingerprints that were saved before these terms existed.
  if listing.has_private_terms() {
    terms.add(" {listing.min_value} {listing.picks} {listing.passes}")
  }

  digest = sha256.sha256(terms)
  Int((digest.be64(0) else panic("a digest has 32 bytes")) >> 1)
}
