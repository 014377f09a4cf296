// Chooses one round's rings. Every round searches the whole market afresh, so that hard listings
// can't hold up easy rings. If that isn't finished, it also goes on with the backlog.
import sha256
import sql { Row }
import ./budget { Effort }
import ./listing { Listing }
import ./ring { RingKey }
import ./search { Bookmark }

// A search that takes more than one round. It keeps to the listings that it began with, and drops
// any that close or get new terms. So nothing that members do can set it back, and it always ends.
pub data Backlog {
  fingerprints: List<Int>,
  // The value that each of those was last searched at. An older build saved none.
  item_values: List<Int>,
  bookmark: Bookmark,
}

pub Backlog is Row

// `backlog` is for the next round.
pub data Round { rings: List<RingKey>, backlog: Backlog? = none }

pub fn choose_rings(
  listings: [Listing],
  offered: Set<RingKey>,
  max_size: Size,
  backlog: Backlog?,
  effort: Effort = Effort {},
) -> Round {
  fresh = search.find_rings(listings, offered, max_size, effort)
  var from = fresh.bookmark else return Round { rings: fresh.rings }
  var waiting = copy listings
  search.remove_used(edit waiting, fresh.rings)
  if backlog is some(earlier) and earlier.item_values.size == earlier.fingerprints.size {
    earlier.keep_covered(edit waiting)
    from = earlier.bookmark
  }

  resumed = search.resume(waiting, offered, max_size, from, effort)
  rings = fresh.rings + resumed.rings
  bookmark = resumed.bookmark else return Round { rings }
  search.remove_used(edit waiting, resumed.rings)
  item_values = waiting.map(listing => listing.value)
  Round {
    rings,
    backlog: Backlog { fingerprints: waiting.map(fingerprint), item_values, bookmark },
  }
}

// Keeps the listings that the bookmark still holds for. A raised item keeps its place at the value
// that it was searched at, since the higher one could make a ring that the search has gone past.
fn Backlog.keep_covered(self, edit listings: List<Listing>) {
  var searched_values = Map<Int, Int>()
  for at, known in @fingerprints { searched_values[known] = @item_values[at] }
  listings = listings.filter_map(listing => {
    searched = try searched_values.get(fingerprint(listing))
    some(Listing { ..copy listing, value: min(listing.value, searched) })
  })
}

// Stands for one listing with its present terms.
fn fingerprint(listing: Listing) -> Int {
  var terms = "{listing.id} {listing.wants} {listing.cities}"

  // Other listings keep the fingerprints that were saved before these terms existed.
  if listing.has_private_terms() {
    terms.add(" {listing.min_value} {listing.picks} {listing.passes}")
  }

  digest = sha256.sha256(terms)
  Int((digest.be64(0) else panic("a digest has 32 bytes")) >> 1)
}
