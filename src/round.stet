// Chooses one round's rings. Every round searches the whole market afresh, so that hard listings
// can't hold up easy rings. If that isn't finished, it also goes on with the backlog.
import sha256
import sql { Row }
import ./listing { Listing }
import ./search { Bookmark, Effort, RingKey }

// A search that takes more than one round. It keeps to the listings that it began with, and drops
// any that close or change. So nothing that members do can set it back, and it always ends.
pub data Backlog { fingerprints: List<Int>, bookmark: Bookmark }
pub Backlog is Row

// `backlog` is for the next round.
pub data Round { rings: List<RingKey>, backlog: Backlog? = none }

pub fn choose_rings(
  listings: [Listing],
  offered: Set<RingKey>,
  max_size: Size,
  backlog: Backlog?,
  effort: Effort = Effort {},
) -> Round {
  fresh = search.find_rings(listings, offered, max_size, effort)
  var from = fresh.bookmark else return Round { rings: fresh.rings }
  var waiting = copy listings
  search.remove_used(edit waiting, fresh.rings)
  if backlog is some(earlier) {
    known = Set.of(earlier.fingerprints)
    waiting.retain(listing => known.has(fingerprint(listing)))
    from = earlier.bookmark
  }

  resumed = search.resume(waiting, offered, max_size, from, effort)
  rings = fresh.rings + resumed.rings
  bookmark = resumed.bookmark else return Round { rings }
  search.remove_used(edit waiting, resumed.rings)
  Round { rings, backlog: Backlog { fingerprints: waiting.map(fingerprint), bookmark } }
}

// Stands for one listing with its present terms.
fn fingerprint(listing: Listing) -> Int {
  var terms = "{listing.id} {listing.wants} {listing.cities}"

  // Other listings keep the fingerprints that were saved before these terms existed.
  if listing.has_private_terms() {
    terms.add(" {listing.min_value} {listing.picks} {listing.passes}")
  }

  digest = sha256.sha256(terms)
  Int((digest.be64(0) else panic("a digest has 32 bytes")) >> 1)
}
