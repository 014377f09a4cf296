// Chooses one round's rings. Every round searches the whole market afresh, so that hard listings
// can't hold up easy rings. If that isn't finished, it also goes on with the saved search, or
// begins one. There's one at a time, and it's dropped if a round searches the whole market in full.
import ./budget { Effort }
import ./listing { Listing }
import ./ring { RingKey }
import ./saved_search { SavedSearch }
import ./search

// `saved` is for the next round.
pub data Round { rings: List<RingKey>, saved: SavedSearch? = none }

pub fn choose_rings(
  listings: [Listing],
  offered: Set<RingKey>,
  max_size: Size,
  saved: SavedSearch?,
  effort: Effort = Effort {},
) -> Round {
  fresh = search.find_rings(listings, offered, max_size, effort)
  var from = fresh.bookmark else return Round { rings: fresh.rings }
  var waiting = copy listings
  search.remove_used(edit waiting, fresh.rings)
  if saved is some(earlier) {
    earlier.keep_covered(edit waiting)
    from = earlier.bookmark
  }

  resumed = search.resume(waiting, offered, max_size, from, effort)
  rings = fresh.rings + resumed.rings
  bookmark = resumed.bookmark else return Round { rings }
  search.remove_used(edit waiting, resumed.rings)
  Round { rings, saved: SavedSearch(waiting, bookmark) }
}
