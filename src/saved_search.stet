// A search that takes more than one round. It keeps to the listings that it began with, and drops
// any that close or get new terms. So nothing that members do can set it back, and it always ends.
import sha256
import sql { Row }
import ./listing { Listing }
import ./search { Bookmark }

pub type SavedSearch {
  // Its listings, each with the value that it was last searched at.
  values: Map<Fingerprint, Int>,
  pub readonly bookmark: Bookmark,
}

pub fn SavedSearch.new(listings: [Listing], take bookmark: Bookmark) -> SavedSearch {
  SavedSearch {
    values: Map.of(listings, listing => (fingerprint(listing), listing.value)),
    bookmark,
  }
}

// Keeps the listings that the bookmark still holds for. A raised item keeps its place at the value
// that it was searched at, since the higher one could make a ring that the search has gone past.
pub fn SavedSearch.keep_covered(self, edit listings: List<Listing>) {
  listings = listings.filter_map(listing => {
    searched = try @values.get(fingerprint(listing))
    some(Listing { ..copy listing, value: min(listing.value, searched) })
  })
}

// Stands for one listing with its present terms.
type Fingerprint = Int

// These are stored, so any change to this text would drop listings from a search that's under way.
fn fingerprint(listing: Listing) -> Fingerprint {
  var terms = "{listing.id} {listing.wants} {listing.cities}"
  if listing.has_private_terms() {
    terms.add(" {listing.min_value} {listing.picks} {listing.passes}")
  }

  digest = sha256.sha256(terms)
  Int((digest.be64(0) else panic("a digest has 32 bytes")) >> 1)
}

// ## As it's stored

// The two lists are the keys and the values of `SavedSearch.values`.
pub data StoredSearch is Row { fingerprints: List<Int>, item_values: List<Int>, bookmark: Bookmark }

pub fn SavedSearch.to_stored(self) -> StoredSearch {
  StoredSearch { fingerprints: @values.keys(), item_values: @values.values(), bookmark: @bookmark }
}

// Returns none for a search from a build that stored no values. There's no telling which values its
// bookmark holds for, so that search has to start again.
pub fn StoredSearch.restore(self) -> SavedSearch? {
  var values = Map<Fingerprint, Int>()
  for at, known in @fingerprints { values[known] = try @item_values.get(at) }
  SavedSearch { values, bookmark: @bookmark }
}
