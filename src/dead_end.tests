import random
import ./finder { Finder }
import ./sample_markets { random_market }
import ./search_model

test "a listing that's called a dead end is in no ring of that size" {
  set_time_limit(120s)
  has_terms = each(false, true)
  var rng = random.new(3), dead_ends = 0
  for _ in 0..1_000 {
    listings = random_market(edit rng, has_terms).sorted_by(listing => listing.id)
    every_ring = search_model.every_ring(listings)
    market = Market(listings, 2 + rng.below(7))
    var finder = Finder(copy market)
    for at, listing in listings {
      if not finder.check_dead_end(at, Set(), [10, 1_000_000][rng.below(2)]).0 { continue }
      expect not every_ring.any(ring => ring.size == market.ring_size and ring.has(listing.id))
      dead_ends += 1
    }
  }

  expect dead_ends >= 1_000
}
