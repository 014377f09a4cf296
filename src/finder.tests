import random
import ./sample_markets { random_market, triangle }
import ./search_model

test "an offered ring is known from any of its listings" {
  listings = triangle()
  var finder = Finder(Market(listings, 3)), next: Prefix = [2]
  expect finder.ring_of(1, edit next, Set(), 100).0 == :ring([1, 2, 0])
  expect finder.ring_of(1, edit next, Set.of<RingKey>([[1, 2, 3]]), 100).0 == :no_ring
}

// A round gives every listing a few steps, so any overrun is multiplied by the size of the market.
test "whatever is listed and refused, a listing's search takes no more steps than it's given" {
  set_time_limit(120s)
  has_terms = each(false, true)
  var rng = random.new(7), cut_short = 0
  for _ in 0..500 {
    listings = random_market(edit rng, has_terms).sorted_by(listing => listing.id)
    every_ring = search_model.every_ring(listings)
    offered = Set.of(every_ring.filter(_ => rng.below(4) > 0))
    var finder = Finder(Market(listings, 2 + rng.below(4)))
    for at, listing in listings {
      var next: Prefix = [listing.id]
      limit = rng.below(40)
      (finding, steps) = finder.ring_of(at, edit next, offered, limit)
      expect steps <= limit
      if finding == :out_of_steps { cut_short += 1 }
    }
  }

  expect cut_short >= 500
}
