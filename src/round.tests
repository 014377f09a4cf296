import random
import ./budget { little_effort }
import ./sample_markets { neighbors, offer, phones_and_laptops, random_market }
import ./search { remove_used }
import ./search_model

test "a round ends among 99,000 refused swaps, and picks a new one" {
  set_time_limit(120s)
  (crowd, refused) = phones_and_laptops(1_000, 99_000)
  others = [offer(1, "efe", :fan, [:cooker]), offer(2, "efe", :cooker, [:fan])]
    + neighbors([:bicycle, :generator], first_id: 200_000)

  // This keeps the test quick. slow/hard_markets.py tries the real limits.
  effort = Effort { per_resume: 1 }
  expect choose_rings(crowd + others, refused, 2, none, effort).rings == [[200_000, 200_001]]
}

// The listings that are in no ring are listed anew before each round, so no two rounds see the same
// market. That leaves out any that someone has passed on, since a new id could give it a ring.
test "however few steps the rounds have, they end up with just the model's rings" {
  set_time_limit(5m)
  has_terms = each(false, true)
  var rng = random.new(4), most_rounds = 0
  for _ in 0..150 {
    var listings = random_market(edit rng, has_terms)
    every_ring = search_model.every_ring(listings)
    offered = Set.of(every_ring.filter(_ => rng.below(2) == 0))
    expected = search_model.choose(every_ring, offered, 8)
    in_a_ring = Set.of(every_ring.flat_map(ring => copy ring))
    passed = Set.of(listings.flat_map(listing => copy listing.passes))
    effort = Effort { ..little_effort(edit rng), per_resume: 1 + rng.below([5, 200][rng.below(2)]) }
    var chosen = List<RingKey>(), saved: SavedSearch? = none, rounds = 0
    while chosen.size < expected.size and rounds < 1_000 {
      outcome = choose_rings(listings, offered, 8, saved, effort)
      chosen.extend(outcome.rings)
      saved = outcome.saved
      remove_used(edit listings, chosen)
      rounds += 1
      for edit listing in listings {
        if not in_a_ring.has(listing.id) and not passed.has(listing.id) { listing.id += 1_000 }
      }
    }

    expect chosen.sorted() == expected.sorted()
    most_rounds = max(most_rounds, rounds)
  }

  expect most_rounds >= 10
}
