import random
import ./budget { Effort, one_step }
import ./catalog { Category }
import ./ring { RingKey }
import ./round { Round, choose_rings }
import ./sample_markets { offer, random_market, triangle }
import ./search { remove_used }
import ./search_model

// ## New terms

// The saved search has ruled out direct swaps before Chidi's new terms make one.
test "a saved search doesn't offer a longer ring to a listing whose new terms make a shorter one" {
  plain = triangle()[2]
  keen = Listing { ..copy plain, wants: [:phone, :bicycle] }
  (before, after) = each(
    (copy plain, copy keen),
    (Listing { ..copy keen, min_value: 6 }, Listing { ..copy keen, min_value: 5 }),
    (Listing { ..copy plain, picks: [9] }, Listing { ..copy plain, picks: [2] }),
    (Listing { ..copy keen, passes: [2] }, Listing { ..copy keen, passes: [9] }),
  )

  var listings = triangle()[..2] + [before], outcome = Round { rings: [] }
  listings[0].value = 6
  listings[1].value = 5
  while outcome.rings.is_empty() {
    outcome = choose_rings(listings, Set(), 8, outcome.saved, one_step)
    if outcome.saved is some(saved) and saved.bookmark.ring_size == 3 { listings[2] = after }
  }

  expect outcome.rings == [[2, 3]]
}

// ## Corrected values

// Runs rounds of one step each, and returns the first rings that they find. Once the saved search
// has ruled out direct swaps, `change` is called before every round.
fn first_rings_despite(
  take listings: List<Listing>,
  change: fn(edit List<Listing>, edit SavedSearch?),
) -> List<RingKey> {
  var outcome = Round { rings: [] }, changes = 0
  for _ in 0..100 {
    outcome = choose_rings(listings, Set(), 8, outcome.saved, one_step)
    if not outcome.rings.is_empty() { break }
    if outcome.saved?.bookmark.ring_size == some(3) {
      change(edit listings, edit outcome.saved)
      changes += 1
    }
  }

  expect changes > 0
  outcome.rings
}

// An older build's saved search doesn't say which values it went by, so that search starts again.
test "a shorter ring that only a raise makes possible doesn't cost a saved search its ring" {
  (before, is_from_older_build) = (each(0, 5), each(false, true))
  var market = triangle()
  market[0].value = 6
  market[1].value = before
  market[2] = Listing { ..market[2], wants: [:phone, :bicycle], min_value: 6 }
  rings = first_rings_despite(market, (listings, saved) => {
    listings[1].value = 6
    if is_from_older_build and saved?.to_stored() is some(stored) {
      saved = StoredSearch { ..stored, item_values: [] }.restore()
    }
  })

  expect rings == if is_from_older_build { [[2, 3]] } else { [[1, 2, 3]] }
}

// Ada takes a bicycle of at least 500, and Bayo's is older than Dayo's. Efe doesn't want one.
test "an item that's corrected in every round keeps its place in a saved search, at its new value" {
  (step, winner) = each((1, 2), (1_000, 2), (-1, 2), (-200, 4))
  var market =
    triangle() + [offer(4, "dayo", :bicycle, [:generator]), offer(5, "efe", :car, [:fan])]
  market[0].min_value = 500
  market[1].value = 600
  market[3].value = 600
  market[4].min_value = 700
  rings = first_rings_despite(market, (listings, _) => {
    listings[1].value = max(listings[1].value + step, 1)
  })

  expect rings == [[1, winner, 3]]
}

// Bayo's bicycle is older than Dayo's, and Efe has no city in common with either.
test "an item that's raised past someone's minimum still gets the ring that it fitted before" {
  value = each(79_999, 100_000)
  var market = triangle() + [
    Listing { ..offer(4, "dayo", :bicycle, [:generator]), value: 100_000 },
    Listing { ..offer(5, "efe", :water_pump, [:bicycle], [:kano]), min_value: 80_000 },
  ]

  market[1].value = 10_000
  expect first_rings_despite(market, (listings, _) => listings[1].value = value) == [[1, 2, 3]]
}

// A fresh search has no steps here, so every ring comes from the saved search.
test "whatever values are raised, a saved search ends up with the rings that the model gave it before" {
  set_time_limit(5m)
  var rng = random.new(6), picked_after_raises = 0
  for _ in 0..100 {
    var listings = random_market(edit rng, has_terms: true)
    every_ring = search_model.every_ring(listings)
    effort = Effort { reserve: 0, per_listing: 0, per_resume: 1 + rng.below(100) }
    var outcome = choose_rings(listings, Set(), 4, none, effort), chosen = copy outcome.rings
    while outcome.saved is not none {
      remove_used(edit listings, chosen)
      for edit listing in listings { listing.value += rng.below(2) }
      outcome = choose_rings(listings, Set(), 4, outcome.saved, effort)
      chosen.extend(outcome.rings)
      picked_after_raises += outcome.rings.size
    }

    expect chosen == search_model.choose(every_ring, Set(), 4)
  }

  expect picked_after_raises >= 20
}

test "whatever values are corrected, a ring is the best that its listings make at their lowest" {
  set_time_limit(5m)
  var rng = random.new(5), picked = 0
  for _ in 0..100 {
    var listings = random_market(edit rng, has_terms: true), saved: SavedSearch? = none
    for edit listing in listings {
      listing.min_value = rng.below(5)
      listing.wants.push(Category.all[rng.below(4)])
    }

    effort = Effort { reserve: 0, per_listing: 0, per_resume: 1 + rng.below(100) }
    var lowest = Map<Int, Listing>()
    for _ in 0..20 {
      if saved is none { lowest.clear() }
      for listing in listings {
        edit known = lowest.get_or_insert(listing.id, listing)
        known.value = min(known.value, listing.value)
      }

      outcome = choose_rings(listings, Set(), 4, saved, effort)
      for ring in outcome.rings {
        own = lowest.values().filter(listing => ring.has(listing.id))
        every_ring = search_model.every_ring(own)
        expect search_model.choose(every_ring, Set(), 4) == [ring]
        if ring.size > 2 and saved is not none { picked += 1 }
      }

      saved = outcome.saved
      remove_used(edit listings, outcome.rings)
      for edit listing in listings {
        if rng.below(4) == 0 { listing.value = 1 + rng.below(4) }
      }
    }
  }

  expect picked >= 10
}
