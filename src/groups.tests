import random
import ./budget { Effort, little_effort }
import ./round { Round, choose_rings }
import ./sample_markets {
  dealers_at_par, flawed_ways_back, ids_of, newcomers, offer, random_market, tangle, triangle,
  woven_circle,
}
import ./search { find_rings, remove_used }
import ./search_model

// ## Which listings share a group

// Groups are only exact where nobody has a pass or a second listing.
test "two listings share a group exactly when wants lead from each to the other" {
  var rng = random.new(9), kept_in_all = 0
  for _ in 0..300 {
    listings = random_market(edit rng, has_terms: true).map(listing => {
      Listing { ..copy listing, member_id: "m{listing.id}", passes: [] }
    })

    reaches = Map.of(listings, listing => (listing.id, search_model.reach(listings, listing)))
    var kept = copy listings
    size = 2 + rng.below(4)
    group_of = prune(edit kept, size)
    kept_in_all += kept.size
    for id, reached in reaches {
      linked = reached.keys().filter(other => reaches.get(other)?.has(id) == some(true))
      expect ids_of(kept).has(id) == (linked.size >= size)
      if linked.size < size { continue }
      expect ids_of(kept).filter(other => group_of.get(other) == group_of.get(id)).sorted()
        == linked.sorted()
    }
  }

  expect kept_in_all >= 300
}

test "a want that only my own item or a passed one could meet doesn't put me in a group" {
  owner = each("efe", "bayo")
  var listings = triangle() + [
    Listing {
      ..offer(4, owner, :phone, [:bicycle]),
      passes: if owner == "efe" { [2] } else { [] },
    },
  ]

  prune(edit listings, 3)
  expect listings == triangle()
}

// ## A ring doesn't wait for listings outside its group

test "listings that want everything, at a minimum that no item meets, hold up no ring" {
  set_time_limit(5m)
  var rng = random.new(1), market = woven_circle(edit rng, 10_000)
  market[0].value = each(0, 1_000_000_000)  // Efe has passed on this one.
  three = newcomers([:phone, :bicycle, :generator])
  efe = Category.all.map(category => {
    plain = offer(1_000_000 + Int(category), "efe", category, Category.all, City.all)
    Listing { ..plain, min_value: 1_000_000_000, passes: [0] }
  })

  expect choose_rings(market + efe + three, Set(), 8, none).rings
    == [ids_of(three), ids_of(market.last_items(8))]
}

test "1,000 dealers who ask for as much as they offer don't hold up other people's ring" {
  set_time_limit(5m)
  var rng = random.new(1)
  four = newcomers([:phone, :bicycle, :generator, :fan])

  // These limits are small to keep the test quick. slow/hard_markets.py tries the real ones.
  effort = Effort { reserve: 5_000_000, per_listing: 50, per_resume: 5_000_000 }
  expect choose_rings(dealers_at_par(edit rng, 1_000) + four, Set(), 8, none, effort).rings
    == [ids_of(four)]
}

// The ways back join all the dealers in one group, which is too hard for this search.
test "a ring isn't held back by doubt about another group's listings on the same shelves" {
  set_time_limit(120s)
  var rng = random.new(1)
  ring = newcomers(Category.all[10..][..each(3, 8)])
  others = dealers_at_par(edit rng, 50).filter(listing => listing.category != :watch)
    + flawed_ways_back(:owner_twice)
  found = find_rings(others + ring, Set(), 8, Effort { reserve: 0 })
  expect found.rings == [ids_of(ring)] and found.bookmark is not none
}

// The tangle wants the newcomers' items, in their city, but they take none of its own.
test "a ring doesn't wait for hard listings that its wants don't lead to" {
  set_time_limit(120s)
  var rng = random.new(u64(each(0..12)))
  (others, ring) = (tangle(edit rng, first_id: 0), newcomers(Category.all[..2 + rng.below(7)]))
  expect find_rings(others + ring, Set(), 8, Effort { reserve: 0 }).rings == [ids_of(ring)]
}

// Each bystander has a price of their own, above all the market's values, and takes nothing
// cheaper. Others may want their items, but no wants lead back.
test "listings that no ring could reach don't change which rings come, or in which round" {
  set_time_limit(5m)
  var rng = random.new(8), picked_late = 0
  for _ in 0..100 {
    var listings = random_market(edit rng, has_terms: rng.below(2) == 0)
    bystanders = random_market(edit rng, has_terms: false).map(listing => {
      price = 10 + rng.below(4)
      Listing {
        ..copy listing,
        id: listing.id + 1,
        member_id: "bystander{price}",
        value: price * rng.below(2),
        min_value: price,
      }
    })

    effort = Effort { ..little_effort(edit rng), per_resume: 1 + rng.below(200) }
    var alone = Round { rings: [] }, beside = Round { rings: [] }
    for earlier_rounds in 0..10 {
      alone = choose_rings(listings, Set(), 8, alone.saved, effort)
      beside = choose_rings(listings + bystanders, Set(), 8, beside.saved, effort)
      expect beside.rings == alone.rings
      remove_used(edit listings, alone.rings)
      if earlier_rounds > 0 { picked_late += alone.rings.size }
    }
  }

  expect picked_late >= 10
}
