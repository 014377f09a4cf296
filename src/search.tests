import random
import ./catalog { Category, City }
import ./budget { little_effort, one_step }
import ./round
import ./search_model
import ./sample_markets {
  Flaw, crowd_that_asks_for_more, crowd_that_trades_up, dealer_listings, dealers_at_par,
  flawed_ways_back, ids_of, neighbors, newcomers, offer, phones_and_laptops, random_market,
  rings_beside_crowd, tangle, triangle, ways_back, woven_circle,
}
import ./saved_search { SavedSearch, StoredSearch }

// Expects a full search, so that a test can't pass by giving up.
fn rings_in(listings: [Listing]) -> List<RingKey> {
  found = find_rings(listings, Set(), 8)
  expect found.bookmark is none
  found.rings
}

test "wants are followed until they close, whatever order the listings come in" {
  expect rings_in(triangle()) == [[1, 2, 3]] and rings_in(triangle().reversed()) == [[1, 2, 3]]
  expect rings_in(triangle()[..2]).is_empty() and rings_in([]).is_empty()
  expect find_rings(triangle(), Set(), 2).rings.is_empty()
}

test "a direct swap comes before an older, longer ring" {
  expect rings_in(triangle() + [offer(4, "dayo", :phone, [:generator])]) == [[3, 4]]
}

test "the older of two listings gets the place, unless that ring was offered before" {
  listings = triangle() + [offer(4, "dayo", :bicycle, [:generator])]
  expect rings_in(listings) == [[1, 2, 3]]
  expect find_rings(listings, Set.of<RingKey>([[1, 2, 3]]), 8).rings == [[1, 4, 3]]
  expect find_rings(listings, Set.of<RingKey>([[1, 2, 3], [1, 4, 3]]), 8).rings.is_empty()
}

test "an offered ring is known from any of its listings" {
  listings = triangle()
  var finder = finder.Finder(Market(listings, 3)), next: Prefix = [2]
  expect finder.ring_of(1, edit next, Set(), 100).0 == :ring([1, 2, 0])
  expect finder.ring_of(1, edit next, Set.of<RingKey>([[1, 2, 3]]), 100).0 == :no_ring
}

test "nobody is in a ring twice" {
  expect rings_in(triangle()[..2] + [offer(3, "bayo", :generator, [:phone])]).is_empty()
}

// Each of 30 members has an item in each of six layers, which makes millions of paths. All of them
// end at one member's two items, so none is a ring.
test "a maze of paths that never close doesn't hold up the search" {
  var listings = List<Listing>()
  for layer in 0..6 {
    for member in 0..30 {
      listings.push(offer(listings.size, "m{member}", Category.all[layer], [
        Category.all[layer + 1],
      ]))
    }
  }

  listings.push(offer(1_000, "last", Category.all[6], [Category.all[7]]))
  listings.push(offer(1_001, "last", Category.all[7], [Category.all[0]]))
  expect rings_in(listings).is_empty()
}

// One member's two items are all that joins the generators back to the phones.
test "a crowd that shares one dead end doesn't hold up the search" {
  var listings = List<Listing>()
  for id in 0..10_000 {
    listings.push(offer(2 * id, "a{id}", :phone, [:bicycle]))
    listings.push(offer(2 * id + 1, "b{id}", :bicycle, [:generator]))
  }

  listings.push(offer(20_000, "last", :generator, [:fan]))
  listings.push(offer(20_001, "last", :fan, [:phone]))
  expect rings_in(listings).is_empty()
}

test "a dealer who takes anything doesn't hold up other people's ring" {
  expect rings_in(triangle() + dealer_listings(10)) == [[1, 2, 3]]
}

test "one member's two items that lead back to a varied crowd don't hold up the search" {
  var rng = random.new(1)
  crowd = crowd_that_trades_up(edit rng, 20_000, first_id: 10)
  way_back = [
    offer(30_000, "last", Category.all[34], [Category.all[35]], City.all[..20]),
    offer(30_001, "last", Category.all[35], Category.all[..1], City.all[..20]),
  ]

  expect rings_in(triangle() + crowd + way_back) == [[1, 2, 3]]
}

// The ring is in a city of its own, so it's right whatever the others have listed. It's also the
// youngest, so the search has to get past all of them.
test "whatever some members list, the search ends and finds other people's ring" {
  var rng = random.new(u64(each(0..12)))
  crowd = crowd_that_trades_up(edit rng, [0, 0, 300][rng.below(3)], first_id: 0)
  others = tangle(edit rng, first_id: 1_000)
  size = 2 + rng.below(7)
  ring = neighbors(Category.all[..size], first_id: 2_000, city: :zaria)

  // This reserve is small to keep the test quick. test/two_servers.py tries the real one.
  found = find_rings(crowd + others + ring, Set(), 8, Effort { reserve: 2_000_000 })
  expect found.rings.has(ids_of(ring))
}

// Seven members go around a circle of eight groups, so each of its rings needs the newcomer.
test "a ring is found among listings with many cities, when most of their paths never close" {
  var rng = random.new(1)
  seven = List.filled_by(700, i => {
    wants = Category.all[(i + 1) % 8 * 4..][..4]
    cities = City.all.filter(_ => rng.below(10) > 0)
    offer(i, "tangler{i / 100}", Category.all[i % 8 * 4 + rng.below(4)], wants, cities)
  })

  rings = rings_in(seven + [offer(700, "newcomer", Category.all[3], Category.all[4..5])])
  expect rings.size == 1 and rings[0].has(700)
}

test "listings that take anything anywhere are paired in order of age" {
  listings =
    List.filled_by(2_000, i => offer(i, "m{i}", Category.all[i % 36], Category.all, City.all))
  expect find_rings(listings, Set(), 8, Effort { reserve: 0 }).rings
    == List.filled_by<RingKey>(1_000, i => [2 * i, 2 * i + 1])
}

// Each swap takes a listing from the far end of all 45 shelves.
test "a large market in which the oldest and the youngest pick each other is quick to search" {
  listings = List.filled_by(100_000, i => {
    Listing { ..offer(i, "m{i}", :phone, [], City.all), picks: [99_999 - i] }
  })

  expect rings_in(listings) == List.filled_by<RingKey>(50_000, i => [i, 99_999 - i])
}

// ## Listings that are in no ring

test "44 members' listings that are in no ring don't change a large market's rings" {
  set_time_limit(5m)
  var rng = random.new(2)
  market = rings_beside_crowd(edit rng, 100_000, top: 34)
  rings = rings_in(market)
  expect rings.map(ring => ring.size) == List.filled(20, 8)

  // One pass, even on a listing that isn't here, has the search use guides.
  var extra = ways_back(34, _ => 0)
  extra[0].passes = each<List<Int>>([], [-1])
  found = find_rings(market + extra, Set(), 8)
  expect found.rings.size == 20
  expect found == Found { rings }
}

// Each way back has more listings than members, so it always needs someone twice.
test "whichever members a way back needs twice, one search finds the same rings as without it" {
  set_time_limit(5m)
  var rng = random.new(u64(each(0..6)))
  top = 31 + rng.below(4)
  owners = List.filled_by(36, _ => rng.below(35 - top))
  market = rings_beside_crowd(edit rng, 100_000, top)
  expect rings_in(market + ways_back(top, kind => owners[kind])) == rings_in(market)
}

// ## Minimums, picks and passes

// The two phones are alike, apart from the one thing that makes Chidi take the younger.
test "what's learned about one listing isn't used for another that fewer people would take" {
  (ada, bayo) = (offer(1, "ada", :phone, [:fan]), offer(2, "bayo", :phone, [:fan]))
  fan = offer(3, "chidi", :fan, [:phone])
  expect rings_in([ada, bayo, fan]) == [[1, 3]]
  expect rings_in([ada, bayo, Listing { ..copy fan, passes: [1] }]) == [[2, 3]]
  expect rings_in([ada, bayo, Listing { ..copy fan, wants: [], picks: [2] }]) == [[2, 3]]
  expect rings_in([ada, Listing { ..bayo, value: 5 }, Listing { ..fan, min_value: 5 }]) == [[2, 3]]
}

test "a crowd that asks for more than it offers takes few steps, and costs nobody their ring" {
  set_time_limit(5m)
  var rng = random.new(1)
  ring = newcomers([:phone, :bicycle, :generator], price: each(1_000, 1_000_000))
  effort = Effort { reserve: 10_000_000, per_listing: 0 }
  expect find_rings(crowd_that_asks_for_more(edit rng, 100_000) + ring, Set(), 8, effort)
    == Found { rings: [ids_of(ring)] }
}

test "ways back that never close don't hold up a ring that's younger than the crowd" {
  set_time_limit(5m)
  var rng = random.new(1)
  crowd = crowd_that_asks_for_more(edit rng, 20_000).filter(listing => listing.category != :watch)
  ring = newcomers(Category.all[10..18])
  expect rings_in(crowd + flawed_ways_back(each(Flaw.all)) + ring) == [ids_of(ring)]
}

// ## Listings that no ring could reach

test "listings that want everything, at a minimum that no item meets, hold up no ring" {
  set_time_limit(5m)
  var rng = random.new(1), market = woven_circle(edit rng, 10_000)
  market[0].value = each(0, 1_000_000_000)  // Efe has passed on this one.
  three = newcomers([:phone, :bicycle, :generator])
  efe = Category.all.map(category => {
    plain = offer(1_000_000 + Int(category), "efe", category, Category.all, City.all)
    Listing { ..plain, min_value: 1_000_000_000, passes: [0] }
  })

  expect round.choose_rings(market + efe + three, Set(), 8, none).rings
    == [ids_of(three), ids_of(market.last_items(8))]
}

test "1,000 dealers who ask for as much as they offer don't hold up other people's ring" {
  set_time_limit(5m)
  var rng = random.new(1)
  four = newcomers([:phone, :bicycle, :generator, :fan])

  // These limits are small to keep the test quick. slow/hard_markets.py tries the real ones.
  effort = Effort { reserve: 5_000_000, per_listing: 50, per_resume: 5_000_000 }
  expect round.choose_rings(dealers_at_par(edit rng, 1_000) + four, Set(), 8, none, effort).rings
    == [ids_of(four)]
}

// The ways back join all the dealers in one group, which is too hard for this search.
test "a ring isn't held back by doubt about another group's listings on the same shelves" {
  set_time_limit(120s)
  var rng = random.new(1)
  ring = newcomers(Category.all[10..][..each(3, 8)])
  others = dealers_at_par(edit rng, 50).filter(listing => listing.category != :watch)
    + flawed_ways_back(:owner_twice)
  found = find_rings(others + ring, Set(), 8, Effort { reserve: 0 })
  expect found.rings == [ids_of(ring)] and found.bookmark is not none
}

// ## Refused rings

test "a round ends among 99,000 refused swaps, and picks a new one" {
  set_time_limit(120s)
  (crowd, refused) = phones_and_laptops(1_000, 99_000)
  others = [offer(1, "efe", :fan, [:cooker]), offer(2, "efe", :cooker, [:fan])]
    + neighbors([:bicycle, :generator], first_id: 200_000)

  // This keeps the test quick. slow/hard_markets.py tries the real limits.
  effort = Effort { per_resume: 1 }
  expect round.choose_rings(crowd + others, refused, 2, none, effort).rings == [[200_000, 200_001]]
}

test "two refused swaps may still make a ring of four" {
  (crowd, refused) = phones_and_laptops(101, 101)
  expect find_rings(crowd, refused, 8) == Found { rings: [[10, 211, 110, 111]] }
}

// ## A slow model, written from the spec

test "the search picks just the rings that the model does" {
  set_time_limit(120s)
  has_terms = each(false, true)
  var rng = random.new(1), sizes_seen = Set<Int>()
  for _ in 0..3_000 {
    listings = random_market(edit rng, has_terms)
    every_ring = search_model.every_ring(listings)
    (percent_offered, max_size) = ([0, 50, 90][rng.below(3)], 2 + rng.below(7))
    offered = Set.of(every_ring.filter(_ => rng.below(100) < percent_offered))
    effort = Effort { tidy_after: [20, 1_000_000][rng.below(2)] }
    found = find_rings(listings, offered, max_size, effort)
    expect found == Found { rings: search_model.choose(every_ring, offered, max_size) }
    for ring in found.rings { sizes_seen.add(ring.size) }
  }

  expect sizes_seen.has_all(Set.of([2, 3, 4, 5, 6, 7, 8]))
}

test "a listing that's called a dead end is in no ring of that size" {
  set_time_limit(120s)
  has_terms = each(false, true)
  var rng = random.new(3), dead_ends = 0
  for _ in 0..1_000 {
    listings = random_market(edit rng, has_terms).sorted_by(listing => listing.id)
    every_ring = search_model.every_ring(listings)
    market = Market(listings, 2 + rng.below(7))
    var finder = finder.Finder(copy market)
    for at, listing in listings {
      if not finder.check_dead_end(at, Set(), [10, 1_000_000][rng.below(2)]).0 { continue }
      expect not every_ring.any(ring => ring.size == market.ring_size and ring.has(listing.id))
      dead_ends += 1
    }
  }

  expect dead_ends >= 1_000
}

// Groups are only exact where nobody has a pass or a second listing.
test "two listings share a group exactly when wants lead from each to the other" {
  var rng = random.new(9), kept_in_all = 0
  for _ in 0..300 {
    listings = random_market(edit rng, has_terms: true).map(listing => {
      Listing { ..copy listing, member_id: "m{listing.id}", passes: [] }
    })

    reaches = Map.of(listings, listing => (listing.id, search_model.reach(listings, listing)))
    var kept = copy listings
    size = 2 + rng.below(4)
    group_of = groups.prune(edit kept, size)
    kept_in_all += kept.size
    for id, reached in reaches {
      linked = reached.keys().filter(other => reaches.get(other)?.has(id) == some(true))
      expect ids_of(kept).has(id) == (linked.size >= size)
      if linked.size < size { continue }
      expect ids_of(kept).filter(other => group_of.get(other) == group_of.get(id)).sorted()
        == linked.sorted()
    }
  }

  expect kept_in_all >= 300
}

test "a want that only my own item or a passed one could meet doesn't put me in a group" {
  owner = each("efe", "bayo")
  var listings = triangle() + [
    Listing {
      ..offer(4, owner, :phone, [:bicycle]),
      passes: if owner == "efe" { [2] } else { [] },
    },
  ]

  groups.prune(edit listings, 3)
  expect listings == triangle()
}

// A round gives every listing a few steps, so any overrun is multiplied by the size of the market.
test "whatever is listed and refused, a listing's search takes no more steps than it's given" {
  set_time_limit(120s)
  has_terms = each(false, true)
  var rng = random.new(7), cut_short = 0
  for _ in 0..500 {
    listings = random_market(edit rng, has_terms).sorted_by(listing => listing.id)
    every_ring = search_model.every_ring(listings)
    offered = Set.of(every_ring.filter(_ => rng.below(4) > 0))
    var finder = finder.Finder(Market(listings, 2 + rng.below(4)))
    for at, listing in listings {
      var next: Prefix = [listing.id]
      limit = rng.below(40)
      (finding, steps) = finder.ring_of(at, edit next, offered, limit)
      expect steps <= limit
      if finding == :out_of_steps { cut_short += 1 }
    }
  }

  expect cut_short >= 500
}

// Each small market is dearer than the last, and takes nothing cheaper. So wants lead from one into
// all the later ones, but every ring stays within one, where the model can find it.
test "a large market with minimums, picks and passes gets just the model's rings" {
  set_time_limit(120s)
  var rng = random.new(u64(each(0..3)))
  var all = List<Listing>(), offered = Set<RingKey>(), expected = List<RingKey>()
  for band in 0..400 {
    var listings = random_market(edit rng, has_terms: true)
    for edit listing in listings {
      listing.id = listing.id * 400 + band
      for edit id in listing.picks { id = id * 400 + band }
      for edit id in listing.passes { id = id * 400 + band }
      listing.value += 10 * band
      listing.min_value += 10 * band
    }

    every_ring = search_model.every_ring(listings)
    offered.extend(every_ring.filter(_ => rng.below(4) == 0))
    expected.extend(search_model.choose(every_ring, offered, 8))
    all.append(listings)
  }

  expect find_rings(all, offered, 8)
    == Found { rings: expected.sorted_by(ring => (ring.size, copy ring)) }
}

test "however few steps a search has, it only picks rings that the model does" {
  set_time_limit(120s)
  has_terms = each(false, true)
  var rng = random.new(2), cut_short = 0
  for _ in 0..600 {
    listings = random_market(edit rng, has_terms)
    every_ring = search_model.every_ring(listings)
    offered = Set.of(every_ring.filter(_ => rng.below(2) == 0))
    expected = search_model.choose(every_ring, offered, 8)
    found = find_rings(listings, offered, 8, little_effort(edit rng))
    expect found.rings == expected.filter(ring => found.rings.has(ring))
    expect found.rings == expected or found.bookmark is not none
    if found.rings != expected { cut_short += 1 }
  }

  expect cut_short >= 40
}

// The listings that are in no ring are listed anew before each round, so no two rounds see the same
// market. That leaves out any that someone has passed on, since a new id could give it a ring.
test "however few steps the rounds have, they end up with just the model's rings" {
  set_time_limit(5m)
  has_terms = each(false, true)
  var rng = random.new(4), most_rounds = 0
  for _ in 0..150 {
    var listings = random_market(edit rng, has_terms)
    every_ring = search_model.every_ring(listings)
    offered = Set.of(every_ring.filter(_ => rng.below(2) == 0))
    expected = search_model.choose(every_ring, offered, 8)
    in_a_ring = Set.of(every_ring.flat_map(ring => copy ring))
    passed = Set.of(listings.flat_map(listing => copy listing.passes))
    effort = Effort { ..little_effort(edit rng), per_resume: 1 + rng.below([5, 200][rng.below(2)]) }
    var chosen = List<RingKey>(), saved: SavedSearch? = none, rounds = 0
    while chosen.size < expected.size and rounds < 1_000 {
      outcome = round.choose_rings(listings, offered, 8, saved, effort)
      chosen.extend(outcome.rings)
      saved = outcome.saved
      remove_used(edit listings, chosen)
      rounds += 1
      for edit listing in listings {
        if not in_a_ring.has(listing.id) and not passed.has(listing.id) { listing.id += 1_000 }
      }
    }

    expect chosen.sorted() == expected.sorted()
    most_rounds = max(most_rounds, rounds)
  }

  expect most_rounds >= 10
}

// Each bystander has a price of their own, above all the market's values, and takes nothing
// cheaper. Others may want their items, but no wants lead back.
test "listings that no ring could reach don't change which rings come, or in which round" {
  set_time_limit(5m)
  var rng = random.new(8), picked_late = 0
  for _ in 0..100 {
    var listings = random_market(edit rng, has_terms: rng.below(2) == 0)
    bystanders = random_market(edit rng, has_terms: false).map(listing => {
      price = 10 + rng.below(4)
      Listing {
        ..copy listing,
        id: listing.id + 1,
        member_id: "bystander{price}",
        value: price * rng.below(2),
        min_value: price,
      }
    })

    effort = Effort { ..little_effort(edit rng), per_resume: 1 + rng.below(200) }
    var alone = round.Round { rings: [] }, beside = round.Round { rings: [] }
    for earlier_rounds in 0..10 {
      alone = round.choose_rings(listings, Set(), 8, alone.saved, effort)
      beside = round.choose_rings(listings + bystanders, Set(), 8, beside.saved, effort)
      expect beside.rings == alone.rings
      remove_used(edit listings, alone.rings)
      if earlier_rounds > 0 { picked_late += alone.rings.size }
    }
  }

  expect picked_late >= 10
}

// The tangle wants the newcomers' items, in their city, but they take none of its own.
test "a ring doesn't wait for hard listings that its wants don't lead to" {
  set_time_limit(120s)
  var rng = random.new(u64(each(0..12)))
  (others, ring) = (tangle(edit rng, first_id: 0), newcomers(Category.all[..2 + rng.below(7)]))
  expect find_rings(others + ring, Set(), 8, Effort { reserve: 0 }).rings == [ids_of(ring)]
}

// The saved search has ruled out direct swaps before Chidi's new terms make one.
test "a saved search doesn't offer a longer ring to a listing whose new terms make a shorter one" {
  plain = triangle()[2]
  keen = Listing { ..copy plain, wants: [:phone, :bicycle] }
  (before, after) = each(
    (copy plain, copy keen),
    (Listing { ..copy keen, min_value: 6 }, Listing { ..copy keen, min_value: 5 }),
    (Listing { ..copy plain, picks: [9] }, Listing { ..copy plain, picks: [2] }),
    (Listing { ..copy keen, passes: [2] }, Listing { ..copy keen, passes: [9] }),
  )

  var listings = triangle()[..2] + [before], outcome = round.Round { rings: [] }
  listings[0].value = 6
  listings[1].value = 5
  while outcome.rings.is_empty() {
    outcome = round.choose_rings(listings, Set(), 8, outcome.saved, one_step)
    if outcome.saved is some(saved) and saved.bookmark.ring_size == 3 { listings[2] = after }
  }

  expect outcome.rings == [[2, 3]]
}

// ## Values that are corrected during a saved search

// Runs rounds of one step each, and returns the first rings that they find. Once the saved search
// has ruled out direct swaps, `change` is called before every round.
fn first_rings_despite(
  take listings: List<Listing>,
  change: fn(edit List<Listing>, edit SavedSearch?),
) -> List<RingKey> {
  var outcome = round.Round { rings: [] }, changes = 0
  for _ in 0..100 {
    outcome = round.choose_rings(listings, Set(), 8, outcome.saved, one_step)
    if not outcome.rings.is_empty() { break }
    if outcome.saved?.bookmark.ring_size == some(3) {
      change(edit listings, edit outcome.saved)
      changes += 1
    }
  }

  expect changes > 0
  outcome.rings
}

// An older build's saved search doesn't say which values it went by, so that search starts again.
test "a shorter ring that only a raise makes possible doesn't cost a saved search its ring" {
  (before, is_from_older_build) = (each(0, 5), each(false, true))
  var market = triangle()
  market[0].value = 6
  market[1].value = before
  market[2] = Listing { ..market[2], wants: [:phone, :bicycle], min_value: 6 }
  rings = first_rings_despite(market, (listings, saved) => {
    listings[1].value = 6
    if is_from_older_build and saved?.to_stored() is some(stored) {
      saved = StoredSearch { ..stored, item_values: [] }.restore()
    }
  })

  expect rings == if is_from_older_build { [[2, 3]] } else { [[1, 2, 3]] }
}

// Ada takes a bicycle of at least 500, and Bayo's is older than Dayo's. Efe doesn't want one.
test "an item that's corrected in every round keeps its place in a saved search, at its new value" {
  (step, winner) = each((1, 2), (1_000, 2), (-1, 2), (-200, 4))
  var market =
    triangle() + [offer(4, "dayo", :bicycle, [:generator]), offer(5, "efe", :car, [:fan])]
  market[0].min_value = 500
  market[1].value = 600
  market[3].value = 600
  market[4].min_value = 700
  rings = first_rings_despite(market, (listings, _) => {
    listings[1].value = max(listings[1].value + step, 1)
  })

  expect rings == [[1, winner, 3]]
}

// Bayo's bicycle is older than Dayo's, and Efe has no city in common with either.
test "an item that's raised past someone's minimum still gets the ring that it fitted before" {
  value = each(79_999, 100_000)
  var market = triangle() + [
    Listing { ..offer(4, "dayo", :bicycle, [:generator]), value: 100_000 },
    Listing { ..offer(5, "efe", :water_pump, [:bicycle], [:kano]), min_value: 80_000 },
  ]

  market[1].value = 10_000
  expect first_rings_despite(market, (listings, _) => listings[1].value = value) == [[1, 2, 3]]
}

// A fresh search has no steps here, so every ring comes from the saved search.
test "whatever values are raised, a saved search ends up with the rings that the model gave it before" {
  set_time_limit(5m)
  var rng = random.new(6), picked_after_raises = 0
  for _ in 0..100 {
    var listings = random_market(edit rng, has_terms: true)
    every_ring = search_model.every_ring(listings)
    effort = Effort { reserve: 0, per_listing: 0, per_resume: 1 + rng.below(100) }
    var outcome = round.choose_rings(listings, Set(), 4, none, effort), chosen = copy outcome.rings
    while outcome.saved is not none {
      remove_used(edit listings, chosen)
      for edit listing in listings { listing.value += rng.below(2) }
      outcome = round.choose_rings(listings, Set(), 4, outcome.saved, effort)
      chosen.extend(outcome.rings)
      picked_after_raises += outcome.rings.size
    }

    expect chosen == search_model.choose(every_ring, Set(), 4)
  }

  expect picked_after_raises >= 20
}

test "whatever values are corrected, a ring is the best that its listings make at their lowest" {
  set_time_limit(5m)
  var rng = random.new(5), picked = 0
  for _ in 0..100 {
    var listings = random_market(edit rng, has_terms: true), saved: SavedSearch? = none
    for edit listing in listings {
      listing.min_value = rng.below(5)
      listing.wants.push(Category.all[rng.below(4)])
    }

    effort = Effort { reserve: 0, per_listing: 0, per_resume: 1 + rng.below(100) }
    var lowest = Map<Int, Listing>()
    for _ in 0..20 {
      if saved is none { lowest.clear() }
      for listing in listings {
        edit known = lowest.get_or_insert(listing.id, listing)
        known.value = min(known.value, listing.value)
      }

      outcome = round.choose_rings(listings, Set(), 4, saved, effort)
      for ring in outcome.rings {
        own = lowest.values().filter(listing => ring.has(listing.id))
        every_ring = search_model.every_ring(own)
        expect search_model.choose(every_ring, Set(), 4) == [ring]
        if ring.size > 2 and saved is not none { picked += 1 }
      }

      saved = outcome.saved
      remove_used(edit listings, outcome.rings)
      for edit listing in listings {
        if rng.below(4) == 0 { listing.value = 1 + rng.below(4) }
      }
    }
  }

  expect picked >= 10
}
