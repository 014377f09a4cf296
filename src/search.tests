import random
import ./budget { little_effort }
import ./catalog { Category, City }
import ./sample_markets {
  Flaw, crowd_that_asks_for_more, crowd_that_trades_up, dealer_listings, flawed_ways_back, ids_of,
  neighbors, newcomers, offer, phones_and_laptops, random_market, rings_beside_crowd, tangle,
  triangle, ways_back,
}
import ./search_model

// Expects a full search, so that a test can't pass by giving up.
fn rings_in(listings: [Listing]) -> List<RingKey> {
  found = find_rings(listings, Set(), 8)
  expect found.bookmark is none
  found.rings
}

// ## The order of rings

test "wants are followed until they close, whatever order the listings come in" {
  expect rings_in(triangle()) == [[1, 2, 3]] and rings_in(triangle().reversed()) == [[1, 2, 3]]
  expect rings_in(triangle()[..2]).is_empty() and rings_in([]).is_empty()
  expect find_rings(triangle(), Set(), 2).rings.is_empty()
}

test "a direct swap comes before an older, longer ring" {
  expect rings_in(triangle() + [offer(4, "dayo", :phone, [:generator])]) == [[3, 4]]
}

test "the older of two listings gets the place, unless that ring was offered before" {
  listings = triangle() + [offer(4, "dayo", :bicycle, [:generator])]
  expect rings_in(listings) == [[1, 2, 3]]
  expect find_rings(listings, Set.of<RingKey>([[1, 2, 3]]), 8).rings == [[1, 4, 3]]
  expect find_rings(listings, Set.of<RingKey>([[1, 2, 3], [1, 4, 3]]), 8).rings.is_empty()
}

test "nobody is in a ring twice" {
  expect rings_in(triangle()[..2] + [offer(3, "bayo", :generator, [:phone])]).is_empty()
}

test "two refused swaps may still make a ring of four" {
  (crowd, refused) = phones_and_laptops(101, 101)
  expect find_rings(crowd, refused, 8) == Found { rings: [[10, 211, 110, 111]] }
}

// ## Large markets

test "listings that take anything anywhere are paired in order of age" {
  listings =
    List.filled_by(2_000, i => offer(i, "m{i}", Category.all[i % 36], Category.all, City.all))
  expect find_rings(listings, Set(), 8, Effort { reserve: 0 }).rings
    == List.filled_by<RingKey>(1_000, i => [2 * i, 2 * i + 1])
}

// Each swap takes a listing from the far end of all 45 shelves.
test "a large market in which the oldest and the youngest pick each other is quick to search" {
  listings = List.filled_by(100_000, i => {
    Listing { ..offer(i, "m{i}", :phone, [], City.all), picks: [99_999 - i] }
  })

  expect rings_in(listings) == List.filled_by<RingKey>(50_000, i => [i, 99_999 - i])
}

// ## Paths that need one member twice

// Each of 30 members has an item in each of six layers, which makes millions of paths. All of them
// end at one member's two items, so none is a ring.
test "a maze of paths that never close doesn't hold up the search" {
  var listings = List<Listing>()
  for layer in 0..6 {
    for member in 0..30 {
      listings.push(offer(listings.size, "m{member}", Category.all[layer], [
        Category.all[layer + 1],
      ]))
    }
  }

  listings.push(offer(1_000, "last", Category.all[6], [Category.all[7]]))
  listings.push(offer(1_001, "last", Category.all[7], [Category.all[0]]))
  expect rings_in(listings).is_empty()
}

// One member's two items are all that joins the generators back to the phones.
test "a crowd that shares one dead end doesn't hold up the search" {
  var listings = List<Listing>()
  for id in 0..10_000 {
    listings.push(offer(2 * id, "a{id}", :phone, [:bicycle]))
    listings.push(offer(2 * id + 1, "b{id}", :bicycle, [:generator]))
  }

  listings.push(offer(20_000, "last", :generator, [:fan]))
  listings.push(offer(20_001, "last", :fan, [:phone]))
  expect rings_in(listings).is_empty()
}

test "a dealer who takes anything doesn't hold up other people's ring" {
  expect rings_in(triangle() + dealer_listings(10)) == [[1, 2, 3]]
}

test "one member's two items that lead back to a varied crowd don't hold up the search" {
  var rng = random.new(1)
  crowd = crowd_that_trades_up(edit rng, 20_000, first_id: 10)
  way_back = [
    offer(30_000, "last", Category.all[34], [Category.all[35]], City.all[..20]),
    offer(30_001, "last", Category.all[35], Category.all[..1], City.all[..20]),
  ]

  expect rings_in(triangle() + crowd + way_back) == [[1, 2, 3]]
}

// The ring is in a city of its own, so it's right whatever the others have listed. It's also the
// youngest, so the search has to get past all of them.
test "whatever some members list, the search ends and finds other people's ring" {
  var rng = random.new(u64(each(0..12)))
  crowd = crowd_that_trades_up(edit rng, [0, 0, 300][rng.below(3)], first_id: 0)
  others = tangle(edit rng, first_id: 1_000)
  size = 2 + rng.below(7)
  ring = neighbors(Category.all[..size], first_id: 2_000, city: :zaria)

  // This reserve is small to keep the test quick. test/two_servers.py tries the real one.
  found = find_rings(crowd + others + ring, Set(), 8, Effort { reserve: 2_000_000 })
  expect found.rings.has(ids_of(ring))
}

// Seven members go around a circle of eight groups, so each of its rings needs the newcomer.
test "a ring is found among listings with many cities, when most of their paths never close" {
  var rng = random.new(1)
  seven = List.filled_by(700, i => {
    wants = Category.all[(i + 1) % 8 * 4..][..4]
    cities = City.all.filter(_ => rng.below(10) > 0)
    offer(i, "tangler{i / 100}", Category.all[i % 8 * 4 + rng.below(4)], wants, cities)
  })

  rings = rings_in(seven + [offer(700, "newcomer", Category.all[3], Category.all[4..5])])
  expect rings.size == 1 and rings[0].has(700)
}

test "44 members' listings that are in no ring don't change a large market's rings" {
  set_time_limit(5m)
  var rng = random.new(2)
  market = rings_beside_crowd(edit rng, 100_000, top: 34)
  rings = rings_in(market)
  expect rings.map(ring => ring.size) == List.filled(20, 8)

  // One pass, even on a listing that isn't here, has the search use guides.
  var extra = ways_back(34, _ => 0)
  extra[0].passes = each<List<Int>>([], [-1])
  found = find_rings(market + extra, Set(), 8)
  expect found.rings.size == 20
  expect found == Found { rings }
}

// Each way back has more listings than members, so it always needs someone twice.
test "whichever members a way back needs twice, one search finds the same rings as without it" {
  set_time_limit(5m)
  var rng = random.new(u64(each(0..6)))
  top = 31 + rng.below(4)
  owners = List.filled_by(36, _ => rng.below(35 - top))
  market = rings_beside_crowd(edit rng, 100_000, top)
  expect rings_in(market + ways_back(top, kind => owners[kind])) == rings_in(market)
}

// ## Minimums, picks and passes

// The two phones are alike, apart from the one thing that makes Chidi take the younger.
test "what's learned about one listing isn't used for another that fewer people would take" {
  (ada, bayo) = (offer(1, "ada", :phone, [:fan]), offer(2, "bayo", :phone, [:fan]))
  fan = offer(3, "chidi", :fan, [:phone])
  expect rings_in([ada, bayo, fan]) == [[1, 3]]
  expect rings_in([ada, bayo, Listing { ..copy fan, passes: [1] }]) == [[2, 3]]
  expect rings_in([ada, bayo, Listing { ..copy fan, wants: [], picks: [2] }]) == [[2, 3]]
  expect rings_in([ada, Listing { ..bayo, value: 5 }, Listing { ..fan, min_value: 5 }]) == [[2, 3]]
}

test "a crowd that asks for more than it offers takes few steps, and costs nobody their ring" {
  set_time_limit(5m)
  var rng = random.new(1)
  ring = newcomers([:phone, :bicycle, :generator], price: each(1_000, 1_000_000))
  effort = Effort { reserve: 10_000_000, per_listing: 0 }
  expect find_rings(crowd_that_asks_for_more(edit rng, 100_000) + ring, Set(), 8, effort)
    == Found { rings: [ids_of(ring)] }
}

test "ways back that never close don't hold up a ring that's younger than the crowd" {
  set_time_limit(5m)
  var rng = random.new(1)
  crowd = crowd_that_asks_for_more(edit rng, 20_000).filter(listing => listing.category != :watch)
  ring = newcomers(Category.all[10..18])
  expect rings_in(crowd + flawed_ways_back(each(Flaw.all)) + ring) == [ids_of(ring)]
}

// ## Compared with the slow model

test "the search picks just the rings that the model does" {
  set_time_limit(120s)
  has_terms = each(false, true)
  var rng = random.new(1), sizes_seen = Set<Int>()
  for _ in 0..3_000 {
    listings = random_market(edit rng, has_terms)
    every_ring = search_model.every_ring(listings)
    (percent_offered, max_size) = ([0, 50, 90][rng.below(3)], 2 + rng.below(7))
    offered = Set.of(every_ring.filter(_ => rng.below(100) < percent_offered))
    effort = Effort { tidy_after: [20, 1_000_000][rng.below(2)] }
    found = find_rings(listings, offered, max_size, effort)
    expect found == Found { rings: search_model.choose(every_ring, offered, max_size) }
    for ring in found.rings { sizes_seen.add(ring.size) }
  }

  expect sizes_seen.has_all(Set.of([2, 3, 4, 5, 6, 7, 8]))
}

// Each small market is dearer than the last, and takes nothing cheaper. So wants lead from one into
// all the later ones, but every ring stays within one, where the model can find it.
test "a large market with minimums, picks and passes gets just the model's rings" {
  set_time_limit(120s)
  var rng = random.new(u64(each(0..3)))
  var all = List<Listing>(), offered = Set<RingKey>(), expected = List<RingKey>()
  for band in 0..400 {
    var listings = random_market(edit rng, has_terms: true)
    for edit listing in listings {
      listing.id = listing.id * 400 + band
      for edit id in listing.picks { id = id * 400 + band }
      for edit id in listing.passes { id = id * 400 + band }
      listing.value += 10 * band
      listing.min_value += 10 * band
    }

    every_ring = search_model.every_ring(listings)
    offered.extend(every_ring.filter(_ => rng.below(4) == 0))
    expected.extend(search_model.choose(every_ring, offered, 8))
    all.append(listings)
  }

  expect find_rings(all, offered, 8)
    == Found { rings: expected.sorted_by(ring => (ring.size, copy ring)) }
}

test "however few steps a search has, it only picks rings that the model does" {
  set_time_limit(120s)
  has_terms = each(false, true)
  var rng = random.new(2), cut_short = 0
  for _ in 0..600 {
    listings = random_market(edit rng, has_terms)
    every_ring = search_model.every_ring(listings)
    offered = Set.of(every_ring.filter(_ => rng.below(2) == 0))
    expected = search_model.choose(every_ring, offered, 8)
    found = find_rings(listings, offered, 8, little_effort(edit rng))
    expect found.rings == expected.filter(ring => found.rings.has(ring))
    expect found.rings == expected or found.bookmark is not none
    if found.rings != expected { cut_short += 1 }
  }

  expect cut_short >= 40
}
