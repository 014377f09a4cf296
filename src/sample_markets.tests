// Listings and markets that the tests of rings and of the search share.
import random
import ./catalog { Category, City }
import ./listing { Listing }
import ./ring { RingKey }

pub fn offer(
  id: Int,
  member: Str,
  category: Category,
  wants: [Category],
  cities: [City] = [:lagos],
) -> Listing {
  Listing { id, member_id: member, category, wants, cities }
}

pub fn ids_of(listings: [Listing]) -> List<Int> { listings.map(listing => listing.id) }

// ## Rings

// The ring from the spec.
pub fn triangle() -> List<Listing> {
  [
    offer(1, "ada", :phone, [:bicycle]),
    offer(2, "bayo", :bicycle, [:generator]),
    offer(3, "chidi", :generator, [:phone]),
  ]
}

// A ring of members with no other listings, who each have one of `kinds` and want the next.
pub fn neighbors(kinds: [Category], first_id: Int, city: City = :lagos) -> List<Listing> {
  List.filled_by(kinds.size, i => {
    offer(first_id + i, "neighbor{first_id + i}", kinds[i], [kinds[(i + 1) % kinds.size]], [city])
  })
}

// A ring that's younger than any crowd here, and whose items and minimums all have one price.
pub fn newcomers(kinds: [Category], price: Int = 1_000) -> List<Listing> {
  neighbors(kinds, first_id: 2_000_000)
    .map(plain => { Listing { ..copy plain, value: price, min_value: price } })
}

// ## Crowds, and paths that need one member twice

const elsewhere = City.all.filter(city => city != :zaria)

// A dealer has as many listings as a member may, and takes anything in most cities.
pub fn dealer_listings(first_id: Int) -> List<Listing> {
  List.filled_by(100, i => {
    cities = City.all.filter(city => city != :lagos and (Int(city) + i / 36) % 9 != 0)
    offer(first_id + i, "dealer", Category.all[i % 36], Category.all, cities)
  })
}

// Everyone wants something from later in the catalog than their own item, so they make no ring.
pub fn crowd_that_trades_up(edit rng: random.Rng, size: Int, first_id: Int) -> List<Listing> {
  List.filled_by(size, i => {
    kind = rng.below(34)
    wants = List.filled_by(3, _ => Category.all[kind + 1 + rng.below(34 - kind)])
    cities = List.filled_by(3, _ => City.all[rng.below(20)])
    offer(first_id + i, "m{rng.below(size)}", Category.all[kind], wants, cities)
  })
}

// The crowd trades up as far as the category `top`, and so makes no ring. Before every 5,000th of
// its listings is a ring of eight in Zaria, whose first listing also has wants that lead into it.
pub fn rings_beside_crowd(edit rng: random.Rng, size: Int, top: Int) -> List<Listing> {
  var all = List<Listing>()
  for i in 0..size {
    if i % 5_000 == 0 {
      var ring = neighbors(Category.all[..8], first_id: all.size, city: :zaria)
      ring[0].wants.extend(List.filled_by(2, _ => Category.all[12 + rng.below(18)]))
      ring[0].cities.extend(List.filled_by(2, _ => elsewhere[rng.below(44)]))
      all.append(ring)
    }

    kind = rng.below(top)
    wants = List.filled_by(3, _ => Category.all[kind + 1 + rng.below(top - kind)])
    cities = List.filled_by(3, _ => elsewhere[rng.below(44)])
    all.push(offer(all.size, "m{rng.below(size)}", Category.all[kind], wants, cities))
  }

  all
}

// In each city elsewhere, listings lead from the category `top` around to the first. `owner_of`
// says which of that city's members lists each category.
pub fn ways_back(top: Int, owner_of: fn(Int) -> Int) -> List<Listing> {
  var all = List<Listing>()
  for city in elsewhere {
    for kind in top..36 {
      (id, member) = (1_000_000 + all.size, "{city}{owner_of(kind)}")
      all.push(offer(id, member, Category.all[kind], [Category.all[(kind + 1) % 36]], [city]))
    }
  }

  all
}

// A few members' listings, whose wants lead around a circle of groups of categories. If the circle
// needs more people than there are, it's full of paths that never close.
pub fn tangle(edit rng: random.Rng, first_id: Int) -> List<Listing> {
  members = 1 + rng.below(7)
  groups = members + 1 + rng.below(8 - members)
  (width, city_count) = (36 / groups, 10 + rng.below(30))
  List.filled_by(members * (20 + rng.below(81)), i => {
    group = rng.below(groups)
    category = Category.all[group * width + rng.below(width)]
    wants = Category.all[(group + 1) % groups * width..][..width]
    cities = List.filled_by(city_count, _ => City.all[rng.below(40)])
    offer(first_id + i, "tangler{i % members}", category, wants, cities)
  })
}

// Wants lead around eight groups of categories. A crowd fills four, and three members the four
// between them. Its one ring is the last eight listings.
pub fn woven_circle(edit rng: random.Rng, crowd: Int) -> List<Listing> {
  var all = List.filled_by(crowd + 300, id => {
    group = if id < crowd { 2 * rng.below(4) } else { id % 4 * 2 + 1 }
    var cities = copy elsewhere
    rng.shuffle(edit cities)
    wants = Category.all[(group + 1) % 8 * 4..][..4]
    offer(id, "m{id / 100}", Category.all[group * 4 + rng.below(4)], wants, cities[..40])
  })

  all.append(neighbors(Category.all[..8], first_id: all.size, city: :zaria))
  all[crowd + 300].cities.push(:yola)
  all
}

// ## Markets with minimums, picks and passes

// Everyone asks for a naira more than their own item is worth, so they make no ring.
pub fn crowd_that_asks_for_more(edit rng: random.Rng, size: Int) -> List<Listing> {
  List.filled_by(size, id => {
    wants = List.filled_by(3, _ => Category.all[rng.below(36)])
    cities = List.filled_by(3, _ => City.all[rng.below(45)])
    value = 5_000 + rng.below(495_001)
    plain = offer(id, "m{id}", Category.all[rng.below(36)], wants, cities)
    Listing { ..plain, value, min_value: value + 1 }
  })
}

// Each has 100 items and a price of their own, and takes nothing cheaper. So they make no ring.
pub fn dealers_at_par(edit rng: random.Rng, count: Int) -> List<Listing> {
  var prices = List.filled_by(count, i => 5_000 + i * (495_000 / count))
  rng.shuffle(edit prices)
  List.filled_by(100 * count, id => {
    wants = List.filled_by(3, _ => Category.all[rng.below(36)])
    plain = offer(id, "dealer{id / 100}", Category.all[rng.below(36)], wants)
    Listing { ..plain, value: prices[id / 100], min_value: prices[id / 100] }
  })
}

pub type Flaw = owner_twice | pass | minimum

// In each city, a costly car leads by a watch to a fan, whose owner takes the crowd's items. That
// would close a great many rings, but for the flaw.
pub fn flawed_ways_back(flaw: Flaw) -> List<Listing> {
  City.all.flat_map(city => {
    id = 1_000_000 + 3 * Int(city)
    var car = Listing { ..offer(id, "a{id}", :car, [:watch], [city]), value: 900_000 }
    watch = Listing { ..offer(id + 1, "b{id}", :watch, [], [city]), picks: [id + 2] }
    wants = Category.all.filter(category => category != :car)
    var fan = Listing { ..offer(id + 2, "c{id}", :fan, wants, [city]), min_value: 5_000 }
    match flaw {
      :owner_twice => fan.member_id = car.member_id
      :pass => car.passes = [watch.id]
      :minimum => car.min_value = 1
    }

    [car, watch, fan]
  })
}

// Each phone takes any laptop, and each laptop takes just the phone that it picked. Returns them
// with all of those swaps. A member has 100 of one or the other.
pub fn phones_and_laptops(phones: Int, laptops: Int) -> (List<Listing>, Set<RingKey>) {
  var all = List.filled_by(phones, n => {
    Listing { ..offer(10 + n, "p{n / 100}", :phone, [:laptop], City.all), value: 50_000 }
  })

  var swaps = Set<RingKey>()
  for n in 0..laptops {
    (id, phone) = (10 + phones + n, 10 + n % phones)
    plain = offer(id, "l{n / 100}", :laptop, [:laptop], City.all)
    all.push(Listing { ..plain, value: 100_000, min_value: 200_000, picks: [phone] })
    swaps.add([phone, id])
  }

  (all, swaps)
}

// ## Small random markets

// Most listings want the next category around a circle, so that long rings are common.
pub fn random_market(edit rng: random.Rng, has_terms: Bool) -> List<Listing> {
  (kinds, members) = (1 + rng.below(8), 3 + rng.below(14))
  var listings = List<Listing>()
  for id in 0..rng.below(5 + 4 * kinds) {
    kind = rng.below(kinds)
    var wants = [Category.all[(kind + 1) % kinds]].map(want => want)
    if rng.below(2 * kinds) == 0 { wants.push(Category.all[rng.below(kinds)]) }
    var cities = List.filled_by(1 + rng.below(3), _ => City.all[rng.below(3)])
    if rng.below(4) == 0 { cities.extend(City.all[3..7]) }
    listings.push(offer(id * 3, "m{rng.below(members)}", Category.all[kind], wants, cities))
  }

  if has_terms { add_random_terms(edit rng, edit listings) }
  rng.shuffle(edit listings)
  listings
}

// The values are few, so that ties are common. Some ids are of listings that aren't in the market.
fn add_random_terms(edit rng: random.Rng, edit listings: List<Listing>) {
  (ids, odds) = (listings.size + 1, 2 + rng.below(8))
  for edit listing in listings {
    listing.value = rng.below(5)
    if rng.below(8) == 0 { listing.cities.extend(City.all[7..19]) }
    if rng.below(odds) == 0 { listing.min_value = rng.below(5) }
    if rng.below(odds) == 0 {
      listing.passes = List.filled_by(1 + rng.below(6), _ => 3 * rng.below(ids))
    }

    if rng.below(2 * odds) == 0 {
      listing.picks = List.filled_by(1 + rng.below(3), _ => 3 * rng.below(ids))
      if rng.below(2) == 0 { listing.wants = [] }
    }
  }
}
