// The routes for listing an item.
import error
import json { Json }
import sql { Row }
import server/db { Tx }
import server/http { Created, SignedIn }
import server/row
import server/row_ids { Id }
import server/verbs { Verbs }
import ./access { Listings }
import ./catalog { Category, City }
import ./listing { ListingStatus }

pub fn add_routes(edit router: http.Router<Text>) { router.change("POST /listings", add) }

// Swapped and withdrawn listings don't count.
const max_listings_per_member = 100

type Title = Text
  where not it.is_blank() and it.char_count() <= 120, "must have 1 to 120 characters"

type Description = Text where it.char_count() <= 4_000, "must have at most 4000 characters"

type Contact = Text
  where not it.is_blank() and it.char_count() <= 200, "must have 1 to 200 characters"

type Wants = List<Category> where 1 <= it.size <= 50, "must name 1 to 50 categories"
type Cities = List<City> where 1 <= it.size <= 50, "must name 1 to 50 cities"

data NewListing is Json {
  title: Title,
  description: Description = "",
  category: Category,
  wants: Wants,
  cities: Cities,
  contact: Contact,
}

data OwnListing is Json, Row {
  id: Id<Listings>,
  title: Text,
  description: Text,
  category: Category,
  wants: List<Category>,
  cities: List<City>,
  contact: Text,
  status: ListingStatus,
  created_at: Moment,
}

fn add(member: SignedIn<Text>, edit tx: Tx, new: NewListing) -> Created<OwnListing> {
  listings = access.own_listings(member)
  count = row.required(
    tx.one<Int>("select count(*) from {listings} where status not in ('swapped', 'withdrawn')")
  )

  if count >= max_listings_per_member {
    fail error.conflict("Withdraw a listing before you add another.", code: "too_many_listings")
  }

  Created(row.required(tx.execute_one<OwnListing>("""
    insert into {listings} (title, description, category, wants, cities, contact)
    values ({new.title}, {new.description}, {new.category}, {Set.of(new.wants).keys()}::text[],
      {Set.of(new.cities).keys()}::text[], {new.contact})
    returning *
    """)))
}
