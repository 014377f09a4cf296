// The routes for browsing listings, and for managing your own.
import error
import json { Json }
import sql { Row }
import server/db { Page, Tx }
import server/http { Anyone, Created, SignedIn }
import server/owned
import server/row
import server/row_ids { Id }
import server/verbs { Verbs }
import ./access { Listings, PublicListing }
import ./catalog { Category, City }
import ./listing { ListingStatus }
import ./proposal_store

pub fn add_routes(edit router: http.Router<Text>) {
  router.read("GET /catalog", show_catalog)
  router.read("GET /listings", browse)
  router.read("GET /listings/:id", show)
  router.change("POST /listings", add)
  router.read("GET /my/listings", list_own)
  router.change("PUT /listings/:id/terms", set_terms)
  router.change("PUT /listings/:id/value", correct_value)
  router.change("POST /listings/:id/pause", pause)
  router.change("POST /listings/:id/resume", resume)
  router.change("DELETE /listings/:id", withdraw)
}

// In whole naira.
const max_value = 1_000_000_000

type Value = Int where 1 <= it <= max_value
type MinValue = Int where 0 <= it <= max_value

// ## Browsing

data Catalog is Json { categories: List<Category>, cities: List<City> }

fn show_catalog(_: Anyone) -> Catalog { Catalog { categories: Category.all, cities: City.all } }

data Filter is http.Query {
  category: Category? = none,
  wants: Category? = none,
  city: City? = none,
  min_value: MinValue? = none,
}

fn browse(_: Anyone, filter: Filter, paging: owned.Wanted<100>) -> Page<PublicListing> {
  var rows = access.open_listings()
  if filter.category is some(category) { rows = rows.where("category = {category}") }
  if filter.wants is some(wanted) { rows = rows.where("{wanted} = any(wants)") }
  if filter.city is some(city) { rows = rows.where("{city} = any(cities)") }
  if filter.min_value is some(least) { rows = rows.where("coalesce(value, 0) >= {least}") }
  db.page<PublicListing>(rows, "id desc", paging.page())
}

fn show(_: Anyone, id: Int) -> PublicListing {
  error.found(db.find<PublicListing>(access.open_listings(), id))
}

// ## A member's own listings

// Swapped and withdrawn listings don't count.
const max_listings_per_member = 100

type Title = Text
  where not it.is_blank() and it.char_count() <= 120, "must have 1 to 120 characters"

type Description = Text where it.char_count() <= 4_000, "must have at most 4000 characters"

type Contact = Text
  where not it.is_blank() and it.char_count() <= 200, "must have 1 to 200 characters"

type Wants = List<Category> where it.size <= 50, "must name at most 50 categories"
type Cities = List<City> where 1 <= it.size <= 50, "must name 1 to 50 cities"
type Picks = List<Int> where it.size <= 50, "must name at most 50 listings"
type Passes = List<Int> where it.size <= listing.max_passes, "must name at most 100 listings"

data NewListing is Json {
  title: Title,
  description: Description = "",
  category: Category,
  value: Value? = none,
  wants: Wants,
  cities: Cities,
  min_value: MinValue? = none,
  picks: Picks? = none,
  passes: Passes? = none,
  contact: Contact,
}

data OwnListing is Json, Row {
  id: Id<Listings>,
  title: Text,
  description: Text,
  category: Category,
  value: Int?,
  wants: List<Category>,
  cities: List<City>,
  min_value: Int,
  picks: List<Int>,
  passes: List<Int>,
  contact: Text,
  status: ListingStatus,
  created_at: Moment,
}

fn add(member: SignedIn<Text>, edit tx: Tx, new: NewListing) -> Created<OwnListing> {
  (picks, passes) = (without_repeats(new.picks else []), without_repeats(new.passes else []))
  check_terms(member, edit tx, new.wants, picks, passes)

  listings = access.own_listings(member)
  count = row.required(
    tx.one<Int>("select count(*) from {listings} where status not in ('swapped', 'withdrawn')")
  )

  if count >= max_listings_per_member {
    fail error.conflict("Withdraw a listing before you add another.", code: "too_many_listings")
  }

  Created(row.required(tx.execute_one<OwnListing>("""
    insert into {listings}
      (title, description, category, value, wants, cities, min_value, picks, passes, contact)
    values ({new.title}, {new.description}, {new.category}, {new.value},
      {without_repeats(new.wants)}::text[], {without_repeats(new.cities)}::text[],
      {new.min_value else 0}, {picks}::bigint[], {passes}::bigint[], {new.contact})
    returning *
    """)))
}

fn without_repeats<T: Key + Copy + Owned>(items: [T]) -> List<T> { Set.of(items).keys() }

fn list_own(member: SignedIn<Text>, paging: owned.Wanted<100>) -> Page<OwnListing> {
  db.page<OwnListing>(access.own_listings(member), "id desc", paging.page())
}

// An optional term that's left out stays as it was.
data Terms is Json {
  wants: Wants,
  cities: Cities,
  min_value: MinValue? = none,
  picks: Picks? = none,
  passes: Passes? = none,
}

fn set_terms(member: SignedIn<Text>, edit tx: Tx, id: Int, terms: Terms) -> OwnListing {
  current = find_changeable(member, edit tx, id)
  picks = if terms.picks is some(ids) { without_repeats(ids) } else { current.picks }
  passes = if terms.passes is some(ids) { without_repeats(ids) } else { current.passes }
  check_terms(member, edit tx, terms.wants, picks, passes)
  row.required(tx.execute_one<OwnListing>("""
    update {access.own_listings(member)}
    set wants = {without_repeats(terms.wants)}::text[], cities = {without_repeats(terms.cities)}::text[],
      min_value = {terms.min_value else current.min_value},
      picks = {picks}::bigint[], passes = {passes}::bigint[]
    where id = {id} returning *
    """))
}

fn check_terms(
  member: SignedIn<Text>,
  edit tx: Tx,
  wants: [Category],
  picks: [Int],
  passes: [Int],
) {
  if wants.is_empty() and picks.is_empty() {
    fail error.bad_request("A listing needs a want or a pick.")
  }

  named = without_repeats(picks + passes)
  if named.is_empty() { return }
  known = row.required(tx.one<Int>("""
    select (select count(*) from {access.listing_ids()} where id = any({named}))
      - (select count(*) from {access.own_listings(member)} where id = any({named}))
    """))

  if known != named.size {
    fail error.bad_request(
      "Each pick and pass has to be another member's listing.",
      code: "unknown_listing",
    )
  }
}

data Correction is Json { value: Value }

fn correct_value(member: SignedIn<Text>, edit tx: Tx, id: Int, sent: Correction) -> OwnListing {
  own = find_unclosed(member, edit tx, id)
  if own.value == some(sent.value) { return own }
  proposal_store.check_correction(member, edit tx, id, own.value else 0, sent.value)
  row.required(
    tx.execute_one<OwnListing>(
      "update {access.own_listings(member)} set value = {sent.value} where id = {id} returning *"
    )
  )
}

fn pause(member: SignedIn<Text>, edit tx: Tx, id: Int) -> OwnListing {
  set_status(member, edit tx, id, :paused)
}

fn resume(member: SignedIn<Text>, edit tx: Tx, id: Int) -> OwnListing {
  set_status(member, edit tx, id, :open)
}

fn withdraw(member: SignedIn<Text>, edit tx: Tx, id: Int) -> OwnListing {
  proposal_store.refuse_for_listing(member, edit tx, id)
  set_status(member, edit tx, id, :withdrawn)
}

fn set_status(member: SignedIn<Text>, edit tx: Tx, id: Int, status: ListingStatus) -> OwnListing {
  _ = find_changeable(member, edit tx, id)
  row.required(
    tx.execute_one<OwnListing>(
      "update {access.own_listings(member)} set status = {status} where id = {id} returning *"
    )
  )
}

fn find_changeable(member: SignedIn<Text>, edit tx: Tx, id: Int) -> OwnListing {
  own = find_unclosed(member, edit tx, id)
  if own.status == :reserved {
    fail error.conflict("This item is in a live proposal.", code: "reserved")
  }

  own
}

// Someone else's listing gets 404.
fn find_unclosed(member: SignedIn<Text>, edit tx: Tx, id: Int) -> OwnListing {
  own = error.found(tx.find<OwnListing>(access.own_listings(member), id))
  match own.status {
    :open | :paused | :reserved => own
    :swapped | :withdrawn => fail error.conflict("This listing is closed.", code: "closed")
  }
}
