// What the rules need to know about a listing.
import json { Json }
import sql { Row }
import ./catalog { Category, City }

// Only an open listing can join a ring. A reserved one is in a live proposal.
pub type ListingStatus = open | paused | reserved | swapped | withdrawn
pub ListingStatus is Json
pub ListingStatus is Row

// An item, with what its owner would take for it and where. A lower id is an older listing.
pub data Listing {
  id: Int,
  member_id: Text,
  category: Category,
  wants: List<Category>,
  cities: List<City>,
  value: Int = 0,
  min_value: Int = 0,
  picks: List<Int> = [],
  passes: List<Int> = [],
}

pub Listing is Row

pub const max_passes = 100

// An item with no value counts as 0.
pub const columns: Sql =
  "id, member_id, category, wants, cities, coalesce(value, 0) as value, min_value, picks, passes"

pub fn Listing.has_private_terms(self) -> Bool { @is_choosy() or not @picks.is_empty() }

// A choosy listing may not take every item of a category that it wants.
pub fn Listing.is_choosy(self) -> Bool { @min_value > 0 or not @passes.is_empty() }

// Says whether this listing's owner has asked for `item`. They may still have no city in common.
pub fn Listing.takes(self, item: Listing) -> Bool {
  is_wanted = item.value >= @min_value and @wants.has(item.category)
  (is_wanted or @picks.has(item.id)) and not @passes.has(item.id)
}

pub fn Listing.can_receive(self, item: Listing) -> Bool {
  @takes(item) and @cities.any(city => item.cities.has(city))
}
