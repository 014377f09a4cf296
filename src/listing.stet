// What the rules need to know about a listing.
import json { Json }
import sql { Row }
import ./catalog { Category, City }

// Only an open listing can join a ring. A reserved one is in a live proposal.
pub type ListingStatus = open | paused | reserved | swapped | withdrawn
pub ListingStatus is Json
pub ListingStatus is Row

// An item, with what its owner would take for it and where. A lower id is an older listing.
pub data Listing {
  id: Int,
  member_id: Text,
  category: Category,
  wants: List<Category>,
  cities: List<City>,
}

pub Listing is Row
