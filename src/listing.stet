// What the rules need to know about a listing.
import json { Json }
import sql { Row }

// Only an open listing can join a ring. A reserved one is in a live proposal.
pub type ListingStatus = open | paused | reserved | swapped | withdrawn
pub ListingStatus is Json
pub ListingStatus is Row
