// Which rows each caller may reach. A statement takes each table from one of these functions, so a
// handler can't forget the condition.

import json { Json }
import sql { Row }
import server/http { SignedIn, Staff }
import server/jobs_sql
import server/row_ids
import server/tables
import ./catalog { Category, City }

// ## Listings

pub type Listings {}

// What the item is never changes, so a refusal or a listing's age can't pass to another item.
Listings is tables.OfMember {
  name = "listing"
  member_column = "member_id"
  fixed = ["title", "description", "category", "contact", "created_at"]
}

pub Listings is row_ids.Table {
  Key = Int
  fn column() -> row_ids.Column { Listings.whole().ids_in("id") }
}

pub fn own_listings(member: SignedIn<Text>) -> sql.Writable<Listings> {
  Listings.writable(member.owner())
}

// The columns that anyone may read. They leave out the member, their contact details, and the
// listing's minimum, picks and passes.
pub data PublicListing is Json, Row {
  id: Int,
  title: Text,
  description: Text,
  category: Category,
  value: Int?,
  wants: List<Category>,
  cities: List<City>,
  created_at: Moment,
}

pub fn open_listings() -> sql.Rows<PublicListing> {
  Listings.whole().any_owner_read<PublicListing>("status = 'open'")
}

pub data ListingId is Row { id: Int }

// A member may name anyone else's listing, whatever its status, but only learns that it exists.
pub fn listing_ids() -> sql.Rows<ListingId> { Listings.whole().any_owner_read<ListingId>("true") }

// ## Proposals

pub type Proposals {}

Proposals is tables.Shared {
  name = "proposal"
  fixed = ["ring", "created_at"]
}

pub type Legs {}

Legs is tables.Shared {
  name = "leg"
  fixed = ["proposal_id", "position", "listing_id", "giver_id", "receiver_id", "city"]
}

pub fn proposals_of(member: SignedIn<Text>) -> sql.Rows<Proposals> {
  Proposals.rows()
    .where("id in (select leg.proposal_id from {Legs.rows()} where leg.giver_id = {member.id})")
    .read_only()
}

// ## Disputes

// The proposals that are or have been in dispute, apart from the moderator's own.
pub fn disputes_for(moderator: Staff<Text>) -> sql.Rows<Proposals> {
  Proposals.rows()
    .where("status = 'disputed' or id in (select note.proposal_id from {Notes.rows()})")
    .where(
      "id not in (select leg.proposal_id from {Legs.rows()} where leg.giver_id = {moderator.id})"
    )
    .read_only()
}

pub type Notes {}
Notes is tables.Shared { name = "note" }

// A member sees their own reports, and the decisions about their rings.
pub fn notes_for(member: SignedIn<Text>) -> sql.Rows<Notes> {
  Notes.rows()
    .where("proposal_id in (select proposal.id from {proposals_of(member)})")
    .where("kind = 'decision' or author_id = {member.id}")
    .read_only()
}

// ## With no caller
// package.stet says which modules may call these.

pub type MatchingSchedule {}
MatchingSchedule is tables.Shared { name = "matching_schedule" }

pub type SavedSearches {}
SavedSearches is tables.Shared { name = "backlog" }

pub fn all_listings() -> sql.Writable<Listings, sql.Everyone> { Listings.whole().shared() }
pub fn all_proposals() -> sql.Writable<Proposals, sql.Everyone> { Proposals.rows() }
pub fn all_legs() -> sql.Writable<Legs, sql.Everyone> { Legs.rows() }
pub fn all_notes() -> sql.Writable<Notes, sql.Everyone> { Notes.rows() }

pub fn saved_searches() -> sql.Writable<SavedSearches, sql.Everyone> { SavedSearches.rows() }

pub fn matching_schedule() -> sql.Writable<MatchingSchedule, sql.Everyone> {
  MatchingSchedule.rows()
}

pub fn proposal_deadlines() -> jobs_sql.Times<Proposals, tables.Nobody> {
  jobs_sql.times(Proposals.whole(), "deadline", key: "id")
}
