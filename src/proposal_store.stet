// Loads and saves proposals, and keeps their listings' statuses in step with them.
import error
import sql { Row }
import server/db { Tx }
import server/http { SignedIn, Staff }
import server/row
import ./access
import ./item_view { DescribedLeg }
import ./listing { Listing }
import ./proposal { Leg, Outcome, Proposal, Rejection, Standing, Status }
import ./ring { RingKey }

// Deadlines go by the database's clock, which all servers and their jobs share.
fn now_in(edit tx: Tx) -> Moment { row.required(tx.one<Moment>("select now()")) }

data NewLeg is Row { proposal_id: Int, position: Int, handover: ring.Handover }

// Offers a ring to its members. The search's view may be out of date, so this goes by the listings
// as they are now. Returns false if they no longer make a ring, or that ring has been offered.
pub fn propose(edit tx: Tx, key: RingKey) -> Bool {
  listings = tx.all<Listing>("""
    select {listing.columns} from {access.all_listings()}
    where id = any({key}) and status = 'open'
    order by array_position({key}::bigint[], id)
    """)

  if listings.size != key.size { return false }
  handovers = ring.plan_handovers(listings) else return false
  new = Proposal(handovers, now_in(edit tx))

  id = tx.execute_one<Int>("""
    insert into {access.all_proposals()} (ring, status, deadline, version)
    values ({key}::bigint[], {new.status}, {new.deadline}, {new.version})
    on conflict (ring) do nothing returning id
    """)
    else return false

  legs = List.filled_by(handovers.size, at => NewLeg {
    proposal_id: id,
    position: at,
    handover: handovers[at],
  })

  _ = tx.insert_all(access.all_legs(), legs)
  tx.execute("update {access.all_listings()} set status = 'reserved' where id = any({key})")
  true
}

// This isn't Json, so that it can't be sent to a member.
pub data Stored is Row { id: Int, status: Status, deadline: Moment?, version: Int }

// Applies one of a proposal's rules for a member. Anyone outside its ring gets 404.
pub fn change_as(
  member: SignedIn<Text>,
  edit tx: Tx,
  id: Int,
  rule: pure fn(edit Proposal, Moment) fails Rejection,
) -> Standing {
  _ = error.found(tx.find<Standing>(access.proposals_of(member), id))
  change(edit tx, id, rule)
}

pub fn decide(
  moderator: Staff<Text>,
  edit tx: Tx,
  id: Int,
  version: Int,
  outcome: Outcome,
  handed_over: [Int],
) -> Standing {
  change(
    edit tx,
    id,
    (proposal, now) => proposal.decide(moderator.id, version, outcome, handed_over, now),
  )
}

// This locks the proposal, so that members who act on it at once take turns.
fn load(edit tx: Tx, id: Int) -> Proposal {
  stored = error.found(tx.find_for_update<Stored>(access.all_proposals(), id))
  legs = tx.all<Leg>("select * from {access.all_legs()} where proposal_id = {id} order by position")
  Proposal.restore(stored.status, stored.deadline, legs, stored.version)
    else panic("a stored proposal was made by its rules")
}

// Every change to a proposal goes through here.
fn change(edit tx: Tx, id: Int, rule: pure fn(edit Proposal, Moment) fails Rejection) -> Standing {
  before = load(edit tx, id)
  var after = copy before
  now = now_in(edit tx)
  rule(edit after, now) catch rejection { fail to_error(rejection) }
  save(edit tx, id, before, after)
  Standing { id, status: after.status, deadline: after.deadline }
}

fn save(edit tx: Tx, id: Int, before: Proposal, after: Proposal) {
  tx.must_change("""
    update {access.all_proposals()}
    set status = {after.status}, deadline = {after.deadline}, version = {after.version}
    where id = {id}
    """)

  // The items are let go once, as it ends. After that they may belong to another proposal.
  has_just_ended = before.status.is_live and not after.status.is_live
  for at, leg in after.legs {
    listing_id = leg.handover.listing_id
    if leg != before.legs[at] {
      tx.must_change("""
        update {access.all_legs()} set answer = {leg.answer}, is_handed_over = {leg.is_handed_over}
        where proposal_id = {id} and listing_id = {listing_id}
        """)
    }

    if has_just_ended {
      tx.must_change(
        "update {access.all_listings()} set status = {after.listing_status(leg)} where id = {listing_id}"
      )
    }
  }
}

fn to_error(rejection: Rejection) -> error.Error {
  match rejection {
    :not_in_ring => error.not_found()
    :not_pending => error.conflict("This proposal isn't waiting for answers.", code: "not_pending")
    :too_late => error.conflict("This proposal's deadline has passed.", code: "too_late")
    :not_under_way => error.conflict("This swap isn't under way.", code: "not_under_way")
    :not_disputed => error.conflict("This swap isn't in dispute.", code: "not_disputed")
    :dispute_changed =>
      error.conflict("This dispute has changed. Read it again.", code: "dispute_changed")
    :own_ring => error.forbidden("Another moderator has to decide about your own ring.")
    :unknown_item => error.bad_request("That item isn't in this ring.", code: "unknown_item")
    :nothing_to_cancel =>
      error.conflict("Every item has been handed over.", code: "nothing_to_cancel")
    :lowered_while_pending =>
      error.conflict("Refuse this item's proposal before you lower its value.", code: "reserved")
    :corrected_after_agreement =>
      error.conflict("A value can't be changed once the swap is agreed.", code: "reserved")
  }
}

// Acts on each proposal's deadline as it comes, until the server stops.
pub fn watch_deadlines() {
  access.proposal_deadlines().when_due((_: Text, edit tx: Tx, key: Str) => {
    id = key.to_int() else panic("a proposal's id is an integer")
    _ = change(edit tx, id, (proposal, now) => proposal.pass_time(now))
  })
}

// Returns none if the item is in no live proposal, or isn't the member's.
fn live_proposal_of(member: SignedIn<Text>, edit tx: Tx, listing_id: Int) -> Standing? {
  tx.one<Standing>("""
    select proposal.id, proposal.status, proposal.deadline
    from {access.all_legs()} join {access.all_proposals()} on proposal.id = leg.proposal_id
    where leg.listing_id = {listing_id} and leg.is_live and leg.giver_id = {member.id}
    """)
}

// Withdrawing an item refuses its pending proposal, if it has one.
pub fn refuse_for_listing(member: SignedIn<Text>, edit tx: Tx, listing_id: Int) {
  standing = live_proposal_of(member, edit tx, listing_id) else return
  if standing.status == :pending {
    _ = change(edit tx, standing.id, (proposal, _) => proposal.refuse(member.id))
  }
}

// Fails if the item's live proposal, if it has one, doesn't allow its value to go from `before` to
// `after`. It takes the proposal's lock, so that the last acceptance can't slip in between.
pub fn check_correction(
  member: SignedIn<Text>,
  edit tx: Tx,
  listing_id: Int,
  before: Int,
  after: Int,
) {
  standing = live_proposal_of(member, edit tx, listing_id) else return
  locked = load(edit tx, standing.id)
  locked.check_correction(member.id, before, after) catch rejection { fail to_error(rejection) }
}

// The listings whose items one member gives and receives.
pub data Exchange is Row { given_id: Int, received_id: Int }

// Anyone outside the proposal's ring gets 404.
pub fn exchange_of(member: SignedIn<Text>, edit tx: Tx, id: Int) -> Exchange {
  error.found(tx.one<Exchange>("""
    select given.listing_id as given_id, received.listing_id as received_id
    from {access.all_legs()} given, {access.all_legs()} received
    where given.proposal_id = {id} and given.giver_id = {member.id}
      and received.proposal_id = {id} and received.receiver_id = {member.id}
    """))
}

// Returns a proposal's legs in the ring's order. The caller has to check who may see them.
pub fn describe_legs(edit tx: Tx, id: Int) -> List<DescribedLeg> {
  tx.all<DescribedLeg>("""
    select leg.*, listing.title, listing.description, listing.category, listing.value, listing.contact
    from {access.all_legs()} join {access.all_listings()} on listing.id = leg.listing_id
    where leg.proposal_id = {id} order by leg.position
    """)
}
