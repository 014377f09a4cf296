// The routes by which a ring's members see their proposal and act on it.
import error
import server/db { Page, Tx }
import server/http { SignedIn }
import server/owned
import server/verbs { Verbs }
import ./access
import ./item_view { ProposalView }
import ./listing
import ./proposal { Standing, Status }
import ./proposal_store

pub fn add_routes(edit router: http.Router<Text>) {
  router.read("GET /proposals", list)
  router.query("GET /proposals/:id", show)
  router.change("POST /proposals/:id/accept", accept)
  router.change("POST /proposals/:id/refuse", refuse)
  router.change("POST /proposals/:id/pass", pass)
  router.change("POST /proposals/:id/received", confirm_receipt)
}

data Filter is http.Query { status: Status? = none }

fn list(member: SignedIn<Text>, filter: Filter, paging: owned.Wanted<100>) -> Page<Standing> {
  var rows = access.proposals_of(member)
  if filter.status is some(status) { rows = rows.where("status = {status}") }
  db.page<Standing>(rows, "id desc", paging.page())
}

fn show(member: SignedIn<Text>, edit tx: Tx, id: Int) -> ProposalView {
  standing = error.found(tx.find<Standing>(access.proposals_of(member), id))
  item_view.for_member(member.id, standing, proposal_store.describe_legs(edit tx, id))
    else panic("a ring's member gives an item and receives one")
}

fn accept(member: SignedIn<Text>, edit tx: Tx, id: Int) -> Standing {
  proposal_store.change_as(member, edit tx, id, (proposal, now) => proposal.accept(member.id, now))
}

fn refuse(member: SignedIn<Text>, edit tx: Tx, id: Int) -> Standing {
  proposal_store.change_as(member, edit tx, id, (proposal, _) => proposal.refuse(member.id))
}

// Refuses the proposal, and keeps its item from being offered to that listing again.
fn pass(member: SignedIn<Text>, edit tx: Tx, id: Int) -> Standing {
  standing = refuse(member, edit tx, id)
  items = proposal_store.exchange_of(member, edit tx, id)
  added = tx.execute_and_count("""
    update {access.own_listings(member)} set passes = passes || {items.received_id}::bigint
    where id = {items.given_id} and cardinality(passes) < {listing.max_passes}
    """)

  // This undoes the refusal too.
  if added == 0 {
    fail error.conflict("This listing can't have any more passes.", code: "too_many_passes")
  }

  standing
}

fn confirm_receipt(member: SignedIn<Text>, edit tx: Tx, id: Int) -> Standing {
  proposal_store.change_as(
    member,
    edit tx,
    id,
    (proposal, _) => proposal.confirm_receipt(member.id),
  )
}
