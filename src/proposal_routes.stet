// The routes by which a ring's members see their proposal and act on it.
import error
import json { Json }
import server/db { Page, Tx }
import server/http { SignedIn }
import server/owned
import server/verbs { Verbs }
import ./access
import ./catalog { Category, City }
import ./proposal { Answer, Status }
import ./proposal_store { Standing }

pub fn add_routes(edit router: http.Router<Text>) {
  router.read("GET /proposals", list)
  router.query("GET /proposals/:id", show)
  router.change("POST /proposals/:id/accept", accept)
  router.change("POST /proposals/:id/refuse", refuse)
}

data Filter is http.Query { status: Status? = none }

fn list(member: SignedIn<Text>, filter: Filter, paging: owned.Wanted<100>) -> Page<Standing> {
  var rows = access.proposals_of(member)
  if filter.status is some(status) { rows = rows.where("status = {status}") }
  db.page<Standing>(rows, "id desc", paging.page())
}

// An item, where it's handed over, and its owner's answer.
data ItemView is Json {
  listing_id: Int,
  title: Text,
  description: Text,
  category: Category,
  city: City,
  answer: Answer,
}

data ProposalView is Json {
  id: Int,
  status: Status,
  deadline: Moment?,
  you_give: ItemView,
  you_receive: ItemView,
  ring: List<ItemView>,
}

fn show(member: SignedIn<Text>, edit tx: Tx, id: Int) -> ProposalView {
  standing = error.found(tx.find<Standing>(access.proposals_of(member), id))
  legs = proposal_store.describe_legs(edit tx, id)
  ring = legs.map(leg => ItemView {
    listing_id: leg.handover.listing_id,
    title: leg.title,
    description: leg.description,
    category: leg.category,
    city: leg.handover.city,
    answer: leg.answer,
  })

  given = legs.find_where(leg => leg.handover.giver_id == member.id)
    else panic("a ring's member gives an item")
  received = legs.find_where(leg => leg.handover.receiver_id == member.id)
    else panic("a ring's member receives an item")

  ProposalView {
    id,
    status: standing.status,
    deadline: standing.deadline,
    you_give: ring[given],
    you_receive: ring[received],
    ring,
  }
}

fn accept(member: SignedIn<Text>, edit tx: Tx, id: Int) -> Standing {
  now = Clock.now()
  proposal_store.change_as(member, edit tx, id, proposal => proposal.accept(member.id, now))
}

fn refuse(member: SignedIn<Text>, edit tx: Tx, id: Int) -> Standing {
  proposal_store.change_as(member, edit tx, id, proposal => proposal.refuse(member.id))
}
