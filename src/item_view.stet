// What's shown of each item in a proposal.
import json { Json }
import sql { Row }
import server/http { Staff }
import ./catalog { Category, City }
import ./proposal { Answer, Leg, Standing, Status }
import ./ring { Handover }

// A leg with its listing's details. `contact` is private, so it only leaves by the views below.
pub type DescribedLeg {
  pub readonly leg: Leg,
  title: Text,
  description: Text,
  category: Category,
  value: Int?,
  contact: Text,
}

pub DescribedLeg is Row

// `answer` and `contact` are those of the item's owner, and `city` is where they hand it over.
pub data ItemView is Json {
  listing_id: Int,
  title: Text,
  description: Text,
  category: Category,
  value: Int?,
  city: City,
  answer: Answer,
  is_handed_over: Bool,
  contact: Text?,
}

pub data ProposalView is Json {
  id: Int,
  status: Status,
  deadline: Moment?,
  you_give: ItemView,
  you_receive: ItemView,
  ring: List<ItemView>,
}

// Apart from the contact details, all that's shown is the item's own, each part in its own field.
spec fn shows(seen: ItemView, item: DescribedLeg) -> Bool {
  seen.listing_id == item.leg.handover.listing_id
    and seen.title == item.title
    and seen.description == item.description
    and seen.category == item.category
    and seen.value == item.value
    and seen.city == item.leg.handover.city
    and seen.answer == item.leg.answer
    and seen.is_handed_over == item.leg.is_handed_over
}

// Everyone has accepted, the swap hasn't ended, and one of the two hands an item to the other.
spec fn agreed_to_meet(member: Str, other: Str, status: Status, items: [DescribedLeg]) -> Bool {
  status is :agreed | :disputed and any item in items {
    (item.leg.handover.giver_id == member and item.leg.handover.receiver_id == other)
      or (item.leg.handover.giver_id == other and item.leg.handover.receiver_id == member)
  }
}

// Returns the whole of what a member is shown of a proposal, or none if they aren't in it.
pub fn for_member(member: Str, standing: Standing, items: [DescribedLeg]) -> ProposalView? {
  claim (result is not none)
    == ((any item in items { item.leg.handover.giver_id == member })
      and any item in items { item.leg.handover.receiver_id == member })
  claim if result is some(seen) and ring.goes_around(items.map(item => item.leg.handover)) {
    seen.ring.size == items.size and every at, item in items {
      handover = item.leg.handover
      may_reach = agreed_to_meet(member, handover.giver_id, standing.status, items)
      shows(seen.ring[at], item)
        and seen.ring[at].contact == (if may_reach { some(item.contact) } else { none })
        and (handover.giver_id != member or seen.you_give == seen.ring[at])
        and (handover.receiver_id != member or seen.you_receive == seen.ring[at])
    }
  }

  given = try items.find_where(item => item.leg.handover.giver_id == member)
  received = try items.find_where(item => item.leg.handover.receiver_id == member)
  mine = items[given].leg.handover
  views = items.map(item => {
    view(item, shows_contact: standing.status.is_under_way() and do_meet(mine, item.leg.handover))
  })

  ProposalView {
    id: standing.id,
    status: standing.status,
    deadline: standing.deadline,
    you_give: views[given],
    you_receive: views[received],
    ring: views,
  }
}

fn do_meet(mine: Handover, theirs: Handover) -> Bool {
  theirs.receiver_id == mine.giver_id or theirs.giver_id == mine.receiver_id
}

// No part of a member's view depends on the contact details of anyone they haven't agreed to meet.
pub proof fn other_contacts_are_ignored(
  member: Str,
  standing: Standing,
  items: [DescribedLeg],
  changed: [DescribedLeg],
) {
  require changed.size == items.size
  require every at, item in items {
    changed[at] == DescribedLeg { ..item, contact: changed[at].contact }
      and (changed[at].contact == item.contact
        or not agreed_to_meet(member, item.leg.handover.giver_id, standing.status, items))
  }

  claim for_member(member, standing, changed) == for_member(member, standing, items)
}

pub fn for_moderator(item: DescribedLeg, _moderator: Staff<Text>) -> ItemView {
  claim shows(result, item) and result.contact == some(item.contact)

  view(item, shows_contact: true)
}

fn view(item: DescribedLeg, shows_contact: Bool) -> ItemView {
  ItemView {
    listing_id: item.leg.handover.listing_id,
    title: item.title,
    description: item.description,
    category: item.category,
    value: item.value,
    city: item.leg.handover.city,
    answer: item.leg.answer,
    is_handed_over: item.leg.is_handed_over,
    contact: if shows_contact { item.contact } else { none },
  }
}
