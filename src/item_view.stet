// What's shown of each item in a proposal.
import json { Json }
import server/http { Staff }
import ./catalog { Category, City }
import ./proposal { Answer, Status }
import ./proposal_store { DescribedLeg }
import ./ring { Handover }

// `answer` and `contact` are those of the item's owner, and `city` is where they hand it over.
pub data ItemView is Json {
  listing_id: Int,
  title: Text,
  description: Text,
  category: Category,
  city: City,
  answer: Answer,
  is_handed_over: Bool,
  contact: Text?,
}

// `mine` is the handover of the viewer's own item. They can reach the two people whom they're to
// meet, and only while the swap is under way.
pub fn for_member(item: DescribedLeg, status: Status, mine: Handover) -> ItemView {
  claim (result.contact is not none)
    == (status is :agreed | :disputed
      and (item.leg.handover.receiver_id == mine.giver_id
        or item.leg.handover.giver_id == mine.receiver_id))

  theirs = item.leg.handover
  do_meet = theirs.receiver_id == mine.giver_id or theirs.giver_id == mine.receiver_id
  view(item, shows_contact: do_meet and status.is_under_way())
}

pub fn for_moderator(item: DescribedLeg, _moderator: Staff<Text>) -> ItemView {
  view(item, shows_contact: true)
}

fn view(item: DescribedLeg, shows_contact: Bool) -> ItemView {
  ItemView {
    listing_id: item.leg.handover.listing_id,
    title: item.title,
    description: item.description,
    category: item.category,
    city: item.leg.handover.city,
    answer: item.leg.answer,
    is_handed_over: item.leg.is_handed_over,
    contact: if shows_contact { item.contact } else { none },
  }
}
