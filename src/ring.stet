// What makes some listings a ring. A search only suggests rings, and this module decides.
//
// A ring is written in the order of its wants: each listing's owner receives the next listing's
// item, and the last owner receives the first.
import sql { Row }
import ./catalog { City }
import ./listing { Listing }

// A ring's identity: its listings' ids in the order of their wants, beginning with the oldest.
pub type RingKey = List<Int>

// One item passing from its owner to the member who asked for it.
pub data Handover { listing_id: Int, giver_id: Text, receiver_id: Text, city: City }
pub Handover is Row

// Two or more different members each hand a different item to the one before them, and the first
// hands theirs to the last.
pub spec fn goes_around(handovers: [Handover]) -> Bool {
  handovers.size >= 2
    and handovers[0].receiver_id == handovers[handovers.size - 1].giver_id
    and every at in 1..handovers.size { handovers[at].receiver_id == handovers[at - 1].giver_id }
    and every at in 0..handovers.size {
      every earlier in 0..at {
        handovers[earlier].giver_id != handovers[at].giver_id
          and handovers[earlier].listing_id != handovers[at].listing_id
      }
    }
}

// Checks handovers that were stored. Those from `plan_handovers` are proved to pass.
pub fn is_closed(handovers: [Handover]) -> Bool {
  claim result == goes_around(handovers)

  if handovers.size < 2 { return false }
  for at, this in handovers {
    previous = handovers[if at == 0 { handovers.size - 1 } else { at - 1 }]
    is_repeat = handovers[..at].any(earlier => {
      earlier.giver_id == this.giver_id or earlier.listing_id == this.listing_id
    })

    if is_repeat or this.receiver_id != previous.giver_id { return false }
  }

  true
}

spec fn receiver_of(ring: [Listing], at: Int) -> Listing {
  require 0 <= at < ring.size

  if at == 0 { ring[ring.size - 1] } else { ring[at - 1] }
}

spec fn asked_for(receiver: Listing, item: Listing) -> Bool {
  not receiver.passes.has(item.id)
    and (receiver.picks.has(item.id)
      or (receiver.wants.has(item.category) and item.value >= receiver.min_value))
}

spec fn can_hand_over(giver: Listing, receiver: Listing) -> Bool {
  asked_for(receiver, giver) and any city in giver.cities { receiver.cities.has(city) }
}

spec fn is_ring(ring: [Listing]) -> Bool {
  ring.size >= 2
    and every at in 0..ring.size { can_hand_over(ring[at], receiver_of(ring, at)) }
    and every at in 0..ring.size {
      every earlier in 0..at {
        ring[earlier].member_id != ring[at].member_id and ring[earlier].id != ring[at].id
      }
    }
}

spec fn suits_both(handover: Handover, giver: Listing, receiver: Listing) -> Bool {
  handover.listing_id == giver.id
    and handover.giver_id == giver.member_id
    and handover.receiver_id == receiver.member_id
    and asked_for(receiver, giver)
    and giver.cities.has(handover.city)
    and receiver.cities.has(handover.city)
}

// The two meet in the first of the giver's cities that the receiver accepts.
fn plan_handover(giver: Listing, receiver: Listing) -> Handover? {
  claim (result is not none) == can_hand_over(giver, receiver)
  claim if result is some(handover) { suits_both(handover, giver, receiver) }
  claim if result is some(handover) {
    any at, city in giver.cities {
      city == handover.city
        and every earlier in giver.cities[..at] { not receiver.cities.has(earlier) }
    }
  }

  if not receiver.takes(giver) { return none }
  city = try giver.cities.first_where(city => receiver.cities.has(city))
  Handover {
    listing_id: giver.id,
    giver_id: giver.member_id,
    receiver_id: receiver.member_id,
    city,
  }
}

// Returns the handover of each listing's item, or none if the listings aren't a ring.
pub fn plan_handovers(ring: [Listing]) -> List<Handover>? {
  claim (result is not none) == is_ring(ring)
  claim if result is some(handovers) {
    handovers.size == ring.size
      and every at in 0..ring.size { suits_both(handovers[at], ring[at], receiver_of(ring, at)) }
  }

  claim if result is some(handovers) { goes_around(handovers) }

  if ring.size < 2 { return none }
  var handovers = List<Handover>()
  for at, giver in ring {
    if ring[..at].any(earlier => earlier.member_id == giver.member_id or earlier.id == giver.id) {
      return none
    }

    receiver = ring[if at == 0 { ring.size - 1 } else { at - 1 }]
    handovers.push(try plan_handover(giver, receiver))
  }

  handovers
}

// Nobody gives without receiving, gives or receives twice, or is handed their own item.
pub proof fn nobody_is_left_short(ring: [Listing], at: Int, other: Int) {
  claim if plan_handovers(ring) is some(all) and 0 <= at < all.size and 0 <= other < all.size {
    all[if at == all.size - 1 { 0 } else { at + 1 }].receiver_id == all[at].giver_id
      and all[at].receiver_id != all[at].giver_id
      and (at == other or all[at].giver_id != all[other].giver_id)
      and (at == other or all[at].receiver_id != all[other].receiver_id)
  }
}

// Whichever handover is addressed to a member, it's not of an item that they passed on. Unless they
// picked it, it's not too cheap or of an unwanted kind either.
pub proof fn nobody_gets_what_they_ruled_out(ring: [Listing], mine: Int, item: Int) {
  require 0 <= mine < ring.size and 0 <= item < ring.size

  claim if plan_handovers(ring) is some(all) and all[item].receiver_id == ring[mine].member_id {
    is_unwanted =
      ring[item].value < ring[mine].min_value or not ring[mine].wants.has(ring[item].category)
    not ring[mine].passes.has(all[item].listing_id)
      and (not is_unwanted or ring[mine].picks.has(all[item].listing_id))
  }
}
