// Loads and saves proposals, and keeps their listings' statuses in step with them.
import sql { Row }
import server/db { Tx }
import ./access
import ./listing { Listing }
import ./proposal { Proposal }
import ./ring
import ./search { RingKey }

data NewLeg is Row { proposal_id: Int, position: Int, handover: ring.Handover }

// Offers a ring to its members. The search's view may be out of date, so this goes by the listings
// as they are now. Returns false if they no longer make a ring, or that ring has been offered.
pub fn propose(edit tx: Tx, key: RingKey) -> Bool {
  listings = tx.all<Listing>("""
    select id, member_id, category, wants, cities from {access.all_listings()}
    where id = any({key}) and status = 'open'
    order by array_position({key}::bigint[], id)
    """)

  if listings.size != key.size { return false }
  handovers = ring.plan_handovers(listings) else return false
  new = Proposal(handovers, Clock.now())

  id = tx.execute_one<Int>("""
    insert into {access.all_proposals()} (ring, status, deadline)
    values ({key}::bigint[], {new.status}, {new.deadline})
    on conflict (ring) do nothing returning id
    """)
    else return false

  legs = List.filled_by(handovers.size, at => NewLeg {
    proposal_id: id,
    position: at,
    handover: handovers[at],
  })

  _ = tx.insert_all(access.all_legs(), legs)
  tx.execute("update {access.all_listings()} set status = 'reserved' where id = any({key})")
  true
}
