// What scenes read and do in the database directly, and not by a request.
import sql
import server/db { Db }
import server/test_db
import ../budget { Effort }
import ../matching
import ../proposal_store

// Returns the first column of each row.
pub fn column(query: Sql) -> List<Text> {
  test_db.rows(query).map(row => row[0] else panic("the query returned a null"))
}

// Each proposal's listings and status, as in "1 2 3 pending".
pub fn proposals() -> List<Text> {
  column("select array_to_string(ring, ' ') || ' ' || status from proposal order by id")
}

pub fn listing_statuses() -> Text { column("select status from listing order by id").join(" ") }

// These three reach the database as another server would, on connections of their own. They can't
// share their `with`, since a helper's wouldn't apply to a closure that's passed to it.
pub fn run_round(effort: Effort = Effort {}) -> ignorable Int {
  with db.Pool = db.new_pool(), Db = test_db.of_scene() { matching.run_round(8, effort) }
}

pub fn propose(key: List<Int>) -> Bool {
  with db.Pool = db.new_pool(), Db = test_db.of_scene() {
    db.transaction(tx => proposal_store.propose(edit tx, key))
  }
}

pub fn execute(statement: Sql) {
  with db.Pool = db.new_pool(), Db = test_db.of_scene() {
    _ = db.transaction(tx => tx.execute_and_count(db.unchecked(copy statement)))
  }
}

// Each of these finds the rows that break a rule. They don't rely on a constraint or on `is_live`.
pub fn expect_no_rule_broken() {
  expect column("""
    select listing.id from listing
    where (status = 'reserved')::int <> (
      select count(*) from leg join proposal on proposal.id = leg.proposal_id
      where leg.listing_id = listing.id and proposal.status in ('pending', 'agreed', 'disputed'))
    """)
    .is_empty()

  // A member receives one item that they asked for, in a city that both sides accept.
  expect column("""
    select own.listing_id from leg own join listing mine on mine.id = own.listing_id
    where 1 <> (
      select count(*) from leg given join listing theirs on theirs.id = given.listing_id
      where given.proposal_id = own.proposal_id and given.receiver_id = own.giver_id
        and own.giver_id = mine.member_id and theirs.category = any(mine.wants)
        and given.city = any(mine.cities) and given.city = any(theirs.cities))
    """)
    .is_empty()

  // Nobody is being offered an item that they've passed on.
  expect column("""
    select mine.id from leg given
    join proposal on proposal.id = given.proposal_id and proposal.status = 'pending'
    join listing mine on mine.id = any(proposal.ring) and mine.member_id = given.receiver_id
    where given.listing_id = any(mine.passes)
    """)
    .is_empty()

  expect column("""
    select leg.listing_id from leg join proposal on proposal.id = leg.proposal_id
    where proposal.status not in ('pending', 'refused', 'expired') and leg.answer <> 'accepted'
    """)
    .is_empty()

  // An item is swapped just when one proposal that has ended saw it handed over.
  expect column("""
    select listing.id from listing
    where (status = 'swapped')::int <> (
      select count(*) from leg join proposal on proposal.id = leg.proposal_id
      where leg.listing_id = listing.id and is_handed_over and proposal.status in ('completed', 'canceled'))
    """)
    .is_empty()

  expect column("""
    select count(*) from (
      select array_agg((listing_id, receiver_id) order by listing_id) as handovers, ring
      from leg join proposal on proposal.id = leg.proposal_id group by proposal.id) rings
    group by handovers having count(*) > 1
    """)
    .is_empty()
}
