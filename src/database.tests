// These tests send plain SQL, as a faulty route or another program might, and check which rule
// refuses it.
import fake_net
import sql
import tasks
import server/test_db

with fake_net.Network = test_db.network(),
  Net = fake_net.FakeNet {},
  test_db.TestDb = test_db.new(Migrations.steps)

// Runs the statements in one transaction. Returns the name of the rule or the constraint that
// refused it, or "saved".
fn outcome(statements: [Sql]) -> Text {
  test_db.connect(connection => with db.Pool = db.new_pool(), db.Db = connection {
    db.transaction(tx => {
      for statement in statements { _ = tx.execute_and_count(db.unchecked(copy statement)) }
    }) catch failure {
      detail = "{failure.detail()}"
      if detail.strip_prefix("it broke the rule ") is some(rule) { return rule }
      return (detail.cut_text("(violates ").1 else detail).trim_suffix(")")
    }

    "saved"
  })
}

// Listings 1, 2 and 3 are the ring from the spec. Dayo's bicycle can take the place of Bayo's.
fn add_listings() {
  expect outcome([
    """
      insert into st_member (id, name, login_name, stamp)
      select name, name, name, '' from unnest(array['ada', 'bayo', 'chidi', 'dayo']) name
      """,
    """
      insert into listing (member_id, category, wants, cities, title, description, contact) values
        ('ada', 'phone', array['bicycle'], array['lagos', 'kano'], '', '', ''),
        ('bayo', 'bicycle', array['generator'], array['jos', 'lagos'], '', '', ''),
        ('chidi', 'generator', array['phone'], array['kano', 'jos'], '', '', ''),
        ('dayo', 'bicycle', array['generator', 'phone'], array['jos', 'lagos', 'kano'], '', '', '')
      """,
  ]) == "saved"
}

// Each leg is its position, listing, giver, receiver and city.
const triangle = ["0 1 ada chidi kano", "1 2 bayo ada lagos", "2 3 chidi bayo jos"]
const with_dayo = ["0 1 ada chidi kano", "1 4 dayo ada lagos", "2 3 chidi dayo jos"]

// Returns the statements that save a pending proposal.
fn offer(id: Int, ring: [Int], legs: [Str]) -> List<Sql> {
  var statements: List<Sql> = [
    """
      insert into proposal (id, ring, status, deadline)
      values ({id}, {ring}::bigint[], 'pending', now() + interval '48 hours')
      """,
  ]

  for leg in legs {
    statements.push("""
      insert into leg (proposal_id, position, listing_id, giver_id, receiver_id, city)
      select {id}, words[1]::int, words[2]::int, words[3], words[4], words[5]
      from string_to_array({leg}, ' ') words
      """)
  }

  statements.push(
    "update listing set status = 'reserved' where id in (select listing_id from leg where is_live)"
  )
  statements
}

fn offer_triangle() {
  add_listings()
  expect outcome(offer(1, [1, 2, 3], triangle)) == "saved"
}

// These change proposal 1, and the legs or the listings with the given ids.
fn set_status(status: Str) -> Sql {
  """
    update proposal set status = {status},
      deadline = case when {status} in ('pending', 'agreed') then coalesce(deadline, now()) end
    where id = 1
    """
}

fn set_answers(answer: Str, ids: [Int]) -> Sql {
  "update leg set answer = {answer} where proposal_id = 1 and listing_id = any({ids})"
}

fn hand_over(ids: [Int]) -> Sql {
  "update leg set is_handed_over = true where proposal_id = 1 and listing_id = any({ids})"
}

fn set_listings(status: Str, ids: [Int]) -> Sql {
  "update listing set status = {status} where id = any({ids})"
}

fn set_value(id: Int, value: Int?) -> Sql { "update listing set value = {value} where id = {id}" }

fn refusal() -> List<Sql> {
  [set_status("refused"), set_answers("refused", [2]), set_listings("open", [1, 2, 3])]
}

fn agreement() -> List<Sql> { [set_status("agreed"), set_answers("accepted", [1, 2, 3])] }

// ## Rings

test "an item is reserved exactly while it's in one live proposal" {
  offer_triangle()
  expect outcome(offer(2, [1, 4, 3], with_dayo)) == "item_in_one_live_proposal"
  expect outcome([set_listings("open", [1])]) == "reserved_while_in_live_proposal"
  expect outcome([set_listings("reserved", [4])]) == "reserved_while_in_live_proposal"
  expect outcome(refusal()[..2]) == "reserved_while_in_live_proposal"

  expect outcome(refusal()) == "saved" and outcome(offer(2, [1, 4, 3], with_dayo)) == "saved"
  expect outcome(["update proposal set status = 'pending', deadline = now() where id = 1"])
    == "item_in_one_live_proposal"
}

test "a ring isn't offered again, however it's written" {
  offer_triangle()
  expect outcome(refusal()) == "saved"
  expect outcome(offer(2, [1, 2, 3], triangle)) == "ring_is_offered_once"
  expect outcome(offer(2, [2, 3, 1], triangle)) == "ring_begins_with_oldest"
  expect outcome(offer(2, [1, 3, 2], triangle)) == "legs_are_the_ring"
  expect outcome(offer(2, [1, 4, 3], triangle)) == "legs_are_the_ring"

  backward = ["0 1 ada chidi kano", "2 2 bayo ada lagos", "1 3 chidi bayo jos"]
  expect outcome(offer(2, [1, 3, 2], backward)) == "legs_are_the_ring"
}

test "a proposal has one leg for each place in its ring" {
  add_listings()
  expect outcome(offer(1, [1, 2, 3], [])) == "legs_are_the_ring"
  expect outcome(offer(1, [1, 2, 3, 4], triangle)) == "legs_are_the_ring"
  expect outcome(offer(1, [1, 2], triangle)) == "legs_are_the_ring"
  expect outcome(offer(1, [1, 2, 3], [triangle[0], triangle[1], "5 3 chidi bayo jos"]))
    == "legs_are_the_ring"
  expect outcome(offer(1, [1, 2, 3], triangle[..2])) == "legs_are_the_ring"
}

test "everyone in a ring gives once and receives once" {
  add_listings()
  expect outcome(offer(1, [1, 2, 3], [triangle[0], triangle[1], "2 3 bayo dayo jos"]))
    == "member_gives_once"
  expect outcome(offer(1, [1, 2, 3], [triangle[0], triangle[1], "2 3 chidi ada kano"]))
    == "member_receives_once"

  // At the commit, another rule would refuse this first.
  var unpaid = offer(1, [1, 2, 3], [triangle[0], triangle[1], "2 3 chidi dayo jos"])
  unpaid.push("set constraints receiver_also_gives immediate")
  expect outcome(unpaid) == "receiver_also_gives"
}

test "a member gives their own item, and receives one that they want in a city that suits both" {
  add_listings()
  for (ring, legs) in [
    ([1, 2], ["0 1 ada bayo lagos", "1 2 bayo ada lagos"]),  // Bayo doesn't want a phone.
    ([1, 4], ["0 1 ada dayo jos", "1 4 dayo ada lagos"]),    // Ada won't take her phone to Jos,
    ([1, 4], ["0 1 ada dayo lagos", "1 4 dayo ada jos"]),    // or fetch a bicycle from there.
  ] {
    expect outcome(offer(1, ring, legs)) == "handover_suits_both_terms"
  }

  expect outcome(offer(1, [1, 4], ["0 1 ada bayo lagos", "1 4 bayo ada lagos"]))
    == "handover_suits_both_terms"
  expect outcome(offer(1, [1, 4], ["0 1 ada dayo kano", "1 4 dayo ada lagos"])) == "saved"
}

// Ada would receive Dayo's bicycle. Listing 4 has no value, and listing 5 is worth 500.
test "a member receives just what their listing takes" {
  (terms, item, is_taken) = each<(Sql, Int, Bool)>(
    ("min_value = 1", 4, false),
    ("min_value = 500", 5, true),
    ("min_value = 501", 5, false),
    ("passes = array[4]", 4, false),
    ("passes = array[4]", 5, true),
    ("wants = array[]::text[], min_value = 501, picks = array[5]", 5, true),
    ("wants = array[]::text[], picks = array[5]", 4, false),
    ("picks = array[5], passes = array[5]", 5, false),
  )

  add_listings()
  expect outcome([
    """
      insert into listing (member_id, category, value, wants, cities, title, description, contact)
      values ('dayo', 'bicycle', 500, array['phone'], array['lagos'], '', '', '')
      """,
    "update listing set {terms} where id = 1",
  ]) == "saved"

  expect outcome(offer(1, [1, item], ["0 1 ada dayo lagos", "1 {item} dayo ada lagos"]))
    == if is_taken { "saved" } else { "handover_suits_both_terms" }
}

test "a listing has a want or a pick, and terms that are in range" {
  add_listings()
  expect outcome(["update listing set wants = array[]::text[]"]) == "wants_or_picks"
  changes: List<Sql> = [
    "min_value = -1",
    "picks = array(select generate_series(1, 51))",
    "passes = array(select generate_series(1, 101))",
  ]

  for change in changes {
    expect outcome(["update listing set {change}"]) == "terms_in_range"
  }
}

// ## Answers and handovers

test "a swap is agreed exactly when everyone has accepted" {
  offer_triangle()
  expect outcome([set_answers("accepted", [1, 2])]) == "saved"
  for status in ["agreed", "disputed"] {
    expect outcome([set_status(status)]) == "status_fits_the_legs"
    expect outcome([set_status(status), set_answers("refused", [3])]) == "status_fits_the_legs"
  }

  expect outcome([set_answers("accepted", [3])]) == "status_fits_the_legs"
  expect outcome([set_answers("maybe", [1])]) == "answer_is_known"
  expect outcome(agreement()) == "saved"
  expect outcome([set_answers("refused", [3])]) == "status_fits_the_legs"
}

test "a proposal is refused exactly when someone has refused it" {
  offer_triangle()
  (refuse, free) = (set_answers("refused", [2]), set_listings("open", [1, 2, 3]))
  expect outcome([refuse]) == "status_fits_the_legs"
  expect outcome([refuse, set_status("expired"), free]) == "status_fits_the_legs"
  expect outcome([set_status("refused"), free]) == "status_fits_the_legs"
  expect outcome([set_status("forgotten"), free]) == "status_fits_the_legs"
  expect outcome([set_status("expired"), free]) == "saved"
}

test "no proposal waits without a deadline" {
  offer_triangle()
  expect outcome(["update proposal set deadline = null"]) == "deadline_while_waiting"
  expect outcome(agreement()) == "saved"
  expect outcome(["update proposal set deadline = null"]) == "deadline_while_waiting"
  expect outcome(["update proposal set status = 'disputed'"]) == "deadline_while_waiting"
}

test "items only move in an agreed swap, which is completed exactly when they all have" {
  offer_triangle()
  expect outcome([hand_over([1])]) == "status_fits_the_legs"
  expect outcome(refusal() + [hand_over([1])]) == "status_fits_the_legs"
  expect outcome(agreement()) == "saved" and outcome([hand_over([1, 2])]) == "saved"

  close = set_listings("swapped", [1, 2, 3])
  expect outcome([hand_over([3])]) == "status_fits_the_legs"
  expect outcome([set_status("completed"), close]) == "status_fits_the_legs"
  expect outcome([hand_over([3]), set_status("canceled"), close]) == "status_fits_the_legs"
  expect outcome([hand_over([3]), set_status("completed"), close]) == "saved"
}

test "an item is swapped exactly when a proposal ends with it handed over" {
  offer_triangle()
  expect outcome([set_listings("swapped", [4])]) == "swapped_when_handed_over"
  expect outcome(agreement()) == "saved"
  expect outcome([hand_over([2]), set_status("disputed")]) == "saved"

  cancel: List<Sql> = [set_status("canceled"), set_listings("paused", [1, 2, 3])]
  expect outcome(cancel) == "swapped_when_handed_over"
  expect outcome(cancel + [set_listings("swapped", [2, 3])]) == "swapped_when_handed_over"
  expect outcome(cancel + [set_listings("swapped", [2])]) == "saved"
}

// ## Changes

test "what a listing is, and whose, never changes" {
  add_listings()
  changes: List<Sql> = [
    "id = 9",
    "member_id = 'bayo'",
    "title = 'New'",
    "description = 'New'",
    "category = 'fan'",
    "contact = '080'",
    "created_at = created_at - interval '1 day'",
  ]

  for change in changes {
    expect outcome(["update listing set {change} where id = 1"]) == "listing_is_the_same_item"
  }
}

test "a listing's value is never removed, or changed once it has closed" {
  add_listings()
  expect outcome([
    """
      insert into listing (member_id, category, value, wants, cities, title, description, contact)
      values ('ada', 'fan', 5000, array['phone'], array['lagos'], '', '', '')
      """,
  ]) == "saved"

  expect outcome([set_value(1, 5_000), set_value(5, 4_999)]) == "saved"
  expect outcome([set_value(5, 0)]) == "value_in_range"
  expect outcome([set_value(5, none)]) == "value_is_only_corrected"
  expect outcome([set_listings("withdrawn", [4, 5])]) == "saved"
  for id in [4, 5] {
    expect outcome([set_value(id, 5_001)]) == "value_is_only_corrected"
  }
}

// Ada receives listing 2, and listing 3 has no value.
test "a value can only rise while its proposal is pending, and can't change once that's agreed" {
  (picks, status) = (each<List<Int>>([], [2], [3]), each("pending", "agreed", "disputed"))
  add_listings()
  expect outcome([
    set_value(2, 900),
    "update listing set min_value = 500, picks = {picks}::bigint[] where id = 1",
  ]) == "saved"

  expect outcome(offer(1, [1, 2, 3], triangle)) == "saved"
  if status != "pending" {
    expect outcome(agreement() + [set_status(status)]) == "saved"
  }

  expect outcome([set_value(2, 900)]) == "saved"
  for value in [899, 499] {
    expect outcome([set_value(2, value)]) == "value_holds_while_proposed"
  }

  for id in [2, 3] {
    expect outcome([set_value(id, 901)])
      == if status == "pending" { "saved" } else { "value_holds_while_proposed" }
  }

  if status == "pending" { expect outcome(refusal() + [set_value(2, 1)]) == "saved" }
}

test "a listing's terms can't change until its proposal has ended" {
  offer_triangle()
  changes: List<Sql> = [
    "update listing set wants = array['fan'] where id = 1",
    "update listing set cities = array['jos'] where id = 1",
  ]

  for change in changes {
    expect outcome([change]) == "terms_hold_while_proposed"
    expect outcome([set_listings("open", [1]), change, set_listings("reserved", [1])])
      == "terms_hold_while_proposed"
  }

  expect outcome(refusal()) == "saved" and outcome(changes) == "saved"
}

test "a listing's minimum, picks and passes can't change until its proposal has ended" {
  offer_triangle()
  changes: List<Sql> = [
    "update listing set min_value = 1 where id = 1",
    "update listing set picks = array[4] where id = 1",
    "update listing set passes = array[2] where id = 1",
  ]

  for change in changes {
    expect outcome([change]) == "private_terms_hold_while_proposed"
  }

  expect outcome(refusal() + changes) == "saved"
}

test "a swapped or withdrawn listing stays closed" {
  offer_triangle()
  expect outcome(agreement()) == "saved"
  expect outcome([hand_over([2]), set_status("disputed")]) == "saved"
  expect outcome([
    set_status("canceled"),
    set_listings("swapped", [2]),
    set_listings("withdrawn", [1, 3]),
  ]) == "saved"

  undo: Sql = "update leg set is_handed_over = false"
  for status in ["open", "paused"] {
    expect outcome([set_listings(status, [1])]) == "closed_listing_stays_closed"
    expect outcome([undo, set_listings(status, [2])]) == "closed_listing_stays_closed"
  }

  expect outcome(offer(2, [1, 4], ["0 1 ada dayo kano", "1 4 dayo ada lagos"]))
    == "closed_listing_stays_closed"
}

test "a ring's handovers are never changed or forgotten" {
  offer_triangle()
  expect outcome(["update leg set city = 'jos' where listing_id = 1"]) == "handover_is_fixed"
  expect outcome(refusal()) == "saved"
  expect outcome(["update proposal set ring = array[1, 4, 3]"]) == "legs_are_the_ring"
  expect outcome([
    "update proposal set ring = array[1, 4, 3]",
    "update leg set listing_id = 4 where listing_id = 2",
  ]) == "handover_is_fixed"
  expect outcome(["delete from leg", "delete from proposal"]) == "legs_are_kept"
}

// Returns statements that put the triangle in this status, with legs and listings to match.
fn move_to(status: Str) -> List<Sql> {
  (answer, moved, listings) = match status {
    "pending" => ("waiting", false, "reserved")
    "refused" => ("refused", false, "open")
    "expired" => ("waiting", false, "open")
    "agreed" | "disputed" => ("accepted", false, "reserved")
    "canceled" => ("accepted", false, "paused")
    else => ("accepted", true, "swapped")
  }

  [
    set_status(status),
    "update leg set answer = {answer}, is_handed_over = {moved}",
    set_listings(listings, [1, 2, 3]),
  ]
}

// The items are in no other proposal, and the rows agree with each other, so nothing but the change
// itself is at fault.
test "a proposal only moves forward, and one that has ended stays ended" {
  (path, allowed) = each(
    ("pending", "agreed refused expired"),
    ("agreed", "disputed completed"),
    ("agreed disputed", "agreed completed canceled"),
    ("refused", ""),
    ("expired", ""),
    ("agreed disputed canceled", ""),
    ("agreed completed", ""),
  )

  offer_triangle()
  for status in path.words() { expect outcome(move_to(status)) == "saved" }
  for status in ["pending", "agreed", "disputed", "completed", "refused", "expired", "canceled"] {
    if path.ends_with(status) or allowed.contains(status) { continue }

    // Reviving a completed swap would also reopen its items, and that's noticed first.
    expect outcome(move_to(status))
      == if path.ends_with("completed") {
        "closed_listing_stays_closed"
      } else {
        "status_moves_forward"
      }
  }

  if allowed.words().last() is some(status) { expect outcome(move_to(status)) == "saved" }
}

test "a swap can't be agreed after its deadline, and that can't be put off" {
  offer_triangle()
  expect outcome(["update proposal set deadline = deadline + interval '1 day'"])
    == "agreed_before_the_deadline"
  expect tasks.sleep(48h) == :woke
  expect outcome(agreement()) == "agreed_before_the_deadline"
  expect outcome(move_to("expired")) == "saved"
}
