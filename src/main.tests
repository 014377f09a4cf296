// These tests run the real server beside an empty database, on a simulated network and clock.
import json
import keys { FakeKeys }
import random
import sql
import tasks
import server/access_test { Customer }
import server/db { Schema }
import server/request_search
import server/scenarios { Reply, TestClient, anonymous, becomes_true, day, kill, start, wait }
import server/test_db
import server/two_worlds
import ./budget { Effort, one_step }
import ./catalog
import ./scenes/backstage {
  column, execute, expect_no_rule_broken, listing_statuses, proposals, propose, run_round,
}
import ./scenes/requests {
  act, add_moderator, all_act, conflict_in, correct, decide, decide_on, ids_in, join, list,
  listing_json, log_in, login_of, member_id, newest_terms_of, private_terms, read_version, report,
  set_terms,
}
import ./scenes/swaps {
  agree_on_triangle, list_triangle, propose_phone, propose_triangle, propose_with, wait_for_round,
}

with scenarios, Keys, KeyChecks = database_keys()

// The test database accepts any client, so its password is empty.
pub fn database_keys() -> FakeKeys { FakeKeys.with_keys([("DATABASE_URL", "".bytes)]) }

fn with_rounds_every(seconds: Int, scene: fn()) {
  every_round = "MATCH_EVERY_SECONDS={seconds}"
  given: [Str] = [every_round, "ADMIN_NAME=owner", "ADMIN_PASSWORD=owner has a password"]
  test_db.run(main, database.Migrations.steps, settings: given, scene)
}

fn with_server(scene: fn()) { with_rounds_every(5, scene) }

fn without_rounds(scene: fn()) {
  with_rounds_every(86_400, () => {
    wait(2s)  // The first round is over, and the next is a day away.
    scene()
  })
}

// ## Accounts and listings

test "a member lists an item, until they log out" {
  with_server(() => {
    (ada, body) = (join("ada"), listing_json("phone", "bicycle fan bicycle", "lagos ibadan"))
    added = ada.post("/listings", body)
    expect added.status() == 201 and added.text_at("status") == "open"
    expect added.json_at("wants") == `["bicycle","fan"]`
    expect added.json_at("cities") == `["lagos","ibadan"]`

    expect anonymous().post("/listings", body).status() == 401
    expect ada.post("/logout", "").status() == 204
    expect ada.post("/listings", body).status() == 401
    expect log_in("ada").post("/listings", body).status() == 201
  })
}

test "a listing needs a known category, a want and a city" {
  with_server(() => {
    ada = join("ada")
    for body in [
      listing_json("spaceship", "bicycle"),
      listing_json("phone", ""),
      listing_json("phone", "bicycle", ""),
      listing_json("phone", "bicycle", "atlantis"),
      listing_json("phone", "bicycle").replace("A used phone", " "),
      listing_json("phone", "bicycle").replace("A used phone", `a\u0000b`),
    ] {
      expect ada.post("/listings", body).status() == 400
    }
  })
}

test "a listing's text is limited in characters, and its lists in names, counting repeats" {
  without_rounds(() => {
    (ada, plain) = (join("ada"), listing_json("phone", "fan"))
    for (extra, status) in [(0, 201), (1, 400)] {
      for body in [
        plain.replace("A used phone", "ọ".repeat(120 + extra)),
        listing_json("phone", "fan", contact: "ọ".repeat(200 + extra)),
        listing_json(
          "phone",
          "fan",
          more: `"description":` + json.quote("ọ".repeat(4_000 + extra)),
        ),
        listing_json("phone", "fan ".repeat(50 + extra)),
        listing_json("phone", "fan", "lagos ".repeat(50 + extra)),
      ] {
        reply = ada.post("/listings", body)
        expect reply.status() == status
        if status == 201 {
          expect reply.json_at("wants") == `["fan"]` and reply.json_at("cities") == `["lagos"]`
        }
      }
    }

    expect ada.post("/listings", listing_json("phone", "fan", contact: " ")).status() == 400
  })
}

test "a member's quota holds when they list several items at once" {
  with_server(() => {
    (ada, body) = (join("ada"), listing_json("phone", "bicycle"))
    for _ in 0..99 { expect ada.post("/listings", body).status() == 201 }
    statuses = tasks.map_index(3, _ => ada.post("/listings", body).status())
    expect statuses.sorted() == [201, 409, 409]
  })
}

test "reserved and paused listings count toward the quota, and closed ones don't" {
  without_rounds(() => {
    (dayo, bayo, body) = (join("dayo"), join("bayo"), listing_json("car", "watch"))
    swap = propose_with(list(dayo, "phone", "fan"), [bayo])
    cars = List.filled_by(99, _ => list(dayo, "car", "watch"))
    expect dayo.post("/listings/{cars[0]}/pause", "").status() == 200
    expect conflict_in(dayo.post("/listings", body)) == "too_many_listings"

    expect dayo.delete("/listings/{cars[0]}").status() == 200
    expect dayo.post("/listings", body).status() == 201
    expect conflict_in(dayo.post("/listings", body)) == "too_many_listings"

    for action in ["accept", "received"] { all_act([dayo, bayo], action, swap) }
    expect dayo.post("/listings", body).status() == 201
    expect conflict_in(dayo.post("/listings", body)) == "too_many_listings"
  })
}

test "a retry doesn't list an item twice, even if a reply is lost" {
  with_server(() => {
    (ada, body) = (join("ada").with_header("idempotency-key", "k"), listing_json("phone", "fan"))
    _ = simulate(only: [:lost_reply], () => ada.post("/listings", body))
    expect ada.post("/listings", body).status() == 201
    expect test_db.rows("select id from listing").size == 1
  })
}

test "anyone browses the open listings, newest first and without contact details" {
  with_server(() => {
    (ada, visitor) = (join("ada"), anonymous())
    phone = list(ada, "phone", "bicycle fan", "lagos kano")
    fan = list(ada, "fan", "phone", "kano")
    expect ids_in(visitor.get("/listings")) == [fan, phone]
    expect ids_in(visitor.get("/listings?category=fan")) == [fan]
    expect ids_in(visitor.get("/listings?wants=fan")) == [phone]
    expect ids_in(visitor.get("/listings?city=lagos")) == [phone]
    expect visitor.get("/listings/{fan}").text_at("title") == "A used fan"
    expect not visitor.get("/listings").contains("Call about")
    expect not visitor.get("/listings/{fan}").contains("Call about")

    after = visitor.get("/listings?limit=1").text_at("next")
    expect ids_in(visitor.get("/listings?after={after}")) == [phone]
    expect visitor.get("/catalog").contains("port_harcourt")
  })
}

test "only its owner changes, pauses, resumes or withdraws a listing" {
  with_server(() => {
    (ada, bayo) = (join("ada"), join("bayo"))
    id = list(ada, "phone", "bicycle")
    path = "/listings/{id}"
    expect set_terms(bayo, id, "fan", "jos").status() == 404
    expect bayo.post("{path}/pause", "").status() == 404 and bayo.delete(path).status() == 404
    expect ids_in(bayo.get("/my/listings")).is_empty()

    expect set_terms(ada, id, "fan", "jos").json_at("cities") == `["jos"]`
    expect ada.post("{path}/pause", "").text_at("status") == "paused"
    expect bayo.get(path).status() == 404 and ids_in(ada.get("/my/listings")) == [id]
    expect ada.post("{path}/resume", "").text_at("status") == "open"
    expect bayo.get(path).json_at("wants") == `["fan"]`

    expect ada.delete(path).text_at("status") == "withdrawn"
    expect ada.post("{path}/resume", "").status() == 409 and bayo.get(path).status() == 404
  })
}

// ## Matching

test "a ring is proposed, and its items join no other" {
  with_server(() => {
    (ada, _, _) = propose_triangle()
    expect column("select city from leg order by position") == ["kano", "lagos", "jos"]

    list(join("dayo"), "bicycle", "phone")
    wait_for_round()
    expect proposals() == ["1 2 3 pending"]
    expect listing_statuses() == "reserved reserved reserved open"
    expect set_terms(ada, 1, "fan", "jos").status() == 409
    expect ada.post("/listings/1/resume", "").status() == 409
  })
}

test "a paused listing waits, and then a direct swap comes before the ring" {
  with_server(() => {
    (ada, bayo) = (join("ada"), join("bayo"))
    expect ada.post("/listings/{list(ada, "phone", "bicycle")}/pause", "").status() == 200
    list(bayo, "bicycle", "generator")
    list(join("chidi"), "generator", "phone")
    list(join("dayo"), "bicycle", "phone")
    wait_for_round()
    expect proposals().is_empty()

    expect ada.post("/listings/1/resume", "").status() == 200
    wait_for_round()
    expect proposals() == ["1 4 pending"]
  })
}

test "an older listing keeps its place through a pause and new terms" {
  with_server(() => {
    (bayo, dayo) = (join("bayo"), join("dayo"))
    (older, _) = (list(bayo, "bicycle", "fan"), list(dayo, "bicycle", "phone"))
    expect bayo.post("/listings/{older}/pause", "").status() == 200
    expect set_terms(bayo, older, "phone").status() == 200
    expect bayo.post("/listings/{older}/resume", "").status() == 200
    list(join("ada"), "phone", "bicycle")
    wait_for_round()
    expect proposals() == ["1 3 pending"]

    // The search is told of the refused ring, or it would pick that one for ever.
    expect act(bayo, "refuse").status() == 200
    wait_for_round()
    expect proposals() == ["1 3 refused", "2 3 pending"]
  })
}

test "three members who refuse everything are offered each of their rings once, best first" {
  without_rounds(() => {
    members = [join("ada"), join("bayo"), join("chidi")]
    list(members[0], "phone", "bicycle generator")
    list(members[1], "bicycle", "phone generator")
    list(members[2], "generator", "phone bicycle")

    var refused = List<Text>()
    for (ring, refuser) in [("1 2", 0), ("1 3", 2), ("2 3", 1), ("1 2 3", 0), ("1 3 2", 2)] {
      run_round()
      expect proposals() == refused + ["{ring} pending"]
      refused.push("{ring} refused")
      expect act(members[refuser], "refuse", refused.size).status() == 200
    }

    run_round()
    expect proposals() == refused
  })
}

test "a ring has up to eight people, unless MAX_RING_SIZE says otherwise" {
  (setting, largest) = each(("", 8), ("MAX_RING_SIZE=9", 9))
  given: [Str] = ["MATCH_EVERY_SECONDS=5", setting]
  test_db.run(main, database.Migrations.steps, settings: given.filter(each => each != ""), () => {
    members = List.filled_by(9, i => join("member{i}"))
    for (size, city) in [(8, "lagos"), (9, "kano")] {
      for i in 0..size {
        list(
          members[i],
          catalog.Category.all[i].name,
          catalog.Category.all[(i + 1) % size].name,
          city,
        )
      }
    }

    wait_for_round()
    expect column("select cardinality(ring) from proposal order by id")
      == if largest == 8 { ["8"] } else { ["8", "9"] }
  })
}

test "the server doesn't start with a setting that's out of range, and names it" {
  (name, value) = each(("MAX_RING_SIZE", 1), ("MAX_RING_SIZE", 13), ("MATCH_EVERY_SECONDS", 0))
  without_rounds(() => {
    kill()
    ended = scenarios.run_command("{name}={value}")
    expect ended.exit_code == 2 and ended.stderr.contains(name)
  })
}

test "a shorter pause between rounds applies once the server is restarted" {
  without_rounds(() => {
    kill()
    start(["MATCH_EVERY_SECONDS=5"])
    _ = propose_triangle()
  })
}

// The second restart mustn't put the round off either.
test "a ring waits no longer than the pause that's set now, whatever was set before" {
  set_time_limit(120s)
  (before, now) = (each(20, 60, 3_600, 86_400), each(20, 60))
  with_rounds_every(before, () => {
    wait(2s)
    _ = list_triangle()
    for _ in 0..2 {
      kill()
      start(["MATCH_EVERY_SECONDS={now}"])
      wait(Duration.from_seconds(now / 2 + 1))
    }

    expect proposals() == ["1 2 3 pending"]
  })
}

test "a ring that has gone stale since the search isn't proposed" {
  without_rounds(() => {
    (ada, _, _) = list_triangle()
    expect ada.post("/listings/1/pause", "").status() == 200
    expect not propose([1, 2, 3])
    expect ada.post("/listings/1/resume", "").status() == 200
    expect set_terms(ada, 1, "bicycle").status() == 200
    expect not propose([1, 2, 3])
    expect set_terms(ada, 1, "bicycle", "jos").status() == 200

    // Two rings that share items are tried at once, as by a server that has outlived its lease.
    list(join("dayo"), "bicycle", "generator", "jos")
    expect tasks.map_index(2, i => propose([1, 2 + 2 * i, 3])).count(is_made => is_made) == 1
  })
}

test "when new terms race a round, just one of them wins" {
  without_rounds(() => {
    (ada, _, _) = list_triangle()
    (is_proposed, status) = simulate(
      only: [],
      () => tasks.all(() => propose([1, 2, 3]), () => set_terms(ada, 1, "fan", "jos").status()),
    )

    expect status == if is_proposed { 409 } else { 200 }
    expect_no_rule_broken()
  })
}

// These rounds have one step each, and share nothing but the database.
test "a search that needs many rounds gets to its ring, while other listings come and go" {
  without_rounds(() => {
    _ = list_triangle()
    dayo = join("dayo")
    list(dayo, "car", "watch")
    var rounds = 0
    while proposals().is_empty() and rounds < 20 {
      passing = list(dayo, "bicycle", "fan")

      // A server that has outlived its lease may run a round beside another's.
      _ = tasks.map_index(2, _ => run_round(one_step))
      expect column("select count(*) from backlog") == ["1"]
      expect dayo.delete("/listings/{passing}").status() == 200
      rounds += 1
    }

    expect proposals() == ["1 2 3 pending"] and rounds > 2
    expect run_round() == 0
    expect column("select count(*) from backlog") == ["0"]
  })
}

// The ring from the spec, where Ada has every kind of private term, and a second bicycle.
fn list_for_stored_search() {
  (ada, bayo, _) = list_triangle()
  list(join("dayo"), "bicycle", "generator", "jos lagos")
  expect set_terms(
    ada,
    1,
    "bicycle",
    "lagos kano",
    more: `"min_value":100,"picks":[4],"passes":[3]`,
  ).status() == 200
  expect correct(bayo, 2, 500).status() == 200
}

// Adds the row that an earlier build wrote for those listings, once it had ruled out direct swaps.
fn store_search(item_values: [Int]) {
  execute("""
    insert into backlog (fingerprints, item_values, ring_size, settled, next)
    values (array[4614714012620440567, 2721553816864895620, 2541720350204183502, 871817285950909559],
      {item_values}::bigint[], 3, array[]::bigint[], array[1, 0])
    """)
}

// Its size of ring, the next ring to try and its values, as in "3 | 1 0 | 0 500 0 0".
fn stored_searches() -> List<Text> {
  column("""
    select concat_ws(' | ', ring_size, array_to_string(next, ' '), array_to_string(item_values, ' '))
    from backlog
    """)
}

test "a search that an earlier build saved goes on from its place, with all of its listings" {
  without_rounds(() => {
    list_for_stored_search()
    store_search(item_values: [0, 500, 0, 0])
    run_round(one_step)
    expect stored_searches() == ["3 | 1 2 0 | 0 500 0 0"]
    run_round(one_step)
    expect proposals() == ["1 2 3 pending"]
  })
}

test "a search that was saved without values starts again, or is dropped by a full one" {
  (effort, stored) = each((one_step, "2 | 2 0 | 0 500 0 0"), (Effort {}, ""))
  without_rounds(() => {
    list_for_stored_search()
    store_search(item_values: [])
    run_round(effort)
    expect stored_searches().join("") == stored
  })
}

test "a crash during a round leaves one whole proposal" {
  set_time_limit(120s)
  with_server(() => {
    _ = list_triangle()
    simulate(only: [:crash, :lost_reply], () => wait_for_round())
    expect becomes_true(2m, () => not proposals().is_empty())
    expect proposals() == ["1 2 3 pending"] and listing_statuses() == "reserved reserved reserved"
  })
}

// ## Answers

test "each member sees what they'd give and receive, and nobody else sees or answers it" {
  with_server(() => {
    (ada, _, _) = propose_triangle()
    expect ids_in(ada.get("/proposals?status=pending")) == [1]
    expect ids_in(ada.get("/proposals?status=agreed")).is_empty()
    seen = ada.get("/proposals/1")
    expect seen.text_at("you_give.category") == "phone" and seen.text_at("you_give.city") == "kano"
    expect seen.text_at("you_receive.category") == "bicycle"
    expect seen.text_at("you_receive.city") == "lagos" and seen.int_at("ring.size") == 3
    expect seen.text_at("deadline").starts_with("2027-03-03T09:00")

    dayo = join("dayo")
    expect ids_in(dayo.get("/proposals")).is_empty() and dayo.get("/proposals/1").status() == 404
    expect act(dayo, "accept").status() == 404 and act(dayo, "refuse").status() == 404
    expect dayo.delete("/listings/1").status() == 404
    expect proposals() == ["1 2 3 pending"]
  })
}

test "a swap is agreed once everyone accepts, and then nobody can back out alone" {
  with_server(() => {
    (ada, bayo, chidi) = propose_triangle()
    for member in [ada, ada, bayo] { expect act(member, "accept").text_at("status") == "pending" }
    expect chidi.get("/proposals/1").text_at("you_receive.answer") == "accepted"
    expect act(chidi, "accept").text_at("status") == "agreed"
    expect act(ada, "refuse").text_at("code") == "not_pending"
    expect ada.delete("/listings/1").status() == 409
    expect listing_statuses() == "reserved reserved reserved"
  })
}

test "one refusal frees every item for other rings, but not for that one" {
  with_server(() => {
    (ada, bayo, _) = propose_triangle()
    expect act(bayo, "refuse").text_at("status") == "refused"
    expect listing_statuses() == "open open open" and act(ada, "accept").status() == 409

    // Other cities and a restart don't make it a new ring.
    expect set_terms(ada, 1, "bicycle", "jos").status() == 200
    kill()
    start([])
    wait(1m)
    expect proposals() == ["1 2 3 refused"]

    list(join("dayo"), "bicycle", "generator", "jos")
    wait_for_round()
    expect proposals() == ["1 2 3 refused", "1 4 3 pending"]

    // A late answer to the old proposal doesn't free the new one's items.
    expect act(ada, "refuse").status() == 409
    expect listing_statuses() == "reserved open reserved reserved"
  })
}

test "withdrawing an item refuses its proposal" {
  with_server(() => {
    (_, bayo, _) = propose_triangle()
    expect bayo.delete("/listings/2").text_at("status") == "withdrawn"
    expect proposals() == ["1 2 3 refused"] and listing_statuses() == "open withdrawn open"
  })
}

test "members who all accept at once are all counted" {
  with_server(() => {
    (ada, bayo, chidi) = propose_triangle()
    members = [ada, bayo, chidi]
    replies = simulate(only: [], () => tasks.map_index(3, i => act(members[i], "accept")))
    expect replies.map(reply => reply.text_at("status")).sorted()
      == ["agreed", "pending", "pending"]
    expect proposals() == ["1 2 3 agreed"]
  })
}

test "when the last acceptance races a refusal, just one of them wins" {
  with_server(() => {
    (ada, bayo, chidi) = propose_triangle()
    for member in [ada, bayo] { expect act(member, "accept").status() == 200 }
    statuses = simulate(only: [], () => tasks.map_index(2, i => {
      if i == 0 { act(chidi, "accept").status() } else { act(ada, "refuse").status() }
    }))

    if statuses == [200, 409] {
      expect proposals() == ["1 2 3 agreed"] and listing_statuses() == "reserved reserved reserved"
    } else {
      expect statuses == [409, 200]
      expect proposals() == ["1 2 3 refused"] and listing_statuses() == "open open open"
    }
  })
}

// ## Deadlines and handovers

// Time passes quickest while the server is off.
fn stop_for(duration: Duration) {
  kill()
  wait(duration)
  start([])
  wait(2s)
}

test "a proposal expires at its deadline, and isn't offered again" {
  with_server(() => {
    (ada, bayo, chidi) = propose_triangle()
    expect act(ada, "accept").status() == 200
    stop_for(48h - 20s)
    expect act(bayo, "accept").text_at("status") == "pending"
    wait(20s)
    expect act(chidi, "accept").status() == 409
    expect proposals() == ["1 2 3 expired"] and listing_statuses() == "open open paused"

    expect chidi.post("/listings/3/resume", "").status() == 200
    wait_for_round()
    expect proposals() == ["1 2 3 expired"] and listing_statuses() == "open open open"
  })
}

test "a swap is completed when each member has confirmed what they received" {
  with_server(() => {
    (ada, bayo, chidi) = agree_on_triangle()
    stop_for(72h)  // The deadline for answers no longer matters.
    expect act(join("dayo"), "received").status() == 404
    expect act(ada, "received").text_at("status") == "agreed"
    expect bayo.get("/proposals/1").json_at("you_give.is_handed_over") == "true"
    expect bayo.get("/proposals/1").json_at("you_receive.is_handed_over") == "false"

    members = [bayo, chidi]
    expect tasks.map_index(2, i => act(members[i], "received").status()) == [200, 200]
    expect proposals() == ["1 2 3 completed"] and listing_statuses() == "swapped swapped swapped"
    expect ada.post("/listings/1/resume", "").status() == 409
    expect not ada.get("/proposals/1").contains("Call about")
  })
}

test "contact details are shown once everyone has accepted, and only to those who meet" {
  with_server(() => {
    members = [join("ada"), join("bayo"), join("chidi"), join("dayo")]
    items = ["phone", "bicycle", "generator", "fan"]
    for i, member in members { list(member, items[i], items[(i + 1) % 4]) }
    wait_for_round()
    for member in members {
      expect not members[0].get("/proposals/1").contains("Call about")
      expect act(member, "accept").status() == 200
    }

    seen = members[0].get("/proposals/1")
    expect seen.text_at("you_receive.contact") == "Call about the bicycle"
    expect seen.text_at("ring.3.contact") == "Call about the fan"
    expect not seen.contains("Call about the generator")
  })
}

// ## Moderators

fn role_of(name: Str) -> Int { anonymous().post("/login", login_of(name)).int_at("role") }

test "only an admin appoints and dismisses moderators" {
  with_server(() => {
    (owner, moderator, ada) = (log_in("owner"), add_moderator("musa"), join("ada"))
    for client in [ada, moderator] {
      expect client.put("/moderators/{member_id("ada")}", "").status() == 403
      expect client.delete("/moderators/{member_id("musa")}").status() == 403
    }

    expect role_of("ada") == 0 and role_of("musa") == 1
    expect owner.delete("/moderators/{member_id("musa")}").status() == 204 and role_of("musa") == 0
    expect owner.delete("/moderators/{member_id("owner")}").status() == 403
    expect owner.put("/moderators/nobody", "").status() == 404
  })
}

test "a new ADMIN_PASSWORD doesn't replace the admin's password" {
  without_rounds(() => {
    start(["ADMIN_PASSWORD=owner has a new password"])
    old_login = login_of("owner")
    new_login = old_login.replace("a password", "a new password")
    expect anonymous().post("/login", old_login).status() == 200
    expect anonymous().post("/login", new_login).status() == 401
  })
}

// ## Disputes

test "a moderator cancels a failed swap, and only the items that stayed can be offered again" {
  with_server(() => {
    (ada, bayo, chidi) = agree_on_triangle()
    musa = add_moderator("musa")
    expect musa.get("/disputes/1").status() == 404 and decide(musa, "cancel", []).status() == 409

    expect act(ada, "received").status() == 200
    expect report(bayo, "Chidi never came").text_at("status") == "disputed"
    expect listing_statuses() == "reserved reserved reserved"
    expect ids_in(musa.get("/disputes")) == [1]
    seen = musa.get("/disputes/1")
    expect seen.text_at("notes.0.message") == "Chidi never came"
    expect seen.text_at("ring.2.item.contact") == "Call about the generator"
    expect seen.json_at("ring.1.item.is_handed_over") == "true"

    expect decide(musa, "cancel", [9]).status() == 400
    expect decide(musa, "cancel", [2]).text_at("status") == "canceled"
    expect listing_statuses() == "paused swapped paused"
    expect ids_in(musa.get("/disputes")).is_empty() and musa.get("/disputes/1").status() == 200
    expect report(bayo, "Again").status() == 409

    // Everyone in the ring reads the decision, but a report is between its author and the
    // moderators.
    expect bayo.get("/proposals/1/notes").int_at("items.size") == 2
    expect chidi.get("/proposals/1/notes").int_at("items.size") == 1
    expect chidi.get("/proposals/1/notes").text_at("items.0.message") == "I spoke to everyone"
    expect join("dayo").get("/proposals/1/notes").status() == 404
  })
}

// Ada and Bayo agree on proposals 1 and 2.
fn agree_on_two_swaps() -> [TestClient; 2] {
  members = [join("ada"), join("bayo")]
  for _ in 0..2 {
    all_act(members, "accept", propose_with(list(members[0], "phone", "fan"), members[1..]))
  }

  members
}

test "a report has 1 to 4,000 characters, and disputes are listed by the age of their swaps" {
  without_rounds(() => {
    [_, bayo] = agree_on_two_swaps()
    expect report(bayo, " ").status() == 400 and report(bayo, "ọ".repeat(4_001)).status() == 400
    expect proposals() == ["1 2 agreed", "3 4 agreed"]

    for swap in [2, 1] { expect report(bayo, "ọ".repeat(4_000), swap).status() == 200 }
    expect ids_in(add_moderator("chidi").get("/disputes")) == [1, 2]
  })
}

test "a moderator who is dismissed can't decide a dispute that they've read" {
  without_rounds(() => {
    [_, bayo] = agree_on_two_swaps()
    expect report(bayo, "No show").status() == 200
    chidi = add_moderator("chidi")
    version = chidi.get("/disputes/1").int_at("version")
    expect log_in("owner").delete("/moderators/{member_id("chidi")}").status() == 204
    expect decide_on(version, chidi, "cancel", []).status() == 403
    expect proposals() == ["1 2 disputed", "3 4 agreed"]
  })
}

test "a member's notes are numbered and paged without counting anyone else's" {
  with_server(() => {
    (ada, bayo, _) = agree_on_triangle()
    for member in [bayo, ada, bayo, ada] { expect report(member, "No show").status() == 200 }
    expect decide(add_moderator("musa"), "proceed", []).status() == 200
    expect ids_in(ada.get("/proposals/1/notes")) == [1, 2, 3]

    after = ada.get("/proposals/1/notes?limit=2").text_at("next")
    rest = ada.get("/proposals/1/notes?after={after}")
    expect ids_in(rest) == [3] and rest.text_at("items.0.kind") == "decision"
  })
}

test "overdue handovers reach the moderators, who can let the swap go on" {
  with_server(() => {
    (ada, _, chidi) = agree_on_triangle()
    musa = add_moderator("musa")
    stop_for(day * 14 - 20s)
    expect ids_in(musa.get("/disputes")).is_empty()
    wait(20s)
    expect ids_in(musa.get("/disputes")) == [1]

    expect decide(musa, "proceed", [3]).text_at("status") == "agreed"
    expect act(ada, "received").text_at("status") == "agreed"
    expect act(chidi, "received").text_at("status") == "completed"
  })
}

test "a dispute is decided once, and never by a member or by a moderator in its ring" {
  with_server(() => {
    (ada, bayo, _) = agree_on_triangle()
    moderators = [add_moderator("musa"), add_moderator("ngozi")]
    expect log_in("owner").put("/moderators/{member_id("ada")}", "").status() == 204
    expect report(moderators[0], "I'm not in it").status() == 404
    for _ in 0..20 { expect report(bayo, "It's broken").status() == 200 }
    expect report(bayo, "It's still broken").text_at("code") == "too_many_reports"
    expect report(ada, "It works").status() == 200  // Bayo's reports don't count against her.

    expect bayo.get("/disputes").status() == 403 and bayo.get("/disputes/1").status() == 403
    expect ids_in(ada.get("/disputes")).is_empty() and ada.get("/disputes/1").status() == 404
    expect decide(bayo, "cancel", []).status() == 403 and decide(ada, "cancel", []).status() == 403

    statuses = tasks.map_index(2, i => decide(moderators[i], "cancel", []).status())
    expect statuses.sorted() == [200, 409]
    expect column("select count(*) from note where kind = 'decision'") == ["1"]
  })
}

test "a decision doesn't erase a receipt that the moderator never saw" {
  with_server(() => {
    (ada, _, chidi) = agree_on_triangle()
    musa = add_moderator("musa")
    expect report(chidi, "No show").status() == 200
    version = read_version(musa)
    expect act(ada, "received").status() == 200

    stale = decide_on(version, musa, "cancel", [])
    expect listing_statuses() == "reserved reserved reserved"
    expect stale.status() == 409 and stale.text_at("code") == "dispute_changed"
    seen = musa.get("/disputes/1")
    expect seen.text_at("status") == "disputed" and not seen.contains("decision")
    expect seen.json_at("ring.1.item.is_handed_over") == "true"

    expect decide(musa, "cancel", [2]).status() == 200
    expect listing_statuses() == "paused swapped paused"
  })
}

test "a decision needs a version, and may overrule a receipt that the moderator has seen" {
  with_server(() => {
    (ada, _, chidi) = agree_on_triangle()
    musa = add_moderator("musa")
    expect report(chidi, "No show").status() == 200 and act(ada, "received").status() == 200
    version = read_version(musa)
    expect act(ada, "received").status() == 200

    unversioned = `{"outcome":"cancel","handed_over":[],"message":"Off"}`
    expect musa.post("/disputes/1/decision", unversioned).status() == 400
    expect decide_on(version, musa, "cancel", []).status() == 200
    expect listing_statuses() == "paused paused paused"
  })
}

test "a decision on one dispute doesn't settle the swap's next" {
  with_server(() => {
    (_, _, chidi) = agree_on_triangle()
    (musa, ngozi) = (add_moderator("musa"), add_moderator("ngozi"))
    expect report(chidi, "No show").status() == 200
    version = read_version(ngozi)
    expect decide(musa, "proceed", []).status() == 200
    expect conflict_in(decide_on(version, ngozi, "cancel", [])) == "not_disputed"
    stop_for(day * 14)
    expect conflict_in(decide_on(version, ngozi, "cancel", [])) == "dispute_changed"
  })
}

test "a moderator in the ring gets 403 with any version, and is never shown it" {
  with_server(() => {
    (_, bayo, chidi) = agree_on_triangle()
    owner = log_in("owner")
    expect owner.put("/moderators/{member_id("bayo")}", "").status() == 204
    expect report(chidi, "No show").status() == 200
    for version in [read_version(owner), -1, 99] {
      expect decide_on(version, bayo, "cancel", []).status() == 403
      expect decide_on(version, bayo, "cancel", [], proposal_id: 2).status() == 404
    }

    for path in ["/proposals", "/proposals/1", "/proposals/1/notes", "/disputes", "/disputes/1"] {
      expect not bayo.get(path).contains("version")
    }

    for reply in [act(bayo, "received"), report(bayo, "It's broken")] {
      expect reply.body == `{"id":1,"status":"disputed"}`
    }
  })
}

test "when a receipt races a cancellation, just one of them wins" {
  with_server(() => {
    (ada, _, chidi) = agree_on_triangle()
    owner = log_in("owner")
    expect report(chidi, "No show").status() == 200
    version = read_version(owner)
    (receipt, decision) = simulate(
      only: [],
      () => tasks.all(() => act(ada, "received"), () => decide_on(version, owner, "cancel", [])),
    )

    if receipt.status() == 200 {
      expect conflict_in(decision) == "dispute_changed" and proposals() == ["1 2 3 disputed"]
    } else {
      expect conflict_in(receipt) == "not_under_way" and proposals() == ["1 2 3 canceled"]
    }
  })
}

test "a member who has used their 20 reports has 20 more after a decision" {
  with_server(() => {
    (ada, _, _) = agree_on_triangle()
    for _ in 0..20 { expect report(ada, "No show").status() == 200 }
    expect conflict_in(report(ada, "No show")) == "too_many_reports"
    expect decide(log_in("owner"), "proceed", []).text_at("status") == "agreed"

    expect report(ada, "It's broken").status() == 200 and proposals() == ["1 2 3 disputed"]
    for _ in 0..19 { expect report(ada, "It's broken").status() == 200 }
    expect conflict_in(report(ada, "It's broken")) == "too_many_reports"
    notes = ada.get("/proposals/1/notes?limit=100").body
    expect notes.count(`"kind":"report"`) == 40 and notes.count(`"kind":"decision"`) == 1
  })
}

// Ada and Bayo are in two swaps. Their reports come in bursts, which race for the last places.
test "a report is refused exactly when its author has sent 20 since that swap's last decision" {
  set_time_limit(120s)
  var rng = random.new(u64(each(0..3)))
  without_rounds(() => {
    (members, owner) = (agree_on_two_swaps(), log_in("owner"))
    var sent = [[0, 0], [0, 0]]
    for _ in 0..16 {
      (swap, author) = (rng.below(2), rng.below(2))
      for _ in 0..4 {
        allowed = min(3, 20 - sent[swap][author])
        statuses = tasks.map_index(3, _ => report(members[author], "No show", swap + 1).status())
        expect statuses.sorted() == List.filled(allowed, 200) + List.filled(3 - allowed, 409)
        sent[swap][author] += allowed
      }

      if rng.below(4) == 0 {
        expect decide(owner, "proceed", [], swap + 1).status() == 200
        sent[swap] = [0, 0]
      }
    }
  })
}

test "withdrawing an item from an agreed or disputed swap is refused as reserved" {
  with_server(() => {
    (ada, _, chidi) = agree_on_triangle()
    expect conflict_in(ada.delete("/listings/1")) == "reserved" and proposals() == ["1 2 3 agreed"]
    expect report(chidi, "No show").status() == 200
    expect conflict_in(ada.delete("/listings/1")) == "reserved"
      and proposals() == ["1 2 3 disputed"]
  })
}

fn item_at(seen: Reply, path: Str) -> Text {
  ["title", "description", "category", "city"]
    .map(field => seen.text_at("{path}.{field}"))
    .join(", ")
}

// The second time, each pair meets in a different city, and the ring isn't in the order of age.
test "members and moderators see each item with its own title, description, category and city" {
  (order, cities) =
    each(([0, 1, 2], ["lagos", "lagos", "lagos"]), ([0, 2, 1], ["kano", "lagos", "jos"]))
  titles = ["Tecno Spark", "Raleigh", "Tiger 950"]
  descriptions = ["Cracked screen", "New tires", "Needs a plug"]
  kinds = ["phone", "bicycle", "generator"]
  items = List.filled_by(3, i => "{titles[i]}, {descriptions[i]}, {kinds[i]}, {cities[i]}")
  with_server(() => {
    members = [join("ada"), join("bayo"), join("chidi")]
    for i in order {
      body = json.object()
        .put("title", titles[i])
        .put("description", descriptions[i])
        .put("category", kinds[i])
        .put("wants", [kinds[(i + 1) % 3]])
        .put("cities", [cities[(i + 1) % 3], cities[i]])
        .put("contact", "0803")

      expect members[i].post("/listings", body.finish()).status() == 201
    }

    wait_for_round()
    for i, member in members {
      seen = member.get("/proposals/1")
      expect item_at(seen, "you_give") == items[i]
      expect item_at(seen, "you_receive") == items[(i + 1) % 3]
      expect List.filled_by(3, at => item_at(seen, "ring.{at}")) == items
      expect act(member, "accept").status() == 200
    }

    expect report(members[2], "No show").status() == 200
    dispute = log_in("owner").get("/disputes/1")
    expect List.filled_by(3, at => item_at(dispute, "ring.{at}.item")) == items
  })
}

// ## Values

test "a value is a whole number of naira, and an item without one counts as 0" {
  without_rounds(() => {
    (ada, visitor) = (join("ada"), anonymous())
    for value in ["0", "-1", "1.5", "1000000001", `"5"`] {
      expect ada.post("/listings", listing_json("phone", "fan", more: `"value":` + value)).status()
        == 400
    }

    expect ada.post("/listings", listing_json("phone", "fan", more: `"value":1`)).int_at("value")
      == 1
    expect ada.post("/listings", listing_json("phone", "fan", more: `"value":1000000000`))
        .int_at("value")
      == 1_000_000_000
    expect not ada.post("/listings", listing_json("phone", "fan")).contains(`"value"`)
    expect visitor.get("/listings/1").int_at("value") == 1
    expect not visitor.get("/listings/3").contains(`"value"`)
    expect visitor.get("/listings").int_at("items.2.value") == 1
    expect ada.get("/my/listings").int_at("items.2.value") == 1

    expect ids_in(visitor.get("/listings?min_value=0")) == [3, 2, 1]
    expect ids_in(visitor.get("/listings?min_value=1")) == [2, 1]
    expect ids_in(visitor.get("/listings?min_value=2")) == [2]
    expect visitor.get("/listings?min_value=-1").status() == 400

    expect set_terms(ada, 1, "fan", "jos", more: `"value":2`).status() == 400
  })
}

test "members and moderators see each item with its own value, if it has one" {
  with_server(() => {
    (ada, bayo) = (join("ada"), join("bayo"))
    list(ada, "phone", "fan", more: `"value":100000`)
    list(bayo, "fan", "phone")
    wait_for_round()
    seen = bayo.get("/proposals/1")
    expect seen.int_at("you_receive.value") == 100_000 and seen.int_at("ring.0.value") == 100_000
    expect not seen.json_at("you_give").contains("value")

    all_act([ada, bayo], "accept", 1)
    expect report(ada, "No show").status() == 200
    dispute = log_in("owner").get("/disputes/1")
    expect dispute.int_at("ring.0.item.value") == 100_000
    expect not dispute.json_at("ring.1").contains("value")
  })
}

// ## Minimums, picks and passes

fn has_private_terms(reply: Reply) -> Bool {
  ["min_value", "picks", "passes"].any(field => reply.contains(field))
}

test "a member is offered the oldest item that meets their minimum" {
  without_rounds(() => {
    (ada, dayo) = (join("ada"), join("dayo"))
    list(ada, "phone", "laptop", more: `"value":100000,"min_value":80000`)
    list(join("bayo"), "laptop", "phone", more: `"value":79999`)
    list(join("chidi"), "laptop", "phone")
    list(dayo, "laptop", "phone", more: `"value":80000`)
    list(join("efe"), "laptop", "phone", more: `"value":500000`)
    expect ids_in(anonymous().get("/listings?category=laptop&min_value=79999")) == [5, 4, 2]

    run_round()
    expect proposals() == ["1 4 pending"]
    expect ada.get("/proposals/1").int_at("you_receive.value") == 80_000
    expect dayo.get("/proposals/1").int_at("you_receive.value") == 100_000
  })
}

test "a minimum turns a direct swap into a ring, and its moderator sees only the values" {
  without_rounds(() => {
    members = [join("ada"), join("bayo"), join("chidi")]
    list(members[0], "phone", "laptop", more: `"value":100000,"min_value":80000`)
    list(members[1], "laptop", "phone generator", more: `"value":150000,"min_value":120000`)
    list(members[2], "generator", "phone", more: `"value":130000,"min_value":90000`)
    run_round()
    expect proposals() == ["1 2 3 pending"]
    expect members.map(member => member.get("/proposals/1").text_at("you_receive.category"))
      == ["laptop", "generator", "phone"]

    all_act(members, "accept", 1)
    expect report(members[0], "No show").status() == 200
    seen = add_moderator("musa").get("/disputes/1")
    expect List.filled_by(3, i => seen.int_at("ring.{i}.item.value")) == [100_000, 150_000, 130_000]
    expect not has_private_terms(seen)
  })
}

test "a pick needs no want or value, but does need a city in common and no pass" {
  passes = each("[]", "[2]")
  without_rounds(() => {
    list(join("chidi"), "fan", "phone", "kano")
    list(join("bayo"), "bicycle", "phone")
    added = join("ada").post(
      "/listings",
      listing_json("phone", "", more: `"min_value":50000,"picks":[1,2,1],"passes":` + passes),
    )
    expect private_terms(added) == "50000 [1,2] {passes}"
    shown = anonymous().get("/listings/3")
    expect shown.json_at("wants") == "[]" and not has_private_terms(shown)

    run_round()
    expect proposals().join("") == if passes == "[]" { "2 3 pending" } else { "" }
  })
}

test "a pick gets no priority, and doesn't bring back a refused ring" {
  without_rounds(() => {
    for name in ["bayo", "chidi"] { list(join(name), "laptop", "phone") }
    ada = join("ada")
    list(ada, "phone", "laptop", more: `"picks":[2]`)
    run_round()
    expect proposals() == ["1 3 pending"] and act(ada, "refuse").status() == 200

    expect set_terms(ada, 3, "", more: `"picks":[1]`).status() == 200
    run_round()
    expect proposals() == ["1 3 refused"]

    expect set_terms(ada, 3, "", more: `"picks":[2]`).status() == 200
    run_round()
    expect proposals() == ["1 3 refused", "2 3 pending"]
  })
}

test "new terms keep what they leave out, and change nothing if they're refused" {
  without_rounds(() => {
    (ada, bayo) = (join("ada"), join("bayo"))
    for _ in 0..3 { list(bayo, "fan", "car") }
    expect bayo.delete("/listings/3").status() == 200
    expect private_terms(ada.post("/listings", listing_json("watch", "car"))) == "0 [] []"
    list(ada, "phone", "laptop", more: `"min_value":80000,"picks":[1],"passes":[2]`)
    nulls = `"min_value":null,"picks":null,"passes":null`
    for (wants, more) in [("fan", ""), ("fan", nulls), ("", "")] {
      expect private_terms(set_terms(ada, 5, wants, more: more)) == "80000 [1] [2]"
    }

    before = ada.get("/my/listings").body
    expect set_terms(ada, 5, "", more: `"picks":[]`).status() == 400
    expect set_terms(ada, 4, "").status() == 400
    for ids in [`"picks":[4]`, `"passes":[5]`, `"passes":[1,99]`, `"picks":[-1]`] {
      for reply in [
        set_terms(ada, 5, "car", more: ids),
        ada.post("/listings", listing_json("fan", "car", more: ids)),
      ] {
        expect reply.status() == 400 and reply.text_at("code") == "unknown_listing"
      }
    }

    expect ada.get("/my/listings").body == before
    expect private_terms(set_terms(ada, 5, "", more: `"picks":[3,1,3],"passes":[2,2,1]`))
      == "80000 [3,1] [2,1]"
    expect private_terms(ada.get("/my/listings"), "items.1.") == "0 [] []"
    cleared = set_terms(ada, 5, "fan", more: `"min_value":0,"picks":[],"passes":[]`)
    expect private_terms(cleared) == "0 [] []"
  })
}

test "new terms are refused for their range, owner, status, wants and ids, in that order" {
  without_rounds(() => {
    (ada, bayo) = (join("ada"), join("bayo"))
    _ = propose_with(list(ada, "phone", "fan"), [bayo])
    terms = `"picks":[],"passes":[99]`
    expect set_terms(bayo, 1, "", more: terms + `,"min_value":-1`).status() == 400
    expect set_terms(bayo, 1, "", more: terms).status() == 404
    expect conflict_in(set_terms(ada, 1, "", more: terms)) == "reserved"

    expect act(ada, "refuse").status() == 200
    no_want = set_terms(ada, 1, "", more: terms)
    expect no_want.status() == 400 and not no_want.body.contains(`"code"`)
    unknown = set_terms(ada, 1, "fan", more: `"picks":[],"passes":[99]`)
    expect unknown.status() == 400 and unknown.text_at("code") == "unknown_listing"

    expect ada.delete("/listings/1").status() == 200
    expect conflict_in(set_terms(ada, 1, "", more: terms)) == "closed"
  })
}

test "each term has a limit, which repeats count toward" {
  without_rounds(() => {
    ada = join("ada")
    list(join("bayo"), "fan", "car")
    id = list(ada, "phone", "fan")
    for (field, value, is_valid) in [
      ("min_value", "{1_000_000_000}", true),
      ("min_value", "{1_000_000_001}", false),
      ("min_value", "{-1}", false),
      ("picks", "{List.filled(50, 1)}", true),
      ("picks", "{List.filled(51, 1)}", false),
      ("passes", "{List.filled(100, 1)}", true),
      ("passes", "{List.filled(101, 1)}", false),
    ] {
      term = "{json.quote(field)}:{value}"
      added = ada.post("/listings", listing_json("phone", "fan", more: term))
      changed = set_terms(ada, id, "fan", more: term)
      expect (added.status(), changed.status()) == if is_valid { (201, 200) } else { (400, 400) }
    }
  })
}

test "when terms that rule out an item race its proposal, just one of them wins" {
  (wants, more) = each(("fan", `"min_value":1`), ("fan", `"passes":[2]`), ("", `"picks":[3]`))
  without_rounds(() => {
    (ada, bayo) = (join("ada"), join("bayo"))
    list(ada, "phone", "fan")
    for _ in 0..2 { list(bayo, "fan", "phone") }
    expect set_terms(ada, 1, wants, more: more).status() == 200 and not propose([1, 2])
    expect set_terms(ada, 1, "fan", more: `"min_value":0,"passes":[]`).status() == 200

    (is_proposed, status) = simulate(
      only: [],
      () => tasks.all(() => propose([1, 2]), () => set_terms(ada, 1, wants, more: more).status()),
    )

    expect status == if is_proposed { 409 } else { 200 }
  })
}

test "listings from before these terms have none, and are still matched" {
  steps_before_values = database.Migrations.steps[..28]
  inserts: [Sql] = [
    """
      insert into st_member (id, name, login_name, stamp) values ('a', 'a', 'a', ''), ('b', 'b', 'b', '');
      insert into listing (member_id, category, wants, cities, title, description, contact) values
        ('a', 'phone', array['fan'], array['lagos'], '', '', ''),
        ('b', 'fan', array['phone'], array['lagos'], '', '', '')
      """,
  ]

  test_db.run(main, steps_before_values, inserts: inserts, () => {
    wait_for_round()
    expect proposals() == ["1 2 pending"]
    expect column("""
      select count(*) from listing where value is null and min_value = 0 and cardinality(picks || passes) = 0
      """)
      == ["2"]
  })
}

// ## Passing on an item

test "a pass keeps an item from coming back in another ring, and a plain refusal doesn't" {
  (action, passes, next) = each(("pass", "[2]", "1 4 3"), ("refuse", "[]", "1 2 3"))
  without_rounds(() => {
    (ada, bayo) = (join("ada"), join("bayo"))
    list(ada, "phone", "laptop")
    list(bayo, "laptop", "phone fan")
    list(join("chidi"), "fan", "phone")
    list(join("dayo"), "laptop", "fan")
    run_round()
    expect proposals() == ["1 2 pending"]

    reply = act(ada, action)
    expect reply.status() == 200 and reply.body == `{"id":1,"status":"refused"}`
    expect listing_statuses() == "open open open open"
    expect newest_terms_of(ada) == "0 [] {passes}" and newest_terms_of(bayo) == "0 [] []"
    run_round()
    expect proposals() == ["1 2 refused", "{next} pending"]
  })
}

test "a pass is on the item that I'd receive, and only for the listing that I'd give" {
  with_server(() => {
    (_, bayo, _) = propose_triangle()
    list(bayo, "car", "generator")
    expect act(bayo, "accept").status() == 200 and act(bayo, "pass").status() == 200
    expect column("select array_to_string(passes, ' ') from listing order by id")
      == ["", "3", "", ""]
  })
}

test "a passed item's old proposal shows its corrected value, and listed again it's a new item" {
  without_rounds(() => {
    (ada, bayo) = propose_phone(100_000, `"min_value":null`)
    expect act(bayo, "pass").status() == 200 and correct(ada, 1, 60_000).status() == 200
    seen = bayo.get("/proposals/1")
    expect seen.text_at("status") == "refused" and seen.int_at("you_receive.value") == 60_000

    expect ada.delete("/listings/1").status() == 200
    list(ada, "phone", "laptop", more: `"value":60000`)
    run_round()
    expect proposals() == ["1 2 refused", "2 3 pending"] and newest_terms_of(bayo) == "0 [] [1]"
  })
}

// Gives the admin this many withdrawn listings, and returns their ids with commas between them.
fn add_closed_listings(count: Int) -> Text {
  owner = log_in("owner")
  List
    .filled_by(count, _ => owner.delete("/listings/{list(owner, "car", "fan")}").json_at("id"))
    .join(",")
}

test "a pass that would be a listing's 101st changes nothing" {
  without_rounds(() => {
    (ada, bayo, chidi) = (join("ada"), join("bayo"), join("chidi"))
    passes = `"passes":[` + add_closed_listings(99) + "]"
    phone = list(ada, "phone", "laptop", more: passes)
    for member in [chidi, bayo] { list(member, "laptop", "phone") }
    run_round()
    expect act(ada, "pass").status() == 200
    expect ada.get("/my/listings").int_at("items.0.passes.99") == 101
    run_round()

    expect conflict_in(set_terms(ada, phone, "laptop", more: `"passes":[]`)) == "reserved"
    expect conflict_in(act(ada, "pass", 2)) == "too_many_passes"
    expect proposals() == ["100 101 refused", "100 102 pending"]
    expect act(chidi, "pass", 2).status() == 404 and act(ada, "refuse", 2).status() == 200
    for member in [ada, bayo] { expect conflict_in(act(member, "pass", 2)) == "not_pending" }
    expect newest_terms_of(bayo) == "0 [] []"
    expect ada.get("/my/listings").int_at("items.0.passes.size") == 100
  })
}

test "when two passes race the last acceptance, only the winner leaves a mark" {
  with_server(() => {
    (ada, bayo, chidi) = propose_triangle()
    all_act([ada, bayo], "accept", 1)
    (members, actions) = ([ada, bayo, chidi], ["pass", "pass", "accept"])
    statuses =
      simulate(only: [], () => tasks.map_index(3, i => act(members[i], actions[i]).status()))
    expect statuses.sorted() == [200, 409, 409]
    expect newest_terms_of(ada) == if statuses[0] == 200 { "0 [] [2]" } else { "0 [] []" }
    expect newest_terms_of(bayo) == if statuses[1] == 200 { "0 [] [3]" } else { "0 [] []" }
    expect proposals() == [if statuses[2] == 200 { "1 2 3 agreed" } else { "1 2 3 refused" }]
  })
}

// ## Correcting a value

test "an item that's given a value is browsed and matched by it" {
  without_rounds(() => {
    ada = join("ada")
    added = ada.post("/listings", listing_json("phone", "laptop"))
    list(join("bayo"), "laptop", "phone", more: `"min_value":80000`)
    run_round()
    expect proposals().is_empty()

    wait(1m)
    reply = correct(ada, 1, 80_000)
    expect reply.status() == 200 and reply.int_at("value") == 80_000
    expect reply.body.replace(`"value":80000,`, "") == added.body
    expect ids_in(anonymous().get("/listings?category=phone&min_value=80000")) == [1]
    run_round()
    expect proposals() == ["1 2 pending"]
  })
}

test "a corrected item keeps its age and its picks, and is matched at its new value" {
  (before, after, picks, ring) = each(
    (10_000, 100_000, "[]", "1 3"),
    (799_990, 79_999, "[]", "2 3"),
    (799_990, 79_999, "[1]", "1 3"),
  )

  without_rounds(() => {
    ada = join("ada")
    list(ada, "phone", "laptop", more: `"value":` + "{before}")
    list(join("chidi"), "phone", "laptop", more: `"value":100000`)
    list(join("bayo"), "laptop", "phone", more: `"min_value":80000,"picks":` + picks)
    expect correct(ada, 1, after).status() == 200
    run_round()
    expect proposals() == ["{ring} pending"]
  })
}

test "a correction doesn't undo a pass, or bring back a refused ring" {
  (action, passes) = each(("pass", "[1]"), ("refuse", "[]"))
  without_rounds(() => {
    (ada, bayo) = (join("ada"), join("bayo"))
    list(ada, "phone", "laptop", more: `"value":50000`)
    list(bayo, "laptop", "phone")
    run_round()
    expect act(bayo, action).status() == 200 and correct(ada, 1, 150_000).status() == 200
    expect newest_terms_of(bayo) == "0 [] {passes}"
    run_round()
    expect proposals() == ["1 2 refused"]
  })
}

test "a paused item is corrected, and stays paused with the same terms" {
  without_rounds(() => {
    (ada, bayo) = (join("ada"), join("bayo"))
    for _ in 0..2 { list(bayo, "fan", "car") }
    list(ada, "phone", "fan", more: `"value":60000,"min_value":40000,"picks":[1],"passes":[2]`)
    paused = ada.post("/listings/3/pause", "")
    expect paused.text_at("status") == "paused" and private_terms(paused) == "40000 [1] [2]"
    for value in [1, 1_000_000_000, 1_000_000_000] {
      reply = correct(ada, 3, value)
      expect reply.status() == 200
      expect reply.body == paused.body.replace(`"value":60000`, `"value":` + "{value}")
      expect ada.get("/my/listings").json_at("items.0") == reply.body
    }
  })
}

test "a correction needs a valid value, then the owner, and then a listing that isn't closed" {
  without_rounds(() => {
    (ada, others) = (join("ada"), [join("bayo"), log_in("owner")])
    list(ada, "phone", "laptop", more: `"value":60000`)
    for is_closed in [false, true] {
      if is_closed { expect ada.delete("/listings/1").status() == 200 }
      for body in [
        `{}`,
        `{"value":null}`,
        `{"value":0}`,
        `{"value":1.5}`,
        `{"value":1000000001}`,
        `{"value":70000,"title":"New"}`,
      ] {
        for member in [ada, others[0]] {
          expect member.put("/listings/1/value", body).status() == 400
        }
      }

      for value in [60_000, 70_000] {
        for other in others { expect correct(other, 1, value).status() == 404 }
        expect correct(anonymous(), 1, value).status() == 401
        if is_closed { expect conflict_in(correct(ada, 1, value)) == "closed" }
      }

      expect column("select value from listing") == ["60000"]
    }
  })
}

test "a retried correction doesn't undo a later one" {
  without_rounds(() => {
    ada = join("ada")
    (id, retrying) = (list(ada, "phone", "fan"), ada.with_header("idempotency-key", "k"))
    first = correct(retrying, id, 500)
    expect first.status() == 200 and correct(ada, id, 600).status() == 200
    expect correct(retrying, id, 500).body == first.body
    expect column("select value from listing") == ["600"]
  })
}

test "while a proposal is pending, a value can be raised but not lowered, whatever its receiver's terms" {
  terms = each(`"min_value":80000`, `"min_value":0`, `"min_value":80000,"picks":[1]`)
  has_accepted = each(true, false)
  without_rounds(() => {
    (ada, bayo) = propose_phone(100_000, terms)
    if has_accepted { all_act([bayo], "accept", 1) }
    before = bayo.get("/proposals/1").body
    wait(1m)
    refusal = correct(ada, 1, 99_999)
    expect conflict_in(refusal) == "reserved"
    for value in [80_000, 79_999, 1] { expect correct(ada, 1, value).body == refusal.body }
    expect bayo.get("/proposals/1").body == before

    for value in [100_000, 120_000] {
      reply = correct(ada, 1, value)
      expect reply.int_at("value") == value and reply.text_at("status") == "reserved"
    }

    expect conflict_in(correct(ada, 1, 100_000)) == "reserved"
    expect bayo.get("/proposals/1").body == before.replace(`"value":100000`, `"value":120000`)
    expect act(ada, "refuse").status() == 200 and correct(ada, 1, 1_000).text_at("status") == "open"
  })
}

test "a correction can't change an agreed swap, or keep its dispute from being decided" {
  without_rounds(() => {
    (ada, bayo) = propose_phone(100_000, `"min_value":80000`)
    all_act([ada, bayo], "accept", 1)
    for reply in [correct(ada, 1, 100_001), correct(ada, 1, 99_999), correct(bayo, 2, 50_000)] {
      expect conflict_in(reply) == "reserved"
    }

    expect correct(ada, 1, 100_000).status() == 200 and correct(ada, 1, 0).status() == 400
    expect correct(bayo, 1, 1).status() == 404

    expect report(bayo, "No show").status() == 200
    owner = log_in("owner")
    version = read_version(owner)
    expect conflict_in(correct(ada, 1, 100_001)) == "reserved"
    expect decide_on(version, owner, "cancel", []).status() == 200
    expect correct(ada, 1, 1_000).text_at("status") == "paused"
  })
}

test "a proposal is agreed at a raised value, on the acceptances that it had" {
  without_rounds(() => {
    (ada, bayo) = propose_phone(10_000, `"min_value":null`)
    all_act([bayo], "accept", 1)
    expect correct(ada, 1, 100_000).status() == 200 and correct(bayo, 2, 1).status() == 200
    expect act(ada, "accept").text_at("status") == "agreed"
    expect report(bayo, "No show").status() == 200
    expect log_in("owner").get("/disputes/1").int_at("ring.0.item.value") == 100_000
  })
}

// A correction has more to read, so it only wins with a head start.
test "a raise that races the last acceptance is made or refused whole, and a cut is always refused" {
  (head_start, value) = (each(0ms, 2ms, 50ms), each(79_999, 100_001))
  without_rounds(() => {
    (ada, bayo) = propose_phone(100_000, `"min_value":80000`)
    all_act([ada], "accept", 1)
    (correction, agreed_at) = simulate(
      only: [],
      () => tasks.all(
        () => correct(ada, 1, value),
        () => {
          wait(head_start)
          expect act(bayo, "accept").text_at("status") == "agreed"
          bayo.get("/proposals/1").int_at("you_receive.value")
        },
      ),
    )

    expect bayo.get("/proposals/1").int_at("you_receive.value") == agreed_at
    if correction.status() == 200 {
      expect agreed_at == 100_001
    } else {
      expect conflict_in(correction) == "reserved" and agreed_at == 100_000
    }
  })
}

test "when a value that's too low races its proposal, just one of them wins" {
  without_rounds(() => {
    ada = join("ada")
    list(ada, "phone", "laptop", more: `"value":100000`)
    list(join("bayo"), "laptop", "phone", more: `"min_value":80000`)
    (is_proposed, reply) =
      simulate(only: [], () => tasks.all(() => propose([1, 2]), () => correct(ada, 1, 79_999)))

    value = ada.get("/my/listings").int_at("items.0.value")
    if is_proposed {
      expect conflict_in(reply) == "reserved"
      expect proposals() == ["1 2 pending"] and value == 100_000
    } else {
      expect reply.status() == 200 and listing_statuses() == "open open" and value == 79_999
    }
  })
}

// ## A model of one ring, written from README.md and NOTES.md
// It says exactly which requests succeed, so it also notices a rule that refuses too much.

type Member = ada | bayo | chidi
type SmallValue = Int where 1 <= it <= 4

type Action =
  | accept(Member)
  | refuse(Member)
  | pass(Member)
  | receive(Member)
  | report(Member)
  | withdraw(Member)
  | resume(Member)
  | correct(member: Member, value: SmallValue)
  | decide(is_canceled: Bool, moved: [Bool; 3])
  | miss_deadline

type Actions = List<Action> where it.size <= 8

// The arrays are in the order of the members, and `moved` is about the item that each one gives.
// Ada, who receives Bayo's item, has a minimum of 2.
type Model {
  status: Text = "pending",
  answers: [Text; 3] = ["waiting", "waiting", "waiting"],
  moved: [Bool; 3] = [false, false, false],
  listings: [Text; 3] = ["reserved", "reserved", "reserved"],
  values: [Int; 3] = [0, 3, 0],
}

fn Model.is_under_way(self) -> Bool { @status == "agreed" or @status == "disputed" }

fn Model.end(edit self, status: Str) {
  @status = status
  for i in 0..3 {
    is_paused = status == "canceled" or (status == "expired" and @answers[i] == "waiting")
    @listings[i] = if @moved[i] { "swapped" } else if is_paused { "paused" } else { "open" }
  }
}

// Returns "ok", or the code of the 409 with which the action has to be refused.
fn Model.apply(edit self, action: Action) -> Text {
  match action {
    :accept(member) => {
      if @status != "pending" { return "not_pending" }
      @answers[Int(member)] = "accepted"
      if not @answers.has("waiting") { @status = "agreed" }
    }
    :refuse(member) | :pass(member) => {
      if @status != "pending" { return "not_pending" }
      @answers[Int(member)] = "refused"
      @end("refused")
    }
    :receive(member) => {
      if not @is_under_way() { return "not_under_way" }
      @moved[(Int(member) + 1) % 3] = true
      if @status == "agreed" and not @moved.has(false) { @end("completed") }
    }
    :report(_) => {
      if not @is_under_way() { return "not_under_way" }
      @status = "disputed"
    }
    :withdraw(member) => {
      _ = @apply(:refuse(member))
      return @set_listing(member, "withdrawn")
    }
    :resume(member) => return @set_listing(member, "open")
    :correct(member, value) => {
      if @listings[Int(member)] is "swapped" | "withdrawn" { return "closed" }
      if @status == "pending" and value < @values[Int(member)] { return "reserved" }
      if @is_under_way() and value != @values[Int(member)] { return "reserved" }
      @values[Int(member)] = value
    }
    :decide(is_canceled, moved) => {
      if @status != "disputed" { return "not_disputed" }
      if is_canceled and not moved.has(false) { return "nothing_to_cancel" }
      @moved = moved
      @status = "agreed"
      if is_canceled { @end("canceled") } else if not moved.has(false) { @end("completed") }
    }
    :miss_deadline => {
      if @status == "pending" {
        @end("expired")
      } else if @status == "agreed" {
        @status = "disputed"
      }
    }
  }

  "ok"
}

fn Model.set_listing(edit self, member: Member, status: Str) -> Text {
  match @listings[Int(member)] {
    "reserved" => return "reserved"
    "swapped" | "withdrawn" => return "closed"
    else => @listings[Int(member)] = status
  }

  "ok"
}

// Returns "ok", or a 409's code. It logs in each time, since a session doesn't outlast many
// deadlines.
fn perform(action: Action) -> Text {
  reply = match action {
    :accept(member) => act(log_in(member.name), "accept")
    :refuse(member) => act(log_in(member.name), "refuse")
    :pass(member) => act(log_in(member.name), "pass")
    :receive(member) => act(log_in(member.name), "received")
    :report(member) => report(log_in(member.name), "No show")
    :withdraw(member) => log_in(member.name).delete("/listings/{Int(member) + 1}")
    :resume(member) => log_in(member.name).post("/listings/{Int(member) + 1}/resume", "")
    :correct(member, value) => correct(log_in(member.name), Int(member) + 1, value)
    :decide(is_canceled, moved) => {
      ids = [1, 2, 3].filter(id => moved[id - 1])
      decide(log_in("owner"), if is_canceled { "cancel" } else { "proceed" }, ids)
    }
    :miss_deadline => {
      stop_for(day * 14)
      return "ok"
    }
  }

  if reply.status() == 200 { "ok" } else { conflict_in(reply) }
}

fn expect_like_model(actions: [Action]) {
  with_server(() => {
    (ada, bayo, _) = list_triangle()
    expect set_terms(ada, 1, "bicycle", "lagos kano", more: `"min_value":2`).status() == 200
      and correct(bayo, 2, 3).status() == 200
    wait_for_round()
    expect proposals() == ["1 2 3 pending"]

    var model = Model {}
    for action in actions {
      expect perform(action) == model.apply(action)
      expect proposals() == ["1 2 3 {model.status}"]
      expect listing_statuses() == model.listings.join(" ")
      expect column("select coalesce(value, 0) from listing order by id")
        == model.values.map(value => "{value}")

      seen = log_in("ada").get("/proposals/1")
      expect seen.contains("Call about") == model.is_under_way()
      for i in 0..3 {
        expect seen.text_at("ring.{i}.answer") == model.answers[i]
        expect seen.json_at("ring.{i}.is_handed_over") == "{model.moved[i]}"
      }
    }
  })
}

// Generated actions alone would seldom get far, so they follow some of these.
const way_to_dispute: List<Action> = [
  :accept(:bayo),
  :accept(:chidi),
  :accept(:ada),
  :receive(:ada),
  :receive(:bayo),
  :report(:chidi),
]

type Progress = Int where 0 <= it <= 6

test "the server agrees with a model of one ring" (progress: Progress, actions: Actions) {
  set_time_limit(120s)
  expect_like_model(way_to_dispute[..progress] + actions)
}

test "the server agrees with the model on each decision, and on what follows it" {
  set_time_limit(120s)
  (is_canceled, moved) =
    (each(false, true), each([false, false, false], [true, false, true], [true, true, true]))
  decision = Action.decide(is_canceled, moved)
  expect_like_model(
    way_to_dispute
      + [:receive(:chidi), decision, :miss_deadline, decision, :resume(:ada), :withdraw(:bayo)]
  )
}

test "a member's action gets the model's answer in every status" {
  set_time_limit(120s)
  way = each<List<Action>>(
    [],
    [:refuse(:bayo)],
    [:miss_deadline],
    way_to_dispute[..3],
    way_to_dispute[..5] + [:receive(:chidi)],
    way_to_dispute,
    way_to_dispute + [:decide(is_canceled: true, moved: [false, true, true])],
  )

  action = each<Action>(
    :accept(:ada),
    :refuse(:ada),
    :pass(:ada),
    :receive(:ada),
    :report(:ada),
    :withdraw(:ada),
    :resume(:ada),
    :correct(member: :bayo, value: 1),
    :correct(member: :bayo, value: 2),
    :correct(member: :bayo, value: 3),
    :correct(member: :ada, value: 4),
  )
  expect_like_model(way + [action])
}

// What a moderator saw of the dispute at one time.
type Reading { version: Int, status: Text, details: Text }

fn read_dispute(moderator: TestClient) -> Reading {
  seen = moderator.get("/disputes/1")
  details = seen.json_at("ring") + seen.json_at("notes")
  Reading { version: seen.int_at("version"), status: seen.text_at("status"), details }
}

fn Reading.looks_like(self, other: Reading) -> Bool {
  @status == other.status and @details == other.details
}

// None of these ends the swap, and the last leaves it in dispute.
const dispute_events: List<Action> = [
  :receive(:ada),
  :receive(:bayo),
  :report(:ada),
  :report(:chidi),
  :correct(member: :ada, value: 2),
  :correct(member: :ada, value: 3),
  :decide(is_canceled: false, moved: [false, false, false]),
  :decide(is_canceled: false, moved: [false, true, true]),
  :miss_deadline,
]

test "a decision takes effect exactly when the dispute still looks as the moderator read it" {
  set_time_limit(120s)
  var rng = random.new(u64(each(0..6)))
  events = List.filled_by(8, _ => dispute_events[rng.below(dispute_events.size)])
  with_server(() => {
    _ = propose_triangle()
    for action in way_to_dispute { expect perform(action) == "ok" }
    var readings: List<Reading> = [read_dispute(log_in("owner"))]
    for event in events + [:miss_deadline] {
      _ = perform(event)
      owner = log_in("owner")
      now = read_dispute(owner)
      for stale in readings.filter(earlier => not earlier.looks_like(now)) {
        refusal = decide_on(stale.version, owner, ["cancel", "proceed"][rng.below(2)], [])
        expect read_dispute(owner) == now and stale.version < now.version
        expect refusal.text_at("code")
          == if now.status == "disputed" { "dispute_changed" } else { "not_disputed" }
      }

      readings.push(now)
    }

    oldest_valid = readings.filter(each => each.looks_like(readings[readings.size - 1]))[0]
    expect decide_on(oldest_valid.version, log_in("owner"), "cancel", []).status() == 200
  })
}

// ## Secrets
// Each scene is played in two worlds that differ only in a secret. Outsiders then try every route,
// and have to get the same replies in both.

// two_worlds makes up its writes from those that it has seen succeed.
fn manage_a_listing(member: TestClient, partner: TestClient) {
  id = list(member, "phone", "fan")
  expect set_terms(member, id, "fan").status() == 200
  expect correct(member, id, 500).status() == 200
  for action in ["pause", "resume"] {
    expect member.post("/listings/{id}/{action}", "").status() == 200
  }

  for action in ["refuse", "pass"] { all_act([member], action, propose_with(id, [partner])) }
}

// The first report isn't a secret, since it changes the proposal's status.
test "a moderator in a disputed ring can't tell that another member has sent a report" {
  set_time_limit(10m)
  two_worlds.run(without_rounds, worlds => {
    (ada, bayo) = (add_moderator("ada"), join("bayo"))
    all_act([ada, bayo], "accept", propose_with(list(ada, "phone", "fan"), [bayo]))
    expect report(ada, "Bayo was late").status() == 200
    _ = worlds.secretly(owner: bayo, outsiders: [ada], () => report(bayo, "Ada was rude"))
    expect decide(log_in("owner"), "proceed", []).status() == 200
    expect report(ada, "He never came").status() == 200
    manage_a_listing(ada, bayo)
    worlds.also_get(["/proposals/1/notes?limit=1", "/proposals/1/notes?limit=2"])
  })
}

// Gives the member eight phones with these contact details, and returns what they then see.
fn confide_contact(member: TestClient, contact: Str) -> Reply {
  for _ in 0..8 { list(member, "phone", "fan", contact: contact) }
  member.get("/my/listings")
}

// Ada's phones end up in every kind of ring that must hide her number from Bayo, who is a
// moderator.
test "no reply depends on contact details that the caller may not see" {
  set_time_limit(10m)
  two_worlds.run(without_rounds, worlds => {
    (ada, bayo, chidi, dayo) = (join("ada"), add_moderator("bayo"), join("chidi"), join("dayo"))
    _ = worlds.secretly_either(
      owner: ada,
      outsiders: [bayo],
      () => confide_contact(ada, "0803 111 1111"),
      () => confide_contact(ada, "Ask for Ada at the market"),
    )

    // With Bayo: one swap that's called off, one that's completed, one refused and one pending.
    all_act([ada, bayo], "accept", propose_with(1, [bayo]))
    expect report(bayo, "No show").status() == 200
    expect decide(log_in("owner"), "cancel", []).status() == 200
    completed = propose_with(2, [bayo])
    for action in ["accept", "received"] { all_act([ada, bayo], action, completed) }
    all_act([bayo], "refuse", propose_with(3, [bayo]))
    all_act([bayo], "accept", propose_with(4, [bayo]))

    // Across a ring of four from him, where they never meet: one that's agreed and one in dispute.
    everyone = [ada, chidi, bayo, dayo]
    all_act(everyone, "accept", propose_with(5, everyone[1..]))
    disputed = propose_with(6, everyone[1..])
    all_act(everyone, "accept", disputed)
    expect report(bayo, "No show", disputed).status() == 200

    // Without him, in a swap that was never disputed. The last phone stays open.
    all_act([ada, chidi], "accept", propose_with(7, [chidi]))
    manage_a_listing(bayo, chidi)
  })
}

// Ada's phones end up in a dispute that Bayo moderates, in a ring of his that she turns down, and
// in one that they agree on.
fn trade_on_terms(ada: TestClient, bayo: TestClient, terms: Str, answer: Str) -> Reply {
  for _ in 0..3 { list(ada, "phone", "fan", more: terms) }
  expect propose([1, 5]) and propose([2, 6]) and propose([3, 7])

  expect act(bayo, "accept", 2).status() == 200
  act(ada, answer, 2)
}

test "no reply to anyone else depends on a minimum, a pick, or whether a refusal was a pass" {
  set_time_limit(10m)
  two_worlds.run(without_rounds, worlds => {
    (ada, bayo, chidi) = (join("ada"), add_moderator("bayo"), join("chidi"))
    for member in [chidi, bayo, bayo, bayo] { list(member, "fan", "phone", more: `"value":900`) }
    _ = worlds.secretly_either(
      owner: ada,
      outsiders: [bayo],
      () => trade_on_terms(ada, bayo, `"min_value":700,"picks":[1],"passes":[4]`, "pass"),
      () => trade_on_terms(ada, bayo, `"min_value":0`, "refuse"),
    )

    all_act([ada, chidi], "accept", 1)
    expect report(ada, "No show").status() == 200 and decide(bayo, "proceed", []).status() == 200
    expect report(ada, "No show").status() == 200

    // Bayo tries values on both sides of her minimum, before and after they agree.
    for value in [800, 600, 1_000] { _ = correct(bayo, 3, value) }
    all_act([ada, bayo], "accept", 3)
    all_act([bayo], "received", 3)
    for value in [800, 600, 1_100] { _ = correct(bayo, 3, value) }
    manage_a_listing(bayo, chidi)
  })
}

// Returns the replies to drawn corrections of Ada's phone, and what she then sees, at each stage of
// her swap with Bayo.
fn replies_to_corrections(seed: u64, his_terms: Str) -> List<Text> {
  var rng = random.new(seed), replies = List<Text>()
  without_rounds(() => {
    (ada, bayo) = (join("ada"), join("bayo"))
    for _ in 0..2 { list(ada, "phone", "laptop", more: `"value":5`) }
    list(bayo, "laptop", "phone", more: his_terms)
    run_round()
    cancel = Action.decide(is_canceled: true, moved: [false, false, false])
    for action in [Action.accept(:bayo), :accept(:ada), :report(:bayo), cancel, :resume(:ada)] {
      for _ in 0..8 {
        reply = correct(ada, [1, 1, 1, 2][rng.below(4)], 1 + rng.below(7))
        replies.push("{reply.status()} {reply.body.cut_text(`"created_at"`).0}")
        replies.push(ada.get("/proposals/1").json_at("ring"))
      }

      _ = perform(action)
    }
  })

  replies
}

test "no reply to a correction depends on its receiver's minimum, picks or passes" {
  set_time_limit(120s)
  seed = u64(each(0..3))
  terms = each(`"min_value":5`, `"min_value":3,"picks":[1]`, `"min_value":3,"passes":[2]`)
  expect replies_to_corrections(seed, terms) == replies_to_corrections(seed, `"min_value":0`)
}

// ## The rules, whatever happens

fn act_at_random(member: TestClient, moderator: TestClient, seed: Int) {
  var rng = random.new(u64(seed))
  if rng.below(3) == 0 {
    (kinds, kind) = (["phone", "bicycle", "generator", "fan"], rng.below(4))
    cities = ["lagos", "jos lagos", "kano jos"][rng.below(3)]
    list(member, kinds[kind], kinds[(kind + 1 + rng.below(3) / 2) % 4], cities)
  }

  own = ids_in(member.get("/my/listings"))
  if rng.below(12) == 0 and rng.choice(own) is some(id) {
    expect member.delete("/listings/{id}").status() is 200 | 409
  }

  for id in ids_in(member.get("/proposals?status=pending")) {
    answer = if rng.below(6) == 0 { ["refuse", "pass"][id % 2] } else { "accept" }
    expect act(member, answer, id).status() is 200 | 409
  }

  for id in ids_in(member.get("/proposals?status=agreed")) {
    reply = if rng.below(5) == 0 {
      report(member, "No show", id)
    } else {
      act(member, "received", id)
    }

    expect reply.status() is 200 | 409
  }

  for id in ids_in(moderator.get("/disputes")) {
    expect decide(moderator, ["cancel", "proceed"][rng.below(2)], [], id).status() is 200 | 409
  }
}

test "the rules hold while members, a moderator and the rounds all act at once" {
  set_time_limit(5m)
  with_server(() => {
    (members, musa) = (List.filled_by(6, i => join("member{i}")), add_moderator("musa"))
    for turn in 0..50 {
      tasks.each_index(6, i => act_at_random(members[i], musa, turn * 6 + i))
      expect_no_rule_broken()
      wait(2s)
    }

    for status in ["completed", "refused", "canceled"] {
      expect column("select status from proposal").has(status)
    }
  })
}

// A customer is two members who swap with each other. The tests below start from the requests that
// they see succeed here, and look for `name` in what others are shown.
fn set_up_customer(name: Str) -> Customer {
  (member, partner, owner) = (join(name), join("{name}-partner"), log_in("owner"))
  swaps = List.filled_by<List<Int>>(6, _ => [
    list(member, "phone", "fan", contact: "Call {name} about the phone"),
    list(partner, "fan", "phone", contact: "Call {name} about the fan"),
  ])

  for swap in swaps { expect propose(swap) }

  fans = swaps.map(swap => swap[1])
  named = `"picks":` + "{fans[..2]}" + `,"passes":` + "{fans[2..4]}"
  spare = list(member, "car", "watch", contact: "Call {name} about the car")
  expect correct(member, spare, 500).status() == 200
  expect set_terms(member, spare, "books", "jos").status() == 200
  choosy = list(member, "car", "watch", "kano", more: named)
  expect set_terms(member, choosy, "books", "jos", more: named).status() == 200

  // The newest is left pending, so that the request search has one that it can answer.
  [_, refused, agreed, disputed, passed, completed] =
    ids_in(member.get("/proposals")) else panic("there are six swaps")
  all_act([member], "refuse", refused)
  all_act([member], "pass", passed)
  for id in [agreed, disputed, completed] { all_act([member, partner], "accept", id) }

  expect report(member, "{name} waited all day", completed).status() == 200
  expect decide(owner, "proceed", [], completed).status() == 200
  expect report(member, "{name} waited again", completed).status() == 200
  expect member.get("/proposals/{completed}/notes").status() == 200
  expect decide(owner, "proceed", swaps[0], completed).status() == 200

  // This stays at the version that the first decision had, so that a copy of that can settle it.
  expect report(member, "{name} was late", disputed).status() == 200
  Customer { people: [member], staff: [owner], staff_only: ["/disputes/*", "/moderators/*"] }
}

// Otherwise the access test takes a proposal's id for that of the listing with the same number.
fn with_distinct_ids(scene: fn()) {
  without_rounds(() => {
    execute("select setval('proposal_id_seq', 1000)")

    scene()
  })
}

// This finds each route by itself, including any that's added later. It has no rounds, since those
// would rightly put the two customers in rings together.
test "each route keeps members apart" {
  set_time_limit(10m)
  access_test.run(with_distinct_ids, set_up_customer, [
    :shared("/catalog"),
    :shared_reply("GET /listings"),
    :shared_input("GET /listings/:id", "id"),
    // Picks and passes are meant to be other members' listings. The test gives a list's items an
    // empty name, so it still checks each named input.
    :shared_input("POST /listings", ""),
    :shared_input("PUT /listings/:id/terms", ""),
  ])
}

// Each search takes about a minute, so this tries two seeds and not all 128.
test "no sequence of requests gets a 500" {
  set_time_limit(10m)
  request_search.run(with_server, each(0, 1), set_up_customer)
}
