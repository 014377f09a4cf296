// What has to hold, whatever requests are sent.
import keys { KeyChecks }
import random
import tasks
import server/access_test { Customer }
import server/request_search
import server/scenarios { TestClient, wait }
import ../main { database_keys, with_server, without_rounds }
import ./backstage { column, execute, expect_no_rule_broken, propose }
import ./requests {
  act, add_moderator, all_act, correct, decide, ids_in, join, list, log_in, report, set_terms,
}
import ./swaps

with scenarios, Keys, KeyChecks = database_keys()

fn act_at_random(member: TestClient, moderator: TestClient, seed: Int) {
  var rng = random.new(u64(seed))
  if rng.below(3) == 0 {
    (kinds, kind) = (["phone", "bicycle", "generator", "fan"], rng.below(4))
    cities = ["lagos", "jos lagos", "kano jos"][rng.below(3)]
    list(member, kinds[kind], kinds[(kind + 1 + rng.below(3) / 2) % 4], cities)
  }

  own = ids_in(member.get("/my/listings"))
  if rng.below(12) == 0 and rng.choice(own) is some(id) {
    expect member.delete("/listings/{id}").status() is 200 | 409
  }

  for id in ids_in(member.get("/proposals?status=pending")) {
    answer = if rng.below(6) == 0 { ["refuse", "pass"][id % 2] } else { "accept" }
    expect act(member, answer, id).status() is 200 | 409
  }

  for id in ids_in(member.get("/proposals?status=agreed")) {
    reply = if rng.below(5) == 0 {
      report(member, "No show", id)
    } else {
      act(member, "received", id)
    }

    expect reply.status() is 200 | 409
  }

  for id in ids_in(moderator.get("/disputes")) {
    expect decide(moderator, ["cancel", "proceed"][rng.below(2)], [], id).status() is 200 | 409
  }
}

test "the rules hold while members, a moderator and the rounds all act at once" {
  set_time_limit(5m)
  with_server(() => {
    (members, musa) = (List.filled_by(6, i => join("member{i}")), add_moderator("musa"))
    for turn in 0..50 {
      tasks.each_index(6, i => act_at_random(members[i], musa, turn * 6 + i))
      expect_no_rule_broken()
      wait(2s)
    }

    for status in ["completed", "refused", "canceled"] {
      expect column("select status from proposal").has(status)
    }
  })
}

// A customer is two members who swap with each other. The tests below start from the requests that
// they see succeed here, and look for `name` in what others are shown.
fn set_up_customer(name: Str) -> Customer {
  (member, partner, owner) = (join(name), join("{name}-partner"), log_in("owner"))
  swaps = List.filled_by<List<Int>>(6, _ => [
    list(member, "phone", "fan", contact: "Call {name} about the phone"),
    list(partner, "fan", "phone", contact: "Call {name} about the fan"),
  ])

  for swap in swaps { expect propose(swap) }

  fans = swaps.map(swap => swap[1])
  named = `"picks":` + "{fans[..2]}" + `,"passes":` + "{fans[2..4]}"
  spare = list(member, "car", "watch", contact: "Call {name} about the car")
  expect correct(member, spare, 500).status() == 200
  expect set_terms(member, spare, "books", "jos").status() == 200
  choosy = list(member, "car", "watch", "kano", more: named)
  expect set_terms(member, choosy, "books", "jos", more: named).status() == 200

  // The newest is left pending, so that the request search has one that it can answer.
  [_, refused, agreed, disputed, passed, completed] =
    ids_in(member.get("/proposals")) else panic("there are six swaps")
  all_act([member], "refuse", refused)
  all_act([member], "pass", passed)
  for id in [agreed, disputed, completed] { all_act([member, partner], "accept", id) }

  expect report(member, "{name} waited all day", completed).status() == 200
  expect decide(owner, "proceed", [], completed).status() == 200
  expect report(member, "{name} waited again", completed).status() == 200
  expect member.get("/proposals/{completed}/notes").status() == 200
  expect decide(owner, "proceed", swaps[0], completed).status() == 200

  // This stays at the version that the first decision had, so that a copy of that can settle it.
  expect report(member, "{name} was late", disputed).status() == 200
  Customer { people: [member], staff: [owner], staff_only: ["/disputes/*", "/moderators/*"] }
}

// Otherwise the access test takes a proposal's id for that of the listing with the same number.
fn with_distinct_ids(scene: fn()) {
  without_rounds(() => {
    execute("select setval('proposal_id_seq', 1000)")

    scene()
  })
}

// This finds each route by itself, including any that's added later. It has no rounds, since those
// would rightly put the two customers in rings together.
test "each route keeps members apart" {
  set_time_limit(10m)
  access_test.run(with_distinct_ids, set_up_customer, [
    :shared("/catalog"),
    :shared_reply("GET /listings"),
    :shared_input("GET /listings/:id", "id"),
    // Picks and passes are meant to be other members' listings. The test gives a list's items an
    // empty name, so it still checks each named input.
    :shared_input("POST /listings", ""),
    :shared_input("PUT /listings/:id/terms", ""),
  ])
}

// Each search takes about a minute, so this tries two seeds and not all 128.
test "no sequence of requests gets a 500" {
  set_time_limit(10m)
  request_search.run(with_server, each(0, 1), set_up_customer)
}
