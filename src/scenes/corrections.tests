// Correcting an item's value.
import keys { KeyChecks }
import tasks
import server/scenarios { anonymous, wait }
import ../main { database_keys, without_rounds }
import ./backstage { column, listing_statuses, proposals, propose, run_round }
import ./requests {
  act, all_act, conflict_in, correct, decide_on, ids_in, join, list, listing_json, log_in,
  newest_terms_of, private_terms, read_version, report,
}
import ./swaps { propose_phone }

with scenarios, Keys, KeyChecks = database_keys()

// ## Outside a proposal

test "an item that's given a value is browsed and matched by it" {
  without_rounds(() => {
    ada = join("ada")
    added = ada.post("/listings", listing_json("phone", "laptop"))
    list(join("bayo"), "laptop", "phone", more: `"min_value":80000`)
    run_round()
    expect proposals().is_empty()

    wait(1m)
    reply = correct(ada, 1, 80_000)
    expect reply.status() == 200 and reply.int_at("value") == 80_000
    expect reply.body.replace(`"value":80000,`, "") == added.body
    expect ids_in(anonymous().get("/listings?category=phone&min_value=80000")) == [1]
    run_round()
    expect proposals() == ["1 2 pending"]
  })
}

test "a corrected item keeps its age and its picks, and is matched at its new value" {
  (before, after, picks, ring) = each(
    (10_000, 100_000, "[]", "1 3"),
    (799_990, 79_999, "[]", "2 3"),
    (799_990, 79_999, "[1]", "1 3"),
  )

  without_rounds(() => {
    ada = join("ada")
    list(ada, "phone", "laptop", more: `"value":` + "{before}")
    list(join("chidi"), "phone", "laptop", more: `"value":100000`)
    list(join("bayo"), "laptop", "phone", more: `"min_value":80000,"picks":` + picks)
    expect correct(ada, 1, after).status() == 200
    run_round()
    expect proposals() == ["{ring} pending"]
  })
}

test "a correction doesn't undo a pass, or bring back a refused ring" {
  (action, passes) = each(("pass", "[1]"), ("refuse", "[]"))
  without_rounds(() => {
    (ada, bayo) = (join("ada"), join("bayo"))
    list(ada, "phone", "laptop", more: `"value":50000`)
    list(bayo, "laptop", "phone")
    run_round()
    expect act(bayo, action).status() == 200 and correct(ada, 1, 150_000).status() == 200
    expect newest_terms_of(bayo) == "0 [] {passes}"
    run_round()
    expect proposals() == ["1 2 refused"]
  })
}

test "a paused item is corrected, and stays paused with the same terms" {
  without_rounds(() => {
    (ada, bayo) = (join("ada"), join("bayo"))
    for _ in 0..2 { list(bayo, "fan", "car") }
    list(ada, "phone", "fan", more: `"value":60000,"min_value":40000,"picks":[1],"passes":[2]`)
    paused = ada.post("/listings/3/pause", "")
    expect paused.text_at("status") == "paused" and private_terms(paused) == "40000 [1] [2]"
    for value in [1, 1_000_000_000, 1_000_000_000] {
      reply = correct(ada, 3, value)
      expect reply.status() == 200
      expect reply.body == paused.body.replace(`"value":60000`, `"value":` + "{value}")
      expect ada.get("/my/listings").json_at("items.0") == reply.body
    }
  })
}

test "a correction needs a valid value, then the owner, and then a listing that isn't closed" {
  without_rounds(() => {
    (ada, others) = (join("ada"), [join("bayo"), log_in("owner")])
    list(ada, "phone", "laptop", more: `"value":60000`)
    for is_closed in [false, true] {
      if is_closed { expect ada.delete("/listings/1").status() == 200 }
      for body in [
        `{}`,
        `{"value":null}`,
        `{"value":0}`,
        `{"value":1.5}`,
        `{"value":1000000001}`,
        `{"value":70000,"title":"New"}`,
      ] {
        for member in [ada, others[0]] {
          expect member.put("/listings/1/value", body).status() == 400
        }
      }

      for value in [60_000, 70_000] {
        for other in others { expect correct(other, 1, value).status() == 404 }
        expect correct(anonymous(), 1, value).status() == 401
        if is_closed { expect conflict_in(correct(ada, 1, value)) == "closed" }
      }

      expect column("select value from listing") == ["60000"]
    }
  })
}

test "a retried correction doesn't undo a later one" {
  without_rounds(() => {
    ada = join("ada")
    (id, retrying) = (list(ada, "phone", "fan"), ada.with_header("idempotency-key", "k"))
    first = correct(retrying, id, 500)
    expect first.status() == 200 and correct(ada, id, 600).status() == 200
    expect correct(retrying, id, 500).body == first.body
    expect column("select value from listing") == ["600"]
  })
}

// ## In a proposal

test "while a proposal is pending, a value can be raised but not lowered, whatever its receiver's terms" {
  terms = each(`"min_value":80000`, `"min_value":0`, `"min_value":80000,"picks":[1]`)
  has_accepted = each(true, false)
  without_rounds(() => {
    (ada, bayo) = propose_phone(100_000, terms)
    if has_accepted { all_act([bayo], "accept", 1) }
    before = bayo.get("/proposals/1").body
    wait(1m)
    refusal = correct(ada, 1, 99_999)
    expect conflict_in(refusal) == "reserved"
    for value in [80_000, 79_999, 1] { expect correct(ada, 1, value).body == refusal.body }
    expect bayo.get("/proposals/1").body == before

    for value in [100_000, 120_000] {
      reply = correct(ada, 1, value)
      expect reply.int_at("value") == value and reply.text_at("status") == "reserved"
    }

    expect conflict_in(correct(ada, 1, 100_000)) == "reserved"
    expect bayo.get("/proposals/1").body == before.replace(`"value":100000`, `"value":120000`)
    expect act(ada, "refuse").status() == 200 and correct(ada, 1, 1_000).text_at("status") == "open"
  })
}

test "a correction can't change an agreed swap, or keep its dispute from being decided" {
  without_rounds(() => {
    (ada, bayo) = propose_phone(100_000, `"min_value":80000`)
    all_act([ada, bayo], "accept", 1)
    for reply in [correct(ada, 1, 100_001), correct(ada, 1, 99_999), correct(bayo, 2, 50_000)] {
      expect conflict_in(reply) == "reserved"
    }

    expect correct(ada, 1, 100_000).status() == 200 and correct(ada, 1, 0).status() == 400
    expect correct(bayo, 1, 1).status() == 404

    expect report(bayo, "No show").status() == 200
    owner = log_in("owner")
    version = read_version(owner)
    expect conflict_in(correct(ada, 1, 100_001)) == "reserved"
    expect decide_on(version, owner, "cancel", []).status() == 200
    expect correct(ada, 1, 1_000).text_at("status") == "paused"
  })
}

test "a proposal is agreed at a raised value, on the acceptances that it had" {
  without_rounds(() => {
    (ada, bayo) = propose_phone(10_000, `"min_value":null`)
    all_act([bayo], "accept", 1)
    expect correct(ada, 1, 100_000).status() == 200 and correct(bayo, 2, 1).status() == 200
    expect act(ada, "accept").text_at("status") == "agreed"
    expect report(bayo, "No show").status() == 200
    expect log_in("owner").get("/disputes/1").int_at("ring.0.item.value") == 100_000
  })
}

// A correction has more to read, so it only wins with a head start.
test "a raise that races the last acceptance is made or refused whole, and a cut is always refused" {
  (head_start, value) = (each(0ms, 2ms, 50ms), each(79_999, 100_001))
  without_rounds(() => {
    (ada, bayo) = propose_phone(100_000, `"min_value":80000`)
    all_act([ada], "accept", 1)
    (correction, agreed_at) = simulate(
      only: [],
      () => tasks.all(
        () => correct(ada, 1, value),
        () => {
          wait(head_start)
          expect act(bayo, "accept").text_at("status") == "agreed"
          bayo.get("/proposals/1").int_at("you_receive.value")
        },
      ),
    )

    expect bayo.get("/proposals/1").int_at("you_receive.value") == agreed_at
    if correction.status() == 200 {
      expect agreed_at == 100_001
    } else {
      expect conflict_in(correction) == "reserved" and agreed_at == 100_000
    }
  })
}

test "when a value that's too low races its proposal, just one of them wins" {
  without_rounds(() => {
    ada = join("ada")
    list(ada, "phone", "laptop", more: `"value":100000`)
    list(join("bayo"), "laptop", "phone", more: `"min_value":80000`)
    (is_proposed, reply) =
      simulate(only: [], () => tasks.all(() => propose([1, 2]), () => correct(ada, 1, 79_999)))

    value = ada.get("/my/listings").int_at("items.0.value")
    if is_proposed {
      expect conflict_in(reply) == "reserved"
      expect proposals() == ["1 2 pending"] and value == 100_000
    } else {
      expect reply.status() == 200 and listing_statuses() == "open open" and value == 79_999
    }
  })
}
