// A proposal's life, as its members see it and act on it.
import json
import keys { KeyChecks }
import tasks
import server/scenarios { Reply, kill, start, wait }
import ../main { database_keys, stop_for, with_server }
import ./backstage { listing_statuses, proposals }
import ./requests { act, all_act, conflict_in, ids_in, join, list, log_in, report, set_terms }
import ./swaps { agree_on_triangle, propose_triangle, wait_for_round }

with scenarios, Keys, KeyChecks = database_keys()

// ## What's shown

test "each member sees what they'd give and receive, and nobody else sees or answers it" {
  with_server(() => {
    (ada, _, _) = propose_triangle()
    expect ids_in(ada.get("/proposals?status=pending")) == [1]
    expect ids_in(ada.get("/proposals?status=agreed")).is_empty()
    seen = ada.get("/proposals/1")
    expect seen.text_at("you_give.category") == "phone" and seen.text_at("you_give.city") == "kano"
    expect seen.text_at("you_receive.category") == "bicycle"
    expect seen.text_at("you_receive.city") == "lagos" and seen.int_at("ring.size") == 3
    expect seen.text_at("deadline").starts_with("2027-03-03T09:00")

    dayo = join("dayo")
    expect ids_in(dayo.get("/proposals")).is_empty() and dayo.get("/proposals/1").status() == 404
    expect act(dayo, "accept").status() == 404 and act(dayo, "refuse").status() == 404
    expect dayo.delete("/listings/1").status() == 404
    expect proposals() == ["1 2 3 pending"]
  })
}

fn item_at(seen: Reply, path: Str) -> Text {
  ["title", "description", "category", "city"]
    .map(field => seen.text_at("{path}.{field}"))
    .join(", ")
}

// The second time, each pair meets in a different city, and the ring isn't in the order of age.
test "members and moderators see each item with its own title, description, category and city" {
  (order, cities) =
    each(([0, 1, 2], ["lagos", "lagos", "lagos"]), ([0, 2, 1], ["kano", "lagos", "jos"]))
  titles = ["Tecno Spark", "Raleigh", "Tiger 950"]
  descriptions = ["Cracked screen", "New tires", "Needs a plug"]
  kinds = ["phone", "bicycle", "generator"]
  items = List.filled_by(3, i => "{titles[i]}, {descriptions[i]}, {kinds[i]}, {cities[i]}")
  with_server(() => {
    members = [join("ada"), join("bayo"), join("chidi")]
    for i in order {
      body = json.object()
        .put("title", titles[i])
        .put("description", descriptions[i])
        .put("category", kinds[i])
        .put("wants", [kinds[(i + 1) % 3]])
        .put("cities", [cities[(i + 1) % 3], cities[i]])
        .put("contact", "0803")

      expect members[i].post("/listings", body.finish()).status() == 201
    }

    wait_for_round()
    for i, member in members {
      seen = member.get("/proposals/1")
      expect item_at(seen, "you_give") == items[i]
      expect item_at(seen, "you_receive") == items[(i + 1) % 3]
      expect List.filled_by(3, at => item_at(seen, "ring.{at}")) == items
      expect act(member, "accept").status() == 200
    }

    expect report(members[2], "No show").status() == 200
    dispute = log_in("owner").get("/disputes/1")
    expect List.filled_by(3, at => item_at(dispute, "ring.{at}.item")) == items
  })
}

test "members and moderators see each item with its own value, if it has one" {
  with_server(() => {
    (ada, bayo) = (join("ada"), join("bayo"))
    list(ada, "phone", "fan", more: `"value":100000`)
    list(bayo, "fan", "phone")
    wait_for_round()
    seen = bayo.get("/proposals/1")
    expect seen.int_at("you_receive.value") == 100_000 and seen.int_at("ring.0.value") == 100_000
    expect not seen.json_at("you_give").contains("value")

    all_act([ada, bayo], "accept", 1)
    expect report(ada, "No show").status() == 200
    dispute = log_in("owner").get("/disputes/1")
    expect dispute.int_at("ring.0.item.value") == 100_000
    expect not dispute.json_at("ring.1").contains("value")
  })
}

test "contact details are shown once everyone has accepted, and only to those who meet" {
  with_server(() => {
    members = [join("ada"), join("bayo"), join("chidi"), join("dayo")]
    items = ["phone", "bicycle", "generator", "fan"]
    for i, member in members { list(member, items[i], items[(i + 1) % 4]) }
    wait_for_round()
    for member in members {
      expect not members[0].get("/proposals/1").contains("Call about")
      expect act(member, "accept").status() == 200
    }

    seen = members[0].get("/proposals/1")
    expect seen.text_at("you_receive.contact") == "Call about the bicycle"
    expect seen.text_at("ring.3.contact") == "Call about the fan"
    expect not seen.contains("Call about the generator")
  })
}

// ## Answers

test "a swap is agreed once everyone accepts, and then nobody can back out alone" {
  with_server(() => {
    (ada, bayo, chidi) = propose_triangle()
    for member in [ada, ada, bayo] { expect act(member, "accept").text_at("status") == "pending" }
    expect chidi.get("/proposals/1").text_at("you_receive.answer") == "accepted"
    expect act(chidi, "accept").text_at("status") == "agreed"
    expect act(ada, "refuse").text_at("code") == "not_pending"
    expect ada.delete("/listings/1").status() == 409
    expect listing_statuses() == "reserved reserved reserved"
  })
}

test "one refusal frees every item for other rings, but not for that one" {
  with_server(() => {
    (ada, bayo, _) = propose_triangle()
    expect act(bayo, "refuse").text_at("status") == "refused"
    expect listing_statuses() == "open open open" and act(ada, "accept").status() == 409

    // Other cities and a restart don't make it a new ring.
    expect set_terms(ada, 1, "bicycle", "jos").status() == 200
    kill()
    start([])
    wait(1m)
    expect proposals() == ["1 2 3 refused"]

    list(join("dayo"), "bicycle", "generator", "jos")
    wait_for_round()
    expect proposals() == ["1 2 3 refused", "1 4 3 pending"]

    // A late answer to the old proposal doesn't free the new one's items.
    expect act(ada, "refuse").status() == 409
    expect listing_statuses() == "reserved open reserved reserved"
  })
}

test "withdrawing an item refuses its proposal" {
  with_server(() => {
    (_, bayo, _) = propose_triangle()
    expect bayo.delete("/listings/2").text_at("status") == "withdrawn"
    expect proposals() == ["1 2 3 refused"] and listing_statuses() == "open withdrawn open"
  })
}

test "withdrawing an item from an agreed or disputed swap is refused as reserved" {
  with_server(() => {
    (ada, _, chidi) = agree_on_triangle()
    expect conflict_in(ada.delete("/listings/1")) == "reserved" and proposals() == ["1 2 3 agreed"]
    expect report(chidi, "No show").status() == 200
    expect conflict_in(ada.delete("/listings/1")) == "reserved"
      and proposals() == ["1 2 3 disputed"]
  })
}

test "members who all accept at once are all counted" {
  with_server(() => {
    (ada, bayo, chidi) = propose_triangle()
    members = [ada, bayo, chidi]
    replies = simulate(only: [], () => tasks.map_index(3, i => act(members[i], "accept")))
    expect replies.map(reply => reply.text_at("status")).sorted()
      == ["agreed", "pending", "pending"]
    expect proposals() == ["1 2 3 agreed"]
  })
}

test "when the last acceptance races a refusal, just one of them wins" {
  with_server(() => {
    (ada, bayo, chidi) = propose_triangle()
    for member in [ada, bayo] { expect act(member, "accept").status() == 200 }
    statuses = simulate(only: [], () => tasks.map_index(2, i => {
      if i == 0 { act(chidi, "accept").status() } else { act(ada, "refuse").status() }
    }))

    if statuses == [200, 409] {
      expect proposals() == ["1 2 3 agreed"] and listing_statuses() == "reserved reserved reserved"
    } else {
      expect statuses == [409, 200]
      expect proposals() == ["1 2 3 refused"] and listing_statuses() == "open open open"
    }
  })
}

// ## Deadlines and handovers

test "a proposal expires at its deadline, and isn't offered again" {
  with_server(() => {
    (ada, bayo, chidi) = propose_triangle()
    expect act(ada, "accept").status() == 200
    stop_for(48h - 20s)
    expect act(bayo, "accept").text_at("status") == "pending"
    wait(20s)
    expect act(chidi, "accept").status() == 409
    expect proposals() == ["1 2 3 expired"] and listing_statuses() == "open open paused"

    expect chidi.post("/listings/3/resume", "").status() == 200
    wait_for_round()
    expect proposals() == ["1 2 3 expired"] and listing_statuses() == "open open open"
  })
}

test "a swap is completed when each member has confirmed what they received" {
  with_server(() => {
    (ada, bayo, chidi) = agree_on_triangle()
    stop_for(72h)  // The deadline for answers no longer matters.
    expect act(join("dayo"), "received").status() == 404
    expect act(ada, "received").text_at("status") == "agreed"
    expect bayo.get("/proposals/1").json_at("you_give.is_handed_over") == "true"
    expect bayo.get("/proposals/1").json_at("you_receive.is_handed_over") == "false"

    members = [bayo, chidi]
    expect tasks.map_index(2, i => act(members[i], "received").status()) == [200, 200]
    expect proposals() == ["1 2 3 completed"] and listing_statuses() == "swapped swapped swapped"
    expect ada.post("/listings/1/resume", "").status() == 409
    expect not ada.get("/proposals/1").contains("Call about")
  })
}
