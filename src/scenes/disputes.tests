// Failed handovers, and the moderators who settle them.
import keys { KeyChecks }
import random
import tasks
import server/scenarios { TestClient, anonymous, day, wait }
import ../main { database_keys, stop_for, with_server, without_rounds }
import ./backstage { column, listing_statuses, proposals }
import ./requests {
  act, add_moderator, all_act, conflict_in, decide, decide_on, ids_in, join, list, log_in, login_of,
  member_id, read_version, report,
}
import ./swaps { agree_on_triangle, propose_with }

with scenarios, Keys, KeyChecks = database_keys()

// Ada and Bayo agree on proposals 1 and 2.
fn agree_on_two_swaps() -> [TestClient; 2] {
  members = [join("ada"), join("bayo")]
  for _ in 0..2 {
    all_act(members, "accept", propose_with(list(members[0], "phone", "fan"), members[1..]))
  }

  members
}

// ## Moderators

fn role_of(name: Str) -> Int { anonymous().post("/login", login_of(name)).int_at("role") }

test "only an admin appoints and dismisses moderators" {
  with_server(() => {
    (owner, moderator, ada) = (log_in("owner"), add_moderator("musa"), join("ada"))
    for client in [ada, moderator] {
      expect client.put("/moderators/{member_id("ada")}", "").status() == 403
      expect client.delete("/moderators/{member_id("musa")}").status() == 403
    }

    expect role_of("ada") == 0 and role_of("musa") == 1
    expect owner.delete("/moderators/{member_id("musa")}").status() == 204 and role_of("musa") == 0
    expect owner.delete("/moderators/{member_id("owner")}").status() == 403
    expect owner.put("/moderators/nobody", "").status() == 404
  })
}

test "a moderator who is dismissed can't decide a dispute that they've read" {
  without_rounds(() => {
    [_, bayo] = agree_on_two_swaps()
    expect report(bayo, "No show").status() == 200
    chidi = add_moderator("chidi")
    version = chidi.get("/disputes/1").int_at("version")
    expect log_in("owner").delete("/moderators/{member_id("chidi")}").status() == 204
    expect decide_on(version, chidi, "cancel", []).status() == 403
    expect proposals() == ["1 2 disputed", "3 4 agreed"]
  })
}

test "a dispute is decided once, and never by a member or by a moderator in its ring" {
  with_server(() => {
    (ada, bayo, _) = agree_on_triangle()
    moderators = [add_moderator("musa"), add_moderator("ngozi")]
    expect log_in("owner").put("/moderators/{member_id("ada")}", "").status() == 204
    expect report(moderators[0], "I'm not in it").status() == 404
    for _ in 0..20 { expect report(bayo, "It's broken").status() == 200 }
    expect report(bayo, "It's still broken").text_at("code") == "too_many_reports"
    expect report(ada, "It works").status() == 200  // Bayo's reports don't count against her.

    expect bayo.get("/disputes").status() == 403 and bayo.get("/disputes/1").status() == 403
    expect ids_in(ada.get("/disputes")).is_empty() and ada.get("/disputes/1").status() == 404
    expect decide(bayo, "cancel", []).status() == 403 and decide(ada, "cancel", []).status() == 403

    statuses = tasks.map_index(2, i => decide(moderators[i], "cancel", []).status())
    expect statuses.sorted() == [200, 409]
    expect column("select count(*) from note where kind = 'decision'") == ["1"]
  })
}

test "a moderator in the ring gets 403 with any version, and is never shown it" {
  with_server(() => {
    (_, bayo, chidi) = agree_on_triangle()
    owner = log_in("owner")
    expect owner.put("/moderators/{member_id("bayo")}", "").status() == 204
    expect report(chidi, "No show").status() == 200
    for version in [read_version(owner), -1, 99] {
      expect decide_on(version, bayo, "cancel", []).status() == 403
      expect decide_on(version, bayo, "cancel", [], proposal_id: 2).status() == 404
    }

    for path in ["/proposals", "/proposals/1", "/proposals/1/notes", "/disputes", "/disputes/1"] {
      expect not bayo.get(path).contains("version")
    }

    for reply in [act(bayo, "received"), report(bayo, "It's broken")] {
      expect reply.body == `{"id":1,"status":"disputed"}`
    }
  })
}

// ## Reports

test "a report has 1 to 4,000 characters, and disputes are listed by the age of their swaps" {
  without_rounds(() => {
    [_, bayo] = agree_on_two_swaps()
    expect report(bayo, " ").status() == 400 and report(bayo, "ọ".repeat(4_001)).status() == 400
    expect proposals() == ["1 2 agreed", "3 4 agreed"]

    for swap in [2, 1] { expect report(bayo, "ọ".repeat(4_000), swap).status() == 200 }
    expect ids_in(add_moderator("chidi").get("/disputes")) == [1, 2]
  })
}

test "a member's notes are numbered and paged without counting anyone else's" {
  with_server(() => {
    (ada, bayo, _) = agree_on_triangle()
    for member in [bayo, ada, bayo, ada] { expect report(member, "No show").status() == 200 }
    expect decide(add_moderator("musa"), "proceed", []).status() == 200
    expect ids_in(ada.get("/proposals/1/notes")) == [1, 2, 3]

    after = ada.get("/proposals/1/notes?limit=2").text_at("next")
    rest = ada.get("/proposals/1/notes?after={after}")
    expect ids_in(rest) == [3] and rest.text_at("items.0.kind") == "decision"
  })
}

test "a member who has used their 20 reports has 20 more after a decision" {
  with_server(() => {
    (ada, _, _) = agree_on_triangle()
    for _ in 0..20 { expect report(ada, "No show").status() == 200 }
    expect conflict_in(report(ada, "No show")) == "too_many_reports"
    expect decide(log_in("owner"), "proceed", []).text_at("status") == "agreed"

    expect report(ada, "It's broken").status() == 200 and proposals() == ["1 2 3 disputed"]
    for _ in 0..19 { expect report(ada, "It's broken").status() == 200 }
    expect conflict_in(report(ada, "It's broken")) == "too_many_reports"
    notes = ada.get("/proposals/1/notes?limit=100").body
    expect notes.count(`"kind":"report"`) == 40 and notes.count(`"kind":"decision"`) == 1
  })
}

// Ada and Bayo are in two swaps. Their reports come in bursts, which race for the last places.
test "a report is refused exactly when its author has sent 20 since that swap's last decision" {
  set_time_limit(120s)
  var rng = random.new(u64(each(0..3)))
  without_rounds(() => {
    (members, owner) = (agree_on_two_swaps(), log_in("owner"))
    var sent = [[0, 0], [0, 0]]
    for _ in 0..16 {
      (swap, author) = (rng.below(2), rng.below(2))
      for _ in 0..4 {
        allowed = min(3, 20 - sent[swap][author])
        statuses = tasks.map_index(3, _ => report(members[author], "No show", swap + 1).status())
        expect statuses.sorted() == List.filled(allowed, 200) + List.filled(3 - allowed, 409)
        sent[swap][author] += allowed
      }

      if rng.below(4) == 0 {
        expect decide(owner, "proceed", [], swap + 1).status() == 200
        sent[swap] = [0, 0]
      }
    }
  })
}

// ## Decisions

test "a moderator cancels a failed swap, and only the items that stayed can be offered again" {
  with_server(() => {
    (ada, bayo, chidi) = agree_on_triangle()
    musa = add_moderator("musa")
    expect musa.get("/disputes/1").status() == 404 and decide(musa, "cancel", []).status() == 409

    expect act(ada, "received").status() == 200
    expect report(bayo, "Chidi never came").text_at("status") == "disputed"
    expect listing_statuses() == "reserved reserved reserved"
    expect ids_in(musa.get("/disputes")) == [1]
    seen = musa.get("/disputes/1")
    expect seen.text_at("notes.0.message") == "Chidi never came"
    expect seen.text_at("ring.2.item.contact") == "Call about the generator"
    expect seen.json_at("ring.1.item.is_handed_over") == "true"

    expect decide(musa, "cancel", [9]).status() == 400
    expect decide(musa, "cancel", [2]).text_at("status") == "canceled"
    expect listing_statuses() == "paused swapped paused"
    expect ids_in(musa.get("/disputes")).is_empty() and musa.get("/disputes/1").status() == 200
    expect report(bayo, "Again").status() == 409

    // Everyone in the ring reads the decision, but a report is between its author and the
    // moderators.
    expect bayo.get("/proposals/1/notes").int_at("items.size") == 2
    expect chidi.get("/proposals/1/notes").int_at("items.size") == 1
    expect chidi.get("/proposals/1/notes").text_at("items.0.message") == "I spoke to everyone"
    expect join("dayo").get("/proposals/1/notes").status() == 404
  })
}

test "overdue handovers reach the moderators, who can let the swap go on" {
  with_server(() => {
    (ada, _, chidi) = agree_on_triangle()
    musa = add_moderator("musa")
    stop_for(day * 14 - 20s)
    expect ids_in(musa.get("/disputes")).is_empty()
    wait(20s)
    expect ids_in(musa.get("/disputes")) == [1]

    expect decide(musa, "proceed", [3]).text_at("status") == "agreed"
    expect act(ada, "received").text_at("status") == "agreed"
    expect act(chidi, "received").text_at("status") == "completed"
  })
}

test "a decision doesn't erase a receipt that the moderator never saw" {
  with_server(() => {
    (ada, _, chidi) = agree_on_triangle()
    musa = add_moderator("musa")
    expect report(chidi, "No show").status() == 200
    version = read_version(musa)
    expect act(ada, "received").status() == 200

    stale = decide_on(version, musa, "cancel", [])
    expect listing_statuses() == "reserved reserved reserved"
    expect stale.status() == 409 and stale.text_at("code") == "dispute_changed"
    seen = musa.get("/disputes/1")
    expect seen.text_at("status") == "disputed" and not seen.contains("decision")
    expect seen.json_at("ring.1.item.is_handed_over") == "true"

    expect decide(musa, "cancel", [2]).status() == 200
    expect listing_statuses() == "paused swapped paused"
  })
}

test "a decision needs a version, and may overrule a receipt that the moderator has seen" {
  with_server(() => {
    (ada, _, chidi) = agree_on_triangle()
    musa = add_moderator("musa")
    expect report(chidi, "No show").status() == 200 and act(ada, "received").status() == 200
    version = read_version(musa)
    expect act(ada, "received").status() == 200

    unversioned = `{"outcome":"cancel","handed_over":[],"message":"Off"}`
    expect musa.post("/disputes/1/decision", unversioned).status() == 400
    expect decide_on(version, musa, "cancel", []).status() == 200
    expect listing_statuses() == "paused paused paused"
  })
}

test "a decision on one dispute doesn't settle the swap's next" {
  with_server(() => {
    (_, _, chidi) = agree_on_triangle()
    (musa, ngozi) = (add_moderator("musa"), add_moderator("ngozi"))
    expect report(chidi, "No show").status() == 200
    version = read_version(ngozi)
    expect decide(musa, "proceed", []).status() == 200
    expect conflict_in(decide_on(version, ngozi, "cancel", [])) == "not_disputed"
    stop_for(day * 14)
    expect conflict_in(decide_on(version, ngozi, "cancel", [])) == "dispute_changed"
  })
}

test "when a receipt races a cancellation, just one of them wins" {
  with_server(() => {
    (ada, _, chidi) = agree_on_triangle()
    owner = log_in("owner")
    expect report(chidi, "No show").status() == 200
    version = read_version(owner)
    (receipt, decision) = simulate(
      only: [],
      () => tasks.all(() => act(ada, "received"), () => decide_on(version, owner, "cancel", [])),
    )

    if receipt.status() == 200 {
      expect conflict_in(decision) == "dispute_changed" and proposals() == ["1 2 3 disputed"]
    } else {
      expect conflict_in(receipt) == "not_under_way" and proposals() == ["1 2 3 canceled"]
    }
  })
}
