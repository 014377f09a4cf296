// Rounds of matching, from open listings to saved proposals.
import keys { KeyChecks }
import tasks
import server/scenarios { becomes_true }
import ../budget { one_step }
import ../main { database_keys, with_server, without_rounds }
import ./backstage { column, listing_statuses, proposals, propose, run_round }
import ./requests { act, join, list, set_terms }
import ./swaps { list_triangle, propose_triangle, wait_for_round }

with scenarios, Keys, KeyChecks = database_keys()

test "a ring is proposed, and its items join no other" {
  with_server(() => {
    (ada, _, _) = propose_triangle()
    expect column("select city from leg order by position") == ["kano", "lagos", "jos"]

    list(join("dayo"), "bicycle", "phone")
    wait_for_round()
    expect proposals() == ["1 2 3 pending"]
    expect listing_statuses() == "reserved reserved reserved open"
    expect set_terms(ada, 1, "fan", "jos").status() == 409
    expect ada.post("/listings/1/resume", "").status() == 409
  })
}

test "a paused listing waits, and then a direct swap comes before the ring" {
  with_server(() => {
    (ada, bayo) = (join("ada"), join("bayo"))
    expect ada.post("/listings/{list(ada, "phone", "bicycle")}/pause", "").status() == 200
    list(bayo, "bicycle", "generator")
    list(join("chidi"), "generator", "phone")
    list(join("dayo"), "bicycle", "phone")
    wait_for_round()
    expect proposals().is_empty()

    expect ada.post("/listings/1/resume", "").status() == 200
    wait_for_round()
    expect proposals() == ["1 4 pending"]
  })
}

test "an older listing keeps its place through a pause and new terms" {
  with_server(() => {
    (bayo, dayo) = (join("bayo"), join("dayo"))
    (older, _) = (list(bayo, "bicycle", "fan"), list(dayo, "bicycle", "phone"))
    expect bayo.post("/listings/{older}/pause", "").status() == 200
    expect set_terms(bayo, older, "phone").status() == 200
    expect bayo.post("/listings/{older}/resume", "").status() == 200
    list(join("ada"), "phone", "bicycle")
    wait_for_round()
    expect proposals() == ["1 3 pending"]

    // The search is told of the refused ring, or it would pick that one for ever.
    expect act(bayo, "refuse").status() == 200
    wait_for_round()
    expect proposals() == ["1 3 refused", "2 3 pending"]
  })
}

test "three members who refuse everything are offered each of their rings once, best first" {
  without_rounds(() => {
    members = [join("ada"), join("bayo"), join("chidi")]
    list(members[0], "phone", "bicycle generator")
    list(members[1], "bicycle", "phone generator")
    list(members[2], "generator", "phone bicycle")

    var refused = List<Text>()
    for (ring, refuser) in [("1 2", 0), ("1 3", 2), ("2 3", 1), ("1 2 3", 0), ("1 3 2", 2)] {
      run_round()
      expect proposals() == refused + ["{ring} pending"]
      refused.push("{ring} refused")
      expect act(members[refuser], "refuse", refused.size).status() == 200
    }

    run_round()
    expect proposals() == refused
  })
}

test "a ring that has gone stale since the search isn't proposed" {
  without_rounds(() => {
    (ada, _, _) = list_triangle()
    expect ada.post("/listings/1/pause", "").status() == 200
    expect not propose([1, 2, 3])
    expect ada.post("/listings/1/resume", "").status() == 200
    expect set_terms(ada, 1, "bicycle").status() == 200
    expect not propose([1, 2, 3])
    expect set_terms(ada, 1, "bicycle", "jos").status() == 200

    // Two rings that share items are tried at once, as by a server that has outlived its lease.
    list(join("dayo"), "bicycle", "generator", "jos")
    expect tasks.map_index(2, i => propose([1, 2 + 2 * i, 3])).count(is_made => is_made) == 1
  })
}

// These rounds have one step each, and share nothing but the database.
test "a search that needs many rounds gets to its ring, while other listings come and go" {
  without_rounds(() => {
    _ = list_triangle()
    dayo = join("dayo")
    list(dayo, "car", "watch")
    var rounds = 0
    while proposals().is_empty() and rounds < 20 {
      passing = list(dayo, "bicycle", "fan")

      // A server that has outlived its lease may run a round beside another's.
      _ = tasks.map_index(2, _ => run_round(one_step))
      expect column("select count(*) from backlog") == ["1"]
      expect dayo.delete("/listings/{passing}").status() == 200
      rounds += 1
    }

    expect proposals() == ["1 2 3 pending"] and rounds > 2
    expect run_round() == 0
    expect column("select count(*) from backlog") == ["0"]
  })
}

test "a crash during a round leaves one whole proposal" {
  set_time_limit(120s)
  with_server(() => {
    _ = list_triangle()
    simulate(only: [:crash, :lost_reply], () => wait_for_round())
    expect becomes_true(2m, () => not proposals().is_empty())
    expect proposals() == ["1 2 3 pending"] and listing_statuses() == "reserved reserved reserved"
  })
}
