// A listing's minimum, picks and passes.
import json
import keys { KeyChecks }
import tasks
import server/scenarios { Reply, anonymous }
import ../main { database_keys, with_server, without_rounds }
import ./backstage {
  column, expect_no_rule_broken, listing_statuses, proposals, propose, run_round,
}
import ./requests {
  act, add_moderator, all_act, conflict_in, correct, ids_in, join, list, listing_json, log_in,
  newest_terms_of, private_terms, report, set_terms,
}
import ./swaps { list_triangle, propose_phone, propose_triangle, propose_with }

with scenarios, Keys, KeyChecks = database_keys()

fn has_private_terms(reply: Reply) -> Bool {
  ["min_value", "picks", "passes"].any(field => reply.contains(field))
}

// ## What a listing is offered

test "a member is offered the oldest item that meets their minimum" {
  without_rounds(() => {
    (ada, dayo) = (join("ada"), join("dayo"))
    list(ada, "phone", "laptop", more: `"value":100000,"min_value":80000`)
    list(join("bayo"), "laptop", "phone", more: `"value":79999`)
    list(join("chidi"), "laptop", "phone")
    list(dayo, "laptop", "phone", more: `"value":80000`)
    list(join("efe"), "laptop", "phone", more: `"value":500000`)
    expect ids_in(anonymous().get("/listings?category=laptop&min_value=79999")) == [5, 4, 2]

    run_round()
    expect proposals() == ["1 4 pending"]
    expect ada.get("/proposals/1").int_at("you_receive.value") == 80_000
    expect dayo.get("/proposals/1").int_at("you_receive.value") == 100_000
  })
}

test "a minimum turns a direct swap into a ring, and its moderator sees only the values" {
  without_rounds(() => {
    members = [join("ada"), join("bayo"), join("chidi")]
    list(members[0], "phone", "laptop", more: `"value":100000,"min_value":80000`)
    list(members[1], "laptop", "phone generator", more: `"value":150000,"min_value":120000`)
    list(members[2], "generator", "phone", more: `"value":130000,"min_value":90000`)
    run_round()
    expect proposals() == ["1 2 3 pending"]
    expect members.map(member => member.get("/proposals/1").text_at("you_receive.category"))
      == ["laptop", "generator", "phone"]

    all_act(members, "accept", 1)
    expect report(members[0], "No show").status() == 200
    seen = add_moderator("musa").get("/disputes/1")
    expect List.filled_by(3, i => seen.int_at("ring.{i}.item.value")) == [100_000, 150_000, 130_000]
    expect not has_private_terms(seen)
  })
}

test "a pick needs no want or value, but does need a city in common and no pass" {
  passes = each("[]", "[2]")
  without_rounds(() => {
    list(join("chidi"), "fan", "phone", "kano")
    list(join("bayo"), "bicycle", "phone")
    added = join("ada").post(
      "/listings",
      listing_json("phone", "", more: `"min_value":50000,"picks":[1,2,1],"passes":` + passes),
    )
    expect private_terms(added) == "50000 [1,2] {passes}"
    shown = anonymous().get("/listings/3")
    expect shown.json_at("wants") == "[]" and not has_private_terms(shown)

    run_round()
    expect proposals().join("") == if passes == "[]" { "2 3 pending" } else { "" }
  })
}

test "a pick gets no priority, and doesn't bring back a refused ring" {
  without_rounds(() => {
    for name in ["bayo", "chidi"] { list(join(name), "laptop", "phone") }
    ada = join("ada")
    list(ada, "phone", "laptop", more: `"picks":[2]`)
    run_round()
    expect proposals() == ["1 3 pending"] and act(ada, "refuse").status() == 200

    expect set_terms(ada, 3, "", more: `"picks":[1]`).status() == 200
    run_round()
    expect proposals() == ["1 3 refused"]

    expect set_terms(ada, 3, "", more: `"picks":[2]`).status() == 200
    run_round()
    expect proposals() == ["1 3 refused", "2 3 pending"]
  })
}

// ## Changing terms

test "new terms keep what they leave out, and change nothing if they're refused" {
  without_rounds(() => {
    (ada, bayo) = (join("ada"), join("bayo"))
    for _ in 0..3 { list(bayo, "fan", "car") }
    expect bayo.delete("/listings/3").status() == 200
    expect private_terms(ada.post("/listings", listing_json("watch", "car"))) == "0 [] []"
    list(ada, "phone", "laptop", more: `"min_value":80000,"picks":[1],"passes":[2]`)
    nulls = `"min_value":null,"picks":null,"passes":null`
    for (wants, more) in [("fan", ""), ("fan", nulls), ("", "")] {
      expect private_terms(set_terms(ada, 5, wants, more: more)) == "80000 [1] [2]"
    }

    before = ada.get("/my/listings").body
    expect set_terms(ada, 5, "", more: `"picks":[]`).status() == 400
    expect set_terms(ada, 4, "").status() == 400
    for ids in [`"picks":[4]`, `"passes":[5]`, `"passes":[1,99]`, `"picks":[-1]`] {
      for reply in [
        set_terms(ada, 5, "car", more: ids),
        ada.post("/listings", listing_json("fan", "car", more: ids)),
      ] {
        expect reply.status() == 400 and reply.text_at("code") == "unknown_listing"
      }
    }

    expect ada.get("/my/listings").body == before
    expect private_terms(set_terms(ada, 5, "", more: `"picks":[3,1,3],"passes":[2,2,1]`))
      == "80000 [3,1] [2,1]"
    expect private_terms(ada.get("/my/listings"), "items.1.") == "0 [] []"
    cleared = set_terms(ada, 5, "fan", more: `"min_value":0,"picks":[],"passes":[]`)
    expect private_terms(cleared) == "0 [] []"
  })
}

test "new terms are refused for their range, owner, status, wants and ids, in that order" {
  without_rounds(() => {
    (ada, bayo) = (join("ada"), join("bayo"))
    _ = propose_with(list(ada, "phone", "fan"), [bayo])
    terms = `"picks":[],"passes":[99]`
    expect set_terms(bayo, 1, "", more: terms + `,"min_value":-1`).status() == 400
    expect set_terms(bayo, 1, "", more: terms).status() == 404
    expect conflict_in(set_terms(ada, 1, "", more: terms)) == "reserved"

    expect act(ada, "refuse").status() == 200
    no_want = set_terms(ada, 1, "", more: terms)
    expect no_want.status() == 400 and not no_want.body.contains(`"code"`)
    unknown = set_terms(ada, 1, "fan", more: `"picks":[],"passes":[99]`)
    expect unknown.status() == 400 and unknown.text_at("code") == "unknown_listing"

    expect ada.delete("/listings/1").status() == 200
    expect conflict_in(set_terms(ada, 1, "", more: terms)) == "closed"
  })
}

test "each term has a limit, which repeats count toward" {
  without_rounds(() => {
    ada = join("ada")
    list(join("bayo"), "fan", "car")
    id = list(ada, "phone", "fan")
    for (field, value, is_valid) in [
      ("min_value", "{1_000_000_000}", true),
      ("min_value", "{1_000_000_001}", false),
      ("min_value", "{-1}", false),
      ("picks", "{List.filled(50, 1)}", true),
      ("picks", "{List.filled(51, 1)}", false),
      ("passes", "{List.filled(100, 1)}", true),
      ("passes", "{List.filled(101, 1)}", false),
    ] {
      term = "{json.quote(field)}:{value}"
      added = ada.post("/listings", listing_json("phone", "fan", more: term))
      changed = set_terms(ada, id, "fan", more: term)
      expect (added.status(), changed.status()) == if is_valid { (201, 200) } else { (400, 400) }
    }
  })
}

test "when new terms race a round, just one of them wins" {
  without_rounds(() => {
    (ada, _, _) = list_triangle()
    (is_proposed, status) = simulate(
      only: [],
      () => tasks.all(() => propose([1, 2, 3]), () => set_terms(ada, 1, "fan", "jos").status()),
    )

    expect status == if is_proposed { 409 } else { 200 }
    expect_no_rule_broken()
  })
}

test "when terms that rule out an item race its proposal, just one of them wins" {
  (wants, more) = each(("fan", `"min_value":1`), ("fan", `"passes":[2]`), ("", `"picks":[3]`))
  without_rounds(() => {
    (ada, bayo) = (join("ada"), join("bayo"))
    list(ada, "phone", "fan")
    for _ in 0..2 { list(bayo, "fan", "phone") }
    expect set_terms(ada, 1, wants, more: more).status() == 200 and not propose([1, 2])
    expect set_terms(ada, 1, "fan", more: `"min_value":0,"passes":[]`).status() == 200

    (is_proposed, status) = simulate(
      only: [],
      () => tasks.all(() => propose([1, 2]), () => set_terms(ada, 1, wants, more: more).status()),
    )

    expect status == if is_proposed { 409 } else { 200 }
  })
}

// ## Passing on an item

test "a pass keeps an item from coming back in another ring, and a plain refusal doesn't" {
  (action, passes, next) = each(("pass", "[2]", "1 4 3"), ("refuse", "[]", "1 2 3"))
  without_rounds(() => {
    (ada, bayo) = (join("ada"), join("bayo"))
    list(ada, "phone", "laptop")
    list(bayo, "laptop", "phone fan")
    list(join("chidi"), "fan", "phone")
    list(join("dayo"), "laptop", "fan")
    run_round()
    expect proposals() == ["1 2 pending"]

    reply = act(ada, action)
    expect reply.status() == 200 and reply.body == `{"id":1,"status":"refused"}`
    expect listing_statuses() == "open open open open"
    expect newest_terms_of(ada) == "0 [] {passes}" and newest_terms_of(bayo) == "0 [] []"
    run_round()
    expect proposals() == ["1 2 refused", "{next} pending"]
  })
}

test "a pass is on the item that I'd receive, and only for the listing that I'd give" {
  with_server(() => {
    (_, bayo, _) = propose_triangle()
    list(bayo, "car", "generator")
    expect act(bayo, "accept").status() == 200 and act(bayo, "pass").status() == 200
    expect column("select array_to_string(passes, ' ') from listing order by id")
      == ["", "3", "", ""]
  })
}

test "a passed item's old proposal shows its corrected value, and listed again it's a new item" {
  without_rounds(() => {
    (ada, bayo) = propose_phone(100_000, `"min_value":null`)
    expect act(bayo, "pass").status() == 200 and correct(ada, 1, 60_000).status() == 200
    seen = bayo.get("/proposals/1")
    expect seen.text_at("status") == "refused" and seen.int_at("you_receive.value") == 60_000

    expect ada.delete("/listings/1").status() == 200
    list(ada, "phone", "laptop", more: `"value":60000`)
    run_round()
    expect proposals() == ["1 2 refused", "2 3 pending"] and newest_terms_of(bayo) == "0 [] [1]"
  })
}

// Gives the admin this many withdrawn listings, and returns their ids with commas between them.
fn add_closed_listings(count: Int) -> Text {
  owner = log_in("owner")
  List
    .filled_by(count, _ => owner.delete("/listings/{list(owner, "car", "fan")}").json_at("id"))
    .join(",")
}

test "a pass that would be a listing's 101st changes nothing" {
  without_rounds(() => {
    (ada, bayo, chidi) = (join("ada"), join("bayo"), join("chidi"))
    passes = `"passes":[` + add_closed_listings(99) + "]"
    phone = list(ada, "phone", "laptop", more: passes)
    for member in [chidi, bayo] { list(member, "laptop", "phone") }
    run_round()
    expect act(ada, "pass").status() == 200
    expect ada.get("/my/listings").int_at("items.0.passes.99") == 101
    run_round()

    expect conflict_in(set_terms(ada, phone, "laptop", more: `"passes":[]`)) == "reserved"
    expect conflict_in(act(ada, "pass", 2)) == "too_many_passes"
    expect proposals() == ["100 101 refused", "100 102 pending"]
    expect act(chidi, "pass", 2).status() == 404 and act(ada, "refuse", 2).status() == 200
    for member in [ada, bayo] { expect conflict_in(act(member, "pass", 2)) == "not_pending" }
    expect newest_terms_of(bayo) == "0 [] []"
    expect ada.get("/my/listings").int_at("items.0.passes.size") == 100
  })
}

test "when two passes race the last acceptance, only the winner leaves a mark" {
  with_server(() => {
    (ada, bayo, chidi) = propose_triangle()
    all_act([ada, bayo], "accept", 1)
    (members, actions) = ([ada, bayo, chidi], ["pass", "pass", "accept"])
    statuses =
      simulate(only: [], () => tasks.map_index(3, i => act(members[i], actions[i]).status()))
    expect statuses.sorted() == [200, 409, 409]
    expect newest_terms_of(ada) == if statuses[0] == 200 { "0 [] [2]" } else { "0 [] []" }
    expect newest_terms_of(bayo) == if statuses[1] == 200 { "0 [] [3]" } else { "0 [] []" }
    expect proposals() == [if statuses[2] == 200 { "1 2 3 agreed" } else { "1 2 3 refused" }]
  })
}
