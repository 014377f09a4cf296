// Each scene is played in two worlds that differ only in a secret. Outsiders then try every route,
// and have to get the same replies in both.
import keys { KeyChecks }
import random
import server/scenarios { Reply, TestClient }
import server/two_worlds
import ../main { database_keys, without_rounds }
import ./backstage { propose, run_round }
import ./requests {
  act, add_moderator, all_act, correct, decide, join, list, log_in, report, set_terms,
}
import ./ring_model { Action, perform }
import ./swaps { propose_with }

with scenarios, Keys, KeyChecks = database_keys()

// two_worlds makes up its writes from those that it has seen succeed.
fn manage_a_listing(member: TestClient, partner: TestClient) {
  id = list(member, "phone", "fan")
  expect set_terms(member, id, "fan").status() == 200
  expect correct(member, id, 500).status() == 200
  for action in ["pause", "resume"] {
    expect member.post("/listings/{id}/{action}", "").status() == 200
  }

  for action in ["refuse", "pass"] { all_act([member], action, propose_with(id, [partner])) }
}

// The first report isn't a secret, since it changes the proposal's status.
test "a moderator in a disputed ring can't tell that another member has sent a report" {
  set_time_limit(10m)
  two_worlds.run(without_rounds, worlds => {
    (ada, bayo) = (add_moderator("ada"), join("bayo"))
    all_act([ada, bayo], "accept", propose_with(list(ada, "phone", "fan"), [bayo]))
    expect report(ada, "Bayo was late").status() == 200
    _ = worlds.secretly(owner: bayo, outsiders: [ada], () => report(bayo, "Ada was rude"))
    expect decide(log_in("owner"), "proceed", []).status() == 200
    expect report(ada, "He never came").status() == 200
    manage_a_listing(ada, bayo)
    worlds.also_get(["/proposals/1/notes?limit=1", "/proposals/1/notes?limit=2"])
  })
}

// Gives the member eight phones with these contact details, and returns what they then see.
fn confide_contact(member: TestClient, contact: Str) -> Reply {
  for _ in 0..8 { list(member, "phone", "fan", contact: contact) }
  member.get("/my/listings")
}

// Ada's phones end up in every kind of ring that must hide her number from Bayo, who is a
// moderator.
test "no reply depends on contact details that the caller may not see" {
  set_time_limit(10m)
  two_worlds.run(without_rounds, worlds => {
    (ada, bayo, chidi, dayo) = (join("ada"), add_moderator("bayo"), join("chidi"), join("dayo"))
    _ = worlds.secretly_either(
      owner: ada,
      outsiders: [bayo],
      () => confide_contact(ada, "0803 111 1111"),
      () => confide_contact(ada, "Ask for Ada at the market"),
    )

    // With Bayo: one swap that's called off, one that's completed, one refused and one pending.
    all_act([ada, bayo], "accept", propose_with(1, [bayo]))
    expect report(bayo, "No show").status() == 200
    expect decide(log_in("owner"), "cancel", []).status() == 200
    completed = propose_with(2, [bayo])
    for action in ["accept", "received"] { all_act([ada, bayo], action, completed) }
    all_act([bayo], "refuse", propose_with(3, [bayo]))
    all_act([bayo], "accept", propose_with(4, [bayo]))

    // Across a ring of four from him, where they never meet: one that's agreed and one in dispute.
    everyone = [ada, chidi, bayo, dayo]
    all_act(everyone, "accept", propose_with(5, everyone[1..]))
    disputed = propose_with(6, everyone[1..])
    all_act(everyone, "accept", disputed)
    expect report(bayo, "No show", disputed).status() == 200

    // Without him, in a swap that was never disputed. The last phone stays open.
    all_act([ada, chidi], "accept", propose_with(7, [chidi]))
    manage_a_listing(bayo, chidi)
  })
}

// Ada's phones end up in a dispute that Bayo moderates, in a ring of his that she turns down, and
// in one that they agree on.
fn trade_on_terms(ada: TestClient, bayo: TestClient, terms: Str, answer: Str) -> Reply {
  for _ in 0..3 { list(ada, "phone", "fan", more: terms) }
  expect propose([1, 5]) and propose([2, 6]) and propose([3, 7])

  expect act(bayo, "accept", 2).status() == 200
  act(ada, answer, 2)
}

test "no reply to anyone else depends on a minimum, a pick, or whether a refusal was a pass" {
  set_time_limit(10m)
  two_worlds.run(without_rounds, worlds => {
    (ada, bayo, chidi) = (join("ada"), add_moderator("bayo"), join("chidi"))
    for member in [chidi, bayo, bayo, bayo] { list(member, "fan", "phone", more: `"value":900`) }
    _ = worlds.secretly_either(
      owner: ada,
      outsiders: [bayo],
      () => trade_on_terms(ada, bayo, `"min_value":700,"picks":[1],"passes":[4]`, "pass"),
      () => trade_on_terms(ada, bayo, `"min_value":0`, "refuse"),
    )

    all_act([ada, chidi], "accept", 1)
    expect report(ada, "No show").status() == 200 and decide(bayo, "proceed", []).status() == 200
    expect report(ada, "No show").status() == 200

    // Bayo tries values on both sides of her minimum, before and after they agree.
    for value in [800, 600, 1_000] { _ = correct(bayo, 3, value) }
    all_act([ada, bayo], "accept", 3)
    all_act([bayo], "received", 3)
    for value in [800, 600, 1_100] { _ = correct(bayo, 3, value) }
    manage_a_listing(bayo, chidi)
  })
}

// Returns the replies to drawn corrections of Ada's phone, and what she then sees, at each stage of
// her swap with Bayo.
fn replies_to_corrections(seed: u64, his_terms: Str) -> List<Text> {
  var rng = random.new(seed), replies = List<Text>()
  without_rounds(() => {
    (ada, bayo) = (join("ada"), join("bayo"))
    for _ in 0..2 { list(ada, "phone", "laptop", more: `"value":5`) }
    list(bayo, "laptop", "phone", more: his_terms)
    run_round()
    cancel = Action.decide(is_canceled: true, moved: [false, false, false])
    for action in [Action.accept(:bayo), :accept(:ada), :report(:bayo), cancel, :resume(:ada)] {
      for _ in 0..8 {
        reply = correct(ada, [1, 1, 1, 2][rng.below(4)], 1 + rng.below(7))
        replies.push("{reply.status()} {reply.body.cut_text(`"created_at"`).0}")
        replies.push(ada.get("/proposals/1").json_at("ring"))
      }

      _ = perform(action)
    }
  })

  replies
}

test "no reply to a correction depends on its receiver's minimum, picks or passes" {
  set_time_limit(120s)
  seed = u64(each(0..3))
  terms = each(`"min_value":5`, `"min_value":3,"picks":[1]`, `"min_value":3,"passes":[2]`)
  expect replies_to_corrections(seed, terms) == replies_to_corrections(seed, `"min_value":0`)
}
