// These tests run the real server beside an empty database, on a simulated network and clock.
import keys { FakeKeys, KeyChecks }
import random
import sql
import tasks
import server/access_test { Customer }
import server/db { Schema }
import server/request_search
import server/scenarios { Reply, TestClient, anonymous, day, kill, start, wait }
import server/test_db
import server/two_worlds
import ./budget { Effort, one_step }
import ./catalog
import ./scenes/backstage {
  column, execute, expect_no_rule_broken, listing_statuses, proposals, propose, run_round,
}
import ./scenes/requests {
  act, add_moderator, all_act, conflict_in, correct, decide, decide_on, ids_in, join, list, log_in,
  login_of, report, set_terms,
}
import ./scenes/swaps { list_triangle, propose_triangle, propose_with, wait_for_round }

with scenarios, Keys, KeyChecks = database_keys()

// The test database accepts any client, so its password is empty.
pub fn database_keys() -> FakeKeys { FakeKeys.with_keys([("DATABASE_URL", "".bytes)]) }

fn with_rounds_every(seconds: Int, scene: fn()) {
  every_round = "MATCH_EVERY_SECONDS={seconds}"
  given: [Str] = [every_round, "ADMIN_NAME=owner", "ADMIN_PASSWORD=owner has a password"]
  test_db.run(main, database.Migrations.steps, settings: given, scene)
}

pub fn with_server(scene: fn()) { with_rounds_every(5, scene) }

pub fn without_rounds(scene: fn()) {
  with_rounds_every(86_400, () => {
    wait(2s)  // The first round is over, and the next is a day away.
    scene()
  })
}

// ## Matching

test "a ring has up to eight people, unless MAX_RING_SIZE says otherwise" {
  (setting, largest) = each(("", 8), ("MAX_RING_SIZE=9", 9))
  given: [Str] = ["MATCH_EVERY_SECONDS=5", setting]
  test_db.run(main, database.Migrations.steps, settings: given.filter(each => each != ""), () => {
    members = List.filled_by(9, i => join("member{i}"))
    for (size, city) in [(8, "lagos"), (9, "kano")] {
      for i in 0..size {
        list(
          members[i],
          catalog.Category.all[i].name,
          catalog.Category.all[(i + 1) % size].name,
          city,
        )
      }
    }

    wait_for_round()
    expect column("select cardinality(ring) from proposal order by id")
      == if largest == 8 { ["8"] } else { ["8", "9"] }
  })
}

test "the server doesn't start with a setting that's out of range, and names it" {
  (name, value) = each(("MAX_RING_SIZE", 1), ("MAX_RING_SIZE", 13), ("MATCH_EVERY_SECONDS", 0))
  without_rounds(() => {
    kill()
    ended = scenarios.run_command("{name}={value}")
    expect ended.exit_code == 2 and ended.stderr.contains(name)
  })
}

test "a shorter pause between rounds applies once the server is restarted" {
  without_rounds(() => {
    kill()
    start(["MATCH_EVERY_SECONDS=5"])
    _ = propose_triangle()
  })
}

// The second restart mustn't put the round off either.
test "a ring waits no longer than the pause that's set now, whatever was set before" {
  set_time_limit(120s)
  (before, now) = (each(20, 60, 3_600, 86_400), each(20, 60))
  with_rounds_every(before, () => {
    wait(2s)
    _ = list_triangle()
    for _ in 0..2 {
      kill()
      start(["MATCH_EVERY_SECONDS={now}"])
      wait(Duration.from_seconds(now / 2 + 1))
    }

    expect proposals() == ["1 2 3 pending"]
  })
}

// The ring from the spec, where Ada has every kind of private term, and a second bicycle.
fn list_for_stored_search() {
  (ada, bayo, _) = list_triangle()
  list(join("dayo"), "bicycle", "generator", "jos lagos")
  expect set_terms(
    ada,
    1,
    "bicycle",
    "lagos kano",
    more: `"min_value":100,"picks":[4],"passes":[3]`,
  ).status() == 200
  expect correct(bayo, 2, 500).status() == 200
}

// Adds the row that an earlier build wrote for those listings, once it had ruled out direct swaps.
fn store_search(item_values: [Int]) {
  execute("""
    insert into backlog (fingerprints, item_values, ring_size, settled, next)
    values (array[4614714012620440567, 2721553816864895620, 2541720350204183502, 871817285950909559],
      {item_values}::bigint[], 3, array[]::bigint[], array[1, 0])
    """)
}

// Its size of ring, the next ring to try and its values, as in "3 | 1 0 | 0 500 0 0".
fn stored_searches() -> List<Text> {
  column("""
    select concat_ws(' | ', ring_size, array_to_string(next, ' '), array_to_string(item_values, ' '))
    from backlog
    """)
}

test "a search that an earlier build saved goes on from its place, with all of its listings" {
  without_rounds(() => {
    list_for_stored_search()
    store_search(item_values: [0, 500, 0, 0])
    run_round(one_step)
    expect stored_searches() == ["3 | 1 2 0 | 0 500 0 0"]
    run_round(one_step)
    expect proposals() == ["1 2 3 pending"]
  })
}

test "a search that was saved without values starts again, or is dropped by a full one" {
  (effort, stored) = each((one_step, "2 | 2 0 | 0 500 0 0"), (Effort {}, ""))
  without_rounds(() => {
    list_for_stored_search()
    store_search(item_values: [])
    run_round(effort)
    expect stored_searches().join("") == stored
  })
}

// ## Deadlines and handovers

// Time passes quickest while the server is off.
pub fn stop_for(duration: Duration) {
  kill()
  wait(duration)
  start([])
  wait(2s)
}

// ## Moderators

test "a new ADMIN_PASSWORD doesn't replace the admin's password" {
  without_rounds(() => {
    start(["ADMIN_PASSWORD=owner has a new password"])
    old_login = login_of("owner")
    new_login = old_login.replace("a password", "a new password")
    expect anonymous().post("/login", old_login).status() == 200
    expect anonymous().post("/login", new_login).status() == 401
  })
}

// ## Minimums, picks and passes

test "listings from before these terms have none, and are still matched" {
  steps_before_values = database.Migrations.steps[..28]
  inserts: [Sql] = [
    """
      insert into st_member (id, name, login_name, stamp) values ('a', 'a', 'a', ''), ('b', 'b', 'b', '');
      insert into listing (member_id, category, wants, cities, title, description, contact) values
        ('a', 'phone', array['fan'], array['lagos'], '', '', ''),
        ('b', 'fan', array['phone'], array['lagos'], '', '', '')
      """,
  ]

  test_db.run(main, steps_before_values, inserts: inserts, () => {
    wait_for_round()
    expect proposals() == ["1 2 pending"]
    expect column("""
      select count(*) from listing where value is null and min_value = 0 and cardinality(picks || passes) = 0
      """)
      == ["2"]
  })
}

// ## A model of one ring, written from README.md and NOTES.md
// It says exactly which requests succeed, so it also notices a rule that refuses too much.

type Member = ada | bayo | chidi
type SmallValue = Int where 1 <= it <= 4

type Action =
  | accept(Member)
  | refuse(Member)
  | pass(Member)
  | receive(Member)
  | report(Member)
  | withdraw(Member)
  | resume(Member)
  | correct(member: Member, value: SmallValue)
  | decide(is_canceled: Bool, moved: [Bool; 3])
  | miss_deadline

type Actions = List<Action> where it.size <= 8

// The arrays are in the order of the members, and `moved` is about the item that each one gives.
// Ada, who receives Bayo's item, has a minimum of 2.
type Model {
  status: Text = "pending",
  answers: [Text; 3] = ["waiting", "waiting", "waiting"],
  moved: [Bool; 3] = [false, false, false],
  listings: [Text; 3] = ["reserved", "reserved", "reserved"],
  values: [Int; 3] = [0, 3, 0],
}

fn Model.is_under_way(self) -> Bool { @status == "agreed" or @status == "disputed" }

fn Model.end(edit self, status: Str) {
  @status = status
  for i in 0..3 {
    is_paused = status == "canceled" or (status == "expired" and @answers[i] == "waiting")
    @listings[i] = if @moved[i] { "swapped" } else if is_paused { "paused" } else { "open" }
  }
}

// Returns "ok", or the code of the 409 with which the action has to be refused.
fn Model.apply(edit self, action: Action) -> Text {
  match action {
    :accept(member) => {
      if @status != "pending" { return "not_pending" }
      @answers[Int(member)] = "accepted"
      if not @answers.has("waiting") { @status = "agreed" }
    }
    :refuse(member) | :pass(member) => {
      if @status != "pending" { return "not_pending" }
      @answers[Int(member)] = "refused"
      @end("refused")
    }
    :receive(member) => {
      if not @is_under_way() { return "not_under_way" }
      @moved[(Int(member) + 1) % 3] = true
      if @status == "agreed" and not @moved.has(false) { @end("completed") }
    }
    :report(_) => {
      if not @is_under_way() { return "not_under_way" }
      @status = "disputed"
    }
    :withdraw(member) => {
      _ = @apply(:refuse(member))
      return @set_listing(member, "withdrawn")
    }
    :resume(member) => return @set_listing(member, "open")
    :correct(member, value) => {
      if @listings[Int(member)] is "swapped" | "withdrawn" { return "closed" }
      if @status == "pending" and value < @values[Int(member)] { return "reserved" }
      if @is_under_way() and value != @values[Int(member)] { return "reserved" }
      @values[Int(member)] = value
    }
    :decide(is_canceled, moved) => {
      if @status != "disputed" { return "not_disputed" }
      if is_canceled and not moved.has(false) { return "nothing_to_cancel" }
      @moved = moved
      @status = "agreed"
      if is_canceled { @end("canceled") } else if not moved.has(false) { @end("completed") }
    }
    :miss_deadline => {
      if @status == "pending" {
        @end("expired")
      } else if @status == "agreed" {
        @status = "disputed"
      }
    }
  }

  "ok"
}

fn Model.set_listing(edit self, member: Member, status: Str) -> Text {
  match @listings[Int(member)] {
    "reserved" => return "reserved"
    "swapped" | "withdrawn" => return "closed"
    else => @listings[Int(member)] = status
  }

  "ok"
}

// Returns "ok", or a 409's code. It logs in each time, since a session doesn't outlast many
// deadlines.
fn perform(action: Action) -> Text {
  reply = match action {
    :accept(member) => act(log_in(member.name), "accept")
    :refuse(member) => act(log_in(member.name), "refuse")
    :pass(member) => act(log_in(member.name), "pass")
    :receive(member) => act(log_in(member.name), "received")
    :report(member) => report(log_in(member.name), "No show")
    :withdraw(member) => log_in(member.name).delete("/listings/{Int(member) + 1}")
    :resume(member) => log_in(member.name).post("/listings/{Int(member) + 1}/resume", "")
    :correct(member, value) => correct(log_in(member.name), Int(member) + 1, value)
    :decide(is_canceled, moved) => {
      ids = [1, 2, 3].filter(id => moved[id - 1])
      decide(log_in("owner"), if is_canceled { "cancel" } else { "proceed" }, ids)
    }
    :miss_deadline => {
      stop_for(day * 14)
      return "ok"
    }
  }

  if reply.status() == 200 { "ok" } else { conflict_in(reply) }
}

fn expect_like_model(actions: [Action]) {
  with_server(() => {
    (ada, bayo, _) = list_triangle()
    expect set_terms(ada, 1, "bicycle", "lagos kano", more: `"min_value":2`).status() == 200
      and correct(bayo, 2, 3).status() == 200
    wait_for_round()
    expect proposals() == ["1 2 3 pending"]

    var model = Model {}
    for action in actions {
      expect perform(action) == model.apply(action)
      expect proposals() == ["1 2 3 {model.status}"]
      expect listing_statuses() == model.listings.join(" ")
      expect column("select coalesce(value, 0) from listing order by id")
        == model.values.map(value => "{value}")

      seen = log_in("ada").get("/proposals/1")
      expect seen.contains("Call about") == model.is_under_way()
      for i in 0..3 {
        expect seen.text_at("ring.{i}.answer") == model.answers[i]
        expect seen.json_at("ring.{i}.is_handed_over") == "{model.moved[i]}"
      }
    }
  })
}

// Generated actions alone would seldom get far, so they follow some of these.
const way_to_dispute: List<Action> = [
  :accept(:bayo),
  :accept(:chidi),
  :accept(:ada),
  :receive(:ada),
  :receive(:bayo),
  :report(:chidi),
]

type Progress = Int where 0 <= it <= 6

test "the server agrees with a model of one ring" (progress: Progress, actions: Actions) {
  set_time_limit(120s)
  expect_like_model(way_to_dispute[..progress] + actions)
}

test "the server agrees with the model on each decision, and on what follows it" {
  set_time_limit(120s)
  (is_canceled, moved) =
    (each(false, true), each([false, false, false], [true, false, true], [true, true, true]))
  decision = Action.decide(is_canceled, moved)
  expect_like_model(
    way_to_dispute
      + [:receive(:chidi), decision, :miss_deadline, decision, :resume(:ada), :withdraw(:bayo)]
  )
}

test "a member's action gets the model's answer in every status" {
  set_time_limit(120s)
  way = each<List<Action>>(
    [],
    [:refuse(:bayo)],
    [:miss_deadline],
    way_to_dispute[..3],
    way_to_dispute[..5] + [:receive(:chidi)],
    way_to_dispute,
    way_to_dispute + [:decide(is_canceled: true, moved: [false, true, true])],
  )

  action = each<Action>(
    :accept(:ada),
    :refuse(:ada),
    :pass(:ada),
    :receive(:ada),
    :report(:ada),
    :withdraw(:ada),
    :resume(:ada),
    :correct(member: :bayo, value: 1),
    :correct(member: :bayo, value: 2),
    :correct(member: :bayo, value: 3),
    :correct(member: :ada, value: 4),
  )
  expect_like_model(way + [action])
}

// What a moderator saw of the dispute at one time.
type Reading { version: Int, status: Text, details: Text }

fn read_dispute(moderator: TestClient) -> Reading {
  seen = moderator.get("/disputes/1")
  details = seen.json_at("ring") + seen.json_at("notes")
  Reading { version: seen.int_at("version"), status: seen.text_at("status"), details }
}

fn Reading.looks_like(self, other: Reading) -> Bool {
  @status == other.status and @details == other.details
}

// None of these ends the swap, and the last leaves it in dispute.
const dispute_events: List<Action> = [
  :receive(:ada),
  :receive(:bayo),
  :report(:ada),
  :report(:chidi),
  :correct(member: :ada, value: 2),
  :correct(member: :ada, value: 3),
  :decide(is_canceled: false, moved: [false, false, false]),
  :decide(is_canceled: false, moved: [false, true, true]),
  :miss_deadline,
]

test "a decision takes effect exactly when the dispute still looks as the moderator read it" {
  set_time_limit(120s)
  var rng = random.new(u64(each(0..6)))
  events = List.filled_by(8, _ => dispute_events[rng.below(dispute_events.size)])
  with_server(() => {
    _ = propose_triangle()
    for action in way_to_dispute { expect perform(action) == "ok" }
    var readings: List<Reading> = [read_dispute(log_in("owner"))]
    for event in events + [:miss_deadline] {
      _ = perform(event)
      owner = log_in("owner")
      now = read_dispute(owner)
      for stale in readings.filter(earlier => not earlier.looks_like(now)) {
        refusal = decide_on(stale.version, owner, ["cancel", "proceed"][rng.below(2)], [])
        expect read_dispute(owner) == now and stale.version < now.version
        expect refusal.text_at("code")
          == if now.status == "disputed" { "dispute_changed" } else { "not_disputed" }
      }

      readings.push(now)
    }

    oldest_valid = readings.filter(each => each.looks_like(readings[readings.size - 1]))[0]
    expect decide_on(oldest_valid.version, log_in("owner"), "cancel", []).status() == 200
  })
}

// ## Secrets
// Each scene is played in two worlds that differ only in a secret. Outsiders then try every route,
// and have to get the same replies in both.

// two_worlds makes up its writes from those that it has seen succeed.
fn manage_a_listing(member: TestClient, partner: TestClient) {
  id = list(member, "phone", "fan")
  expect set_terms(member, id, "fan").status() == 200
  expect correct(member, id, 500).status() == 200
  for action in ["pause", "resume"] {
    expect member.post("/listings/{id}/{action}", "").status() == 200
  }

  for action in ["refuse", "pass"] { all_act([member], action, propose_with(id, [partner])) }
}

// The first report isn't a secret, since it changes the proposal's status.
test "a moderator in a disputed ring can't tell that another member has sent a report" {
  set_time_limit(10m)
  two_worlds.run(without_rounds, worlds => {
    (ada, bayo) = (add_moderator("ada"), join("bayo"))
    all_act([ada, bayo], "accept", propose_with(list(ada, "phone", "fan"), [bayo]))
    expect report(ada, "Bayo was late").status() == 200
    _ = worlds.secretly(owner: bayo, outsiders: [ada], () => report(bayo, "Ada was rude"))
    expect decide(log_in("owner"), "proceed", []).status() == 200
    expect report(ada, "He never came").status() == 200
    manage_a_listing(ada, bayo)
    worlds.also_get(["/proposals/1/notes?limit=1", "/proposals/1/notes?limit=2"])
  })
}

// Gives the member eight phones with these contact details, and returns what they then see.
fn confide_contact(member: TestClient, contact: Str) -> Reply {
  for _ in 0..8 { list(member, "phone", "fan", contact: contact) }
  member.get("/my/listings")
}

// Ada's phones end up in every kind of ring that must hide her number from Bayo, who is a
// moderator.
test "no reply depends on contact details that the caller may not see" {
  set_time_limit(10m)
  two_worlds.run(without_rounds, worlds => {
    (ada, bayo, chidi, dayo) = (join("ada"), add_moderator("bayo"), join("chidi"), join("dayo"))
    _ = worlds.secretly_either(
      owner: ada,
      outsiders: [bayo],
      () => confide_contact(ada, "0803 111 1111"),
      () => confide_contact(ada, "Ask for Ada at the market"),
    )

    // With Bayo: one swap that's called off, one that's completed, one refused and one pending.
    all_act([ada, bayo], "accept", propose_with(1, [bayo]))
    expect report(bayo, "No show").status() == 200
    expect decide(log_in("owner"), "cancel", []).status() == 200
    completed = propose_with(2, [bayo])
    for action in ["accept", "received"] { all_act([ada, bayo], action, completed) }
    all_act([bayo], "refuse", propose_with(3, [bayo]))
    all_act([bayo], "accept", propose_with(4, [bayo]))

    // Across a ring of four from him, where they never meet: one that's agreed and one in dispute.
    everyone = [ada, chidi, bayo, dayo]
    all_act(everyone, "accept", propose_with(5, everyone[1..]))
    disputed = propose_with(6, everyone[1..])
    all_act(everyone, "accept", disputed)
    expect report(bayo, "No show", disputed).status() == 200

    // Without him, in a swap that was never disputed. The last phone stays open.
    all_act([ada, chidi], "accept", propose_with(7, [chidi]))
    manage_a_listing(bayo, chidi)
  })
}

// Ada's phones end up in a dispute that Bayo moderates, in a ring of his that she turns down, and
// in one that they agree on.
fn trade_on_terms(ada: TestClient, bayo: TestClient, terms: Str, answer: Str) -> Reply {
  for _ in 0..3 { list(ada, "phone", "fan", more: terms) }
  expect propose([1, 5]) and propose([2, 6]) and propose([3, 7])

  expect act(bayo, "accept", 2).status() == 200
  act(ada, answer, 2)
}

test "no reply to anyone else depends on a minimum, a pick, or whether a refusal was a pass" {
  set_time_limit(10m)
  two_worlds.run(without_rounds, worlds => {
    (ada, bayo, chidi) = (join("ada"), add_moderator("bayo"), join("chidi"))
    for member in [chidi, bayo, bayo, bayo] { list(member, "fan", "phone", more: `"value":900`) }
    _ = worlds.secretly_either(
      owner: ada,
      outsiders: [bayo],
      () => trade_on_terms(ada, bayo, `"min_value":700,"picks":[1],"passes":[4]`, "pass"),
      () => trade_on_terms(ada, bayo, `"min_value":0`, "refuse"),
    )

    all_act([ada, chidi], "accept", 1)
    expect report(ada, "No show").status() == 200 and decide(bayo, "proceed", []).status() == 200
    expect report(ada, "No show").status() == 200

    // Bayo tries values on both sides of her minimum, before and after they agree.
    for value in [800, 600, 1_000] { _ = correct(bayo, 3, value) }
    all_act([ada, bayo], "accept", 3)
    all_act([bayo], "received", 3)
    for value in [800, 600, 1_100] { _ = correct(bayo, 3, value) }
    manage_a_listing(bayo, chidi)
  })
}

// Returns the replies to drawn corrections of Ada's phone, and what she then sees, at each stage of
// her swap with Bayo.
fn replies_to_corrections(seed: u64, his_terms: Str) -> List<Text> {
  var rng = random.new(seed), replies = List<Text>()
  without_rounds(() => {
    (ada, bayo) = (join("ada"), join("bayo"))
    for _ in 0..2 { list(ada, "phone", "laptop", more: `"value":5`) }
    list(bayo, "laptop", "phone", more: his_terms)
    run_round()
    cancel = Action.decide(is_canceled: true, moved: [false, false, false])
    for action in [Action.accept(:bayo), :accept(:ada), :report(:bayo), cancel, :resume(:ada)] {
      for _ in 0..8 {
        reply = correct(ada, [1, 1, 1, 2][rng.below(4)], 1 + rng.below(7))
        replies.push("{reply.status()} {reply.body.cut_text(`"created_at"`).0}")
        replies.push(ada.get("/proposals/1").json_at("ring"))
      }

      _ = perform(action)
    }
  })

  replies
}

test "no reply to a correction depends on its receiver's minimum, picks or passes" {
  set_time_limit(120s)
  seed = u64(each(0..3))
  terms = each(`"min_value":5`, `"min_value":3,"picks":[1]`, `"min_value":3,"passes":[2]`)
  expect replies_to_corrections(seed, terms) == replies_to_corrections(seed, `"min_value":0`)
}

// ## The rules, whatever happens

fn act_at_random(member: TestClient, moderator: TestClient, seed: Int) {
  var rng = random.new(u64(seed))
  if rng.below(3) == 0 {
    (kinds, kind) = (["phone", "bicycle", "generator", "fan"], rng.below(4))
    cities = ["lagos", "jos lagos", "kano jos"][rng.below(3)]
    list(member, kinds[kind], kinds[(kind + 1 + rng.below(3) / 2) % 4], cities)
  }

  own = ids_in(member.get("/my/listings"))
  if rng.below(12) == 0 and rng.choice(own) is some(id) {
    expect member.delete("/listings/{id}").status() is 200 | 409
  }

  for id in ids_in(member.get("/proposals?status=pending")) {
    answer = if rng.below(6) == 0 { ["refuse", "pass"][id % 2] } else { "accept" }
    expect act(member, answer, id).status() is 200 | 409
  }

  for id in ids_in(member.get("/proposals?status=agreed")) {
    reply = if rng.below(5) == 0 {
      report(member, "No show", id)
    } else {
      act(member, "received", id)
    }

    expect reply.status() is 200 | 409
  }

  for id in ids_in(moderator.get("/disputes")) {
    expect decide(moderator, ["cancel", "proceed"][rng.below(2)], [], id).status() is 200 | 409
  }
}

test "the rules hold while members, a moderator and the rounds all act at once" {
  set_time_limit(5m)
  with_server(() => {
    (members, musa) = (List.filled_by(6, i => join("member{i}")), add_moderator("musa"))
    for turn in 0..50 {
      tasks.each_index(6, i => act_at_random(members[i], musa, turn * 6 + i))
      expect_no_rule_broken()
      wait(2s)
    }

    for status in ["completed", "refused", "canceled"] {
      expect column("select status from proposal").has(status)
    }
  })
}

// A customer is two members who swap with each other. The tests below start from the requests that
// they see succeed here, and look for `name` in what others are shown.
fn set_up_customer(name: Str) -> Customer {
  (member, partner, owner) = (join(name), join("{name}-partner"), log_in("owner"))
  swaps = List.filled_by<List<Int>>(6, _ => [
    list(member, "phone", "fan", contact: "Call {name} about the phone"),
    list(partner, "fan", "phone", contact: "Call {name} about the fan"),
  ])

  for swap in swaps { expect propose(swap) }

  fans = swaps.map(swap => swap[1])
  named = `"picks":` + "{fans[..2]}" + `,"passes":` + "{fans[2..4]}"
  spare = list(member, "car", "watch", contact: "Call {name} about the car")
  expect correct(member, spare, 500).status() == 200
  expect set_terms(member, spare, "books", "jos").status() == 200
  choosy = list(member, "car", "watch", "kano", more: named)
  expect set_terms(member, choosy, "books", "jos", more: named).status() == 200

  // The newest is left pending, so that the request search has one that it can answer.
  [_, refused, agreed, disputed, passed, completed] =
    ids_in(member.get("/proposals")) else panic("there are six swaps")
  all_act([member], "refuse", refused)
  all_act([member], "pass", passed)
  for id in [agreed, disputed, completed] { all_act([member, partner], "accept", id) }

  expect report(member, "{name} waited all day", completed).status() == 200
  expect decide(owner, "proceed", [], completed).status() == 200
  expect report(member, "{name} waited again", completed).status() == 200
  expect member.get("/proposals/{completed}/notes").status() == 200
  expect decide(owner, "proceed", swaps[0], completed).status() == 200

  // This stays at the version that the first decision had, so that a copy of that can settle it.
  expect report(member, "{name} was late", disputed).status() == 200
  Customer { people: [member], staff: [owner], staff_only: ["/disputes/*", "/moderators/*"] }
}

// Otherwise the access test takes a proposal's id for that of the listing with the same number.
fn with_distinct_ids(scene: fn()) {
  without_rounds(() => {
    execute("select setval('proposal_id_seq', 1000)")

    scene()
  })
}

// This finds each route by itself, including any that's added later. It has no rounds, since those
// would rightly put the two customers in rings together.
test "each route keeps members apart" {
  set_time_limit(10m)
  access_test.run(with_distinct_ids, set_up_customer, [
    :shared("/catalog"),
    :shared_reply("GET /listings"),
    :shared_input("GET /listings/:id", "id"),
    // Picks and passes are meant to be other members' listings. The test gives a list's items an
    // empty name, so it still checks each named input.
    :shared_input("POST /listings", ""),
    :shared_input("PUT /listings/:id/terms", ""),
  ])
}

// Each search takes about a minute, so this tries two seeds and not all 128.
test "no sequence of requests gets a 500" {
  set_time_limit(10m)
  request_search.run(with_server, each(0, 1), set_up_customer)
}
