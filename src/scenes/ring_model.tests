// Compares the server with a model of one ring, written from README.md and NOTES.md. It says
// exactly which requests succeed, so it also notices a rule that refuses too much.
import keys { KeyChecks }
import random
import server/scenarios { TestClient, day }
import ../main { database_keys, stop_for, with_server }
import ./backstage { column, listing_statuses, proposals }
import ./requests { act, conflict_in, correct, decide, decide_on, log_in, report, set_terms }
import ./swaps { list_triangle, propose_triangle, wait_for_round }

with scenarios, Keys, KeyChecks = database_keys()

// ## The model

pub type Member = ada | bayo | chidi

pub type SmallValue = Int where 1 <= it <= 4

pub type Action =
  | accept(Member)
  | refuse(Member)
  | pass(Member)
  | receive(Member)
  | report(Member)
  | withdraw(Member)
  | resume(Member)
  | correct(member: Member, value: SmallValue)
  | decide(is_canceled: Bool, moved: [Bool; 3])
  | miss_deadline

type Actions = List<Action> where it.size <= 8

// The arrays are in the order of the members, and `moved` is about the item that each one gives.
// Ada, who receives Bayo's item, has a minimum of 2.
type Model {
  status: Text = "pending",
  answers: [Text; 3] = ["waiting", "waiting", "waiting"],
  moved: [Bool; 3] = [false, false, false],
  listings: [Text; 3] = ["reserved", "reserved", "reserved"],
  values: [Int; 3] = [0, 3, 0],
}

fn Model.is_under_way(self) -> Bool { @status == "agreed" or @status == "disputed" }

fn Model.end(edit self, status: Str) {
  @status = status
  for i in 0..3 {
    is_paused = status == "canceled" or (status == "expired" and @answers[i] == "waiting")
    @listings[i] = if @moved[i] { "swapped" } else if is_paused { "paused" } else { "open" }
  }
}

// Returns "ok", or the code of the 409 with which the action has to be refused.
fn Model.apply(edit self, action: Action) -> Text {
  match action {
    :accept(member) => {
      if @status != "pending" { return "not_pending" }
      @answers[Int(member)] = "accepted"
      if not @answers.has("waiting") { @status = "agreed" }
    }
    :refuse(member) | :pass(member) => {
      if @status != "pending" { return "not_pending" }
      @answers[Int(member)] = "refused"
      @end("refused")
    }
    :receive(member) => {
      if not @is_under_way() { return "not_under_way" }
      @moved[(Int(member) + 1) % 3] = true
      if @status == "agreed" and not @moved.has(false) { @end("completed") }
    }
    :report(_) => {
      if not @is_under_way() { return "not_under_way" }
      @status = "disputed"
    }
    :withdraw(member) => {
      _ = @apply(:refuse(member))
      return @set_listing(member, "withdrawn")
    }
    :resume(member) => return @set_listing(member, "open")
    :correct(member, value) => {
      if @listings[Int(member)] is "swapped" | "withdrawn" { return "closed" }
      if @status == "pending" and value < @values[Int(member)] { return "reserved" }
      if @is_under_way() and value != @values[Int(member)] { return "reserved" }
      @values[Int(member)] = value
    }
    :decide(is_canceled, moved) => {
      if @status != "disputed" { return "not_disputed" }
      if is_canceled and not moved.has(false) { return "nothing_to_cancel" }
      @moved = moved
      @status = "agreed"
      if is_canceled { @end("canceled") } else if not moved.has(false) { @end("completed") }
    }
    :miss_deadline => {
      if @status == "pending" {
        @end("expired")
      } else if @status == "agreed" {
        @status = "disputed"
      }
    }
  }

  "ok"
}

fn Model.set_listing(edit self, member: Member, status: Str) -> Text {
  match @listings[Int(member)] {
    "reserved" => return "reserved"
    "swapped" | "withdrawn" => return "closed"
    else => @listings[Int(member)] = status
  }

  "ok"
}

// ## The server beside it

// Returns "ok", or a 409's code. It logs in each time, since a session doesn't outlast many
// deadlines.
pub fn perform(action: Action) -> Text {
  reply = match action {
    :accept(member) => act(log_in(member.name), "accept")
    :refuse(member) => act(log_in(member.name), "refuse")
    :pass(member) => act(log_in(member.name), "pass")
    :receive(member) => act(log_in(member.name), "received")
    :report(member) => report(log_in(member.name), "No show")
    :withdraw(member) => log_in(member.name).delete("/listings/{Int(member) + 1}")
    :resume(member) => log_in(member.name).post("/listings/{Int(member) + 1}/resume", "")
    :correct(member, value) => correct(log_in(member.name), Int(member) + 1, value)
    :decide(is_canceled, moved) => {
      ids = [1, 2, 3].filter(id => moved[id - 1])
      decide(log_in("owner"), if is_canceled { "cancel" } else { "proceed" }, ids)
    }
    :miss_deadline => {
      stop_for(day * 14)
      return "ok"
    }
  }

  if reply.status() == 200 { "ok" } else { conflict_in(reply) }
}

fn expect_like_model(actions: [Action]) {
  with_server(() => {
    (ada, bayo, _) = list_triangle()
    expect set_terms(ada, 1, "bicycle", "lagos kano", more: `"min_value":2`).status() == 200
      and correct(bayo, 2, 3).status() == 200
    wait_for_round()
    expect proposals() == ["1 2 3 pending"]

    var model = Model {}
    for action in actions {
      expect perform(action) == model.apply(action)
      expect proposals() == ["1 2 3 {model.status}"]
      expect listing_statuses() == model.listings.join(" ")
      expect column("select coalesce(value, 0) from listing order by id")
        == model.values.map(value => "{value}")

      seen = log_in("ada").get("/proposals/1")
      expect seen.contains("Call about") == model.is_under_way()
      for i in 0..3 {
        expect seen.text_at("ring.{i}.answer") == model.answers[i]
        expect seen.json_at("ring.{i}.is_handed_over") == "{model.moved[i]}"
      }
    }
  })
}

// Generated actions alone would seldom get far, so they follow some of these.
const way_to_dispute: List<Action> = [
  :accept(:bayo),
  :accept(:chidi),
  :accept(:ada),
  :receive(:ada),
  :receive(:bayo),
  :report(:chidi),
]

type Progress = Int where 0 <= it <= 6

test "the server agrees with a model of one ring" (progress: Progress, actions: Actions) {
  set_time_limit(120s)
  expect_like_model(way_to_dispute[..progress] + actions)
}

test "the server agrees with the model on each decision, and on what follows it" {
  set_time_limit(120s)
  (is_canceled, moved) =
    (each(false, true), each([false, false, false], [true, false, true], [true, true, true]))
  decision = Action.decide(is_canceled, moved)
  expect_like_model(
    way_to_dispute
      + [:receive(:chidi), decision, :miss_deadline, decision, :resume(:ada), :withdraw(:bayo)]
  )
}

test "a member's action gets the model's answer in every status" {
  set_time_limit(120s)
  way = each<List<Action>>(
    [],
    [:refuse(:bayo)],
    [:miss_deadline],
    way_to_dispute[..3],
    way_to_dispute[..5] + [:receive(:chidi)],
    way_to_dispute,
    way_to_dispute + [:decide(is_canceled: true, moved: [false, true, true])],
  )

  action = each<Action>(
    :accept(:ada),
    :refuse(:ada),
    :pass(:ada),
    :receive(:ada),
    :report(:ada),
    :withdraw(:ada),
    :resume(:ada),
    :correct(member: :bayo, value: 1),
    :correct(member: :bayo, value: 2),
    :correct(member: :bayo, value: 3),
    :correct(member: :ada, value: 4),
  )
  expect_like_model(way + [action])
}

// ## Decisions on a reading that's out of date

// What a moderator saw of the dispute at one time.
type Reading { version: Int, status: Text, details: Text }

fn read_dispute(moderator: TestClient) -> Reading {
  seen = moderator.get("/disputes/1")
  details = seen.json_at("ring") + seen.json_at("notes")
  Reading { version: seen.int_at("version"), status: seen.text_at("status"), details }
}

fn Reading.looks_like(self, other: Reading) -> Bool {
  @status == other.status and @details == other.details
}

// None of these ends the swap, and the last leaves it in dispute.
const dispute_events: List<Action> = [
  :receive(:ada),
  :receive(:bayo),
  :report(:ada),
  :report(:chidi),
  :correct(member: :ada, value: 2),
  :correct(member: :ada, value: 3),
  :decide(is_canceled: false, moved: [false, false, false]),
  :decide(is_canceled: false, moved: [false, true, true]),
  :miss_deadline,
]

test "a decision takes effect exactly when the dispute still looks as the moderator read it" {
  set_time_limit(120s)
  var rng = random.new(u64(each(0..6)))
  events = List.filled_by(8, _ => dispute_events[rng.below(dispute_events.size)])
  with_server(() => {
    _ = propose_triangle()
    for action in way_to_dispute { expect perform(action) == "ok" }
    var readings: List<Reading> = [read_dispute(log_in("owner"))]
    for event in events + [:miss_deadline] {
      _ = perform(event)
      owner = log_in("owner")
      now = read_dispute(owner)
      for stale in readings.filter(earlier => not earlier.looks_like(now)) {
        refusal = decide_on(stale.version, owner, ["cancel", "proceed"][rng.below(2)], [])
        expect read_dispute(owner) == now and stale.version < now.version
        expect refusal.text_at("code")
          == if now.status == "disputed" { "dispute_changed" } else { "not_disputed" }
      }

      readings.push(now)
    }

    oldest_valid = readings.filter(each => each.looks_like(readings[readings.size - 1]))[0]
    expect decide_on(oldest_valid.version, log_in("owner"), "cancel", []).status() == 200
  })
}
