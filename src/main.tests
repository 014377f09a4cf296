// These tests run the real server beside an empty database, on a simulated network and clock.
import json
import keys { FakeKeys }
import sql
import tasks
import server/db { Schema }
import server/scenarios { Reply, TestClient, anonymous, as_user, becomes_true, wait }
import server/test_db
import ./proposal_store

with scenarios

// The test database accepts any client, so its password is empty.
with Keys, KeyChecks = FakeKeys.with_keys([("DATABASE_URL", "".bytes)])

fn with_server(scene: fn()) {
  test_db.run(main, database.Migrations.steps, settings: ["MATCH_EVERY_SECONDS=5"], scene)
}

fn login_of(name: Str) -> Text {
  json.object().put("name", name).put("password", "{name} has a password").finish()
}

fn join(name: Str) -> TestClient {
  as_user(name).with_login(anonymous().post("/join", login_of(name)))
}

fn log_in(name: Str) -> TestClient {
  as_user(name).with_login(anonymous().post("/login", login_of(name)))
}

// `wants` and `cities` are names with spaces between them.
fn listing_json(category: Str, wants: Str, cities: Str = "lagos") -> Text {
  json.object()
    .put("title", "A used {category}")
    .put("category", category)
    .put("wants", wants.words().map(word => "{word}"))
    .put("cities", cities.words().map(word => "{word}"))
    .put("contact", "Call about the {category}")
    .finish()
}

fn list(member: TestClient, category: Str, wants: Str, cities: Str = "lagos") -> Int {
  member.post("/listings", listing_json(category, wants, cities)).int_at("id")
}

fn ids_in(page: Reply) -> List<Int> {
  List.filled_by(page.int_at("items.size"), i => page.int_at("items.{i}.id"))
}

// ## Accounts and listings

test "a member lists an item, until they log out" {
  with_server(() => {
    (ada, body) = (join("ada"), listing_json("phone", "bicycle fan bicycle", "lagos ibadan"))
    added = ada.post("/listings", body)
    expect added.status() == 201 and added.text_at("status") == "open"
    expect added.json_at("wants") == `["bicycle","fan"]`
    expect added.json_at("cities") == `["lagos","ibadan"]`

    expect anonymous().post("/listings", body).status() == 401
    expect ada.post("/logout", "").status() == 204
    expect ada.post("/listings", body).status() == 401
    expect log_in("ada").post("/listings", body).status() == 201
  })
}

test "a listing needs a known category, a want and a city" {
  with_server(() => {
    ada = join("ada")
    for body in [
      listing_json("spaceship", "bicycle"),
      listing_json("phone", ""),
      listing_json("phone", "bicycle", ""),
      listing_json("phone", "bicycle", "atlantis"),
      listing_json("phone", "bicycle").replace("A used phone", " "),
      listing_json("phone", "bicycle").replace("A used phone", `a\u0000b`),
    ] {
      expect ada.post("/listings", body).status() == 400
    }
  })
}

test "a member's quota holds when they list several items at once" {
  with_server(() => {
    (ada, body) = (join("ada"), listing_json("phone", "bicycle"))
    for _ in 0..99 { expect ada.post("/listings", body).status() == 201 }
    statuses = tasks.map_index(3, _ => ada.post("/listings", body).status())
    expect statuses.sorted() == [201, 409, 409]
  })
}

test "a retry doesn't list an item twice, even if a reply is lost" {
  with_server(() => {
    (ada, body) = (join("ada").with_header("idempotency-key", "k"), listing_json("phone", "fan"))
    _ = simulate(only: [:lost_reply], () => ada.post("/listings", body))
    expect ada.post("/listings", body).status() == 201
    expect test_db.rows("select id from listing").size == 1
  })
}

test "anyone browses the open listings, newest first and without contact details" {
  with_server(() => {
    (ada, visitor) = (join("ada"), anonymous())
    phone = list(ada, "phone", "bicycle fan", "lagos kano")
    fan = list(ada, "fan", "phone", "kano")
    expect ids_in(visitor.get("/listings")) == [fan, phone]
    expect ids_in(visitor.get("/listings?category=fan")) == [fan]
    expect ids_in(visitor.get("/listings?wants=fan")) == [phone]
    expect ids_in(visitor.get("/listings?city=lagos")) == [phone]
    expect visitor.get("/listings/{fan}").text_at("title") == "A used fan"
    expect not visitor.get("/listings").contains("Call about")
    expect not visitor.get("/listings/{fan}").contains("Call about")

    after = visitor.get("/listings?limit=1").text_at("next")
    expect ids_in(visitor.get("/listings?after={after}")) == [phone]
    expect visitor.get("/catalog").contains("port_harcourt")
  })
}

test "only its owner changes, pauses, resumes or withdraws a listing" {
  with_server(() => {
    (ada, bayo) = (join("ada"), join("bayo"))
    id = list(ada, "phone", "bicycle")
    (path, terms) = ("/listings/{id}", `{"wants":["fan"],"cities":["jos"]}`)
    expect bayo.put("{path}/terms", terms).status() == 404
    expect bayo.post("{path}/pause", "").status() == 404 and bayo.delete(path).status() == 404
    expect ids_in(bayo.get("/my/listings")).is_empty()

    expect ada.put("{path}/terms", terms).json_at("cities") == `["jos"]`
    expect ada.post("{path}/pause", "").text_at("status") == "paused"
    expect bayo.get(path).status() == 404 and ids_in(ada.get("/my/listings")) == [id]
    expect ada.post("{path}/resume", "").text_at("status") == "open"
    expect bayo.get(path).json_at("wants") == `["fan"]`

    expect ada.delete(path).text_at("status") == "withdrawn"
    expect ada.post("{path}/resume", "").status() == 409 and bayo.get(path).status() == 404
  })
}

// ## Matching

fn wait_for_round() { wait(6s) }

// Returns the first column of each row.
fn column(query: Sql) -> List<Text> {
  test_db.rows(query).map(row => row[0] else panic("the query returned a null"))
}

// Each proposal's listings and status, as in "1 2 3 pending".
fn proposals() -> List<Text> {
  column("select array_to_string(ring, ' ') || ' ' || status from proposal order by id")
}

fn listing_statuses() -> Text { column("select status from listing order by id").join(" ") }

// The ring from the spec. On a new database its listings are 1, 2 and 3, and its proposal is 1.
fn list_triangle() -> (TestClient, TestClient, TestClient) {
  (ada, bayo, chidi) = (join("ada"), join("bayo"), join("chidi"))
  _ = list(ada, "phone", "bicycle", "lagos kano")
  _ = list(bayo, "bicycle", "generator", "jos lagos")
  _ = list(chidi, "generator", "phone", "kano jos")
  (ada, bayo, chidi)
}

fn propose_triangle() -> (TestClient, TestClient, TestClient) {
  members = list_triangle()
  wait_for_round()
  expect proposals() == ["1 2 3 pending"]
  members
}

test "a ring is proposed, and its items join no other" {
  with_server(() => {
    (ada, _, _) = propose_triangle()
    expect column("select city from leg order by position") == ["kano", "lagos", "jos"]

    _ = list(join("dayo"), "bicycle", "phone")
    wait_for_round()
    expect proposals() == ["1 2 3 pending"]
    expect listing_statuses() == "reserved reserved reserved open"
    expect ada.put("/listings/1/terms", `{"wants":["fan"],"cities":["jos"]}`).status() == 409
    expect ada.post("/listings/1/resume", "").status() == 409
  })
}

test "a paused listing waits, and then a direct swap comes before the ring" {
  with_server(() => {
    (ada, bayo) = (join("ada"), join("bayo"))
    expect ada.post("/listings/{list(ada, "phone", "bicycle")}/pause", "").status() == 200
    _ = list(bayo, "bicycle", "generator")
    _ = list(join("chidi"), "generator", "phone")
    _ = list(join("dayo"), "bicycle", "phone")
    wait_for_round()
    expect proposals().is_empty()

    expect ada.post("/listings/1/resume", "").status() == 200
    wait_for_round()
    expect proposals() == ["1 4 pending"]
  })
}

test "a ring that has gone stale since the search isn't proposed" {
  test_db.run(main, database.Migrations.steps, settings: ["MATCH_EVERY_SECONDS=3600"], () => {
    wait(2s)  // The first round is over, and the next is an hour away.
    (ada, _, _) = list_triangle()
    with db.Pool = db.new_pool(), Db = test_db.of_scene() {
      expect ada.post("/listings/1/pause", "").status() == 200
      expect not propose([1, 2, 3])
      expect ada.post("/listings/1/resume", "").status() == 200
      expect ada.put("/listings/1/terms", `{"wants":["bicycle"],"cities":["lagos"]}`).status()
        == 200
      expect not propose([1, 2, 3])
      expect ada.put("/listings/1/terms", `{"wants":["bicycle"],"cities":["jos"]}`).status() == 200

      // Two rings that share items are tried at once, as by a server that has outlived its lease.
      _ = list(join("dayo"), "bicycle", "generator", "jos")
      expect tasks.map_index(2, i => propose([1, 2 + 2 * i, 3])).count(is_made => is_made) == 1
    }
  })
}

fn propose(key: List<Int>) -> Bool { db.transaction(tx => proposal_store.propose(edit tx, key)) }

test "a crash during a round leaves one whole proposal" {
  set_time_limit(120s)
  with_server(() => {
    _ = list_triangle()
    simulate(only: [:crash, :lost_reply], () => wait_for_round())
    expect becomes_true(2m, () => not proposals().is_empty())
    expect proposals() == ["1 2 3 pending"] and listing_statuses() == "reserved reserved reserved"
  })
}
