// These tests run the real server beside an empty database, on a simulated network and clock.
import json
import keys { FakeKeys }
import tasks
import server/db { Schema }
import server/scenarios { Reply, TestClient, anonymous, as_user }
import server/test_db

with scenarios

// The test database accepts any client, so its password is empty.
with Keys, KeyChecks = FakeKeys.with_keys([("DATABASE_URL", "".bytes)])

fn with_server(scene: fn()) { test_db.run(main, database.Migrations.steps, scene) }

fn login_of(name: Str) -> Text {
  json.object().put("name", name).put("password", "{name} has a password").finish()
}

fn join(name: Str) -> TestClient {
  as_user(name).with_login(anonymous().post("/join", login_of(name)))
}

fn log_in(name: Str) -> TestClient {
  as_user(name).with_login(anonymous().post("/login", login_of(name)))
}

// `wants` and `cities` are names with spaces between them.
fn listing_json(category: Str, wants: Str, cities: Str = "lagos") -> Text {
  json.object()
    .put("title", "A used {category}")
    .put("category", category)
    .put("wants", wants.words().map(word => "{word}"))
    .put("cities", cities.words().map(word => "{word}"))
    .put("contact", "Call about the {category}")
    .finish()
}

fn list(member: TestClient, category: Str, wants: Str, cities: Str = "lagos") -> Int {
  member.post("/listings", listing_json(category, wants, cities)).int_at("id")
}

fn ids_in(page: Reply) -> List<Int> {
  List.filled_by(page.int_at("items.size"), i => page.int_at("items.{i}.id"))
}

// ## Accounts and listings

test "a member lists an item, until they log out" {
  with_server(() => {
    (ada, body) = (join("ada"), listing_json("phone", "bicycle fan bicycle", "lagos ibadan"))
    added = ada.post("/listings", body)
    expect added.status() == 201 and added.text_at("status") == "open"
    expect added.json_at("wants") == `["bicycle","fan"]`
    expect added.json_at("cities") == `["lagos","ibadan"]`

    expect anonymous().post("/listings", body).status() == 401
    expect ada.post("/logout", "").status() == 204
    expect ada.post("/listings", body).status() == 401
    expect log_in("ada").post("/listings", body).status() == 201
  })
}

test "a listing needs a known category, a want and a city" {
  with_server(() => {
    ada = join("ada")
    for body in [
      listing_json("spaceship", "bicycle"),
      listing_json("phone", ""),
      listing_json("phone", "bicycle", ""),
      listing_json("phone", "bicycle", "atlantis"),
      listing_json("phone", "bicycle").replace("A used phone", " "),
      listing_json("phone", "bicycle").replace("A used phone", `a\u0000b`),
    ] {
      expect ada.post("/listings", body).status() == 400
    }
  })
}

test "a member's quota holds when they list several items at once" {
  with_server(() => {
    (ada, body) = (join("ada"), listing_json("phone", "bicycle"))
    for _ in 0..99 { expect ada.post("/listings", body).status() == 201 }
    statuses = tasks.map_index(3, _ => ada.post("/listings", body).status())
    expect statuses.sorted() == [201, 409, 409]
  })
}

test "a retry doesn't list an item twice, even if a reply is lost" {
  with_server(() => {
    (ada, body) = (join("ada").with_header("idempotency-key", "k"), listing_json("phone", "fan"))
    _ = simulate(only: [:lost_reply], () => ada.post("/listings", body))
    expect ada.post("/listings", body).status() == 201
    expect test_db.rows("select id from listing").size == 1
  })
}

test "anyone browses the open listings, newest first and without contact details" {
  with_server(() => {
    (ada, visitor) = (join("ada"), anonymous())
    phone = list(ada, "phone", "bicycle fan", "lagos kano")
    fan = list(ada, "fan", "phone", "kano")
    expect ids_in(visitor.get("/listings")) == [fan, phone]
    expect ids_in(visitor.get("/listings?category=fan")) == [fan]
    expect ids_in(visitor.get("/listings?wants=fan")) == [phone]
    expect ids_in(visitor.get("/listings?city=lagos")) == [phone]
    expect visitor.get("/listings/{fan}").text_at("title") == "A used fan"
    expect not visitor.get("/listings").contains("Call about")
    expect not visitor.get("/listings/{fan}").contains("Call about")

    after = visitor.get("/listings?limit=1").text_at("next")
    expect ids_in(visitor.get("/listings?after={after}")) == [phone]
    expect visitor.get("/catalog").contains("port_harcourt")
  })
}

test "only its owner changes, pauses, resumes or withdraws a listing" {
  with_server(() => {
    (ada, bayo) = (join("ada"), join("bayo"))
    id = list(ada, "phone", "bicycle")
    (path, terms) = ("/listings/{id}", `{"wants":["fan"],"cities":["jos"]}`)
    expect bayo.put("{path}/terms", terms).status() == 404
    expect bayo.post("{path}/pause", "").status() == 404 and bayo.delete(path).status() == 404
    expect ids_in(bayo.get("/my/listings")).is_empty()

    expect ada.put("{path}/terms", terms).json_at("cities") == `["jos"]`
    expect ada.post("{path}/pause", "").text_at("status") == "paused"
    expect bayo.get(path).status() == 404 and ids_in(ada.get("/my/listings")) == [id]
    expect ada.post("{path}/resume", "").text_at("status") == "open"
    expect bayo.get(path).json_at("wants") == `["fan"]`

    expect ada.delete(path).text_at("status") == "withdrawn"
    expect ada.post("{path}/resume", "").status() == 409 and bayo.get(path).status() == 404
  })
}
