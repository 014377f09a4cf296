// Adding, browsing and managing listings.
import json
import keys { KeyChecks }
import tasks
import server/scenarios { anonymous }
import server/test_db
import ../main { database_keys, with_server, without_rounds }
import ./requests { all_act, conflict_in, ids_in, join, list, listing_json, log_in, set_terms }
import ./swaps { propose_with }

with scenarios, Keys, KeyChecks = database_keys()

test "a member lists an item, until they log out" {
  with_server(() => {
    (ada, body) = (join("ada"), listing_json("phone", "bicycle fan bicycle", "lagos ibadan"))
    added = ada.post("/listings", body)
    expect added.status() == 201 and added.text_at("status") == "open"
    expect added.json_at("wants") == `["bicycle","fan"]`
    expect added.json_at("cities") == `["lagos","ibadan"]`

    expect anonymous().post("/listings", body).status() == 401
    expect ada.post("/logout", "").status() == 204
    expect ada.post("/listings", body).status() == 401
    expect log_in("ada").post("/listings", body).status() == 201
  })
}

test "a listing needs a known category, a want and a city" {
  with_server(() => {
    ada = join("ada")
    for body in [
      listing_json("spaceship", "bicycle"),
      listing_json("phone", ""),
      listing_json("phone", "bicycle", ""),
      listing_json("phone", "bicycle", "atlantis"),
      listing_json("phone", "bicycle").replace("A used phone", " "),
      listing_json("phone", "bicycle").replace("A used phone", `a\u0000b`),
    ] {
      expect ada.post("/listings", body).status() == 400
    }
  })
}

test "a listing's text is limited in characters, and its lists in names, counting repeats" {
  without_rounds(() => {
    (ada, plain) = (join("ada"), listing_json("phone", "fan"))
    for (extra, status) in [(0, 201), (1, 400)] {
      for body in [
        plain.replace("A used phone", "ọ".repeat(120 + extra)),
        listing_json("phone", "fan", contact: "ọ".repeat(200 + extra)),
        listing_json(
          "phone",
          "fan",
          more: `"description":` + json.quote("ọ".repeat(4_000 + extra)),
        ),
        listing_json("phone", "fan ".repeat(50 + extra)),
        listing_json("phone", "fan", "lagos ".repeat(50 + extra)),
      ] {
        reply = ada.post("/listings", body)
        expect reply.status() == status
        if status == 201 {
          expect reply.json_at("wants") == `["fan"]` and reply.json_at("cities") == `["lagos"]`
        }
      }
    }

    expect ada.post("/listings", listing_json("phone", "fan", contact: " ")).status() == 400
  })
}

test "a value is a whole number of naira, and an item without one counts as 0" {
  without_rounds(() => {
    (ada, visitor) = (join("ada"), anonymous())
    for value in ["0", "-1", "1.5", "1000000001", `"5"`] {
      expect ada.post("/listings", listing_json("phone", "fan", more: `"value":` + value)).status()
        == 400
    }

    expect ada.post("/listings", listing_json("phone", "fan", more: `"value":1`)).int_at("value")
      == 1
    expect ada.post("/listings", listing_json("phone", "fan", more: `"value":1000000000`))
        .int_at("value")
      == 1_000_000_000
    expect not ada.post("/listings", listing_json("phone", "fan")).contains(`"value"`)
    expect visitor.get("/listings/1").int_at("value") == 1
    expect not visitor.get("/listings/3").contains(`"value"`)
    expect visitor.get("/listings").int_at("items.2.value") == 1
    expect ada.get("/my/listings").int_at("items.2.value") == 1

    expect ids_in(visitor.get("/listings?min_value=0")) == [3, 2, 1]
    expect ids_in(visitor.get("/listings?min_value=1")) == [2, 1]
    expect ids_in(visitor.get("/listings?min_value=2")) == [2]
    expect visitor.get("/listings?min_value=-1").status() == 400

    expect set_terms(ada, 1, "fan", "jos", more: `"value":2`).status() == 400
  })
}

test "a member's quota holds when they list several items at once" {
  with_server(() => {
    (ada, body) = (join("ada"), listing_json("phone", "bicycle"))
    for _ in 0..99 { expect ada.post("/listings", body).status() == 201 }
    statuses = tasks.map_index(3, _ => ada.post("/listings", body).status())
    expect statuses.sorted() == [201, 409, 409]
  })
}

test "reserved and paused listings count toward the quota, and closed ones don't" {
  without_rounds(() => {
    (dayo, bayo, body) = (join("dayo"), join("bayo"), listing_json("car", "watch"))
    swap = propose_with(list(dayo, "phone", "fan"), [bayo])
    cars = List.filled_by(99, _ => list(dayo, "car", "watch"))
    expect dayo.post("/listings/{cars[0]}/pause", "").status() == 200
    expect conflict_in(dayo.post("/listings", body)) == "too_many_listings"

    expect dayo.delete("/listings/{cars[0]}").status() == 200
    expect dayo.post("/listings", body).status() == 201
    expect conflict_in(dayo.post("/listings", body)) == "too_many_listings"

    for action in ["accept", "received"] { all_act([dayo, bayo], action, swap) }
    expect dayo.post("/listings", body).status() == 201
    expect conflict_in(dayo.post("/listings", body)) == "too_many_listings"
  })
}

test "a retry doesn't list an item twice, even if a reply is lost" {
  with_server(() => {
    (ada, body) = (join("ada").with_header("idempotency-key", "k"), listing_json("phone", "fan"))
    _ = simulate(only: [:lost_reply], () => ada.post("/listings", body))
    expect ada.post("/listings", body).status() == 201
    expect test_db.rows("select id from listing").size == 1
  })
}

test "anyone browses the open listings, newest first and without contact details" {
  with_server(() => {
    (ada, visitor) = (join("ada"), anonymous())
    phone = list(ada, "phone", "bicycle fan", "lagos kano")
    fan = list(ada, "fan", "phone", "kano")
    expect ids_in(visitor.get("/listings")) == [fan, phone]
    expect ids_in(visitor.get("/listings?category=fan")) == [fan]
    expect ids_in(visitor.get("/listings?wants=fan")) == [phone]
    expect ids_in(visitor.get("/listings?city=lagos")) == [phone]
    expect visitor.get("/listings/{fan}").text_at("title") == "A used fan"
    expect not visitor.get("/listings").contains("Call about")
    expect not visitor.get("/listings/{fan}").contains("Call about")

    after = visitor.get("/listings?limit=1").text_at("next")
    expect ids_in(visitor.get("/listings?after={after}")) == [phone]
    expect visitor.get("/catalog").contains("port_harcourt")
  })
}

test "only its owner changes, pauses, resumes or withdraws a listing" {
  with_server(() => {
    (ada, bayo) = (join("ada"), join("bayo"))
    id = list(ada, "phone", "bicycle")
    path = "/listings/{id}"
    expect set_terms(bayo, id, "fan", "jos").status() == 404
    expect bayo.post("{path}/pause", "").status() == 404 and bayo.delete(path).status() == 404
    expect ids_in(bayo.get("/my/listings")).is_empty()

    expect set_terms(ada, id, "fan", "jos").json_at("cities") == `["jos"]`
    expect ada.post("{path}/pause", "").text_at("status") == "paused"
    expect bayo.get(path).status() == 404 and ids_in(ada.get("/my/listings")) == [id]
    expect ada.post("{path}/resume", "").text_at("status") == "open"
    expect bayo.get(path).json_at("wants") == `["fan"]`

    expect ada.delete(path).text_at("status") == "withdrawn"
    expect ada.post("{path}/resume", "").status() == 409 and bayo.get(path).status() == 404
  })
}
