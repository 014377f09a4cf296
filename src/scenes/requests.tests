// The requests that scenes send, and ways to read their replies.
import json
import server/scenarios { Reply, TestClient, anonymous, as_user }

// ## Replies

pub fn ids_in(page: Reply) -> List<Int> {
  List.filled_by(page.int_at("items.size"), i => page.int_at("items.{i}.id"))
}

// Expects a 409, and returns its code.
pub fn conflict_in(reply: Reply) -> Text {
  expect reply.status() == 409
  reply.text_at("code")
}

// Returns a listing's minimum, picks and passes, as in "500 [2] []".
pub fn private_terms(reply: Reply, prefix: Str = "") -> Text {
  ["min_value", "picks", "passes"].map(field => reply.json_at("{prefix}{field}")).join(" ")
}

// ## Accounts

pub fn login_of(name: Str) -> Text {
  json.object().put("name", name).put("password", "{name} has a password").finish()
}

pub fn join(name: Str) -> TestClient {
  as_user(name).with_login(anonymous().post("/join", login_of(name)))
}

pub fn log_in(name: Str) -> TestClient {
  as_user(name).with_login(anonymous().post("/login", login_of(name)))
}

pub fn member_id(name: Str) -> Text { anonymous().post("/login", login_of(name)).text_at("id") }

pub fn add_moderator(name: Str) -> TestClient {
  moderator = join(name)
  expect log_in("owner").put("/moderators/{member_id(name)}", "").status() == 204
  moderator
}

// ## Listings

// Finishes `body` with a listing's terms. `wants` and `cities` are names with spaces between them,
// and `more` has any further fields, as in `"min_value":5000`.
fn with_terms(take body: json.Writer, wants: Str, cities: Str, more: Str) -> Text {
  plain = body
    .put("wants", wants.words().map(word => "{word}"))
    .put("cities", cities.words().map(word => "{word}"))
    .finish()

  if more.is_empty() { plain } else { plain.trim_suffix("}") + "," + more + "}" }
}

pub fn listing_json(
  category: Str,
  wants: Str,
  cities: Str = "lagos",
  more: Str = "",
  contact: Str? = none,
) -> Text {
  item = json.object()
    .put("title", "A used {category}")
    .put("category", category)
    .put("contact", contact else "Call about the {category}")

  with_terms(item, wants, cities, more)
}

// Returns the new listing's id.
pub fn list(
  member: TestClient,
  category: Str,
  wants: Str,
  cities: Str = "lagos",
  more: Str = "",
  contact: Str? = none,
) -> ignorable Int {
  added = member.post("/listings", listing_json(category, wants, cities, more, contact))
  expect added.status() == 201
  added.int_at("id")
}

pub fn set_terms(
  member: TestClient,
  id: Int,
  wants: Str,
  cities: Str = "lagos",
  more: Str = "",
) -> Reply {
  member.put("/listings/{id}/terms", with_terms(json.object(), wants, cities, more))
}

pub fn newest_terms_of(member: TestClient) -> Text {
  private_terms(member.get("/my/listings"), "items.0.")
}

pub fn correct(member: TestClient, id: Int, value: Int) -> Reply {
  member.put("/listings/{id}/value", json.object().put("value", value).finish())
}

// ## Proposals and disputes

pub fn act(member: TestClient, action: Str, proposal_id: Int = 1) -> Reply {
  member.post("/proposals/{proposal_id}/{action}", "")
}

pub fn all_act(members: [TestClient], action: Str, proposal_id: Int) {
  for member in members { expect act(member, action, proposal_id).status() == 200 }
}

pub fn report(member: TestClient, message: Str, proposal_id: Int = 1) -> Reply {
  member.post("/proposals/{proposal_id}/report", json.object().put("message", message).finish())
}

// Someone who can't read the dispute has to guess.
pub fn read_version(moderator: TestClient, proposal_id: Int = 1) -> Int {
  seen = moderator.get("/disputes/{proposal_id}")
  if seen.status() == 200 { seen.int_at("version") } else { 0 }
}

pub fn decide_on(
  version: Int,
  moderator: TestClient,
  outcome: Str,
  handed_over: List<Int>,
  proposal_id: Int = 1,
) -> Reply {
  body = json.object()
    .put("version", version)
    .put("outcome", outcome)
    .put("handed_over", handed_over)
    .put("message", "I spoke to everyone")
    .finish()

  moderator.post("/disputes/{proposal_id}/decision", body)
}

// Reads the dispute, and decides on it at once.
pub fn decide(
  moderator: TestClient,
  outcome: Str,
  handed_over: List<Int>,
  proposal_id: Int = 1,
) -> Reply {
  decide_on(read_version(moderator, proposal_id), moderator, outcome, handed_over, proposal_id)
}
