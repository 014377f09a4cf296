// The listings and proposals that many scenes begin with.
import server/scenarios { TestClient, wait }
import ./backstage { proposals, propose, run_round }
import ./requests { act, ids_in, join, list }

pub fn wait_for_round() { wait(6s) }

// The ring from the spec. On a new database its listings are 1, 2 and 3, and its proposal is 1.
pub fn list_triangle() -> (TestClient, TestClient, TestClient) {
  (ada, bayo, chidi) = (join("ada"), join("bayo"), join("chidi"))
  list(ada, "phone", "bicycle", "lagos kano")
  list(bayo, "bicycle", "generator", "jos lagos")
  list(chidi, "generator", "phone", "kano jos")
  (ada, bayo, chidi)
}

pub fn propose_triangle() -> (TestClient, TestClient, TestClient) {
  members = list_triangle()
  wait_for_round()
  expect proposals() == ["1 2 3 pending"]
  members
}

pub fn agree_on_triangle() -> (TestClient, TestClient, TestClient) {
  (ada, bayo, chidi) = propose_triangle()
  for member in [ada, bayo, chidi] { expect act(member, "accept").status() == 200 }
  (ada, bayo, chidi)
}

// Ada's phone is listing 1, and Bayo's laptop has these terms.
pub fn propose_phone(value: Int, terms: Str) -> (TestClient, TestClient) {
  (ada, bayo) = (join("ada"), join("bayo"))
  list(ada, "phone", "laptop", more: `"value":` + "{value}")
  list(bayo, "laptop", "phone", more: terms)
  run_round()
  expect proposals() == ["1 2 pending"]
  (ada, bayo)
}

// Proposes a ring of the given phone, whose owner wants a fan, and a new item from each of
// `others`. Returns the proposal's id.
pub fn propose_with(phone_id: Int, others: [TestClient]) -> Int {
  items = ["fan", "car", "watch"]
  var key: List<Int> = [phone_id]
  for i, member in others {
    key.push(list(member, items[i], if i == others.size - 1 { "phone" } else { items[i + 1] }))
  }

  expect propose(key)
  ids_in(others[0].get("/proposals"))[0]
}
