// A scene runs the real server beside an empty database, on a simulated network and clock. This
// file starts that server, and tests its settings and upgrades. The other scenes are in scenes/.
import keys { FakeKeys, KeyChecks }
import sql
import server/db { Schema }
import server/scenarios { anonymous, kill, start, wait }
import server/test_db
import ./budget { Effort, one_step }
import ./catalog
import ./scenes/backstage { column, execute, proposals, run_round }
import ./scenes/requests { correct, join, list, login_of, set_terms }
import ./scenes/swaps { list_triangle, propose_triangle, wait_for_round }

with scenarios, Keys, KeyChecks = database_keys()

// The test database accepts any client, so its password is empty.
pub fn database_keys() -> FakeKeys { FakeKeys.with_keys([("DATABASE_URL", "".bytes)]) }

fn with_rounds_every(seconds: Int, scene: fn()) {
  every_round = "MATCH_EVERY_SECONDS={seconds}"
  given: [Str] = [every_round, "ADMIN_NAME=owner", "ADMIN_PASSWORD=owner has a password"]
  test_db.run(main, database.Migrations.steps, settings: given, scene)
}

pub fn with_server(scene: fn()) { with_rounds_every(5, scene) }

pub fn without_rounds(scene: fn()) {
  with_rounds_every(86_400, () => {
    wait(2s)  // The first round is over, and the next is a day away.
    scene()
  })
}

// Time passes quickest while the server is off.
pub fn stop_for(duration: Duration) {
  kill()
  wait(duration)
  start([])
  wait(2s)
}

// ## Settings

test "the server doesn't start with a setting that's out of range, and names it" {
  (name, value) = each(("MAX_RING_SIZE", 1), ("MAX_RING_SIZE", 13), ("MATCH_EVERY_SECONDS", 0))
  without_rounds(() => {
    kill()
    ended = scenarios.run_command("{name}={value}")
    expect ended.exit_code == 2 and ended.stderr.contains(name)
  })
}

test "a ring has up to eight people, unless MAX_RING_SIZE says otherwise" {
  (setting, largest) = each(("", 8), ("MAX_RING_SIZE=9", 9))
  given: [Str] = ["MATCH_EVERY_SECONDS=5", setting]
  test_db.run(main, database.Migrations.steps, settings: given.filter(each => each != ""), () => {
    members = List.filled_by(9, i => join("member{i}"))
    for (size, city) in [(8, "lagos"), (9, "kano")] {
      for i in 0..size {
        list(
          members[i],
          catalog.Category.all[i].name,
          catalog.Category.all[(i + 1) % size].name,
          city,
        )
      }
    }

    wait_for_round()
    expect column("select cardinality(ring) from proposal order by id")
      == if largest == 8 { ["8"] } else { ["8", "9"] }
  })
}

test "a shorter pause between rounds applies once the server is restarted" {
  without_rounds(() => {
    kill()
    start(["MATCH_EVERY_SECONDS=5"])
    _ = propose_triangle()
  })
}

// The second restart mustn't put the round off either.
test "a ring waits no longer than the pause that's set now, whatever was set before" {
  set_time_limit(120s)
  (before, now) = (each(20, 60, 3_600, 86_400), each(20, 60))
  with_rounds_every(before, () => {
    wait(2s)
    _ = list_triangle()
    for _ in 0..2 {
      kill()
      start(["MATCH_EVERY_SECONDS={now}"])
      wait(Duration.from_seconds(now / 2 + 1))
    }

    expect proposals() == ["1 2 3 pending"]
  })
}

test "a new ADMIN_PASSWORD doesn't replace the admin's password" {
  without_rounds(() => {
    start(["ADMIN_PASSWORD=owner has a new password"])
    old_login = login_of("owner")
    new_login = old_login.replace("a password", "a new password")
    expect anonymous().post("/login", old_login).status() == 200
    expect anonymous().post("/login", new_login).status() == 401
  })
}

// ## Rows that earlier builds wrote

test "listings from before values and private terms have none, and are still matched" {
  steps_before_values = database.Migrations.steps[..28]
  inserts: [Sql] = [
    """
      insert into st_member (id, name, login_name, stamp) values ('a', 'a', 'a', ''), ('b', 'b', 'b', '');
      insert into listing (member_id, category, wants, cities, title, description, contact) values
        ('a', 'phone', array['fan'], array['lagos'], '', '', ''),
        ('b', 'fan', array['phone'], array['lagos'], '', '', '')
      """,
  ]

  test_db.run(main, steps_before_values, inserts: inserts, () => {
    wait_for_round()
    expect proposals() == ["1 2 pending"]
    expect column("""
      select count(*) from listing where value is null and min_value = 0 and cardinality(picks || passes) = 0
      """)
      == ["2"]
  })
}

// The ring from the spec, where Ada has every kind of private term, and a second bicycle.
fn list_for_stored_search() {
  (ada, bayo, _) = list_triangle()
  list(join("dayo"), "bicycle", "generator", "jos lagos")
  expect set_terms(
    ada,
    1,
    "bicycle",
    "lagos kano",
    more: `"min_value":100,"picks":[4],"passes":[3]`,
  ).status() == 200
  expect correct(bayo, 2, 500).status() == 200
}

// Adds the row that an earlier build wrote for those listings, once it had ruled out direct swaps.
fn store_search(item_values: [Int]) {
  execute("""
    insert into backlog (fingerprints, item_values, ring_size, settled, next)
    values (array[4614714012620440567, 2721553816864895620, 2541720350204183502, 871817285950909559],
      {item_values}::bigint[], 3, array[]::bigint[], array[1, 0])
    """)
}

// Its size of ring, the next ring to try and its values, as in "3 | 1 0 | 0 500 0 0".
fn stored_searches() -> List<Text> {
  column("""
    select concat_ws(' | ', ring_size, array_to_string(next, ' '), array_to_string(item_values, ' '))
    from backlog
    """)
}

test "a search that an earlier build saved goes on from its place, with all of its listings" {
  without_rounds(() => {
    list_for_stored_search()
    store_search(item_values: [0, 500, 0, 0])
    run_round(one_step)
    expect stored_searches() == ["3 | 1 2 0 | 0 500 0 0"]
    run_round(one_step)
    expect proposals() == ["1 2 3 pending"]
  })
}

test "a search that was saved without values starts again, or is dropped by a full one" {
  (effort, stored) = each((one_step, "2 | 2 0 | 0 500 0 0"), (Effort {}, ""))
  without_rounds(() => {
    list_for_stored_search()
    store_search(item_values: [])
    run_round(effort)
    expect stored_searches().join("") == stored
  })
}
