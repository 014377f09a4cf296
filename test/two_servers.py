#!/usr/bin/env python3
"""Runs two copies of the built server on one database: first the spec's ring from end to end, then
listings that are made to be hard to search, and last a market of 100,000 listings whose members
answer and correct their values while the rounds go on."""
import json
import os
import random
import subprocess
import time
from concurrent.futures import ThreadPoolExecutor

from harness import PORTS, call, is_up, join, ok, sql, wait_until


def wait_for_round(seconds=180):
    due = sql("select due_at from matching_schedule")
    wait_until("a round ended", lambda: sql("select due_at from matching_schedule") != due, seconds)


def swap_three_ways():
    items = ["phone", "bicycle", "generator"]
    tokens = [join(name)["token"] for name in ["ada", "bayo", "chidi"]]
    for i, token in enumerate(tokens):
        listing = {"title": items[i], "category": items[i], "wants": [items[(i + 1) % 3]],
                   "cities": ["lagos"], "contact": f"080{i}"}
        ok(i, "POST", "/listings", token, listing)

    wait_until("the ring was proposed", lambda: ok(0, "GET", "/proposals", tokens[0])["items"])
    for action, last in [("accept", "agreed"), ("received", "completed")]:
        with ThreadPoolExecutor(3) as pool:
            replies = pool.map(lambda i: ok(i, "POST", f"/proposals/1/{action}", tokens[i]), range(3))
            assert [reply["status"] for reply in replies].count(last) == 1
    assert sql("select string_agg(status, ' ') from listing") == "swapped swapped swapped"


def swap_past_a_tangle(catalog):
    """Seven members' listings lead around a circle that needs eight people, in a great many ways."""
    draw = random.Random(1)
    groups = [catalog["categories"][4 * i:4 * i + 4] for i in range(8)]
    for name in range(7):
        token = join(f"tangler{name}")["token"]
        for i in range(100):
            listing = {"title": "Tangle", "category": draw.choice(groups[i % 8]), "wants": groups[(i + 1) % 8],
                       "cities": draw.sample(catalog["cities"][:-1], 40), "contact": "080"}
            ok(i, "POST", "/listings", token, listing)

    # The round that's under way may have seen only some of them.
    wait_for_round()
    tokens = [join("dayo")["token"], join("efe")["token"]]
    for token, item, want in zip(tokens, ["fan", "car"], ["car", "fan"]):
        listing = {"title": item, "category": item, "wants": [want], "cities": ["zaria"], "contact": "080"}
        ok(0, "POST", "/listings", token, listing)

    wait_until("others got past the tangle", lambda: ok(0, "GET", "/proposals", tokens[0])["items"])
    sql("update listing set status = 'withdrawn' where title = 'Tangle'")


def list_the_largest_item(catalog):
    listing = {"title": "ọ" * 120, "description": "😀" * 4000, "contact": "ẹ" * 200, "category": "watch",
               "wants": (catalog["categories"] * 2)[:50], "cities": (catalog["cities"] * 2)[:50],
               "value": 10**9, "min_value": 10**9, "picks": list(range(1, 51)), "passes": list(range(51, 151))}
    token = join("largest")["token"]
    for _ in range(100):
        added = ok(0, "POST", "/listings", token, listing)
    terms = {name: listing[name] for name in ["wants", "cities", "min_value", "picks", "passes"]}
    assert ok(1, "PUT", f"/listings/{added['id']}/terms", token, terms) == added
    for value in [1, 10**9]:
        assert ok(0, "PUT", f"/listings/{added['id']}/value", token, {"value": value}) == {**added, "value": value}
    assert len(ok(1, "GET", "/my/listings", token)["items"]) == 100
    assert len(ok(1, "GET", "/listings?city=zaria&min_value=1000000000")["items"]) == 100


def trade_in_a_large_market(catalog):
    tokens = [join(f"trader{i}")["token"] for i in range(20)]

    # Nineteen in twenty want a kind of item that nobody lists, and so stay in every round's search.
    sql(f"""
        select setseed(0.5);
        with lists as (
          select array{catalog["categories"]} as kinds, array{catalog["cities"]} as cities,
            array(select id from st_member where name like 'trader%') as traders)
        insert into listing (member_id, title, description, contact, category, wants, cities)
        select traders[1 + floor(random() * 20)], 'Item', '', '080', kinds[1 + floor(random() * 30)],
          array[kinds[case when n % 20 = 0 then 1 + floor(random() * 30) else 36 end]],
          array[cities[1 + floor(random() * 8)], cities[9 + floor(random() * 37)]]
        from lists, generate_series(1, 100000) n;
        analyze listing""")

    def answer(i):
        slowest = 0
        for _ in range(5):
            for proposal in ok(i, "GET", "/proposals?status=pending&limit=10", tokens[i])["items"]:
                action = ["refuse", "pass"][i % 2] if (proposal["id"] + i) % 3 == 0 else "accept"
                began = time.monotonic()
                item = ok(i, "GET", f"/proposals/{proposal['id']}", tokens[i])["you_give"]["listing_id"]
                ok(i, "PUT", f"/listings/{item}/value", tokens[i], {"value": proposal["id"]})
                status, body = call(i, "POST", f"/proposals/{proposal['id']}/{action}", tokens[i])
                assert status == 200 or json.loads(body).get("code") == "not_pending", (status, body)
                slowest = max(slowest, time.monotonic() - began)
        return slowest

    wait_until("500 rings were proposed", lambda: int(sql("select count(*) from proposal")) > 500)
    with ThreadPoolExecutor(20) as pool:
        print(f"the slowest correction and answer took {max(pool.map(answer, range(20))):.2f} s")

    for _ in range(2):
        wait_for_round()

    print(sql("select cardinality(ring), status, count(*) from proposal group by 1, 2 order by 1, 2"))
    assert int(sql("select max(cardinality(ring)) from proposal")) > 3
    assert sql("""
        select count(*) from listing
        left join (
          select listing_id, count(*) as live from leg join proposal on proposal.id = proposal_id
          where proposal.status in ('pending', 'agreed') group by 1) held on listing_id = listing.id
        where coalesce(live, 0) <> (status = 'reserved')::int""") == "0"


def main():
    log = open("servers.log", "w")
    servers = [
        subprocess.Popen([os.environ["PROGRAM"]], stderr=log,
                         env={**os.environ, "PORT": str(port), "MATCH_EVERY_SECONDS": "1"})
        for port in PORTS
    ]
    try:
        wait_until("both servers were up", lambda: is_up(0) and is_up(1))
        catalog = ok(0, "GET", "/catalog")
        swap_three_ways()
        swap_past_a_tangle(catalog)
        list_the_largest_item(catalog)
        trade_in_a_large_market(catalog)
    finally:
        for server in servers:
            server.kill()
            server.wait()
        print("".join([line for line in open("servers.log") if "audit" not in line][-30:]))


main()
