#!/usr/bin/env python3
"""Gives the built server several markets of 100,000 listings that are hard to search, with its
real limits. Run it on an empty database, after `stet build`:

    DATA=$(mktemp -d) PORT=8090 PROGRAM=tmp/main kit/bin/with-database slow/hard_markets.py

To run only some of the parts that are listed at the end, pass their names.
"""
import os
import random
import subprocess
import sys
from contextlib import contextmanager

sys.path.append(os.path.join(os.path.dirname(__file__), "..", "test"))
from harness import is_up, ok, sql, wait_for_round, wait_until


@contextmanager
def server(pause=1):
    process = subprocess.Popen([os.environ["PROGRAM"]], env={**os.environ, "MATCH_EVERY_SECONDS": str(pause)})
    try:
        wait_until("the server was up", lambda: is_up(0))
        yield
    finally:
        process.terminate()
        process.wait()


def load(listings, catalog):
    """Each listing is its member, category, wants and cities, the last three by number. Its value,
    its minimum and the id of one pick may follow."""
    def names(kind, numbers):
        return "{" + ",".join(catalog[kind][n] for n in sorted(set(numbers))) + "}"

    def row(name, kind, wants, cities, value="\\N", min_value=0, pick=""):
        return "\t".join([name, catalog["categories"][kind], names("categories", wants), names("cities", cities),
                          str(value), str(min_value), f"{{{pick}}}", "Item", "", "080"])

    new_names = {listing[0] for listing in listings} - set(sql("select id from st_member").split())
    members = [f"{name}\t{name}\t{name}\t" for name in new_names]
    columns = "member_id, category, wants, cities, value, min_value, picks, title, description, contact"
    script = ["copy st_member (id, name, login_name, stamp) from stdin;", *members, "\\.",
              f"copy listing ({columns}) from stdin;", *(row(*listing) for listing in listings), "\\.",
              "analyze listing;"]
    subprocess.run(["psql", os.environ["DATABASE_URL"], "-Xq", "-v", "ON_ERROR_STOP=1"],
                   input="\n".join(script), text=True, check=True)


def ring_in_zaria(name, more_wants, more_cities):
    return [(f"{name}-0", 0, [1] + more_wants, [44] + more_cities)] + [
        (f"{name}-{kind}", kind, [(kind + 1) % 8], [44]) for kind in range(1, 8)]


def crowd_with_ways_back(draw):
    """A crowd trades up, and each city's way back needs one member twice. It has 20 rings."""
    for i in range(100_000):
        if i % 5_000 == 0:
            yield from ring_in_zaria(f"ring{i}", draw.choices(range(12, 30), k=2), draw.choices(range(44), k=2))
        kind = draw.randrange(34)
        yield f"m{draw.randrange(100_000)}", kind, draw.choices(range(kind + 1, 35), k=3), draw.choices(range(44), k=3)
    for city in range(44):
        yield f"back{city}", 34, [35], [city]
        yield f"back{city}", 35, [0], [city]


def woven_circle(draw, crowd=100_000):
    """Wants lead around eight groups. A crowd fills four, and three members the four between them."""
    def listing(name, group):
        wanted = (group + 1) % 8 * 4
        return name, group * 4 + draw.randrange(4), range(wanted, wanted + 4), draw.sample(range(44), 40)

    yield from (listing(f"crowd{i // 100}", draw.randrange(4) * 2) for i in range(crowd))
    yield from (listing(f"weaver{i // 100}", i % 4 * 2 + 1) for i in range(300))
    yield from ring_in_zaria("last", [], [43])


def traders(draw, name, minimum_for):
    for i in range(100_000):
        value = draw.randint(5_000, 500_000)
        yield (f"{name}{i}", draw.randrange(36), draw.sample(range(36), 3), draw.sample(range(45), 3),
               value, minimum_for(value))


def trade_by_value(catalog):
    draw, lagos = random.Random(1), catalog["cities"].index("lagos")
    kinds = [catalog["categories"].index(kind) for kind in ["phone", "bicycle", "generator"]]
    ring = [(name, kinds[i], [kinds[(i + 1) % 3]], [lagos], 1_000, 1_000)
            for i, name in enumerate(["ada", "bayo", "chidi"])]
    last = sql("select coalesce(max(id), 0) from proposal")
    sql("update listing set status = 'withdrawn' where status = 'open'")
    load([*traders(draw, "greedy", lambda value: value + 1), *ring], catalog)
    with server():
        wait_until("the one ring was proposed", lambda: sql(f"select id from proposal where id > {last}"), 60)
        wait_for_round(60)
        assert sql("select count(*) from backlog") == "0"
        assert sql(f"select giver_id from leg where proposal_id > {last} order by 1").split() == ["ada", "bayo", "chidi"]

    sql("update listing set status = 'withdrawn' where status = 'open'")
    load(list(traders(draw, "trader", lambda value: int(value * draw.uniform(0.7, 1.3)))), catalog)
    with server():
        wait_until("the traders' first ring was proposed", lambda: sql(f"select id from proposal where id > {last} offset 1"))
        wait_for_round(600)
        print(len(ring_sizes()), "rings in all")
        assert len(ring_sizes()) > 25_000 and sql("select count(*) from backlog") == "0"


def ring_sizes():
    return sql("select cardinality(ring) from proposal").split()


def mislead_the_search(catalog):
    load(list(crowd_with_ways_back(random.Random(1))), catalog)
    with server():
        wait_for_round()
        assert ring_sizes() == ["8"] * 20 and sql("select count(*) from backlog") == "0"

    sql("update listing set status = 'withdrawn' where status = 'open'")
    load(list(woven_circle(random.Random(1))), catalog)
    with server():
        wait_until("a search was saved", lambda: sql("select count(*) from backlog") == "1")

    sql("update listing set value = id where status = 'open'")  # As if every owner corrected theirs.
    load([("dayo", 34, [35], [0]), ("efe", 35, [34], [0])], catalog)
    with server():
        wait_until("a new swap was proposed", lambda: "2" in ring_sizes())
        assert ring_sizes().count("8") == 20
        wait_until("the ring that waited was proposed", lambda: ring_sizes().count("8") == 21, 600)


@contextmanager
def rounds_by_hand():
    """Runs a server that only begins a round when `run_round` says."""
    sql("update matching_schedule set due_at = now() + interval '23 hours'")
    with server(pause=86_400):
        yield


def run_round():
    """Returns the members of each ring that the round proposed."""
    last = sql("select coalesce(max(id), 0) from proposal")
    sql("update matching_schedule set due_at = now()")
    wait_until("a round ended", lambda: sql("select due_at > now() from matching_schedule") == "t", 300)
    return sql(f"""select string_agg(giver_id, ' ' order by position) from leg where proposal_id > {last}
                   group by proposal_id order by proposal_id""").splitlines()


def start_afresh():
    sql("update listing set status = 'withdrawn' where status = 'open'; delete from backlog")


def ring_in_lagos(catalog, names, kinds, *prices):
    numbers, lagos = [catalog["categories"].index(kind) for kind in kinds.split()], catalog["cities"].index("lagos")
    return [(name, numbers[i], [numbers[(i + 1) % len(numbers)]], [lagos], *prices)
            for i, name in enumerate(names.split())]


def swap_past_refusals(catalog):
    """Two phones and their laptops still make a ring of four, but those take many more rounds."""
    phone, laptop = catalog["categories"].index("phone"), catalog["categories"].index("laptop")
    start_afresh()
    load(ring_in_lagos(catalog, "efe efe", "fan cooker"), catalog)
    load([(f"phones{n // 100}", phone, [laptop], range(45), 50_000) for n in range(1_000)], catalog)
    first = int(sql("select max(id) - 999 from listing"))
    load([(f"laptops{n // 100}", laptop, [laptop], range(45), 100_000, 200_000, first + n % 1_000)
          for n in range(99_000)], catalog)
    for start in range(first + 1_000, first + 100_000, 1_000):
        sql(f"""
            with refused as (
              insert into proposal (ring, status)
              select array[picks[1], id], 'refused' from listing where id between {start} and {start + 999}
              returning id, ring)
            insert into leg (proposal_id, is_live, position, listing_id, giver_id, receiver_id, city, answer)
            select refused.id, false, at, item.id, item.member_id, other.member_id, 'aba',
              (array['refused', 'waiting'])[at + 1]
            from refused, generate_series(0, 1) at, listing item, listing other
            where item.id = ring[at + 1] and other.id = ring[2 - at];
            analyze proposal, leg""")

    load(ring_in_lagos(catalog, "ada bayo", "bicycle generator"), catalog)
    with rounds_by_hand():
        assert run_round() == ["ada bayo"]


def ask_for_too_much(catalog):
    for crowd in [10_000, 100_000]:
        start_afresh()
        efe = [("efe", kind, range(36), range(45), "\\N", 10**9) for kind in range(36)]
        load([*woven_circle(random.Random(1), crowd), *efe], catalog)
        with rounds_by_hand():
            rings, rounds = run_round(), 1
            load(ring_in_lagos(catalog, "ada bayo chidi", "phone bicycle generator", 1_000, 1_000), catalog)
            while len(rings) < 2 and rounds < 8:
                rings, rounds = rings + run_round(), rounds + 1

        print(f"with a crowd of {crowd}, that took {rounds} rounds")
        assert sorted(rings) == ["ada bayo chidi", " ".join(f"last-{kind}" for kind in range(8))]


def deal_at_par(catalog):
    draw, lagos = random.Random(1), catalog["cities"].index("lagos")
    start_afresh()
    load([(f"dealer{price}", draw.randrange(36), draw.sample(range(36), 3), [lagos], price, price)
          for price in draw.sample(range(5_000, 500_001), 1_000) for _ in range(100)], catalog)
    with rounds_by_hand():
        assert run_round() == []
        load(ring_in_lagos(catalog, "ada bayo chidi dayo", "phone bicycle generator fan", 1_000, 1_000), catalog)
        assert run_round() == ["ada bayo chidi dayo"]


def raise_during_a_search(catalog):
    bicycle, books, pump = (catalog["categories"].index(kind) for kind in ["bicycle", "books", "water_pump"])
    start_afresh()
    load([listing for listing in woven_circle(random.Random(1)) if listing[0] != "last-2"], catalog)
    with rounds_by_hand():
        owner = ok(0, "POST", "/join", None, {"name": "adaeze", "password": "adaeze has a password"})
        listed = ok(0, "POST", "/listings", owner["token"], {
            "title": "Item", "category": "bicycle", "value": 10_000, "wants": ["books"], "cities": ["zaria"],
            "contact": "080"})
        load([("chidi", bicycle, [books], [44], 100_000),
              ("efe", pump, [bicycle], [catalog["cities"].index("lagos")], "\\N", 80_000)], catalog)
        assert run_round() == [] and sql("select count(*) from backlog") == "1"
        ok(0, "PUT", f"/listings/{listed['id']}/value", owner["token"], {"value": 100_000})

    with rounds_by_hand():
        rings = next(filter(None, (run_round() for _ in range(7))))

    assert rings == [" ".join(owner["id"] if kind == bicycle else f"last-{kind}" for kind in range(8))]


def main():
    with server():
        catalog = ok(0, "GET", "/catalog")

    for part in [mislead_the_search, trade_by_value, ask_for_too_much, deal_at_par, raise_during_a_search,
                 swap_past_refusals]:
        if part.__name__ in sys.argv or len(sys.argv) == 1:
            print(part.__name__, flush=True)
            part(catalog)


main()
