#!/usr/bin/env python3
"""Gives the built server several markets of 100,000 listings that are hard to search, with its
real limits. Run it on an empty database, after `stet build`:

    DATA=$(mktemp -d) PORT=8090 PROGRAM=tmp/main kit/bin/with-database slow/hard_markets.py
"""
import os
import random
import subprocess
import sys
from contextlib import contextmanager

sys.path.append(os.path.join(os.path.dirname(__file__), "..", "test"))
from two_servers import is_up, ok, sql, wait_for_round, wait_until


@contextmanager
def server():
    process = subprocess.Popen([os.environ["PROGRAM"]], env={**os.environ, "MATCH_EVERY_SECONDS": "1"})
    try:
        wait_until("the server was up", lambda: is_up(0))
        yield
    finally:
        process.terminate()
        process.wait()


def load(listings, catalog):
    """Each listing is its member, category, wants and cities, the last three by number. Its value
    and its minimum may follow."""
    def names(kind, numbers):
        return "{" + ",".join(catalog[kind][n] for n in sorted(set(numbers))) + "}"

    def row(name, kind, wants, cities, value="\\N", min_value=0):
        return "\t".join([name, catalog["categories"][kind], names("categories", wants), names("cities", cities),
                          str(value), str(min_value), "Item", "", "080"])

    members = [f"{name}\t{name}\t{name}\t" for name in {listing[0] for listing in listings}]
    columns = "member_id, category, wants, cities, value, min_value, title, description, contact"
    script = ["copy st_member (id, name, login_name, stamp) from stdin;", *members, "\\.",
              f"copy listing ({columns}) from stdin;", *(row(*listing) for listing in listings), "\\.",
              "analyze listing;"]
    subprocess.run(["psql", os.environ["DATABASE_URL"], "-Xq", "-v", "ON_ERROR_STOP=1"],
                   input="\n".join(script), text=True, check=True)


def ring_in_zaria(name, more_wants, more_cities):
    return [(f"{name}-0", 0, [1] + more_wants, [44] + more_cities)] + [
        (f"{name}-{kind}", kind, [(kind + 1) % 8], [44]) for kind in range(1, 8)]


def crowd_with_ways_back(draw):
    """A crowd trades up, and each city's way back needs one member twice. It has 20 rings."""
    for i in range(100_000):
        if i % 5_000 == 0:
            yield from ring_in_zaria(f"ring{i}", draw.choices(range(12, 30), k=2), draw.choices(range(44), k=2))
        kind = draw.randrange(34)
        yield f"m{draw.randrange(100_000)}", kind, draw.choices(range(kind + 1, 35), k=3), draw.choices(range(44), k=3)
    for city in range(44):
        yield f"back{city}", 34, [35], [city]
        yield f"back{city}", 35, [0], [city]


def woven_circle(draw):
    """Wants lead around eight groups. A crowd fills four, and three members the four between them."""
    def listing(name, group):
        wanted = (group + 1) % 8 * 4
        return name, group * 4 + draw.randrange(4), range(wanted, wanted + 4), draw.sample(range(44), 40)

    yield from (listing(f"crowd{i // 100}", draw.randrange(4) * 2) for i in range(100_000))
    yield from (listing(f"weaver{i // 100}", i % 4 * 2 + 1) for i in range(300))
    yield from ring_in_zaria("last", [], [43])


def traders(draw, name, minimum_for):
    for i in range(100_000):
        value = draw.randint(5_000, 500_000)
        yield (f"{name}{i}", draw.randrange(36), draw.sample(range(36), 3), draw.sample(range(45), 3),
               value, minimum_for(value))


def trade_by_value(catalog):
    draw, lagos = random.Random(1), catalog["cities"].index("lagos")
    kinds = [catalog["categories"].index(kind) for kind in ["phone", "bicycle", "generator"]]
    ring = [(name, kinds[i], [kinds[(i + 1) % 3]], [lagos], 1_000, 1_000)
            for i, name in enumerate(["ada", "bayo", "chidi"])]
    last = sql("select coalesce(max(id), 0) from proposal")
    sql("update listing set status = 'withdrawn' where status = 'open'")
    load([*traders(draw, "greedy", lambda value: value + 1), *ring], catalog)
    with server():
        wait_until("the one ring was proposed", lambda: sql(f"select id from proposal where id > {last}"), 60)
        wait_for_round(60)
        assert sql("select count(*) from backlog") == "0"
        assert sql(f"select giver_id from leg where proposal_id > {last} order by 1").split() == ["ada", "bayo", "chidi"]

    sql("update listing set status = 'withdrawn' where status = 'open'")
    load(list(traders(draw, "trader", lambda value: int(value * draw.uniform(0.7, 1.3)))), catalog)
    with server():
        wait_until("the traders' first ring was proposed", lambda: sql(f"select id from proposal where id > {last} offset 1"))
        wait_for_round(600)
        print(len(ring_sizes()), "rings in all")
        assert len(ring_sizes()) > 25_000 and sql("select count(*) from backlog") == "0"


def ring_sizes():
    return sql("select cardinality(ring) from proposal").split()


def main():
    with server():
        catalog = ok(0, "GET", "/catalog")

    load(list(crowd_with_ways_back(random.Random(1))), catalog)
    with server():
        wait_for_round()
        assert ring_sizes() == ["8"] * 20 and sql("select count(*) from backlog") == "0"

    sql("update listing set status = 'withdrawn' where status = 'open'")
    load(list(woven_circle(random.Random(1))), catalog)
    with server():
        wait_until("a search was saved", lambda: sql("select count(*) from backlog") == "1")

    sql("update listing set value = id where status = 'open'")  # As if every owner corrected theirs.
    load([("dayo", 34, [35], [0]), ("efe", 35, [34], [0])], catalog)
    with server():
        wait_until("a new swap was proposed", lambda: "2" in ring_sizes())
        assert ring_sizes().count("8") == 20
        wait_until("the ring that waited was proposed", lambda: ring_sizes().count("8") == 21, 600)

    trade_by_value(catalog)


main()
