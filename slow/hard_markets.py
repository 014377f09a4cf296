#!/usr/bin/env python3
"""Gives the built server several markets of 100,000 listings that are hard to search, with its
real limits. Run it on an empty database, after `stet build`:

    DATA=$(mktemp -d) PORT=8090 PROGRAM=tmp/main kit/bin/with-database slow/hard_markets.py

To run only some of the parts that are listed at the end, pass their names, in any order.
"""
import os
import random
import subprocess
import sys
from contextlib import contextmanager
from dataclasses import dataclass

sys.path.append(os.path.join(os.path.dirname(__file__), "..", "test"))
from harness import is_up, join, ok, sql, wait_until


# The server and its rounds

@contextmanager
def server():
    """Runs a server that only begins a round when `run_round` says."""
    process = subprocess.Popen([os.environ["PROGRAM"]], env={**os.environ, "MATCH_EVERY_SECONDS": "86400"})
    try:
        # On a new database, a round begins at once.
        wait_until("the server was ready", lambda: is_up(0) and is_between_rounds())
        yield
    finally:
        process.terminate()
        process.wait()


def is_between_rounds():
    return sql("select due_at > now() from matching_schedule") == "t"


def run_round(seconds=300):
    """Returns the members of each ring that the round proposed, as in "ada bayo"."""
    last = sql("select coalesce(max(id), 0) from proposal")
    sql("update matching_schedule set due_at = now()")
    wait_until("a round ended", is_between_rounds, seconds)
    return sql(f"""select string_agg(giver_id, ' ' order by position) from leg where proposal_id > {last}
                   group by proposal_id order by proposal_id""").splitlines()


def next_rings(count, most_rounds):
    """Runs rounds until they've proposed this many rings, and returns those."""
    rings = []
    for _ in range(most_rounds):
        rings += run_round()
        if len(rings) >= count:
            break
    return rings


def has_saved_search():
    return sql("select count(*) from backlog") == "1"


def read_catalog():
    with server():
        catalog = ok(0, "GET", "/catalog")
    return catalog["categories"], catalog["cities"]


KINDS, CITIES = read_catalog()
ELSEWHERE = [city for city in CITIES if city != "zaria"]


# Loading a market

@dataclass
class Listing:
    member: str
    category: str
    wants: list[str]
    cities: list[str]
    value: int | None = None
    min_value: int = 0
    picks: tuple[int, ...] = ()


def load(listings):
    def array(items):
        return "{" + ",".join(map(str, items)) + "}"

    def row(listing):
        wants, cities = sorted(set(listing.wants), key=KINDS.index), sorted(set(listing.cities), key=CITIES.index)
        value = "\\N" if listing.value is None else str(listing.value)
        return "\t".join([listing.member, listing.category, array(wants), array(cities), value,
                          str(listing.min_value), array(listing.picks), "Item", "", "080"])

    listings = list(listings)
    new_names = {listing.member for listing in listings} - set(sql("select id from st_member").split())
    members = [f"{name}\t{name}\t{name}\t" for name in new_names]
    columns = "member_id, category, wants, cities, value, min_value, picks, title, description, contact"
    script = ["copy st_member (id, name, login_name, stamp) from stdin;", *members, "\\.",
              f"copy listing ({columns}) from stdin;", *map(row, listings), "\\.",
              "analyze listing;"]
    subprocess.run(["psql", os.environ["DATABASE_URL"], "-Xq", "-v", "ON_ERROR_STOP=1"],
                   input="\n".join(script), text=True, check=True)


def clear_market():
    sql("update listing set status = 'withdrawn' where status = 'open'; delete from backlog")


def refuse_picked_swaps(first_id, last_id):
    """Records that each of these listings was offered the swap with its pick, which was refused."""
    sql(f"""
        with refused as (
          insert into proposal (ring, status)
          select array[picks[1], id], 'refused' from listing where id between {first_id} and {last_id}
          returning id, ring)
        insert into leg (proposal_id, is_live, position, listing_id, giver_id, receiver_id, city, answer)
        select refused.id, false, at, item.id, item.member_id, other.member_id, 'aba',
          (array['refused', 'waiting'])[at + 1]
        from refused, generate_series(0, 1) at, listing item, listing other
        where item.id = ring[at + 1] and other.id = ring[2 - at];
        analyze proposal, leg""")


# The markets

def ring(members, kinds, city="lagos", price=None):
    """Each member has one of the kinds, and wants the next. Both are names with spaces between them.
    `price` is each item's value and its minimum."""
    kinds = kinds.split()
    return [Listing(member, kinds[i], [kinds[(i + 1) % len(kinds)]], [city], value=price, min_value=price or 0)
            for i, member in enumerate(members.split())]


def eight_members(name):
    return " ".join(f"{name}-{kind}" for kind in KINDS[:8])


def ring_of_eight(name, more_wants, more_cities):
    """It meets in Zaria, but its first listing's further wants and cities lead into a crowd."""
    listings = ring(eight_members(name), " ".join(KINDS[:8]), "zaria")
    listings[0].wants += more_wants
    listings[0].cities += more_cities
    return listings


def crowd_with_ways_back():
    """A crowd trades up the catalog, and each city's way back needs one member twice. It has 20 rings."""
    draw = random.Random(1)
    *steps, way_back = KINDS
    for i in range(100_000):
        if i % 5_000 == 0:
            yield from ring_of_eight(f"ring{i}", draw.choices(KINDS[12:30], k=2), draw.choices(ELSEWHERE, k=2))
        step = draw.randrange(len(steps) - 1)
        yield Listing(f"m{draw.randrange(100_000)}", steps[step], draw.choices(steps[step + 1:], k=3),
                      draw.choices(ELSEWHERE, k=3))
    for city in ELSEWHERE:
        yield Listing(f"back-{city}", steps[-1], [way_back], [city])
        yield Listing(f"back-{city}", way_back, [steps[0]], [city])


def woven_circle(crowd=100_000):
    """Wants lead around eight groups of four kinds. A crowd fills four, and three members the four
    between them. Its one ring is that of `eight_members("last")`."""
    draw = random.Random(1)
    groups = [KINDS[4 * i:4 * i + 4] for i in range(8)]

    def listing(member, group):
        return Listing(member, draw.choice(groups[group]), groups[(group + 1) % 8], draw.sample(ELSEWHERE, 40))

    yield from (listing(f"crowd{i // 100}", draw.randrange(4) * 2) for i in range(crowd))
    yield from (listing(f"weaver{i // 100}", i % 4 * 2 + 1) for i in range(300))
    yield from ring_of_eight("last", [], ["yola"])


def traders(draw, name, minimum_for):
    for i in range(100_000):
        value = draw.randint(5_000, 500_000)
        yield Listing(f"{name}{i}", draw.choice(KINDS), draw.sample(KINDS, 3), draw.sample(CITIES, 3),
                      value=value, min_value=minimum_for(value))


def dealers_at_par():
    """Each has 100 items and a price of their own, and takes nothing cheaper. So they make no ring."""
    draw = random.Random(1)
    for price in draw.sample(range(5_000, 500_001), 1_000):
        for _ in range(100):
            yield Listing(f"dealer{price}", draw.choice(KINDS), draw.sample(KINDS, 3), ["lagos"],
                          value=price, min_value=price)


# The parts, each of which begins with no open listings

def see_past_ways_back():
    load(crowd_with_ways_back())
    with server():
        assert run_round(180) == [eight_members(f"ring{i}") for i in range(0, 100_000, 5_000)]
        assert not has_saved_search()


def restart_during_a_search():
    load(woven_circle())
    with server():
        assert run_round(180) == [] and has_saved_search()

    sql("update listing set value = id where status = 'open'")  # As if every owner corrected theirs.
    load(ring("dayo efe", "watch water_pump", "aba"))
    with server():
        assert run_round(180) == ["dayo efe"]
        assert next_rings(1, most_rounds=2) == [eight_members("last")]


def trade_by_value():
    draw = random.Random(1)
    load(traders(draw, "greedy", lambda value: value + 1))
    load(ring("ada bayo chidi", "phone bicycle generator", price=1_000))
    with server():
        assert run_round(60) == ["ada bayo chidi"] and not has_saved_search()
        assert run_round(60) == []

        clear_market()
        load(traders(draw, "trader", lambda value: int(value * draw.uniform(0.7, 1.3))))
        rings = run_round(600)
        print(len(rings), "rings were proposed")
        assert len(rings) > 25_000 and not has_saved_search()


def ask_for_too_much():
    for crowd in [10_000, 100_000]:
        print(f"with a crowd of {crowd}:")
        clear_market()
        load(woven_circle(crowd))
        load(Listing("efe", kind, KINDS, CITIES, min_value=10**9) for kind in KINDS)
        with server():
            rings = run_round()
            load(ring("ada bayo chidi", "phone bicycle generator", price=1_000))
            rings += next_rings(2 - len(rings), most_rounds=7)

        assert sorted(rings) == ["ada bayo chidi", eight_members("last")]


def deal_at_par():
    load(dealers_at_par())
    with server():
        assert run_round() == []
        load(ring("ada bayo chidi dayo", "phone bicycle generator fan", price=1_000))
        assert run_round() == ["ada bayo chidi dayo"]


def raise_during_a_search():
    """The ring of eight lacks a bicycle. Adaeze's is older than Chidi's, and she raises it past Efe's minimum."""
    load(listing for listing in woven_circle() if listing.member != "last-bicycle")
    with server():
        adaeze = join("adaeze")
        listed = ok(0, "POST", "/listings", adaeze["token"], {
            "title": "Item", "category": "bicycle", "value": 10_000, "wants": ["books"], "cities": ["zaria"],
            "contact": "080"})
        load([Listing("chidi", "bicycle", ["books"], ["zaria"], value=100_000),
              Listing("efe", "water_pump", ["bicycle"], ["lagos"], min_value=80_000)])
        assert run_round() == [] and has_saved_search()
        ok(0, "PUT", f"/listings/{listed['id']}/value", adaeze["token"], {"value": 100_000})

    with server():
        assert next_rings(1, most_rounds=7) == [eight_members("last").replace("last-bicycle", adaeze["id"])]


def swap_past_refusals():
    """Two phones and their laptops still make a ring of four, but those take many more rounds."""
    load(ring("efe efe", "fan cooker"))
    load(Listing(f"phones{n // 100}", "phone", ["laptop"], CITIES, value=50_000) for n in range(1_000))
    first_phone = int(sql("select max(id) - 999 from listing"))
    load(Listing(f"laptops{n // 100}", "laptop", ["laptop"], CITIES, value=100_000, min_value=200_000,
                 picks=(first_phone + n % 1_000,)) for n in range(99_000))
    for laptop in range(first_phone + 1_000, first_phone + 100_000, 1_000):
        refuse_picked_swaps(laptop, laptop + 999)

    load(ring("ada bayo", "bicycle generator"))
    with server():
        assert run_round() == ["ada bayo"]


def main():
    parts = {part.__name__: part for part in [
        see_past_ways_back, restart_during_a_search, trade_by_value, ask_for_too_much, deal_at_par,
        raise_during_a_search, swap_past_refusals]}
    for name in sys.argv[1:] or parts:
        print(name, flush=True)
        clear_market()
        parts[name]()


main()
