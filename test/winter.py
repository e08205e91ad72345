#!/usr/bin/env python3
"""Plays a very busy winter through the built server, with several people trading at once.

They correct some trades and call some off. After a restart, it compares every rate with one that's
worked out here from the ledger. Then one offer is edited over and over. Last, someone floods the
board, and it checks that disabling them clears that up.
"""
import os
import random
import re
import time
from concurrent.futures import ThreadPoolExecutor
from fractions import Fraction

from harness import Server, invited, signed_in, wait_for

CREW, GOODS, TRADES, EDITS, FLOOD = 8, 40, 3000, 2000, 5000


def trade(crew, goods, seed):
    """Posts an offer, and has two people accept it. Some goods are far more popular than others.

    Returns the trade's id, and the amounts that it ends up at, or None if it's called off.
    """
    rng = random.Random(seed)
    poster, *takers = rng.sample(crew, 3)
    offered, wanted = rng.sample(goods[: rng.choice([4, 10, GOODS])], 2)
    amounts = {"offered": rng.randint(1, 999), "wanted": rng.randint(1, 999)}
    pair = {"offered": offered, "wanted": wanted}
    offer = poster.call("offers/post", seen=pair, amounts=amounts, note="", term="day")
    with ThreadPoolExecutor(2) as pool:
        statuses = list(pool.map(lambda taker: taker.send("trades/accept_offer", id=offer)[0], takers))
    assert sorted(statuses) == [200, 400]
    while amounts and rng.random() < 0.2:
        asker, other = rng.sample([poster, takers[statuses.index(200)]], 2)
        amounts = rng.choice([None, {"offered": amounts["offered"] % 999 + 1, "wanted": rng.randint(1, 999)}])
        amend(asker, other, offer, {"correct": amounts} if amounts else "call_off")
    return offer, amounts


def amend(asker, other, trade_id, change):
    """The other person agrees twice at once."""
    asker.call("requests/ask", trade_id=trade_id, change=change, note="🍫" * 200)
    seen = other.call("requests/on_trade", trade_id=trade_id)["request"]["position"]
    with ThreadPoolExecutor(2) as pool:
        statuses = pool.map(lambda _: other.send("requests/agree", seen=seen)[0], range(2))
    assert sorted(statuses) == [200, 400]


def check_log(asker):
    """As with a haggle, the log doesn't say which trade a request is about."""
    trade_id = next(it["id"] for it in asker.call("swaps/handovers"))
    start_at = os.path.getsize("server.log")
    asker.call("requests/ask", trade_id=trade_id, change="call_off", note="a secret")
    asker.call("requests/take_back", seen=asker.call("requests/on_trade", trade_id=trade_id)["request"]["position"])

    def logged():
        with open("server.log") as log:
            log.seek(start_at)
            text = log.read()
        return "requests/take_back" in text and text

    assert not re.search(f"{trade_id}|a secret", wait_for(logged))


def direct_rates(ledger):
    ratios = {}
    for made in reversed(ledger):
        if made["is_called_off"]:
            continue
        a, b = made["goods"]["offered"]["id"], made["goods"]["wanted"]["id"]
        ratio = Fraction(made["amounts"]["wanted"], made["amounts"]["offered"])
        ratios.setdefault((a, b), []).append(ratio)
        ratios.setdefault((b, a), []).append(1 / ratio)
    return {pair: sorted(seen[-5:])[2] if len(seen) >= 5 else seen[-1] for pair, seen in ratios.items()}


def check_rates(reader, goods, latest):
    ledger = reader.call("trades/ledger")
    assert [made["number"] for made in ledger] == list(range(TRADES, 0, -1))
    assert {made["id"]: None if made["is_called_off"] else made["amounts"] for made in ledger} == latest
    direct = direct_rates(ledger)
    for good in goods:
        lines = reader.call("rates/sheet", id=good["id"])["lines"]
        assert len(lines) == GOODS - 1
        for line in lines:
            a, b, quote = good["id"], line["other"]["id"], line["quote"]
            shown = Fraction(quote["ratio"]["get"], quote["ratio"]["give"])
            if (a, b) in direct:
                assert "estimate" not in quote["basis"] and shown == direct[a, b], line
            else:
                via = quote["basis"]["estimate"]["id"]
                assert shown == direct[a, via] * direct[via, b], line


def report_times(reader, goods):
    pair = {"from_id": goods[0]["id"], "to_id": goods[-1]["id"]}
    own = ["swaps/mine", "swaps/handovers", "swaps/to_do_count", "requests/mine"]
    for route in ["offers/board", *own, "trades/ledger", "rates/sheet", "rates/story"]:
        began = time.monotonic()
        reader.call(route, **(pair if route == "rates/story" else {}))
        print(f"{route}: {1000 * (time.monotonic() - began):.0f} ms")


def best_time(reader, route):
    times = []
    for _ in range(10):
        began = time.monotonic()
        reader.call(route)
        times.append(time.monotonic() - began)
    return min(times)


def check_edits(poster, taker, goods):
    """Each version is countered, and each edit is sent twice at once."""
    terms = {"amounts": {"offered": 999, "wanted": 999}, "note": "🍫" * 200, "term": "four_weeks"}
    first = latest = poster.call("offers/post", seen={"offered": goods[0], "wanted": goods[1]}, **terms)
    with ThreadPoolExecutor(2) as pool:
        for _ in range(EDITS):
            seen = taker.call("haggles/on_offer", id=latest)[0]["position"]
            taker.call("haggles/counter", seen=seen, amounts={"offered": 1, "wanted": 1}, note="")
            replies = list(pool.map(lambda _: poster.send("offers/revise", id=latest, **terms), range(2)))
            assert sorted(status for status, _ in replies) == [200, 400]
            latest = dict(replies)[200]
    assert taker.call("offers/one", id=first)["latest_id"] == latest
    for listed in [taker.call("offers/board"), poster.call("swaps/mine")["open"], taker.call("swaps/mine")["edited"]]:
        assert [it["id"] for it in listed] == [latest]
    print(f"swaps/mine after {EDITS} edits: {1000 * best_time(poster, 'swaps/mine'):.0f} ms")
    poster.call("offers/withdraw", id=latest)


def check_flood(admin, reader, goods):
    """The flood is of a pair that has never been swapped, whose rate is the slowest to work out."""
    direct = direct_rates(reader.call("trades/ledger"))
    pair = next({"offered": a, "wanted": b} for a in goods for b in goods if a != b and (a["id"], b["id"]) not in direct)
    offer = {"seen": pair, "amounts": {"offered": 1, "wanted": 1}, "note": "", "term": "four_weeks"}
    flooder = invited(admin, "flooder")
    before = best_time(reader, "offers/board")
    with ThreadPoolExecutor(8) as pool:
        list(pool.map(lambda _: flooder.call("offers/post", **offer), range(FLOOD)))
    admin.call("people/set_disabled", id=admin.call("people/list")[-1]["id"], is_disabled=True)
    assert reader.call("offers/board") == []
    after = best_time(reader, "offers/board")
    print(f"an empty board: {1000 * before:.0f} ms, and {1000 * after:.0f} ms after a flood")
    assert after < 10 * before


with Server() as server:
    admin = signed_in("admin")
    crew = [invited(admin, f"crew{n}") for n in range(CREW)]
    for n in range(GOODS):
        admin.call("goods/add", details={"name": f"treat {n}", "unit": "tin", "units": "tins", "picture": "can"})
    goods = admin.call("goods/list")
    with ThreadPoolExecutor(8) as pool:
        latest = dict(pool.map(lambda seed: trade(crew, goods, seed), range(TRADES)))

    server.crash_and_restart()
    check_rates(crew[0], goods, latest)
    check_log(crew[0])
    report_times(crew[0], goods)
    check_edits(crew[0], crew[1], goods)
    check_flood(admin, crew[0], goods)
