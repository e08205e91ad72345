#!/usr/bin/env python3
"""Starts the built server on data from the last release in which trades couldn't be changed.

That release wrote before_corrections/. There, Ann's offer of 3 bars of chocolate went for Bo's bag
of coffee, and she then took his offer of a bag for 2 boxes of tea. She ticked both, and he neither.
"""
from harness import Server, signed_in


def reminders(person):
    return [(it["errand"], it["is_done"]) for it in person.call("swaps/handovers")]


def coffee_rates(person, coffee_id):
    lines = person.call("rates/sheet", id=coffee_id)["lines"]
    return {it["other"]["details"]["name"]: it["quote"]["ratio"]["get"] for it in lines if "quote" in it}


with Server(data_from="before_corrections") as server:
    ann, bo = signed_in("ann"), signed_in("bo")
    ledger = ann.call("trades/ledger")
    assert [(it["at"], it["poster"], it["amounts"], it["amendments"]) for it in ledger] == [
        ("2027-01-09T10:38:34.895Z", "bo", {"offered": 1, "wanted": 2}, []),
        ("2027-01-09T10:38:34.882Z", "ann", {"offered": 3, "wanted": 1}, []),
    ]
    trade_id, coffee_id = ledger[1]["id"], ledger[1]["goods"]["wanted"]["id"]
    assert coffee_rates(ann, coffee_id) == {"chocolate": 3, "tea": 2}
    assert reminders(ann) == [("Give bo 2 boxes of tea", True), ("Give bo 3 bars of chocolate", True)]
    assert (ann.call("swaps/to_do_count"), bo.call("swaps/to_do_count")) == (0, 2)

    ann.call("requests/ask", trade_id=trade_id, change={"correct": {"offered": 2, "wanted": 1}}, note="")
    bo.call("requests/agree", seen=bo.call("requests/on_trade", trade_id=trade_id)["request"]["position"])
    for is_ticked in [True, False]:
        ann.call("swaps/set_handed_over", id=trade_id, seen=2, is_ticked=is_ticked)

    server.crash_and_restart()
    assert coffee_rates(ann, coffee_id) == {"chocolate": 2, "tea": 2}
    assert reminders(ann) == [("Give bo 2 boxes of tea", True), ("Get 1 bar of chocolate back from bo", False)]
