#!/usr/bin/env python3
"""Starts the built server on data from the last release in which offers couldn't be edited.

That release wrote before_edits/, with its longest term made 100 years so that this test lasts. There,
Ann has withdrawn an offer of tea. Her offer of 3 bars of chocolate is open, and Cy has countered it.
"""
from harness import Server, signed_in


def terms(offers):
    return [(it["amounts"]["offered"], it["note"], it["status"]) for it in offers]


def edit(offer_id, bars):
    return {"id": offer_id, "amounts": {"offered": bars, "wanted": 1}, "note": "Dark", "term": "week"}


with Server(data_from="before_edits") as server:
    ann, cy = signed_in("ann"), signed_in("cy")
    [first] = cy.call("offers/board")
    assert terms([first]) == [(3, "Dark", "open")] and ann.call("swaps/to_do_count") == 1

    second_id = ann.call("offers/revise", **edit(first["id"], 4))
    assert [ann.send("offers/revise", **edit(second_id, 5))[0] for _ in range(2)] == [200, 400]

    server.crash_and_restart()
    board = cy.call("offers/board")
    assert terms(board) == [(5, "Dark", "open")] and ann.call("swaps/to_do_count") == 0
    assert cy.call("offers/one", id=first["id"])["latest_id"] == board[0]["id"]
    assert cy.call("swaps/mine") == {"open": [], "stalled": [], "edited": board, "missed": []}
    anns = ann.call("swaps/mine")
    assert terms(anns["open"] + anns["edited"] + anns["missed"]) == [(5, "Dark", "open"), (3, "Dark", "withdrawn")]
