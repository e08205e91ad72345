#!/usr/bin/env python3
"""Starts the built server on data from the last release that allowed a tab in a name.

That release wrote before_names/, which src/upgrade.tests describes.
"""
from harness import Server, signed_in


def ledger(reader):
    return [(it["poster"], it["taker"], it["goods"]["offered"]["details"]["name"], *it["amounts"].values()) for it in reader.call("trades/ledger")]


def rates(reader, good):
    lines = reader.call("rates/sheet", id=good["id"])["lines"]
    return {it["other"]["details"]["name"]: it["quote"]["ratio"] for it in lines if "quote" in it}


with Server(data_from="before_names"):
    jo, ann, admin = signed_in("jo"), signed_in("ann"), signed_in("admin")
    goods = {it["details"]["name"]: it for it in jo.call("goods/list")}
    mango = goods["dried\tmango"]
    earlier = [("ann", "Admin", "tea", 2, 1), ("Jo\tAnn", "Admin", "dried\tmango", 4, 2), ("ann", "Bo 2\u200f", "chocolate", 3, 1)]
    assert ledger(jo) == earlier
    assert rates(jo, mango) == {"tinned\nfish": {"give": 4, "get": 2}}

    pair = {"offered": mango, "wanted": goods["noodles"]}
    offer = jo.call("offers/post", seen=pair, amounts={"offered": 5, "wanted": 1}, note="", term="day")
    ann.call("trades/accept_offer", id=offer)
    pictured = mango["details"] | {"picture": "orange"}
    assert admin.call("goods/update", id=mango["id"], change={"was": mango["details"], "now": pictured}) == pictured

    assert ledger(jo) == [("Jo\tAnn", "ann", "dried\tmango", 5, 1), *earlier]
    assert rates(jo, mango)["tinned\nfish"] == {"give": 4, "get": 2}
    assert rates(jo, goods["coffee"]) == {"chocolate": {"give": 1, "get": 3}}
