#!/usr/bin/env python3
"""Ends more offers in one change than the store's usual limit of 64 MiB allows. It takes a minute or so.

    stet build && slow/flood.py

This ends them by disabling their poster, since a script can't move the server's clock. The first
post, counter or trade after they had run out would write as much.
"""
import os
import sys
import tempfile
from concurrent.futures import ThreadPoolExecutor
from pathlib import Path

TOP, FLOOD = Path(__file__).resolve().parent.parent, 80_000
port = os.environ.setdefault("PORT", "8089")
os.environ |= {"URL": f"http://127.0.0.1:{port}", "PROGRAM": str(TOP / "tmp/main")}
sys.path.append(str(TOP / "test"))
from harness import Server, invited, signed_in

with tempfile.TemporaryDirectory() as folder:
    os.chdir(folder)
    with Server():
        admin = signed_in("admin")
        flooder = invited(admin, "flooder")
        admin.call("goods/add_usual_treats")
        pair = dict(zip(["offered", "wanted"], admin.call("goods/list")))
        offer = {"seen": pair, "amounts": {"offered": 1, "wanted": 1}, "note": "🍫" * 200, "term": "day"}
        with ThreadPoolExecutor(16) as pool:
            list(pool.map(lambda _: flooder.call("offers/post", **offer), range(FLOOD)))
        admin.call("people/set_disabled", id=admin.call("people/list")[-1]["id"], is_disabled=True)
        posted = admin.call("offers/post", **offer)
        assert [it["id"] for it in admin.call("offers/board")] == [posted]
        print("passed")
