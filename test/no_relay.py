#!/usr/bin/env python3
"""Follows README.md's steps for a station with no mail relay, on the built server, called nas.lan."""
import os
import subprocess
from pathlib import Path

from harness import PASSWORD, PORT, Person, Server, signed_in


def reset_password(email):
    return subprocess.run([os.environ["PROGRAM"], "reset-password", email], capture_output=True, text=True, timeout=60)


os.environ |= {"DATA": "data", "URL": f"http://nas.lan:{PORT}"}
with Server(SMTP="none", HOSTS="nas.lan", STET_BEHIND_PROXY="none") as server:
    code = signed_in("admin").call("people/invite_by_hand", name="Di", email="di@example.com", role="crew")
    Person().call("reset/set_password", code=code, password="soon-forgotten")
    assert Person().send("reset/set_password", code=code, password=PASSWORD)[0] == 400

    beside = reset_password("di@example.com")
    assert beside.returncode != 0 and beside.stdout == "", beside
    server.stop()
    password = reset_password("di@example.com").stdout.split()[-1]
    server.start()
    di = Person()
    di.call("account/sign_in", email="di@example.com", password=password)
    di.call("account/change_password", old_password=password, new_password=PASSWORD)
    assert signed_in("di").call("account/my_name") == "Di"

    server.stop()
    for path in [Path("server.log"), *Path("data").glob("state.*")]:
        for secret in [code, code.replace("-", ""), password]:
            assert secret.encode() not in path.read_bytes(), path
