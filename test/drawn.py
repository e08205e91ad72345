#!/usr/bin/env python3
"""Reads a reminder from left to right as Chromium draws it, whatever its two people are called.

A scene only sees the page's text, which is in the right order even when the screen isn't. This starts
on before_names/, where Ann owes 3 bars to Bo, who was saved as "Bo 2" and U+200F.
"""
import json
import os
import shutil
import subprocess
import sys
from contextlib import closing

from harness import Server, signed_in, wait_for

# Each character that takes up room in Ann's oldest reminder, in the order that they're drawn.
READ_REMINDER = """(() => {
  const span = [...document.querySelectorAll(".handovers label > span")].at(-1), drawn = []
  if (!span) return ""
  span.style.whiteSpace = "nowrap"
  const walk = document.createTreeWalker(span, NodeFilter.SHOW_TEXT), range = new Range()
  for (let node; node = walk.nextNode();) {
    for (let i = 0; i < node.length; i++) {
      range.setStart(node, i)
      range.setEnd(node, i + 1)
      const box = range.getBoundingClientRect()
      if (box.width > 0) drawn.push([box.left, node.data[i]])
    }
  }
  return drawn.sort((a, b) => a[0] - b[0]).map(it => it[1]).join("")
})()"""


class Tab:
    """Chromium takes its commands on descriptor 3, and answers on 4."""

    def __init__(self, program):
        flags = "--headless --no-sandbox --remote-debugging-pipe --user-data-dir=chromium"
        command = ["sh", "-c", f'exec "$0" {flags} 3<&0 4>&1 </dev/null >chromium.log 2>&1', program]
        self.process = subprocess.Popen(command, stdin=subprocess.PIPE, stdout=subprocess.PIPE)
        self.session = {}
        target = self.call("Target.createTarget", url="about:blank")
        self.session = self.call("Target.attachToTarget", flatten=True, **target)

    def call(self, method, **params):
        self.process.stdin.write(json.dumps({"id": 1, "method": method, "params": params} | self.session).encode() + b"\0")
        self.process.stdin.flush()
        while True:
            message = json.loads(b"".join(iter(lambda: self.process.stdout.read(1) or b"\0", b"\0")))
            if "id" in message:
                return message.get("result", {})

    def reminder(self):
        return self.call("Runtime.evaluate", expression=READ_REMINDER).get("result", {}).get("value")

    def close(self):
        self.session = {}
        self.call("Browser.close")
        self.process.wait()


def check_reminder(tab, drawn_name):
    expected = f"Give {drawn_name} 3 bars of chocolate"
    try:
        wait_for(lambda: tab.reminder() == expected)
    except TimeoutError:
        sys.exit(f"expected {ascii(expected)}, but it's drawn as {ascii(tab.reminder())}")


chromium = shutil.which("chromium") or shutil.which("chromium-browser") or shutil.which("google-chrome")
if not chromium:
    sys.exit("this needs Chromium on the PATH")
with Server(data_from="before_names"), closing(Tab(chromium)) as tab:
    ann, bo = signed_in("ann"), signed_in("bo")
    cookie, value = ann.cookie.split("=", 1)
    tab.call("Network.setCookie", name=cookie, value=value, url=os.environ["URL"])
    tab.call("Page.navigate", url=f"{os.environ['URL']}/swaps")
    check_reminder(tab, "Bo 2")

    # Each of these is drawn from right to left, so just backward. A space at the end isn't drawn.
    for name in ["דנה", "דנה 2", "2 דנה ", "سارا ٢", "علی 2"]:
        bo.call("account/rename", name={"was": bo.call("account/my_name"), "now": name})
        check_reminder(tab, name.strip()[::-1])
