"""What the scripts share: running the built server, and calling it as the page would.

This isn't a test. It has no #! line, so `stet test --scripts` doesn't run it.
"""
import http.client
import json
import os
import re
import shutil
import subprocess
import time
from pathlib import Path
from urllib.parse import urlsplit

PORT = int(os.environ["PORT"])
PASSWORD = "a-long-polar-night"


def wait_for(find):
    for _ in range(300):
        if found := find():
            return found
        time.sleep(0.1)
    raise TimeoutError("the server didn't answer in 30 seconds")


def is_up():
    try:
        connection = http.client.HTTPConnection("127.0.0.1", PORT)
        connection.request("GET", "/healthz")
        return connection.getresponse().status == 200
    except OSError:
        return False


class Server:
    """Runs the built server for the length of a `with`. It saves in data/, and logs to server.log.

    `data_from` names a folder beside this file that an earlier release wrote. It starts on a copy.
    """

    def __init__(self, data_from=None, **settings):
        usual = {"DATA": "data", "ADMIN_EMAIL": "admin@example.com", "ADMIN_PASSWORD": PASSWORD, "SMTP": "log"}
        self.settings = usual | settings
        if data_from:
            shutil.copytree(Path(__file__).parent / data_from, "data")

    def __enter__(self):
        self.start()
        return self

    def __exit__(self, *_):
        self.kill()

    def start(self):
        with open("server.log", "a") as log:
            self.process = subprocess.Popen([os.environ["PROGRAM"]], env=os.environ | self.settings, stdout=log, stderr=log)
        try:
            wait_for(is_up)
        except BaseException:
            self.kill()
            raise

    def stop(self):
        self.process.terminate()
        self.process.wait()

    def kill(self):
        self.process.kill()
        self.process.wait()

    def crash_and_restart(self):
        self.kill()
        self.start()


class Person:
    cookie = ""

    def send(self, route, **arguments):
        connection = http.client.HTTPConnection("127.0.0.1", PORT, timeout=60)
        url = os.environ["URL"]
        headers = {"content-type": "application/json", "cookie": self.cookie, "origin": url, "host": urlsplit(url).netloc}
        connection.request("POST", f"/_calls/{route}", json.dumps(arguments), headers)
        reply = connection.getresponse()
        self.cookie = reply.getheader("set-cookie", self.cookie).split(";")[0]
        return reply.status, json.loads(reply.read() or "null")

    def call(self, route, **arguments):
        status, result = self.send(route, **arguments)
        assert status == 200, (route, status, result)
        return result


def signed_in(name):
    person = Person()
    person.call("account/sign_in", email=f"{name}@example.com", password=PASSWORD)
    return person


def mailed_codes():
    with open("server.log") as log:
        return re.findall(r"/reset#([\w-]+)", log.read())


def invited(admin, name):
    earlier = len(mailed_codes())
    admin.call("people/invite", name=name, email=f"{name}@example.com", role="crew")
    Person().call("reset/set_password", code=wait_for(lambda: mailed_codes()[earlier:])[0], password=PASSWORD)
    return signed_in(name)
