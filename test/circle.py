"""What the scripts share: starting the built server, signing in, and calling its exports."""
import contextlib
import http.client
import json
import os
import re
import shutil
import subprocess
import tempfile
import time
import uuid
from pathlib import Path

PASSWORD = "a-long-password"


class Client:
    def __init__(self):
        self.cookies = {}

    def call(self, export, **arguments):
        connection = http.client.HTTPConnection("127.0.0.1", int(os.environ["PORT"]), timeout=60)
        headers = {
            "Content-Type": "application/json",
            "Idempotency-Key": str(uuid.uuid4()),
            "Cookie": "; ".join(f"{name}={value}" for name, value in self.cookies.items()),
        }
        connection.request("POST", f"/_calls/{export}", json.dumps(arguments), headers)
        reply = connection.getresponse()
        body = reply.read()
        connection.close()
        assert reply.status < 300, f"{export} gave {reply.status} {body}"
        for cookie in reply.headers.get_all("Set-Cookie", []):
            name, value = cookie.split(";")[0].split("=", 1)
            self.cookies[name] = value
        return json.loads(body or "null")


def wait_for(find):
    for _ in range(3000):
        try:
            if found := find():
                return found
        except ConnectionRefusedError:
            pass  # The server is still starting.
        time.sleep(0.02)
    raise TimeoutError


def sign_in(name):
    client = Client()
    client.call("account/sign_in", email=f"{name}@example.com", password=PASSWORD)
    return client


def invite_circle(clerk, log, size):
    """With SMTP=log, the server prints each invitation's link."""
    def all_codes():
        codes = set(re.findall(r'/reset#(\w+)"', log.read_text()))
        return len(codes) == size and codes

    names = [f"member{number}" for number in range(size)]
    for name in names:
        clerk.call("people/invite", name=name, email=f"{name}@example.com", role="member")
    for code in wait_for(all_codes):
        Client().call("reset/set_password", code=code, password=PASSWORD)
    assert len(clerk.call("people/list")) == size + 1
    return [sign_in(name) for name in names]


def reminded(log, count):
    """Waits for that many reminders to be printed, and returns whom each went to."""
    def names():
        found = re.findall(r'to "(\w+)@example.com": "Reminder: ', log.read_text())
        return len(found) >= count and sorted(found)

    return wait_for(names)


@contextlib.contextmanager
def serving(saved=None):
    """Runs the server, on a copy of the folder `saved` if there is one, and gives its log's path."""
    with tempfile.TemporaryDirectory() as folder:
        log_file = Path(folder, "log")
        settings = {
            "DATA": f"{folder}/data",
            "SMTP": "log",
            "ADMIN_EMAIL": "admin@example.com",
            "ADMIN_PASSWORD": PASSWORD,
        }
        if saved:
            shutil.copytree(saved, settings["DATA"])
        with log_file.open("w") as output:
            server = subprocess.Popen(
                [os.environ["PROGRAM"]], env=os.environ | settings, stdout=output, stderr=output
            )
        try:
            yield log_file
        finally:
            server.kill()
            server.wait()
