#!/usr/bin/env python3
"""Runs an award for a large circle on the built server, and recounts its rounds in fractions."""
import http.client
import json
import os
import random
import re
import string
import subprocess
import tempfile
import time
import uuid
from collections import Counter
from fractions import Fraction
from pathlib import Path

MEMBERS, BALLOT_SIZE, PLACES = 100, 10, 20
PASSWORD = "a-long-password"


class Client:
    def __init__(self):
        self.cookies = {}

    def call(self, export, **arguments):
        connection = http.client.HTTPConnection("127.0.0.1", int(os.environ["PORT"]), timeout=60)
        headers = {
            "Content-Type": "application/json",
            "Idempotency-Key": str(uuid.uuid4()),
            "Cookie": "; ".join(f"{name}={value}" for name, value in self.cookies.items()),
        }
        connection.request("POST", f"/_calls/{export}", json.dumps(arguments), headers)
        reply = connection.getresponse()
        body = reply.read()
        connection.close()
        assert reply.status < 300, f"{export} gave {reply.status} {body}"
        for cookie in reply.headers.get_all("Set-Cookie", []):
            name, value = cookie.split(";")[0].split("=", 1)
            self.cookies[name] = value
        return json.loads(body or "null")


def wait_for(find):
    for _ in range(3000):
        try:
            if found := find():
                return found
        except ConnectionRefusedError:
            pass  # The server is still starting.
        time.sleep(0.02)
    raise TimeoutError


def sign_in(name):
    client = Client()
    client.call("account/sign_in", email=f"{name}@example.com", password=PASSWORD)
    return client


def invite_circle(clerk, log):
    """With SMTP=log, the server prints each invitation's link."""
    def all_codes():
        codes = set(re.findall(r'/reset#(\w+)"', log.read_text()))
        return len(codes) == MEMBERS and codes

    names = [f"member{number}" for number in range(MEMBERS)]
    for name in names:
        clerk.call("people/invite", name=name, email=f"{name}@example.com", role="member")
    for code in wait_for(all_codes):
        Client().call("reset/set_password", code=code, password=PASSWORD)
    assert len(clerk.call("people/list")) == MEMBERS + 1
    return [sign_in(name) for name in names]


def make_ballots():
    """Each is full, with three popular titles. Every title is as long as one may be."""
    chance = random.Random(1)

    def titles(count):
        return ["".join(chance.choices(string.ascii_lowercase, k=150)) for _ in range(count)]

    popular = titles(40)
    return [chance.sample(popular, 3) + titles(BALLOT_SIZE - 3) for _ in range(MEMBERS)]


def check_round(shown, ballots):
    """Returns the title that leaves."""
    points, named = Counter(), Counter()
    for ballot in ballots:
        named.update(ballot)
        points.update({title: Fraction(1, len(ballot)) for title in ballot})

    standings = {row["name"]["title"]: row for row in shown["standings"]}
    assert {title: Fraction(row["points"], 2520) for title, row in standings.items()} == points
    assert {title: row["ballots"] for title, row in standings.items()} == named

    lowest = sorted(points, key=lambda title: (points[title], named[title], standings[title]["lot"]))
    leaver = min(lowest[:2], key=named.get)
    assert shown["duel"]["leaver"]["name"]["title"] == leaver
    return leaver


def run_award(log):
    clerk, ballots = wait_for(lambda: sign_in("admin")), make_ballots()
    terms = {"ballot_size": BALLOT_SIZE, "places": PLACES}
    award = clerk.call("awards/open", details={"name": "Best Story"}, terms=terms)
    for member, ballot in zip(invite_circle(clerk, log), ballots):
        for title in ballot:
            member.call("ballots/nominate", id=award, story={"title": title})

    started = time.monotonic()
    clerk.call("desk/close_nominations", id=award)
    fingerprint = clerk.call("desk/show", id=award)["fingerprint"]
    clerk.call("publishing/publish", id=award, seen=fingerprint)
    outcome = clerk.call("results/outcome", id=award)
    print(f"Closed and counted {len(outcome['fates'])} works in {time.monotonic() - started:.2f} s.")

    for number in range(1, outcome["round_count"] + 1):
        leaver = check_round(clerk.call("rounds/show", id=award, number=number), ballots)
        ballots = [[title for title in ballot if title != leaver] for ballot in ballots]
    shortlist = {fate["work"]["name"]["title"] for fate in outcome["fates"] if not fate.get("left_in")}
    assert len(shortlist) == PLACES and shortlist == set().union(*ballots)


with tempfile.TemporaryDirectory() as folder:
    log_file = Path(folder, "log")
    settings = {
        "DATA": f"{folder}/data",
        "SMTP": "log",
        "ADMIN_EMAIL": "admin@example.com",
        "ADMIN_PASSWORD": PASSWORD,
    }
    with log_file.open("w") as output:
        server = subprocess.Popen(
            [os.environ["PROGRAM"]], env=os.environ | settings, stdout=output, stderr=output
        )
    try:
        run_award(log_file)
    finally:
        server.kill()
        server.wait()
