#!/usr/bin/env python3
"""Runs an award for a large circle on the built server, merges its variants, and recounts it."""
import http.client
import json
import os
import random
import re
import string
import subprocess
import tempfile
import time
import uuid
from collections import Counter, defaultdict
from fractions import Fraction
from pathlib import Path

MEMBERS, BALLOT_SIZE, PLACES = 100, 10, 20
PASSWORD = "a-long-password"
SPELLINGS = [str.lower, str.upper, str.capitalize]


class Client:
    def __init__(self):
        self.cookies = {}

    def call(self, export, **arguments):
        connection = http.client.HTTPConnection("127.0.0.1", int(os.environ["PORT"]), timeout=60)
        headers = {
            "Content-Type": "application/json",
            "Idempotency-Key": str(uuid.uuid4()),
            "Cookie": "; ".join(f"{name}={value}" for name, value in self.cookies.items()),
        }
        connection.request("POST", f"/_calls/{export}", json.dumps(arguments), headers)
        reply = connection.getresponse()
        body = reply.read()
        connection.close()
        assert reply.status < 300, f"{export} gave {reply.status} {body}"
        for cookie in reply.headers.get_all("Set-Cookie", []):
            name, value = cookie.split(";")[0].split("=", 1)
            self.cookies[name] = value
        return json.loads(body or "null")


def wait_for(find):
    for _ in range(3000):
        try:
            if found := find():
                return found
        except ConnectionRefusedError:
            pass  # The server is still starting.
        time.sleep(0.02)
    raise TimeoutError


def sign_in(name):
    client = Client()
    client.call("account/sign_in", email=f"{name}@example.com", password=PASSWORD)
    return client


def invite_circle(clerk, log):
    """With SMTP=log, the server prints each invitation's link."""
    def all_codes():
        codes = set(re.findall(r'/reset#(\w+)"', log.read_text()))
        return len(codes) == MEMBERS and codes

    names = [f"member{number}" for number in range(MEMBERS)]
    for name in names:
        clerk.call("people/invite", name=name, email=f"{name}@example.com", role="member")
    for code in wait_for(all_codes):
        Client().call("reset/set_password", code=code, password=PASSWORD)
    assert len(clerk.call("people/list")) == MEMBERS + 1
    return [sign_in(name) for name in names]


def make_ballots():
    """Each is full, and has three popular titles, each in one of three spellings that differ only
    in capitals. Every fourth has one of those twice. Every title is as long as one may be."""
    chance = random.Random(1)

    def titles(count):
        return ["".join(chance.choices(string.ascii_lowercase, k=150)) for _ in range(count)]

    popular, ballots = titles(40), []
    for number in range(MEMBERS):
        chosen = chance.sample(popular, 3)
        first, second = chance.sample(SPELLINGS, 2)
        ballot = [first(title) for title in chosen]
        if number % 4 == 0:
            ballot.append(second(chosen[0]))
        ballots.append(ballot + titles(BALLOT_SIZE - len(ballot)))
    return ballots


def merge_variants(clerk, award, ballots):
    works = clerk.call("desk/show", id=award)["works"]
    assert sorted(work["name"]["title"] for work in works) == sorted(set().union(*ballots))

    variants = defaultdict(list)
    for work in works:
        variants[work["name"]["title"].lower()].append(work)
    for title, same in variants.items():
        if [work["name"]["title"] for work in same] != [title]:
            clerk.call("desk/merge", id=award, works=same, name={"title": title})


def check_round(shown, ballots, earlier_points):
    """Returns the title that leaves, or None in the final standings, and each title's points."""
    points, named = Counter(), Counter()
    for ballot in ballots:
        named.update(ballot)
        points.update({title: Fraction(1, len(ballot)) for title in ballot})

    standings = {row["name"]["title"]: row for row in shown["standings"]}
    assert {title: Fraction(row["points"], 2520) for title, row in standings.items()} == points
    assert {title: row["ballots"] for title, row in standings.items()} == named
    for title, row in standings.items():
        assert Fraction(row["gained"], 2520) == points[title] - (earlier_points or points)[title]
    assert shown["live_ballots"] == sum(points.values()) == MEMBERS - shown["spent_ballots"]
    if len(points) == PLACES:
        assert not shown.get("duel")
        return None, points

    lowest = sorted(points, key=lambda title: (points[title], named[title], standings[title]["lot"]))
    leaver = min(lowest[:2], key=named.get)
    assert shown["duel"]["leaver"]["name"]["title"] == leaver
    level = [title for title in points if (points[title], named[title]) == (points[leaver], named[leaver])]
    assert shown["duel"]["needed_lot"] == (len(level) > 1)
    return leaver, points


def run_award(log):
    clerk, ballots = wait_for(lambda: sign_in("admin")), make_ballots()
    terms = {"ballot_size": BALLOT_SIZE, "places": PLACES}
    award = clerk.call("awards/open", details={"name": "Best Story"}, terms=terms)
    for member, ballot in zip(invite_circle(clerk, log), ballots):
        for title in ballot:
            member.call("ballots/nominate", id=award, story={"title": title})

    started = time.monotonic()
    status = {"details": {"name": "Best Story"}, "stage": "nominating"}
    clerk.call("desk/close_nominations", id=award, seen=status)
    merge_variants(clerk, award, ballots)
    fingerprint = clerk.call("desk/show", id=award)["fingerprint"]
    clerk.call("publishing/publish", id=award, seen=fingerprint)
    outcome = clerk.call("results/outcome", id=award)
    print(f"Closed, merged and counted {len(outcome['fates'])} works in {time.monotonic() - started:.2f} s.")

    ballots, points, left_in = [{title.lower() for title in ballot} for ballot in ballots], None, {}
    for number in range(1, outcome["round_count"] + 2):
        shown = clerk.call("rounds/show", id=award, number=number)
        leaver, points = check_round(shown, ballots, points)
        left_in[leaver] = number
        assert (number in outcome["rounds_by_lot"]) == bool(leaver and shown["duel"]["needed_lot"])
        ballots = [ballot - {leaver} for ballot in ballots]
    for fate in outcome["fates"]:
        assert fate.get("left_in") == left_in.get(fate["work"]["name"]["title"])
    shortlist = {fate["work"]["name"]["title"] for fate in outcome["fates"] if not fate.get("left_in")}
    assert len(shortlist) == PLACES and shortlist == set().union(*ballots)


with tempfile.TemporaryDirectory() as folder:
    log_file = Path(folder, "log")
    settings = {
        "DATA": f"{folder}/data",
        "SMTP": "log",
        "ADMIN_EMAIL": "admin@example.com",
        "ADMIN_PASSWORD": PASSWORD,
    }
    with log_file.open("w") as output:
        server = subprocess.Popen(
            [os.environ["PROGRAM"]], env=os.environ | settings, stdout=output, stderr=output
        )
    try:
        run_award(log_file)
    finally:
        server.kill()
        server.wait()
