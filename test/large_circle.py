#!/usr/bin/env python3
"""Runs an award for a large circle on the built server. It reminds them all, merges the variants,
rules some works out, recounts the rest as if nobody had named those, and then withdraws every one."""
import random
import string
import time
from collections import Counter, defaultdict
from fractions import Fraction

from circle import invite_circle, reminded, serving, sign_in, wait_for

MEMBERS, BALLOT_SIZE, PLACES = 100, 10, 20
REASON = "é" * 200
SPELLINGS = [str.lower, str.upper, str.capitalize]


def make_ballots():
    """Each is full, and has three popular titles, each in one of three spellings that differ only
    in capitals. Every fourth has one of those twice. Every title is as long as one may be."""
    chance = random.Random(1)

    def titles(count):
        return ["".join(chance.choices(string.ascii_lowercase, k=150)) for _ in range(count)]

    popular, ballots = titles(40), []
    for number in range(MEMBERS):
        chosen = chance.sample(popular, 3)
        first, second = chance.sample(SPELLINGS, 2)
        ballot = [first(title) for title in chosen]
        if number % 4 == 0:
            ballot.append(second(chosen[0]))
        ballots.append(ballot + titles(BALLOT_SIZE - len(ballot)))
    return ballots


def merge_variants(clerk, award, ballots):
    works = clerk.call("desk/show", id=award)["works"]
    assert sorted(work["name"]["title"] for work in works) == sorted(set().union(*ballots))

    variants = defaultdict(list)
    for work in works:
        variants[work["name"]["title"].lower()].append(work)
    for title, same in variants.items():
        if [work["name"]["title"] for work in same] != [title]:
            clerk.call("desk/merge", id=award, works=same, name={"title": title})


def rule_out(clerk, award, titles):
    for work in clerk.call("desk/show", id=award)["works"]:
        if work["name"]["title"] in titles:
            clerk.call("desk/rule_out", id=award, work=work, reason=REASON)


def withdraw_all(clerk, award, shortlist, reserves):
    chance, history = random.Random(2), []
    while shortlist:
        title = chance.choice(sorted(shortlist))
        clerk.call("withdrawing/withdraw", id=award, name={"title": title}, seen=len(history), reason=REASON)
        replacement = reserves.pop(0) if reserves else None
        history.append((title, replacement))
        shortlist = (shortlist | {replacement}) - {title, None}
        if len(history) % 50 and len(shortlist) == PLACES:
            continue

        outcome = clerk.call("results/outcome", id=award)
        chosen = [fate for fate in outcome["fates"] if fate["placing"] in ("finalist", "called_up")]
        assert {fate["work"]["name"]["title"] for fate in chosen} == shortlist
        assert [name["title"] for name in outcome["next_reserves"]] == reserves[:3]
        assert history == [
            (entry["name"]["title"], entry.get("replacement", {}).get("title")) for entry in outcome["withdrawals"]
        ]


def check_round(shown, ballots, earlier_points):
    """Returns the title that leaves, or None in the final standings, and each title's points."""
    points, named = Counter(), Counter()
    for ballot in ballots:
        named.update(ballot)
        points.update({title: Fraction(1, len(ballot)) for title in ballot})

    standings = {row["name"]["title"]: row for row in shown["standings"]}
    assert {title: Fraction(row["points"], 2520) for title, row in standings.items()} == points
    assert {title: row["ballots"] for title, row in standings.items()} == named
    for title, row in standings.items():
        assert Fraction(row["gained"], 2520) == points[title] - (earlier_points or points)[title]
    assert shown["live_ballots"] == sum(points.values()) == MEMBERS - shown["spent_ballots"]
    if len(points) == PLACES:
        assert not shown.get("duel")
        return None, points

    lowest = sorted(points, key=lambda title: (points[title], named[title], standings[title]["lot"]))
    leaver = min(lowest[:2], key=named.get)
    assert shown["duel"]["leaver"]["name"]["title"] == leaver
    level = [title for title in points if (points[title], named[title]) == (points[leaver], named[leaver])]
    assert shown["duel"]["needed_lot"] == (len(level) > 1)
    return leaver, points


def run_award(log):
    clerk, ballots = wait_for(lambda: sign_in("admin")), make_ballots()
    terms = {"ballot_size": BALLOT_SIZE, "places": PLACES}
    award = clerk.call("awards/open", details={"name": "Best Story"}, terms=terms)
    members = invite_circle(clerk, log, MEMBERS)
    clerk.call("reminders/send", id=award)
    assert reminded(log, MEMBERS + 1) == sorted(["admin"] + [f"member{number}" for number in range(MEMBERS)])
    for member, ballot in zip(members, ballots):
        for title in ballot:
            member.call("ballots/nominate", id=award, story={"title": title})

    started = time.monotonic()
    status = {"details": {"name": "Best Story"}, "stage": "nominating"}
    clerk.call("desk/close_nominations", id=award, seen=status)
    merge_variants(clerk, award, ballots)
    ruled_out = {title.lower() for title in ballots[0]}  # So that ballot is spent from the start.
    rule_out(clerk, award, ruled_out)
    fingerprint = clerk.call("desk/show", id=award)["fingerprint"]
    clerk.call("publishing/publish", id=award, seen=fingerprint)
    outcome = clerk.call("results/outcome", id=award)
    print(f"Closed, merged and counted {len(outcome['fates'])} works in {time.monotonic() - started:.2f} s.")
    assert [reminder["recipients"] for reminder in clerk.call("reminders/list", id=award)] == [MEMBERS + 1]

    ballots = [{title.lower() for title in ballot} for ballot in ballots]
    assert {entry["work"]["name"]["title"]: entry["ballots"] for entry in outcome["ruled_out"]} == {
        title: sum(title in ballot for ballot in ballots) for title in ruled_out
    }

    ballots, points, left_in = [ballot - ruled_out for ballot in ballots], None, {}
    for number in range(1, outcome["round_count"] + 2):
        shown = clerk.call("rounds/show", id=award, number=number)
        leaver, points = check_round(shown, ballots, points)
        left_in[leaver] = number
        assert (number in outcome["rounds_by_lot"]) == bool(leaver and shown["duel"]["needed_lot"])
        ballots = [ballot - {leaver} for ballot in ballots]
    for fate in outcome["fates"]:
        assert fate.get("left_in") == left_in.get(fate["work"]["name"]["title"])
    shortlist = {fate["work"]["name"]["title"] for fate in outcome["fates"] if not fate.get("left_in")}
    assert len(shortlist) == PLACES and shortlist == set().union(*ballots)
    withdraw_all(clerk, award, shortlist, [title for title in reversed(left_in) if title])
    assert clerk.call("rounds/show", id=award, number=number) == shown


with serving() as log_file:
    run_award(log_file)
