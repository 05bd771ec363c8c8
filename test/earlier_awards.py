#!/usr/bin/env python3
"""Opens awards that earlier builds saved, and does to them what those builds couldn't.

saved_before_rulings/ is from before a work could be ruled out or withdrawn. Each award has two places:
- "Published" has the ballots Ash, Ash, Birch and Cedar, and Birch left by lot.
- "Merging" has Ash and Moths, Birch and "mohts", Birch, and Cedar. "mohts" is merged into Moths.

saved_before_reminders/ has the admin, member0 and member1, and two awards with two places:
- "Published" has Ash, Birch and Moths, then Ash, Birch and Cedar, and then Ash. Moths was ruled out,
  and Birch withdrawn.
- "Open" has only member0's ballot.
"""
from pathlib import Path

from circle import reminded, serving, sign_in, wait_for


def shortlist(outcome):
    chosen = [fate for fate in outcome["fates"] if fate["placing"] in ("finalist", "called_up")]
    return [fate["work"]["name"]["title"] for fate in chosen]


def figures(clerk, award, number):
    rows = clerk.call("rounds/show", id=award, number=number)["standings"]
    return [(row["name"]["title"], row["lot"], row["points"] / 2520, row["ballots"]) for row in rows]


def withdraw_from(clerk, award):
    rounds = [[("Ash", 3, 2, 2), ("Cedar", 2, 1, 1), ("Birch", 1, 1, 1)], [("Ash", 3, 2, 2), ("Cedar", 2, 1, 1)]]
    assert [figures(clerk, award, number) for number in (1, 2)] == rounds
    outcome = clerk.call("results/outcome", id=award)
    assert shortlist(outcome) == ["Ash", "Cedar"] and outcome["ended_by_lot"]
    assert [name["title"] for name in outcome["next_reserves"]] == ["Birch"]
    assert outcome["ruled_out"] == outcome["withdrawals"] == []

    clerk.call("withdrawing/withdraw", id=award, name={"title": "Ash"}, seen=0, reason="Declined")
    outcome = clerk.call("results/outcome", id=award)
    assert shortlist(outcome) == ["Birch", "Cedar"] and outcome["rounds_by_lot"] == [1]
    assert [figures(clerk, award, number) for number in (1, 2)] == rounds


def rule_on(clerk, award):
    moths = clerk.call("desk/show", id=award)["works"][-1]
    assert [story["title"] for story in moths["spellings"]] == ["mohts", "Moths"]
    clerk.call("desk/rule_out", id=award, work=moths, reason="Too long")
    clerk.call("publishing/publish", id=award, seen=clerk.call("desk/show", id=award)["fingerprint"])
    points = {title: points for title, _, points, _ in figures(clerk, award, 1)}
    assert points == {"Ash": 1, "Birch": 2, "Cedar": 1}
    [entry] = clerk.call("results/outcome", id=award)["ruled_out"]
    assert entry["work"] == moths | {"ruling": "Too long"} and entry["ballots"] == 2


def check_as_it_was(clerk, award):
    assert figures(clerk, award, 1) == [("Ash", 1, 11 / 6, 3), ("Birch", 3, 5 / 6, 2), ("Cedar", 2, 1 / 3, 1)]
    outcome = clerk.call("results/outcome", id=award)
    assert shortlist(outcome) == ["Ash", "Cedar"] and outcome["ballot_count"] == 3
    [ruling], [withdrawal] = outcome["ruled_out"], outcome["withdrawals"]
    assert (ruling["work"]["name"]["title"], ruling["work"]["ruling"]) == ("Moths", "Too long")
    assert (withdrawal["name"]["title"], withdrawal["reason"]) == ("Birch", "Declined")
    assert clerk.call("reminders/list", id=award) == []


def admin_and_awards():
    admin = wait_for(lambda: sign_in("admin"))
    return admin, {award["details"]["name"]: award["id"] for award in admin.call("awards/list")}


with serving(saved=Path(__file__).parent / "saved_before_rulings"):
    admin, awards = admin_and_awards()
    withdraw_from(admin, awards["Published"])
    rule_on(admin, awards["Merging"])

with serving(saved=Path(__file__).parent / "saved_before_reminders") as log:
    admin, awards = admin_and_awards()
    admin.call("reminders/send", id=awards["Open"])
    assert reminded(log, 2) == ["admin", "member1"]
    check_as_it_was(admin, awards["Published"])
