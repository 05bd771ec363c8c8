#!/usr/bin/env python3
"""Opens awards that were saved before a work could be ruled out or withdrawn, and does both.

The build of that time wrote saved_before_rulings/. Each of its awards has two places:
- "Published" has the ballots Ash, Ash, Birch and Cedar, and Birch left by lot.
- "Merging" has Ash and Moths, Birch and "mohts", Birch, and Cedar. "mohts" is merged into Moths.
"""
from pathlib import Path

from circle import serving, sign_in, wait_for


def shortlist(outcome):
    chosen = [fate for fate in outcome["fates"] if fate["placing"] in ("finalist", "called_up")]
    return [fate["work"]["name"]["title"] for fate in chosen]


def figures(clerk, award, number):
    rows = clerk.call("rounds/show", id=award, number=number)["standings"]
    return [(row["name"]["title"], row["lot"], row["points"] / 2520, row["ballots"]) for row in rows]


def withdraw_from(clerk, award):
    rounds = [[("Ash", 3, 2, 2), ("Cedar", 2, 1, 1), ("Birch", 1, 1, 1)], [("Ash", 3, 2, 2), ("Cedar", 2, 1, 1)]]
    assert [figures(clerk, award, number) for number in (1, 2)] == rounds
    outcome = clerk.call("results/outcome", id=award)
    assert shortlist(outcome) == ["Ash", "Cedar"] and outcome["ended_by_lot"]
    assert [name["title"] for name in outcome["next_reserves"]] == ["Birch"]
    assert outcome["ruled_out"] == outcome["withdrawals"] == []

    clerk.call("withdrawing/withdraw", id=award, name={"title": "Ash"}, seen=0, reason="Declined")
    outcome = clerk.call("results/outcome", id=award)
    assert shortlist(outcome) == ["Birch", "Cedar"] and outcome["rounds_by_lot"] == [1]
    assert [figures(clerk, award, number) for number in (1, 2)] == rounds


def rule_on(clerk, award):
    moths = clerk.call("desk/show", id=award)["works"][-1]
    assert [story["title"] for story in moths["spellings"]] == ["mohts", "Moths"]
    clerk.call("desk/rule_out", id=award, work=moths, reason="Too long")
    clerk.call("publishing/publish", id=award, seen=clerk.call("desk/show", id=award)["fingerprint"])
    points = {title: points for title, _, points, _ in figures(clerk, award, 1)}
    assert points == {"Ash": 1, "Birch": 2, "Cedar": 1}
    [entry] = clerk.call("results/outcome", id=award)["ruled_out"]
    assert entry["work"] == moths | {"ruling": "Too long"} and entry["ballots"] == 2


with serving(saved=Path(__file__).parent / "saved_before_rulings"):
    admin = wait_for(lambda: sign_in("admin"))
    awards = {award["details"]["name"]: award["id"] for award in admin.call("awards/list")}
    withdraw_from(admin, awards["Published"])
    rule_on(admin, awards["Merging"])
