#!/usr/bin/env python3
"""Opens awards that earlier builds saved, and does to them what those builds couldn't.

saved_before_rulings/ is from before a work could be ruled out or withdrawn. Each award has two places:
- "Published" has the ballots Ash, Ash, Birch and Cedar, and Birch left by lot.
- "Merging" has Ash and Moths, Birch and "mohts", Birch, and Cedar. "mohts" is merged into Moths.

saved_before_reminders/ has the admin, member0 and member1, and two awards with two places:
- "Published" has Ash, Birch and Moths, then Ash, Birch and Cedar, and then Ash. Moths was ruled out,
  and Birch withdrawn.
- "Open" has only member0's ballot.

saved_before_new_links/ is from when U+2800 wasn't tidied away, and titles were filed under their
punctuation. Each award has two places:
- "Published" has the ballots “Winter”, Apple, Zebra, ¿Quién?, and “Moths” with Mohts. The last two
  spellings were merged as Moths, and ruled out with U+2800 as the reason. Apple was withdrawn.
- "Merging" has “Winter”, Apple, Salt, and Salt followed by U+2800.
- "Open" has Salt followed by U+2800 on the ballots of member0 and member1.
It also has invitations for ed, who is a clerk, for flo, who is disabled, and for gus.
"""
import re
from pathlib import Path

from circle import PASSWORD, Client, reminded, serving, sign_in, wait_for

BLANK = "\u2800"


def shortlist(outcome):
    chosen = [fate for fate in outcome["fates"] if fate["placing"] in ("finalist", "called_up")]
    return [fate["work"]["name"]["title"] for fate in chosen]


def figures(clerk, award, number):
    rows = clerk.call("rounds/show", id=award, number=number)["standings"]
    return [(row["name"]["title"], row["lot"], row["points"] / 2520, row["ballots"]) for row in rows]


def withdraw_from(clerk, award):
    rounds = [[("Ash", 3, 2, 2), ("Cedar", 2, 1, 1), ("Birch", 1, 1, 1)], [("Ash", 3, 2, 2), ("Cedar", 2, 1, 1)]]
    assert [figures(clerk, award, number) for number in (1, 2)] == rounds
    outcome = clerk.call("results/outcome", id=award)
    assert shortlist(outcome) == ["Ash", "Cedar"] and outcome["ended_by_lot"]
    assert [name["title"] for name in outcome["next_reserves"]] == ["Birch"]
    assert outcome["ruled_out"] == outcome["withdrawals"] == []

    clerk.call("withdrawing/withdraw", id=award, name={"title": "Ash"}, seen=0, reason="Declined")
    outcome = clerk.call("results/outcome", id=award)
    assert shortlist(outcome) == ["Birch", "Cedar"] and outcome["rounds_by_lot"] == [1]
    assert [figures(clerk, award, number) for number in (1, 2)] == rounds


def rule_on(clerk, award):
    moths = clerk.call("desk/show", id=award)["works"][-1]
    assert [story["title"] for story in moths["spellings"]] == ["mohts", "Moths"]
    clerk.call("desk/rule_out", id=award, work=moths, reason="Too long")
    clerk.call("publishing/publish", id=award, seen=clerk.call("desk/show", id=award)["fingerprint"])
    points = {title: points for title, _, points, _ in figures(clerk, award, 1)}
    assert points == {"Ash": 1, "Birch": 2, "Cedar": 1}
    [entry] = clerk.call("results/outcome", id=award)["ruled_out"]
    assert entry["work"] == moths | {"ruling": "Too long"} and entry["ballots"] == 2


def check_as_it_was(clerk, award):
    assert figures(clerk, award, 1) == [("Ash", 1, 11 / 6, 3), ("Birch", 3, 5 / 6, 2), ("Cedar", 2, 1 / 3, 1)]
    outcome = clerk.call("results/outcome", id=award)
    assert shortlist(outcome) == ["Ash", "Cedar"] and outcome["ballot_count"] == 3
    [ruling], [withdrawal] = outcome["ruled_out"], outcome["withdrawals"]
    assert (ruling["work"]["name"]["title"], ruling["work"]["ruling"]) == ("Moths", "Too long")
    assert (withdrawal["name"]["title"], withdrawal["reason"]) == ("Birch", "Declined")
    assert clerk.call("reminders/list", id=award) == []


def titles(stories):
    return [story["title"] for story in stories]


def check_only_reordered(clerk, award):
    standings = [("¿Quién?", 4, 1, 1), ("Apple", 3, 1, 1), ("Zebra", 2, 1, 1), ("“Winter”", 1, 1, 1)]
    assert [figures(clerk, award, number) for number in (1, 2, 3)] == [standings, standings[:3], standings[:2]]
    outcome = clerk.call("results/outcome", id=award)
    assert [(fate["work"]["name"]["title"], fate["placing"]) for fate in outcome["fates"]] == [
        ("Apple", "withdrawn"), ("¿Quién?", "finalist"), ("“Winter”", "reserve"), ("Zebra", "called_up")
    ]
    assert titles(outcome["next_reserves"]) == ["“Winter”"] and outcome["rounds_by_lot"] == [1, 2]
    [ruling], [withdrawal] = outcome["ruled_out"], outcome["withdrawals"]
    assert (ruling["work"]["name"]["title"], ruling["work"]["ruling"]) == ("Moths", BLANK)
    assert titles(ruling["work"]["spellings"]) == ["Mohts", "“Moths”"]
    assert titles([withdrawal["name"], withdrawal["replacement"]]) == ["Apple", "Zebra"]
    assert withdrawal["reason"] == "Declined"


def publish_both_salts(clerk, award):
    desk = clerk.call("desk/show", id=award)
    listed = ["Apple", "Salt", f"Salt{BLANK}", "“Winter”"]
    assert [titles(work["spellings"]) for work in desk["works"]] == [[title] for title in listed]
    assert [titles([pair["first"]["name"], pair["second"]["name"]]) for pair in desk["suggestions"]] == [listed[1:3]]
    clerk.call("publishing/publish", id=award, seen=desk["fingerprint"])
    assert titles(fate["work"]["name"] for fate in clerk.call("results/outcome", id=award)["fates"]) == listed


def correct_and_remove(award):
    first, second = sign_in("member0"), sign_in("member1")
    [story] = first.call("ballots/mine", id=award)
    assert story["title"] == f"Salt{BLANK}"
    change = {"was": story, "now": {"title": f"Salt{BLANK}Road"}}
    first.call("ballots/correct", id=award, original=story, change=change)
    assert titles(first.call("ballots/mine", id=award)) == ["Salt Road"]
    second.call("ballots/remove", id=award, story=story)
    assert second.call("ballots/mine", id=award) == []


def renew_invitations(admin, log):
    def links():
        return {person["name"]: person["link"] for person in admin.call("people/list") if person.get("link")}

    ids = {person["name"]: person["id"] for person in admin.call("people/list")}
    assert links() == {"ed": "unknown", "flo": "expired", "gus": "unknown"}
    for name in ("flo", "gus"):  # Gus wasn't disabled, so this does nothing to him.
        admin.call("people/set_disabled", id=ids[name], is_disabled=False)
    admin.call("people/send_new_link", id=ids["ed"])
    assert links() == {"ed": "working", "flo": "expired", "gus": "unknown"}

    [code] = wait_for(lambda: re.findall(r'/reset#(\w+)"', log.read_text()))
    Client().call("reset/set_password", code=code, password=PASSWORD)
    assert sign_in("ed").call("account/is_clerk")


def admin_and_awards():
    admin = wait_for(lambda: sign_in("admin"))
    return admin, {award["details"]["name"]: award["id"] for award in admin.call("awards/list")}


with serving(saved=Path(__file__).parent / "saved_before_rulings"):
    admin, awards = admin_and_awards()
    withdraw_from(admin, awards["Published"])
    rule_on(admin, awards["Merging"])

with serving(saved=Path(__file__).parent / "saved_before_reminders") as log:
    admin, awards = admin_and_awards()
    admin.call("reminders/send", id=awards["Open"])
    assert reminded(log, 2) == ["admin", "member1"]
    check_as_it_was(admin, awards["Published"])

with serving(saved=Path(__file__).parent / "saved_before_new_links") as log:
    admin, awards = admin_and_awards()
    check_only_reordered(admin, awards["Published"])
    publish_both_salts(admin, awards["Merging"])
    correct_and_remove(awards["Open"])
    renew_invitations(admin, log)
