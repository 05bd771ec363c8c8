// Rules works out and reinstates them, and reads the count that follows.
import calls { Seen }
import tasks
import test_tabs { css }
import server/scenarios { TestClient, wait }
import ../share/story { Story }
import ./awards
import ./desk
import ./helpers {
  by_new_members, closed_award, eleven_papers, joined, merge_as, publish_now, rule_out, signed_in,
  works_named,
}
import ./main { play }
import ./publishing

with scenarios

fn reinstate(clerk: TestClient, id: Str, title: Str) {
  clerk.send(Server.desk.reinstate(id, works_named(clerk, id, [title])[0]))
}

fn rulings(clerk: TestClient, id: Str) -> List<Text> {
  works = clerk.send(Server.desk.show(id)).works
  works.map(work => "{work.name.title}: {work.ruling else "in"}")
}

test "a ruling goes with a work through merges, renamings and separations" {
  play(() => {
    clerk = signed_in("admin")
    id = closed_award(clerk, [(clerk, ["Ash", "mohts", "Moths"])])
    rule_out(clerk, id, "Moths", "Too long")
    rule_out(clerk, id, "Ash", "Published last year")
    expect merge_as(clerk, id, ["Ash", "Moths"], "Moths") fails e
      and e.message.contains("different reasons")
    expect clerk.send(Server.desk.show(id)).suggestions.size == 1

    name = each("Moths", "mohts", "The Moths")
    merge_as(clerk, id, ["mohts", "Moths"], name)
    merge_as(clerk, id, ["Ash"], "Ashes")
    expect rulings(clerk, id) == ["Ashes: Published last year", "{name}: Too long"]

    merge_as(clerk, id, [name], "Moths")
    spelling = Story { title: each("mohts", "Moths") }
    clerk.send(Server.desk.separate(id, works_named(clerk, id, ["Moths"])[0], spelling))
    expect rulings(clerk, id)[1..] == ["mohts: Too long", "Moths: Too long"]
    reinstate(clerk, id, "mohts")
    expect rulings(clerk, id) == ["Ashes: Published last year", "mohts: in", "Moths: Too long"]
  })
}

test "a reason is tidied, and then has to have 1 to 200 characters" {
  play(() => {
    clerk = signed_in("admin")
    id = closed_award(clerk, [(clerk, ["Ash", "Birch", "Cedar"])])
    for reason in ["", "   ", "\u{200b}", "é".repeat(201)] {
      expect rule_out(clerk, id, "Ash", reason) fails e and e.message.contains("Give a reason")
    }

    rule_out(clerk, id, "Ash", " {"e\u{301}".repeat(200)} ")
    rule_out(clerk, id, "Birch", " Too \n lo\u{200b}ng")
    rule_out(clerk, id, "Cedar", "Too long")
    merge_as(clerk, id, ["Birch", "Cedar"], "Birch")
    expect rulings(clerk, id) == ["Ash: {"é".repeat(200)}", "Birch: Too long"]
  })
}

test "nothing is done to a work whose ruling has changed since the clerk saw it" {
  play(() => {
    clerk = signed_in("admin")
    id = closed_award(clerk, [(clerk, ["Ash", "Birch"])])
    (was_out, is_out) = each((false, true), (true, false), (true, true))
    if was_out { rule_out(clerk, id, "Ash", "Too long") }
    seen = clerk.send(Server.desk.show(id))
    if was_out { reinstate(clerk, id, "Ash") }
    if is_out { rule_out(clerk, id, "Ash", "Too short") }

    (ash, now) = (seen.works[0], rulings(clerk, id))
    reply = if was_out {
      clerk.post_call(Server.desk.reinstate(id, ash))
    } else {
      clerk.post_call(Server.desk.rule_out(id, ash, "Too long"))
    }

    expect reply.contains("Please look again")
    expect clerk.send(Server.desk.merge(id, seen.works, ash.name)) fails e
      and e.message.contains("Please look again")
    expect clerk.send(Server.publishing.publish(id, Seen.of(seen.fingerprint))) fails e
      and e.code == "changed_elsewhere"
    expect rulings(clerk, id) == now
  })
}

test "only a clerk rules on a work, once, and only until the count" {
  play(() => {
    (clerk, ann) = (signed_in("admin"), joined("ann"))
    id = closed_award(clerk, [(clerk, ["Ash", "Birch"])])
    rule_out(clerk, id, "Ash", "Too long")
    works = works_named(clerk, id, ["Ash", "Birch"])
    expect ann.send(Server.desk.reinstate(id, works[0])) fails e and e.kind is :forbidden
    expect ann.send(Server.desk.rule_out(id, works[1], "Dull")) fails e and e.kind is :forbidden
    expect rule_out(clerk, id, "Ash", "Dull") fails e and e.message.contains("already been ruled")
    expect reinstate(clerk, id, "Birch") fails e and e.message.contains("isn't ruled out")

    publish_now(clerk, id)
    expect reinstate(clerk, id, "Ash") fails e and e.message.contains("already been published")
    expect rule_out(clerk, id, "Birch", "Dull") fails e
      and e.message.contains("already been published")
    expect rulings(clerk, id) == ["Ash: Too long", "Birch: in"]
  })
}

test "of a ruling and a merge that are sent at once, only one is accepted" {
  play(() => {
    (clerk, other) = (signed_in("admin"), joined("cy", :clerk))
    id = closed_award(clerk, [(clerk, ["Ash", "Birch"])])
    works = works_named(clerk, id, ["Ash", "Birch"])
    simulate(only: [], () => {
      replies = tasks.map_index(2, i => if i == 0 {
        clerk.post_call(Server.desk.rule_out(id, works[0], "Too long"))
      } else {
        other.post_call(Server.desk.merge(id, works, works[0].name))
      })

      expect replies.count(reply => reply.contains("Please look again")) == 1
      is_merged = replies[0].contains("Please look again")
      expect rulings(clerk, id)
        == (if is_merged { ["Ash: in"] } else { ["Ash: Too long", "Birch: in"] })
    })
  })
}

// ## Through the page

test "a clerk rules out two works, merges one with its look-alike, and parts them" with test_tabs {
  play(() => {
    clerk = signed_in("admin")
    id = closed_award(clerk, [(clerk, ["Ash", "mohts", "Moths"])])
    tab = clerk.open_tab("/awards/{id}/desk")
    for (title, reason) in [("Moths", "Too long"), ("Ash", "Published last year")] {
      tab.click("Rule out {title}")
      expect tab.value("Reason") == ""
      tab.type("Reason", reason)
      tab.click("Rule it out")
    }

    expect tab.texts(css("td .ruling")) == ["Ruled out Published last year", "Ruled out Too long"]
    for step in ["Select Ash", "Select Moths", "Merge selected"] { tab.click(step) }
    expect tab.has_text(css("dialog"), "different reasons") and tab.is_disabled("Merge")
    tab.click("Cancel")

    expect tab.texts(css(".pair .ruling")) == ["Ruled out Too long"]
    tab.click("Same work: mohts and Moths")
    expect tab.is_visible("Merging rules out both of these, for this reason: Too long")
    for step in ["Use Moths", "Merge"] { tab.click(step) }
    expect rulings(clerk, id) == ["Ash: Published last year", "Moths: Too long"]
    tab.click("Separate mohts")
    expect rulings(clerk, id)[1..] == ["mohts: Too long", "Moths: Too long"]
    tab.click("Reinstate mohts")
    expect rulings(clerk, id)[1..] == ["mohts: in", "Moths: Too long"]

    for step in ["Count and publish", "Publish"] { tab.click(step) }
    expect tab.texts(css(".shortlist .story")) == ["mohts"]
  })
}

test "a ruling is refused in its dialog if it has no reason, or was overtaken" with test_tabs {
  play(() => {
    clerk = signed_in("admin")
    id = closed_award(clerk, [(clerk, ["Ash", "Birch"])])
    tab = clerk.open_tab("/awards/{id}/desk")
    tab.click("Rule out Ash")
    tab.type("Reason", "   ")
    tab.click("Rule it out")
    expect tab.has_text(css("dialog"), "Give a reason of up to 200 characters.")

    merge_as(joined("cy", :clerk), id, ["Ash", "Birch"], "Ash")
    wait(5s)
    tab.type("Reason", "Too long")
    tab.click("Rule it out")
    expect tab.has_text(css("dialog"), "Please look again.") and rulings(clerk, id) == ["Ash: in"]
  })
}

test "a merge is refused if a work is ruled out while its dialog is open" with test_tabs {
  play(() => {
    clerk = signed_in("admin")
    id = closed_award(clerk, [(clerk, ["mohts", "Moths"])])
    tab = clerk.open_tab("/awards/{id}/desk")
    tab.click("Same work: mohts and Moths")
    rule_out(joined("cy", :clerk), id, "Moths", "Too long")
    wait(5s)
    tab.click("Merge")
    expect tab.has_text(css("dialog"), "Please look again.")
    expect rulings(clerk, id) == ["mohts: in", "Moths: Too long"]
  })
}

test "a ruling stops a publication that's being confirmed, and no member sees it" with test_tabs {
  play(() => {
    (clerk, ann) = (signed_in("admin"), joined("ann"))
    id = closed_award(clerk, [(clerk, ["Ash", "Birch", "Cedar"])])
    (office, home) = (clerk.open_tab("/awards/{id}/desk"), ann.open_tab("/awards/{id}"))
    before = home.screen()
    office.click("Count and publish")
    rule_out(joined("cy", :clerk), id, "Ash", "Too long")
    wait(each(0s, 15s))  // The first clerk's page may or may not have heard of it.
    office.click("Publish")
    expect clerk.send(Server.awards.one(id)).stage == :merging
    expect office.has_text(css("body"), "changed")

    home.reload()
    expect home.screen() == before and not home.received_text().contains("Too long")
  })
}

// ## What's published

test "a ruled-out work is in no round, and is published with its reason" with test_tabs {
  play(() => {
    clerk = signed_in("admin")
    votes = by_new_members(eleven_papers)
    id = closed_award(clerk, votes)
    rule_out(clerk, id, "Moths", "Too long")
    publish_now(clerk, id)

    tab = votes[10].0.open_tab("/awards/{id}")
    expect tab.texts(css(".shortlist .story")) == ["Ash", "Birch"]
    expect tab.texts(css(".reserves .story")) == ["Cedar", "Dune"]
    expect tab.texts(css(".stats dd")) == ["11", "5", "5", "2"]
    expect tab.texts(css(".ruled-out .story")) == ["Moths"]
    expect tab.texts(css(".ruled-out li p")) == ["Too long"]
    expect tab.texts(css(".ballot .story")) == ["Moths"]
    expect tab.texts(css(".ballot .badge")) == ["Ruled out"]

    tab.click("Rounds")
    expect tab.texts(css("td .story")) == ["Birch", "Ash", "Cedar", "Dune"]
    expect tab.texts(css("td strong")) == ["4", "3", "2", "1"]
    expect tab.texts(css(".balance")) == [
      "10 ballots have a surviving work, and the table adds up to 10 points. 1 ballot has none left.",
    ]

    tab.click("All works")
    expect tab.texts(css("td:nth-child(1)"))
      == ["Ash", "Birch", "Cedar", "Dune", "Moths On your ballot"]
    expect tab.texts(css("td:nth-child(3)")) == ["3", "4", "2", "1", "4"]
    expect tab.texts(css("td:nth-child(5)"))
      == ["Shortlisted", "Shortlisted", "Left in round 2", "Left in round 1", "Ruled out Too long"]
  })
}

test "a work that's reinstated is counted as if it had never been ruled out" with test_tabs {
  play(() => {
    clerk = signed_in("admin")
    votes = by_new_members(eleven_papers)
    id = closed_award(clerk, votes)
    rule_out(clerk, id, "Moths", "Too long")
    reinstate(clerk, id, "Moths")
    publish_now(clerk, id)

    tab = votes[10].0.open_tab("/awards/{id}")
    expect tab.texts(css(".shortlist .story")) == ["Birch", "Moths"]
    expect tab.texts(css(".reserves .story")) == ["Ash", "Cedar", "Dune"]
    expect not tab.has_text(css("body"), "Ruled out")
    tab.click("Rounds")
    expect tab.texts(css("td .story")) == ["Birch", "Moths", "Cedar", "Ash", "Dune"]
    expect tab.texts(css("td strong")) == ["4", "2 1/2", "2", "1 1/2", "1"]
    for leaver in ["Dune", "Cedar", "Ash"] {
      expect tab.has_text(css(".verdict"), "“{leaver}” leaves")
      tab.click("Next round")
    }
  })
}

test "a ballot keeps its own spellings of a ruled-out work, and counts for it once" with test_tabs {
  play(() => {
    clerk = signed_in("admin")
    votes = by_new_members(["mohts Ash Moths", "Tides Birch"])
    id = closed_award(clerk, votes)
    merge_as(clerk, id, ["mohts", "Moths"], "The Moths")
    for title in ["Tides", "The Moths", "Birch"] { rule_out(clerk, id, title, "Too long") }
    publish_now(clerk, id)

    tab = votes[0].0.open_tab("/awards/{id}")
    expect tab.texts(css(".ruled-out .story")) == ["Birch", "The Moths", "Tides"]
    expect tab.texts(css(".stats dd")) == ["2", "5", "4", "0"]
    expect tab.texts(css(".ballot .story")) == ["mohts", "Ash", "Moths"]
    expect tab.texts(css(".ballot li:has(.badge) .story")) == ["mohts", "Moths"]
    tab.click("All works")
    expect tab.texts(css("td:nth-child(2)")) == ["", "", "mohts · Moths", ""]
    expect tab.texts(css("td:nth-child(3)")) == ["1", "1", "1", "1"]
  })
}

test "rulings can leave too few works for a round, or none at all" with test_tabs {
  play(() => {
    clerk = signed_in("admin")
    id = closed_award(clerk, by_new_members(["Ash Birch", "Birch"]))
    is_all_out = each(false, true)
    rule_out(clerk, id, "Birch", "Too long")
    if is_all_out { rule_out(clerk, id, "Ash", "Too short") }
    publish_now(clerk, id)

    tab = clerk.open_tab("/awards/{id}")
    expect tab.texts(css(".stats dd")) == ["2", "2", "2", "0"] and tab.count(css(".reserves")) == 0
    expect tab.is_visible("Every work was ruled out, so the shortlist is empty.") == is_all_out
    expect tab.texts(css(".shortlist .story")) == (if is_all_out { [] } else { ["Ash"] })
    if not is_all_out { expect tab.is_visible("On 1 ballot · 1 point") }
    for section in ["Rounds", "All works", "Shortlist"] {
      tab.click(section)
      expect not tab.has_text(css("body"), "Nobody nominated")
    }
  })
}
