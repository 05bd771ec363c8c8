import tasks
import test_tabs { css }
import server/scenarios { TestClient, becomes_true, wait }
import ./awards
import ./ballots
import ./helpers {
  cast, close_now, closed_award, joined, merge_as, open_award, publish_now, signed_in, status_seen,
  titles_of, works_named,
}
import ./main { play }
import ./withdrawing

with scenarios

// Returns the clerk, a member, and an award whose nominations have closed.
fn sample_desk() -> (TestClient, TestClient, Text) {
  (clerk, ann, bo) = (signed_in("admin"), joined("ann"), joined("bo"))
  id = closed_award(clerk, [(ann, ["Tides", "Moths", "mohts"]), (bo, ["Moths", "Ash"])])
  (clerk, ann, id)
}

fn listed(clerk: TestClient, id: Str) -> List<Text> {
  clerk.send(Server.desk.show(id)).works.map(work => {
    "{work.name.title}: {work.spellings.map(story => story.label()).join(", ")}"
  })
}

test "closing nominations lists each spelling once, alphabetically, and locks the ballots" {
  play(() => {
    (clerk, ann, id) = sample_desk()
    expect listed(clerk, id) == ["Ash: Ash", "mohts: mohts", "Moths: Moths", "Tides: Tides"]
    expect ann.send(Server.ballots.remove(id, Story { title: "Tides" })) fails e
      and e.message.contains("have closed")
    expect close_now(clerk, id) fails e and e.message.contains("have closed")
  })
}

test "the desk has no titles while nominations are open, and none from another award" {
  play(() => {
    (clerk, ann, _) = sample_desk()
    id = open_award(clerk)
    cast(ann, id, ["Winter"])
    expect listed(clerk, id).is_empty()
    expect merge_as(clerk, id, [], "Winter") fails e and e.message.contains("haven't been closed")
    close_now(clerk, id)
    expect listed(clerk, id) == ["Winter: Winter"]
  })
}

test "a merge leaves ballots as they were written, and separating either spelling undoes it" {
  play(() => {
    (clerk, ann, id) = sample_desk()
    unmerged = listed(clerk, id)
    merge_as(clerk, id, ["mohts", "Moths"], "Moths")
    expect listed(clerk, id) == ["Ash: Ash", "Moths: mohts, Moths", "Tides: Tides"]
    expect titles_of(ann, id) == ["Tides", "Moths", "mohts"]

    spelling = Story { title: each("mohts", "Moths") }
    clerk.send(Server.desk.separate(id, works_named(clerk, id, ["Moths"])[0], spelling))
    expect listed(clerk, id) == unmerged
  })
}

test "renaming a work can't merge it with another by accident" {
  play(() => {
    (clerk, _, id) = sample_desk()
    merge_as(clerk, id, ["mohts", "Moths"], "The Moths")
    expect merge_as(clerk, id, ["Ash"], each("The Moths", "mohts", " Tides")) fails e
      and e.message.contains("Another work goes by that name")
  })
}

test "titles that differ only in what can't be seen are one spelling" {
  play(() => {
    (clerk, ann) = (signed_in("admin"), joined("ann"))
    id = closed_award(clerk, [
      (clerk, ["Moths", "Tides"]),
      (ann, ["Moths\u{fe0f}", "\u{202e}Tides"]),
    ])
    expect listed(clerk, id) == ["Moths: Moths", "Tides: Tides"]
    expect merge_as(clerk, id, ["Tides"], "Moths\u{200b}") fails e
      and e.message.contains("Another work goes by that name")
  })
}

test "the empty Braille pattern is a space in a title, and is no title or reason by itself" {
  play(() => {
    (clerk, ann) = (signed_in("admin"), joined("ann"))
    id = open_award(clerk)
    cast(ann, id, ["Salt"])
    cast(joined("bo"), id, ["Salt\u{2800}"])
    cast(joined("cy"), id, ["Salt\u{2800}Road"])
    expect cast(ann, id, ["\u{2800}"]) fails e and e.message.contains("Enter a title")
    close_now(clerk, id)
    expect listed(clerk, id) == ["Salt: Salt", "Salt Road: Salt Road"]

    salt = works_named(clerk, id, ["Salt"])[0]
    expect clerk.send(Server.desk.rule_out(id, salt, "\u{2800}")) fails e
      and e.message.contains("Give a reason")
    publish_now(clerk, id)
    expect clerk.send(Server.withdrawing.withdraw(id, salt.name, Seen.of(0), "\u{2800}")) fails e
      and e.message.contains("Give a reason")
  })
}

test "when two clerks merge the same spelling at once, the second is told to look again" {
  play(() => {
    simulate(only: [], () => {
      (first, _, id) = sample_desk()
      clerks = [copy first, joined("cy", :clerk)]
      seen = [works_named(first, id, ["Ash", "mohts"]), works_named(first, id, ["mohts", "Moths"])]
      replies = tasks.map_index(
        2,
        i => clerks[i].post_call(Server.desk.merge(id, seen[i], seen[i][0].name)),
      )
      expect replies.count(reply => reply.contains("Please look again")) == 1
      expect listed(first, id).size == 3
    })
  })
}

test "a nomination that's sent as nominations close is either listed or refused" {
  play(() => {
    simulate(only: [], () => {
      (clerk, ann) = (signed_in("admin"), joined("ann"))
      id = open_award(clerk)
      seen = status_seen(clerk, id)
      replies = tasks.map_index(2, i => if i == 0 {
        ann.post_call(Server.ballots.nominate(id, Story { title: "Moths" }))
      } else {
        clerk.post_call(Server.desk.close_nominations(id, seen))
      })

      is_late = replies[0].contains("have closed")
      expect listed(clerk, id) == (if is_late { [] } else { ["Moths: Moths"] })
      expect titles_of(ann, id).is_empty() == is_late
      expect clerk.send(Server.awards.one(id)).stage == :merging
    })
  })
}

test "a member can't use the desk" {
  play(() => {
    (clerk, ann, id) = sample_desk()
    works = works_named(clerk, id, ["Ash", "Tides"])
    pair = Suggestion { first: works[0], second: works[1] }
    expect ann.send(Server.desk.keep_apart(id, pair)) fails e and e.kind is :forbidden
    expect ann.send(Server.desk.show(id)) fails e and e.kind is :forbidden
    expect ann.send(Server.desk.merge(id, works, works[0].name)) fails e and e.kind is :forbidden
    expect ann.send(Server.desk.separate(id, works[0], works[0].name)) fails e
      and e.kind is :forbidden
    expect close_now(ann, open_award(clerk)) fails e and e.kind is :forbidden
  })
}

// ## Through the page

test "a clerk closes nominations, and a member's open ballot locks" with test_tabs {
  play(() => {
    (clerk, ann) = (signed_in("admin"), joined("ann"))
    id = open_award(clerk)
    cast(ann, id, ["Tides", "Ash"])
    (office, home) = (clerk.open_tab("/awards/{id}"), ann.open_tab("/awards/{id}"))
    expect home.is_visible("Nominate") and not home.is_visible("Clerk's desk")
    office.click("Clerk's desk")
    office.click("Close nominations")
    office.click("Close them")
    expect office.texts(css("td .story")) == ["Ash", "Tides"]
    expect becomes_true(15s, () => not home.is_visible("Nominate"))
    expect not home.is_visible("Remove Ash")
  })
}

test "a clerk merges two titles, renames the work, and separates one again" with test_tabs {
  play(() => {
    (clerk, _, id) = sample_desk()
    tab = clerk.open_tab("/awards/{id}/desk")
    for step in ["Select mohts", "Select Moths", "Merge selected", "Use Moths", "Merge"] {
      tab.click(step)
    }

    expect tab.texts(css("td .story")) == ["Ash", "Moths", "Tides"]
    expect tab.texts(css(".spelling")) == ["mohts", "Moths"]

    tab.click("Rename Moths")
    tab.type("Correct author", "Lind")
    tab.click(css("dialog button.primary"))
    tab.click("Separate mohts")
    expect tab.texts(css("td .story")) == ["Ash", "mohts", "Moths by Lind", "Tides"]
  })
}

test "a clerk cancels a merge and a renaming, and then calls the award off" with test_tabs {
  play(() => {
    (clerk, ann) = (signed_in("admin"), joined("ann"))
    id = closed_award(clerk, [(ann, ["Ashes", "Birch", "Ash / Lind"])])
    tab = clerk.open_tab("/awards/{id}/desk")
    for step in ["Select Ash by Lind", "Select Ashes", "Merge selected"] { tab.click(step) }
    expect tab.texts(css("dialog h2")) == ["Merge into one work"]
    expect tab.value("Correct title") == "Ash" and tab.value("Correct author") == "Lind"
    expect tab.texts(css("dialog footer button")) == ["Merge", "Cancel"]

    for step in ["Cancel", "Rule out Birch"] { tab.click(step) }
    tab.type("Reason", "Too long")
    for step in ["Rule it out", "Rename Birch"] { tab.click(step) }
    expect tab.texts(css("td .ruling")) == ["Ruled out Too long"]
    expect tab.texts(css("dialog h2")) == ["Rename this work"]
    expect tab.value("Correct title") == "Birch" and tab.count(css("dialog .alert")) == 0
    expect tab.texts(css("dialog footer button")) == ["Rename", "Cancel"]

    for step in ["Cancel", "Call off this award", "Call it off"] { tab.click(step) }
    expect tab.is_visible("This award was called off.") and tab.count(css(".story")) == 0
    home = ann.open_tab("/awards/{id}")
    expect home.is_visible("This award was called off, so its ballots will never be counted.")
    expect home.texts(css(".ballot .story")) == ["Ashes", "Birch", "Ash by Lind"]
    expect not home.has_text(css("body"), "Ruled out")
  })
}

test "a merge that another clerk has overtaken is refused in its dialog" with test_tabs {
  play(() => {
    (clerk, _, id) = sample_desk()
    tab = clerk.open_tab("/awards/{id}/desk")
    for step in ["Select Ash", "Select Moths", "Merge selected"] { tab.click(step) }
    merge_as(joined("cy", :clerk), id, ["mohts", "Moths"], "Moths")
    tab.click("Merge")
    expect tab.has_text(css("dialog"), "These titles have changed since you chose them.")
    expect listed(clerk, id).size == 3
  })
}

test "a merge takes the ticked works as they are after the clerk's own separation" with test_tabs {
  play(() => {
    (clerk, _, id) = sample_desk()
    merge_as(clerk, id, ["mohts", "Moths"], "Moths")
    tab = clerk.open_tab("/awards/{id}/desk")
    for step in ["Select Ash", "Select Moths", "Separate mohts", "Merge selected"] {
      tab.click(step)
    }

    expect tab.texts(css("dialog .choice")) == ["Ash", "Moths"]
    for step in ["Use Moths", "Merge"] { tab.click(step) }
    expect listed(clerk, id) == ["mohts: mohts", "Moths: Ash, Moths", "Tides: Tides"]
  })
}

test "a work that another clerk renames is unticked, even if its name comes back" with test_tabs {
  play(() => {
    (clerk, _, id) = sample_desk()
    (tab, other) = (clerk.open_tab("/awards/{id}/desk"), joined("cy", :clerk))
    for step in ["Select Ash", "Select Moths"] { tab.click(step) }
    for (was, name) in [("Ash", "Embers"), ("Embers", "Ash")] {
      merge_as(other, id, [was], name)
      expect becomes_true(15s, () => tab.texts(css("td .story")).has(name))
      expect tab.is_checked("Select Moths") and not tab.is_checked("Select {name}")
      expect tab.is_disabled("Merge selected")
    }
  })
}

test "a ticked work stays in view when it loses the spelling that was searched for" with test_tabs {
  play(() => {
    (clerk, _, id) = sample_desk()
    merge_as(clerk, id, ["mohts", "Moths"], "Moths")
    tab = clerk.open_tab("/awards/{id}/desk")
    tab.click("Select Ash")
    tab.type(css("input[type=search]"), "mohts")
    for step in ["Select Moths", "Separate mohts"] { tab.click(step) }
    expect tab.texts(css("td .story")) == ["Ash", "mohts", "Moths"]
    tab.click("Merge selected")
    expect tab.texts(css("dialog .choice")) == ["Ash", "Moths"]
  })
}

test "a suggestion changes nothing until it's confirmed, and isn't made again" with test_tabs {
  play(() => {
    (clerk, _, id) = sample_desk()
    tab = clerk.open_tab("/awards/{id}/desk")
    expect tab.texts(css(".pair .story")) == ["mohts", "Moths"] and listed(clerk, id).size == 4
    if each(true, false) {
      tab.click("Same work: mohts and Moths")
      tab.click("Merge")
      expect listed(clerk, id).size == 3
    } else {
      tab.click("Different: mohts and Moths")
      merge_as(clerk, id, ["mohts"], "The Mohts")  // This changes the pair's order.
      expect listed(clerk, id).size == 4
    }

    tab.reload()
    expect tab.count(css(".pair")) == 0
  })
}

test "a clerk can find two unlike titles by two searches, and merge them" with test_tabs {
  play(() => {
    (clerk, _, id) = sample_desk()
    tab = clerk.open_tab("/awards/{id}/desk")
    for title in ["Ash", "Tides"] {
      tab.type(css("input[type=search]"), title)
      wait(1s)
      expect not tab.texts(css("td .story")).has("Moths")
      tab.click("Select {title}")
    }

    for step in ["Merge selected", "Merge"] { tab.click(step) }
    expect listed(clerk, id).has("Tides: Ash, Tides")
  })
}

test "a clerk is warned before publishing with a suggestion unanswered" with test_tabs {
  play(() => {
    (clerk, _, id) = sample_desk()
    tab = clerk.open_tab("/awards/{id}/desk")
    tab.click("Count and publish")
    expect tab.has_text(css("dialog"), "Some titles still look alike.")
    for step in ["Cancel", "Different: mohts and Moths", "Count and publish"] { tab.click(step) }
    expect not tab.has_text(css("dialog"), "Some titles still look alike.")
  })
}

test "a clerk's own merge doesn't stop them from publishing" with test_tabs {
  play(() => {
    (clerk, _, id) = sample_desk()
    tab = clerk.open_tab("/awards/{id}/desk")
    for step in ["Same work: mohts and Moths", "Merge", "Count and publish", "Publish"] {
      tab.click(step)
    }

    expect tab.is_visible("Shortlist published")
  })
}
