import tasks
import test_tabs { css }
import server/scenarios { kill, start, wait }
import ./desk
import ./helpers { cast, close_now, joined, open_award, publish_now, signed_in, titles_of }
import ./main { play }

with scenarios

test "a member fills their ballot, corrects a story and removes another" with test_tabs {
  play(() => {
    tab = joined("ann").open_tab("/awards/{open_award(signed_in("admin"), ballot_size: 2)}")
    tab.type("Title", " Salt   Road ")
    tab.type("Author, if you remember", "Okafor")
    tab.click("Nominate")
    tab.type("Title", "Mohts")
    tab.click("Nominate")
    expect tab.texts(css(".ballot .story")) == ["Salt Road by Okafor", "Mohts"]
    expect tab.is_visible("2 of 2 named") and not tab.is_visible("Nominate")

    tab.click("Edit Mohts")
    tab.type("Correct title", "Moths")
    tab.click("Save")
    tab.click("Remove Salt Road by Okafor")
    expect tab.texts(css(".ballot .story")) == ["Moths"] and tab.is_visible("1 of 2 named")
  })
}

test "a ballot can't hold the same spelling twice, or be edited from a screen that's behind" {
  play(() => {
    (ann, id) = (joined("ann"), open_award(signed_in("admin")))
    cast(ann, id, ["Moths", "Tides"])
    (moths, tides, gone) =
      (Story { title: "Moths" }, Story { title: "Tides" }, Story { title: "Gone" })
    expect cast(ann, id, [" Moths"]) fails e and e.message == "That's already on your ballot."
    expect ann.send(Server.ballots.correct(id, tides, Edit.of(tides, moths))) fails e
      and e.message == "That's already on your ballot."
    expect ann.send(Server.ballots.correct(id, gone, Edit.of(gone, moths))) fails e
      and e.message == "That's no longer on your ballot."
    expect ann.send(Server.ballots.remove(id, gone)) fails e
      and e.message == "That's no longer on your ballot."
    expect titles_of(ann, id) == ["Moths", "Tides"]
  })
}

test "each member has a ballot of their own for each award" {
  play(() => {
    (admin, ann) = (signed_in("admin"), joined("ann"))
    (first, second) = (open_award(admin), open_award(admin))
    cast(ann, first, ["Moths"])
    cast(admin, first, ["Tides"])
    expect titles_of(ann, first) == ["Moths"] and titles_of(admin, first) == ["Tides"]
    expect titles_of(ann, second).is_empty()
  })
}

test "of five stories that are sent at once, a ballot for three takes three" {
  play(() => {
    simulate(only: [], () => {
      (ann, id) = (joined("ann"), open_award(signed_in("admin")))
      replies = tasks.map_index(5, i => ann.post_call(Server.ballots.nominate(id, Story {
        title: "Story {i}",
      })))

      expect replies.count(reply => reply.contains("Your ballot is full")) == 2
      expect titles_of(ann, id).size == 3
    })
  })
}

test "a story is nominated once whatever the network does, and survives a restart" with test_tabs {
  play(() => {
    (ann, id) = (joined("ann"), open_award(signed_in("admin")))
    tab = ann.open_tab("/awards/{id}")
    tab.type("Title", "Moths")
    tab.set_network(each(:lost_request(1), :lost_reply(1), :repeat(5s)))
    tab.click("Nominate")
    wait(45s)
    expect tab.value("Title") == ""
    kill()
    start([])
    expect titles_of(ann, id) == ["Moths"]
  })
}

test "a nomination that arrives after the deadline is refused, and says why" with test_tabs {
  play(() => {
    ann = joined("ann")
    deadline = Clock.now() + 1m
    id = open_award(signed_in("admin"), deadline: deadline)
    cast(ann, id, ["Moths"])
    tab = ann.open_tab("/awards/{id}")
    tab.type("Title", "Tides")

    // The page sends a slow call again after two seconds, and that has to be late too.
    wait(deadline - Clock.now() - 1s)
    tab.set_network(:late_request(6s))
    tab.click("Nominate")
    wait(8s)
    expect tab.has_text(css("body"), "Nominations for this award have closed.")

    moths = Story { title: "Moths" }
    expect ann.send(Server.ballots.remove(id, moths)) fails e and e.message.contains("have closed")
    expect ann.send(Server.ballots.correct(id, moths, Edit.of(moths, moths))) fails e
      and e.message.contains("have closed")
    expect titles_of(ann, id) == ["Moths"]
  })
}

test "a member is told what the rounds can reveal before they nominate" with test_tabs {
  play(() => {
    tab = joined("ann").open_tab("/awards/{open_award(signed_in("admin"))}")
    expect tab.is_visible("Nominate") and tab.has_text(css(".advice"), rounds_warning)
  })
}

test "every open ballot and the method give the warning, and promise no more" with test_tabs {
  play(() => {
    clerk = signed_in("admin")
    (id, member) =
      (open_award(clerk, ballot_size: 2), if each(true, false) { joined("ann") } else { clerk })
    cast(member, id, ["Ash", "Moths"][..each(0..=2)])
    for screen in ["/awards/{id}", "/how-it-works"] {
      tab = member.open_tab(screen)
      expect tab.is_visible(rounds_warning) and not tab.has_text(css("body"), "Only you see")
    }
  })
}

const rounds_warning = "The published rounds never give names, but they can show which stories were named together. So someone who guesses that you named one story may work out your others."

test "a ballot isn't a ranking, and its works are marked once they're counted" with test_tabs {
  play(() => {
    (clerk, ann) = (signed_in("admin"), joined("ann"))
    id = open_award(clerk)
    cast(ann, id, ["Ash", "Moths"])
    cast(clerk, id, ["Tides"])
    tab = ann.open_tab("/awards/{id}")
    expect tab.texts(css(".ballot ul > li"))[..2] == ["Ash", "Moths"]
    expect tab.count(css(".ballot ol")) == 0 and tab.is_visible(rounds_warning)

    close_now(clerk, id)
    publish_now(clerk, id)
    for screen in ["rounds?round=1", "works"] {
      tab.visit("/awards/{id}/{screen}")
      marked = tab.texts(css("td:nth-child(1)")).filter(cell => cell.contains("On your ballot"))
      expect marked.map(cell => cell.cut(' ').0).sorted() == ["Ash", "Moths"]
    }
  })
}

test "a member is warned if two of their stories look like one" with test_tabs {
  play(() => {
    (ann, id) = (joined("ann"), open_award(signed_in("admin")))
    cast(ann, id, ["The Salt Road", "Moths", "salt road"])
    tab = ann.open_tab("/awards/{id}")
    expect tab.has_text(css(".ballot .alert"), "You may have named “salt road” twice.")
    tab.click("Remove salt road")
    expect tab.count(css(".ballot .alert")) == 0
  })
}

test "a ballot warns of a typo, but not of all that the desk would suggest" with test_tabs {
  play(() => {
    (clerk, ann) = (signed_in("admin"), joined("ann"))
    id = open_award(clerk, ballot_size: 5)
    cast(ann, id, ["Moths", "Moths by Ann Lee", "「Moths」"])
    tab = ann.open_tab("/awards/{id}")
    expect tab.is_visible("3 of 5 named") and tab.count(css(".ballot .alert")) == 0
    tab.type("Title", "Mohts")
    tab.click("Nominate")
    expect tab.texts(css(".ballot .alert"))
      == ["You may have named “Mohts” twice. If it's the same work, it will count once."]

    tab.click("Remove Mohts")
    close_now(clerk, id)
    expect clerk.send(Server.desk.show(id)).suggestions.size == 3
  })
}
