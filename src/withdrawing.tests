import tasks
import test_tabs { BrowserTab, css }
import server/scenarios { TestClient, becomes_true, kill, move_clock, start, wait }
import ./helpers {
  by_new_members, closed_award, eleven_papers, joined, outcome_for, published_award, rule_out,
  signed_in,
}
import ./main { play }
import ./rounds

with scenarios

fn withdraw_now(clerk: TestClient, id: Str, title: Str, reason: Str = "The author declined") {
  seen = Seen.of(outcome_for(clerk, id).withdrawals.size)
  clerk.send(Server.withdrawing.withdraw(id, Story { title }, seen, reason))
}

fn shortlist(reader: TestClient, id: Str) -> List<Text> {
  chosen = outcome_for(reader, id).fates.filter(fate => fate.placing is :finalist | :called_up)
  chosen.map(fate => Text(fate.work.name.title))
}

// The eleven papers shortlist Birch and Moths, and their reserves are Ash, Cedar and Dune.
test "each withdrawal calls up the next reserve, changes no round, and survives a restart" {
  play(() => {
    clerk = signed_in("admin")
    id = published_award(clerk, by_new_members(eleven_papers))
    published = List.filled_by(4, done => clerk.send(Server.rounds.show(id, done + 1)))
    var shortlists = List<Text>()
    for title in ["Moths", "Ash", "Birch", "Cedar"] {
      withdraw_now(clerk, id, title, reason: " {title}  declined")
      shortlists.push(shortlist(clerk, id).join(" "))
    }

    expect shortlists == ["Ash Birch", "Birch Cedar", "Cedar Dune", "Dune"]
    kill()
    start([])
    expect outcome_for(clerk, id).withdrawals
        .map(entry => "{entry.reason}: {entry.replacement?.title else "none"}")
      == [
        "Moths declined: Ash",
        "Ash declined: Cedar",
        "Birch declined: Dune",
        "Cedar declined: none",
      ]
    expect List.filled_by(4, done => clerk.send(Server.rounds.show(id, done + 1))) == published
  })
}

test "only a clerk withdraws, with a reason, and only a work that's on the shortlist" {
  play(() => {
    clerk = signed_in("admin")
    id = published_award(clerk, by_new_members(eleven_papers))
    withdraw_now(clerk, id, "Birch", reason: "é".repeat(200))
    before = outcome_for(clerk, id)
    for title in ["Cedar", "Birch", "Tides"] {
      expect withdraw_now(clerk, id, title) fails e and e.message.contains("isn't on the shortlist")
    }

    for reason in ["   ", "é".repeat(201)] {
      expect withdraw_now(clerk, id, "Moths", reason: reason) fails e
        and e.message.contains("Give a reason")
    }

    expect rule_out(clerk, id, "Dune", "Too long") fails e
      and e.message.contains("already been published")
    expect withdraw_now(joined("ann"), id, "Moths") fails e and e.kind is :forbidden
    expect outcome_for(clerk, id) == before and shortlist(clerk, id) == ["Ash", "Moths"]
  })
}

test "nothing is withdrawn before the count" {
  play(() => {
    clerk = signed_in("admin")
    id = closed_award(clerk, by_new_members(["Ash"]))
    call = Server.withdrawing.withdraw(id, Story { title: "Ash" }, Seen.of(0), "Declined")
    expect clerk.send(call) fails e and e.message.contains("has no shortlist")
  })
}

test "of two withdrawals that are sent at once, only one is accepted" {
  play(() => {
    clerks = [signed_in("admin"), joined("cy", :clerk)]
    titles: List<Text> = ["Birch", "Moths"]
    id = published_award(clerks[0], [(clerks[0], ["Ash", "Birch", "Moths"]), (clerks[1], titles)])
    simulate(only: [], () => {
      replies = tasks.map_index(2, i => {
        clerks[i].post_call(
          Server.withdrawing.withdraw(id, Story { title: titles[i] }, Seen.of(0), "Declined")
        )
      })

      refused = replies.find_where(reply => reply.contains("The shortlist has changed"))
        else panic("one is refused")
      expect shortlist(clerks[0], id) == ["Ash", titles[refused]]
    })
  })
}

test "a withdrawal is made once, even if the server crashes or its reply is lost" {
  play(() => {
    clerk = signed_in("admin")
    id = published_award(clerk, by_new_members(["Ash Birch", "Ash Birch", "Ash Birch", "Cedar"]))
    same_call = clerk.with_header("idempotency-key", "withdraw")
    call = Server.withdrawing.withdraw(id, Story { title: "Ash" }, Seen.of(0), "Declined")
    _ = simulate(() => same_call.post_call(call))
    same_call.send(call)
    expect shortlist(clerk, id) == ["Birch", "Cedar"]
      and outcome_for(clerk, id).withdrawals.size == 1
  })
}

// ## Through the page

fn propose(tab: BrowserTab, title: Str) {
  tab.click("Withdraw {title}")
  tab.type("Reason", "The author declined")
}

test "a clerk withdraws works until the reserves run out, and a member sees each" with test_tabs {
  play(() => {
    clerk = signed_in("admin")
    id = published_award(clerk, by_new_members(eleven_papers))
    (office, home) = (clerk.open_tab("/awards/{id}"), joined("ann").open_tab("/awards/{id}"))
    expect not home.is_visible("Withdraw Moths")
    propose(office, "Moths")
    expect office.has_text(css("dialog"), "“Ash” will be called up in its place.")
    office.click("Withdraw it")
    expect becomes_true(15s, () => home.texts(css(".shortlist .story")) == ["Ash", "Birch"])
    expect home.texts(css(".shortlist li p"))
      == ["Called up On 3 ballots", "On 4 ballots · 4 points"]
    expect home.texts(css(".reserves .story")) == ["Cedar", "Dune"]

    move_clock(24h)
    for (title, told, left) in [
      ("Ash", "“Cedar” will be called up", "Birch Cedar"),
      ("Birch", "“Dune” will be called up", "Cedar Dune"),
      ("Cedar", "its place will stay empty", "Dune"),
    ] {
      expect not office.has_text(css(".shortlist"), "empty")
      propose(office, title)
      expect office.has_text(css("dialog"), told)
      office.click("Withdraw it")
      expect office.texts(css(".shortlist .story")).join(" ") == left
    }

    home.reload()
    expect home.is_visible("1 place is empty, since no reserve was left.")
    expect home.count(css(".reserves")) == 0
    expect home.texts(css(".withdrawals .story")) == ["Moths", "Ash", "Birch", "Cedar"]
    expect home.texts(css(".withdrawals li p")) == List.filled(4, Text("The author declined"))
    expect home.texts(css(".withdrawals small")) == [
      "March 1, 2027 · Replaced by “Ash”",
      "March 2, 2027 · Replaced by “Cedar”",
      "March 2, 2027 · Replaced by “Dune”",
      "March 2, 2027 · Not replaced",
    ]

    home.click("All works")
    expect home.texts(css("td:nth-child(1)")) == ["Birch", "Moths", "Ash", "Cedar", "Dune"]
    expect home.texts(css("td:nth-child(5)")) == [
      "Shortlisted Withdrawn",
      "Shortlisted Withdrawn",
      "Left in round 3 Called up Withdrawn",
      "Left in round 2 Called up Withdrawn",
      "Left in round 1 Called up",
    ]

    withdraw_now(clerk, id, "Dune")
    home.click("Shortlist")
    expect home.texts(css(".shortlist .lead")) == ["2 places are empty, since no reserve was left."]
  })
}

test "a withdrawal is refused if the shortlist changes while it's being confirmed" with test_tabs {
  play(() => {
    clerk = signed_in("admin")
    id = published_award(clerk, by_new_members(eleven_papers))
    (first, second) =
      (clerk.open_tab("/awards/{id}"), joined("cy", :clerk).open_tab("/awards/{id}"))
    propose(first, "Birch")
    propose(second, "Moths")
    first.click("Withdraw it")
    wait(each(0s, 15s))  // The second clerk's page may or may not have heard of it.
    for _ in 0..2 {
      expect second.has_text(css("dialog"), "“Ash” will be called up")
      second.click("Withdraw it")
      expect second.has_text(css("dialog"), "The shortlist has changed")
      expect shortlist(clerk, id) == ["Ash", "Moths"]
    }

    second.click("Cancel")
    propose(second, "Moths")
    expect second.has_text(css("dialog"), "“Cedar” will be called up")
  })
}

test "a dead heat's warning goes once its loser is called up, and the note stays" with test_tabs {
  play(() => {
    clerk = signed_in("admin")
    id = published_award(clerk, by_new_members(["Ash", "Ash", "Birch", "Cedar"]))
    (tab, rounds_tab) =
      (clerk.open_tab("/awards/{id}"), clerk.open_tab("/awards/{id}/rounds?round=2"))
    (reserves, note) = (tab.texts(css(".reserves .story")), tab.texts(css(".lot-note")))
    expect reserves.size == 1 and note[0].starts_with("The only round needed the lot")
    expect tab.is_visible("The last place was a dead heat, and “{reserves[0]}” left by lot.")
    expect not rounds_tab.has_text(css("body"), "has since changed")
    standings = rounds_tab.texts(css("td"))

    propose(tab, "Ash")
    tab.click("Withdraw it")
    expect tab.texts(css(".shortlist .story")) == ["Birch", "Cedar"]
    expect not tab.has_text(css("body"), "dead heat") and tab.texts(css(".lot-note")) == note

    // It doesn't come back if that work is withdrawn in turn.
    propose(tab, reserves[0])
    tab.click("Withdraw it")
    expect tab.count(css(".shortlist .story")) == 1 and not tab.has_text(css("body"), "dead heat")

    expect becomes_true(
      15s,
      () => rounds_tab.has_text(css(".alert"), "The shortlist has since changed."),
    )
    expect rounds_tab.texts(css("td")) == standings
  })
}

test "the page names only the next three reserves" with test_tabs {
  play(() => {
    clerk = signed_in("admin")
    id = published_award(clerk, by_new_members([
      "Ash Birch Cedar", "Ash Birch Dune", "Ash Elm Fir",
    ]))
    fates = outcome_for(clerk, id).fates
    leavers = List.filled_by(
      4,
      i => Text(fates.first_where(fate => fate.left_in == 4 - i)?.work.name.title else ""),
    )
    tab = clerk.open_tab("/awards/{id}")
    expect tab.texts(css(".reserves .story")) == leavers[..3]
    propose(tab, "Ash")
    tab.click("Withdraw it")
    expect tab.texts(css(".reserves .story")) == leavers[1..]
  })
}
