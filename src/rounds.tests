// The figures here are worked out by hand, above `ready_award` in helpers.tests.
import test_tabs { css }
import server/scenarios { anonymous }
import ./helpers { by_new_members, joined, publish_now, published_award, ready_award, signed_in }
import ./main { play }

with scenarios

test "a member reads every round" with test_tabs {
  play(() => {
    (clerk, ann, id) = ready_award()
    publish_now(clerk, id)
    tab = ann.open_tab("/awards/{id}")
    tab.click("Rounds")
    expect tab.is_visible("Round 1 of 2") and tab.is_disabled("Previous round")
    expect tab.texts(css("td .story")) == ["Ash", "Moths", "Tides", "Salt"]
    expect tab.texts(css("td strong")) == ["1 5/6", "1 1/3", "1", "5/6"]
    expect tab.texts(css("td:nth-child(3)")) == ["3", "3", "1", "2"]
    expect tab.texts(css("td .badge"))
      == ["On your ballot", "On your ballot", "Leaves", "On your ballot", "Stays"]
    expect tab.texts(css(".contender p")) == ["5/6 point, on 2 ballots", "1 point, on 1 ballot"]
    expect tab.is_visible("“Tides” leaves, since it's on fewer ballots.")
    expect tab.is_visible("1/3 each to “Ash”, “Moths”, and “Salt”.")
    expect tab.is_visible("5 ballots have a surviving work, and the table adds up to 5 points.")

    tab.click("Next round")
    expect tab.texts(css(".contender .story")) == ["Moths", "Salt"]
    expect tab.has_text(css(".balance"), "adds up to 4 points. 1 ballot has none left.")

    tab.click("Next round")
    expect tab.is_visible("Final standings") and tab.is_disabled("Next round")
    expect tab.texts(css("td strong")) == ["2", "2"]
    ash = tab.texts(css("td .story")).find("Ash") else panic("Ash is shortlisted")
    gains = tab.texts(css(".gained"))
    expect gains[ash] == "+1/6" and gains[1 - ash] == "+2/3"
  })
}

test "a bar's length is its share of the leader's points" with test_tabs {
  play(() => {
    (clerk, _, id) = ready_award()
    publish_now(clerk, id)
    tab = clerk.open_tab("/awards/{id}/rounds")
    for percent in [100, 72, 54, 45] { expect tab.count(css(".held[style*='{percent}%']")) == 1 }
    expect tab.is_visible("No work that's still in the count is on your ballot.")
  })
}

test "a round says when it was settled by lot" with test_tabs {
  play(() => {
    clerk = signed_in("admin")
    id = published_award(clerk, [(clerk, ["Ash", "Tides"])], places: 1)
    tab = clerk.open_tab("/awards/{id}/rounds")
    expect tab.has_text(css(".verdict"), "They're level on ballots and on points")
  })
}

test "there are no rounds before publication, past the end, or for a visitor" {
  play(() => {
    (clerk, _, id) = ready_award()
    expect clerk.send(Server.rounds.show(id, 1)) fails e and e.kind is :not_found
    publish_now(clerk, id)
    for number in [-1, 0, 4] {
      expect clerk.send(Server.rounds.show(id, number)) fails e and e.kind is :not_found
    }

    expect anonymous().send(Server.rounds.show(id, 1)) fails e and e.kind is :signed_out
  })
}

test "a round says when it was settled on points, and where a whole point goes" with test_tabs {
  play(() => {
    (clerk, ann) = (signed_in("admin"), joined("ann"))
    id = published_award(clerk, [
      (clerk, ["Ash"]),
      (ann, ["Moths", "Tides"]),
      (joined("bo"), ["Tides"]),
    ])

    tab = ann.open_tab("/awards/{id}/works")
    tab.click("Left in round 1")
    expect tab.is_visible("They're on equally many ballots, so “Moths” leaves on points.")
    tab.type("Round", "2")
    expect tab.is_visible("All of it goes to “Tides”.")
    expect tab.count(css(".held[style*='75%']")) == 1 and tab.count(css(".new[style*='25%']")) == 1
    tab.click("Shortlist")
    expect tab.texts(css(".stats dd")) == ["3", "3", "3", "1"]
  })
}

test "a round says when the lot chose which of two level works was at risk" with test_tabs {
  play(() => {
    // Salt is lowest, with 2/3 of a point from two ballots. Tides and Winter have a point each.
    clerk = signed_in("admin")
    votes = by_new_members(["Ash Moths Salt", "Ash Moths Salt", "Ash", "Moths", "Tides", "Winter"])
    id = published_award(clerk, votes)

    tab = clerk.open_tab("/awards/{id}/rounds")
    expect tab.has_text(
      css(".verdict"),
      "fewer ballots. It was level with another work, and drew the lower lot.",
    )
  })
}
