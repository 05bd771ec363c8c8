import test_tabs { css }
import server/scenarios { becomes_true }
import ../share/story { Story }
import ./helpers {
  Vote, by_new_members, joined, publish_now, published_award, ready_award, signed_in,
}
import ./main { play }
import ./rounds

with scenarios

test "a clerk publishes, and a member's open page shows the shortlist" with test_tabs {
  play(() => {
    (clerk, ann, id) = ready_award()
    (office, home) = (clerk.open_tab("/awards/{id}/desk"), ann.open_tab("/awards/{id}"))
    expect office.is_visible("5 spellings of 4 works")
    office.click("Count and publish")
    office.click("Publish")
    expect office.texts(css(".shortlist li p"))
      == ["On 3 ballots · 2 points", "On 3 ballots · 2 points"]

    expect becomes_true(15s, () => home.texts(css(".shortlist .story")) == ["Ash", "Moths"])
    expect home.texts(css(".shortlist li p"))[0] == "On 3 ballots, including yours · 2 points"
    expect home.texts(css(".stats dd")) == ["5", "5", "4", "2"]
    expect not home.has_text(css("body"), "dead heat")
  })
}

test "every work is listed with its merges, its ballots and how far it got" with test_tabs {
  play(() => {
    (clerk, ann, id) = ready_award()
    publish_now(clerk, id)
    tab = ann.open_tab("/awards/{id}")
    tab.click("All works")
    expect tab.texts(css("td:nth-child(1)"))
      == ["Ash On your ballot", "Moths On your ballot", "Salt On your ballot", "Tides"]
    expect tab.texts(css("td:nth-child(2)")) == ["", "mohts", "", ""]
    expect tab.texts(css("td:nth-child(3)")) == ["3", "3", "2", "1"]
    expect tab.texts(css(".result"))
      == ["Shortlisted", "Shortlisted", "Left in round 2", "Left in round 1"]
  })
}

test "a shortlist says if it's empty, or was settled by lot" with test_tabs {
  play(() => {
    clerk = signed_in("admin")
    tab = clerk.open_tab("/awards/{published_award(clerk, [], places: 1)}")
    expect tab.is_visible("Nobody nominated anything, so the shortlist is empty.")

    tied = published_award(clerk, [(clerk, ["Ash", "Tides"])], places: 1)
    tab.visit("/awards/{tied}")
    loser = if tab.texts(css(".shortlist .story")) == ["Ash"] { "Tides" } else { "Ash" }
    expect tab.is_visible("The last place was a dead heat, and “{loser}” left by lot.")
    expect tab.texts(css(".stats dd")) == ["1", "2", "2", "1"]
    tab.click("All works")
    expect tab.texts(css("td:nth-child(4)")) == ["2", "1"]  // The lower lot left.
  })
}

test "the shortlist owns up to a lot in the first round that decided both places" with test_tabs {
  play(() => {
    clerk = signed_in("admin")
    votes = by_new_members(["Ash Birch", "Birch Cedar", "Cedar Dune", "Dune Ash"])
    id = published_award(clerk, votes)
    leaver = clerk.send(Server.rounds.show(id, 1)).duel?.leaver.name.title else panic("one leaves")
    tab = clerk.open_tab("/awards/{id}")
    expect tab.texts(css(".shortlist .story"))
      == (if leaver is "Ash" | "Cedar" { ["Birch", "Dune"] } else { ["Ash", "Cedar"] })
    expect tab.texts(css(".lot-note")) == [
      "1 of 2 rounds needed the lot to settle a tie. That was round 1, where “{leaver}” left. Another draw might have given a different shortlist.",
    ]
    expect not tab.has_text(css("body"), "dead heat")
    tab.click("round 1")
    expect tab.is_visible("Round 1 of 2")
  })
}

test "the shortlist's note links to the latest round that needed the lot" with test_tabs {
  play(() => {
    clerk = signed_in("admin")
    votes = by_new_members(["Ash", "Ash", "Ash", "Birch", "Birch", "Cedar", "Dune", "Elm"])
    id = published_award(clerk, votes)
    leaver = clerk.send(Server.rounds.show(id, 2)).duel?.leaver.name.title else panic("one leaves")
    tab = clerk.open_tab("/awards/{id}")
    expect tab.texts(css(".shortlist .story")) == ["Ash", "Birch"]
    expect tab.texts(css(".lot-note")) == [
      "2 of 3 rounds needed the lot to settle a tie. The latest was round 2, where “{leaver}” left. Another draw might have given a different shortlist.",
    ]

    expect not tab.has_text(css("body"), "dead heat")
    tab.click("round 2")
    expect tab.is_visible("Round 2 of 3")
  })
}

test "there's no note if only the works that stay are level, or none leaves" with test_tabs {
  papers: List<Str> = each(["Ash", "Ash", "Birch", "Birch", "Cedar"], ["Ash Birch"])
  play(() => {
    clerk = signed_in("admin")
    id = published_award(clerk, by_new_members(papers))
    tab = clerk.open_tab("/awards/{id}")
    expect tab.texts(css(".shortlist .story")) == ["Ash", "Birch"]
    expect tab.count(css(".lot-note")) == 0 and not tab.has_text(css("body"), "dead heat")
  })
}

test "a dead heat in the only round gets both the note and the warning" with test_tabs {
  play(() => {
    clerk = signed_in("admin")
    id = published_award(clerk, by_new_members(["Ash", "Ash", "Birch", "Cedar"]))
    tab = clerk.open_tab("/awards/{id}")
    loser = if tab.texts(css(".shortlist .story")) == ["Ash", "Birch"] { "Cedar" } else { "Birch" }
    expect tab.is_visible("The last place was a dead heat, and “{loser}” left by lot.")
    expect tab.texts(css(".lot-note")) == [
      "The only round needed the lot to settle a tie. That was round 1, where “{loser}” left. Another draw might have given a different shortlist.",
    ]
  })
}

// With so few titles and ballots, some counts have ties and some have none.
type Tree = ash | birch | cedar | dune | elm
type Paper = List<Tree> where it.size <= 3
type Papers = List<Paper> where it.size <= 6

test "the shortlist's note counts just the rounds that needed the lot" (papers: Papers)
    with test_tabs {
  set_time_limit(5m)
  play(() => {
    clerk = signed_in("admin")
    titles = papers.map(paper => Set.of(paper).into_list().map(tree => tree.name).join(" "))
    id = published_award(clerk, by_new_members(titles.map(paper => paper[..])))
    round_count = clerk.send(Server.rounds.show(id, 1)).round_count
    var by_lot = List<(Int, Story)>()
    for number in 1..=round_count {
      duel = clerk.send(Server.rounds.show(id, number)).duel else panic("a work leaves")
      if duel.needed_lot { by_lot.push((number, duel.leaver.name)) }
    }

    tab = clerk.open_tab("/awards/{id}")
    if by_lot.last() is some((latest, leaver)) {
      share = if round_count == 1 {
        "The only round"
      } else {
        "{by_lot.size} of {round_count} rounds"
      }

      expect tab.texts(css(".lot-note")).map(note => note.cut_text(" needed").0) == [share]
      expect tab.has_text(css(".lot-note"), "round {latest}, where “{leaver.title}” left.")
      expect tab.attribute(css(".lot-note a"), "href") == "/awards/{id}/rounds?round={latest}"
    } else {
      expect tab.count(css(".lot-note")) == 0
      shortlist = Set.of(tab.texts(css(".shortlist .story")))
      for draw in every_order(Tree.all.filter(tree => papers.any(paper => paper.has(tree)))) {
        expect shortlist_from(papers, draw) == shortlist
      }
    }
  })
}

fn every_order(trees: [Tree]) -> List<List<Tree>> {
  if trees.is_empty() { return [[]] }
  trees.flat_map(last => {
    every_order(trees.filter(tree => tree != last)).map(others => others + [last])
  })
}

fn shortlist_from(papers: [Paper], draw: [Tree]) -> Set<Text> {
  ballots = papers.map(paper => {
    tally.Picks.of(paper.filter_map(tree => draw.find(tree))) else panic("three works fit")
  })

  var left = Set.of(draw.map(tree => Text(tree.name)))
  for round in count.run(ballots, draw.size, 2) { left.swap_remove(draw[round.leaver].name) }
  left
}

test "of two stories with one title, the shortlist says which left by lot" with test_tabs {
  play(() => {
    clerk = signed_in("admin")
    id = published_award(clerk, [(clerk, ["Home / Lind", "Home / Okafor"])], places: 1)
    tab = clerk.open_tab("/awards/{id}")
    loser = if tab.texts(css(".shortlist .story")) == ["Home by Lind"] { "Okafor" } else { "Lind" }
    expect tab.is_visible("The last place was a dead heat, and “Home” by {loser} left by lot.")
    expect tab.has_text(css(".lot-note"), "round 1, where “Home” by {loser} left.")
  })
}

// The ballots have a work leave by lot, on ballots and on points.
test "no screen of a count names a work without its author" with test_tabs {
  other_authors: List<Text> = each([], ["Lind"], ["Okafor", "Roy"])
  play(() => {
    clerk = signed_in("admin")
    var votes: List<Vote> = [(clerk, ["Home / Lind", "Home / Okafor"])]
    for i, author in other_authors { votes.push((joined("member{i}"), ["Home / {author}"])) }
    id = published_award(clerk, votes, places: 1)
    tab = clerk.open_tab("/")
    for screen in ["", "/works", "/rounds", "/rounds?round=2"] {
      tab.visit("/awards/{id}{screen}")
      after_titles = tab.screen().replace("”", "").split_text("Home").list()[1..]
      expect not after_titles.is_empty()
      for text in after_titles { expect text.starts_with(" by ") }
    }
  })
}

test "a member can read how the count works" with test_tabs {
  play(() => {
    tab = joined("ann").open_tab("/")
    tab.click("How it works")
    expect tab.is_visible("How the count works") and tab.is_visible("Ties")
    expect tab.has_text(css("main"), "the ballots as the clerk merged and ruled on them")
    expect tab.has_text(css("main"), "A published count never changes, but its shortlist can.")
  })
}
