import test_tabs { css }
import server/scenarios { TestClient }
import ../share/story { Author, Story, Title }
import ./account { joined, signed_in }
import ./awards { open_award }
import ./ballots { cast }
import ./desk { close_now, merge_as, works_named }
import ./main { play }

with scenarios

// Returns the clerk, and an award whose nominations have closed with these titles.
pub fn desk_with(titles: [Str]) -> (TestClient, Text) {
  clerk = signed_in("admin")
  id = open_award(clerk, ballot_size: 10)
  cast(clerk, id, titles)
  close_now(clerk, id)
  (clerk, id)
}

fn suggested(clerk: TestClient, id: Str) -> List<(Text, Text)> {
  pairs = clerk.send(Server.desk.show(id)).suggestions
  pairs.map(pair => (Text(pair.first.name.title), Text(pair.second.name.title)))
}

test "a story whose author was typed into the title box keeps its place" with test_tabs {
  play(() => {
    clerk = signed_in("admin")
    id = open_award(clerk, places: 1)
    for name in ["ann", "bo"] {
      joined(name).send(Server.ballots.nominate(id, Story { title: "Moths", author: "Ann Lee" }))
    }

    for name in ["cy", "di"] { cast(joined(name), id, ["Moths by Ann Lee"]) }
    for name in ["ed", "flo", "gus"] { cast(joined(name), id, ["Salt"]) }
    close_now(clerk, id)
    expect suggested(clerk, id) == [("Moths", "Moths by Ann Lee")]

    tab = clerk.open_tab("/awards/{id}/desk")
    tab.click("Count and publish")
    expect tab.has_text(css("dialog"), "Some titles still look alike.")
    for step in ["Cancel", "Same work: Moths by Ann Lee and Moths by Ann Lee", "Merge"] {
      tab.click(step)
    }

    for step in ["Count and publish", "Publish"] { tab.click(step) }
    expect tab.texts(css(".shortlist cite")) == ["Moths"]
    expect tab.has_text(css(".shortlist"), "On 4 ballots")
    expect tab.texts(css(".reserves .story")) == ["Salt"]
  })
}

// Whether a desk with just these two suggests them, which mustn't depend on their order.
fn is_suggested(a: Story, b: Story) -> Bool {
  (first, second) = (Work { name: a, spellings: [a] }, Work { name: b, spellings: [b] })
  count = find([first, second], []).size
  expect find([second, first], []).size == count
  count == 1
}

fn is_like_moths_by_ann(title: Title, author: Author) -> Bool {
  is_suggested(Story { title: "Moths", author: "Ann Lee" }, Story { title, author })
}

test is_like_moths_by_ann {
  "Moths - Ann Lee", ""     => true
  "Moths (Ann Lee)", ""     => true
  "Ann Lee: Moths", ""      => true
  "“Moths”, by ann lee", "" => true
  "Salt by Ann Lee", ""     => false
  "Salt", "Ann Lee"         => false
  "Ann Lee", ""             => false
}

fn are_titles_suggested(a: Title, b: Title) -> Bool {
  is_suggested(Story { title: a }, Story { title: b })
}

test are_titles_suggested {
  "Moths", "Moths by Ann Lee" => true
  "Stand", "Stand by Me"      => true
  "羅生門", "「羅生門」"      => true
  "羅生門", "《羅生門》"      => true
  "Moths", "M\u{43e}ths"      => true
  "Salt", "Salt\u{2800}"      => true
  "!!!", "???"                => false
  "Part 1", "Part 2"          => false
  "Stand", "Stand by"         => false
  "Stand", "Standby Me"       => false
  "!!!", "By the Sea"         => false
}

test "undoing a mistaken merge brings back a pair that the clerk was never asked about" {
  play(() => {
    (clerk, id) = desk_with(["Mohts", "Moths", "Mouths"])
    merge_as(clerk, id, ["Mohts", "Mouths"], "Mouths")
    expect suggested(clerk, id) == [("Moths", "Mouths")]
    clerk.send(Server.desk.keep_apart(id, clerk.send(Server.desk.show(id)).suggestions[0]))

    mistake = works_named(clerk, id, ["Mouths"])[0]
    clerk.send(Server.desk.separate(id, mistake, Story { title: "Mohts" }))
    expect suggested(clerk, id) == [("Mohts", "Moths")]
  })
}

// Each of these is a typo away from every other, and no ballot has the last.
const lanterns: [Str] = ["Lantern A", "Lantern B", "Lantern C", "Lantern D", "Lantern Z"]

type Pick = Int where 0 <= it < 60
type Step = merge(Pick, Pick, name: Pick) | separate(Pick) | different(Pick)
type Steps = List<Step> where it.size <= 10

test "the desk asks about every pair that looks alike, until it's been answered" (steps: Steps) {
  set_time_limit(5m)
  play(() => {
    (clerk, id) = desk_with(lanterns[..4])
    var answered = Set<(Story, Story)>()
    for step in steps {
      take_step(clerk, id, step, edit answered)
      shown = clerk.send(Server.desk.show(id))
      for i, first in shown.works {
        for second in shown.works[i + 1..] {
          was_answered = (first.spellings + [first.name]).any(
            a => (second.spellings + [second.name]).any(b => answered.has((a, b)))
          )
          expect shown.suggestions.has(Suggestion { first, second }) == not was_answered
        }
      }
    }
  })
}

// `answered` has the names that were on the screen each time that the clerk said "Different".
fn take_step(clerk: TestClient, id: Str, step: Step, edit answered: Set<(Story, Story)>) {
  shown = clerk.send(Server.desk.show(id))
  works = shown.works
  match step {
    :merge(a, b, name) => {
      chosen = [copy works[a % works.size], copy works[b % works.size]]
      names = chosen.flat_map(work => work.spellings) + [Story { title: lanterns[4] }]
      _ = clerk.post_call(Server.desk.merge(id, chosen, names[name % names.size]))
    }
    :separate(pick) => {
      spelling = Story { title: lanterns[pick % 4] }
      work = works.first_where(it => it.spellings.has(spelling)) else panic("it's listed")
      clerk.send(Server.desk.separate(id, work, spelling))
    }
    :different(pick) => {
      if shown.suggestions.is_empty() { return }
      pair = shown.suggestions[pick % shown.suggestions.size]
      clerk.send(Server.desk.keep_apart(id, pair))
      answered.add((pair.first.name, pair.second.name))
      answered.add((pair.second.name, pair.first.name))
    }
  }
}
