import test_tabs { css }
import unicode
import server/scenarios { TestClient }
import ../share/story { Author, Story, Title }
import ./desk
import ./helpers {
  Vote, blank_chars, chars_with, closed_award, joined, merge_as, signed_in, works_named,
}
import ./main { play }

with scenarios

fn suggested(clerk: TestClient, id: Str) -> List<(Text, Text)> {
  pairs = clerk.send(Server.desk.show(id)).suggestions
  pairs.map(pair => (Text(pair.first.name.title), Text(pair.second.name.title)))
}

test "a story whose author was typed into the title box keeps its place" with test_tabs {
  play(() => {
    clerk = signed_in("admin")
    var votes = List<Vote>()
    for name in ["ann", "bo"] { votes.push((joined(name), ["Moths / Ann Lee"])) }
    for name in ["cy", "di"] { votes.push((joined(name), ["Moths by Ann Lee"])) }
    for name in ["ed", "flo", "gus"] { votes.push((joined(name), ["Salt"])) }
    id = closed_award(clerk, votes, places: 1)
    expect suggested(clerk, id) == [("Moths", "Moths by Ann Lee")]

    tab = clerk.open_tab("/awards/{id}/desk")
    tab.click("Count and publish")
    expect tab.has_text(css("dialog"), "Some titles still look alike.")
    for step in ["Cancel", "Same work: Moths by Ann Lee and Moths by Ann Lee", "Merge"] {
      tab.click(step)
    }

    for step in ["Count and publish", "Publish"] { tab.click(step) }
    expect tab.texts(css(".shortlist cite")) == ["Moths"]
    expect tab.has_text(css(".shortlist"), "On 4 ballots")
    expect tab.texts(css(".reserves .story")) == ["Salt"]
  })
}

test "the desk suggests twelve pairs at a time, in alphabetical order" {
  titles = ["B", "C", "D", "E", "F", "G"].map(letter => Text("Lantern {letter}"))
  play(() => {
    clerk = signed_in("admin")
    id = closed_award(clerk, [(clerk, titles)])
    expect last_letters(suggested(clerk, id)) == "BC BD BE BF BG CD CE CF CG DE DF DG"
    clerk.send(Server.desk.keep_apart(id, clerk.send(Server.desk.show(id)).suggestions[0]))
    expect last_letters(suggested(clerk, id)) == "BD BE BF BG CD CE CF CG DE DF DG EF"
  })
}

fn last_letters(pairs: [(Text, Text)]) -> Text {
  pairs.map(((first, second)) => "{first}{second}".replace("Lantern ", "")).join(" ")
}

// Whether a desk with just these two suggests them, which mustn't depend on their order.
fn is_suggested(a: Story, b: Story) -> Bool {
  (first, second) = (Work { name: a, spellings: [a] }, Work { name: b, spellings: [b] })
  count = find([first, second], []).size
  expect find([second, first], []).size == count
  count == 1
}

fn is_like_moths_by_ann(title: Title, author: Author) -> Bool {
  is_suggested(Story { title: "Moths", author: "Ann Lee" }, Story { title, author })
}

test is_like_moths_by_ann {
  "Moths - Ann Lee", ""     => true
  "Moths (Ann Lee)", ""     => true
  "Ann Lee: Moths", ""      => true
  "“Moths”, by ann lee", "" => true
  "Salt by Ann Lee", ""     => false
  "Salt", "Ann Lee"         => false
  "Ann Lee", ""             => false
  "Moths - Lee", ""         => false
  "Ann Lee's Moths", ""     => false
  "Mohts by Ann Lee", ""    => false
  "Ann Lee", "Moths"        => false
}

fn are_titles_suggested(a: Title, b: Title) -> Bool {
  is_suggested(Story { title: a }, Story { title: b })
}

test are_titles_suggested {
  "Moths", "Moths by Ann Lee" => true
  "Stand", "Stand by Me"      => true
  "羅生門", "「羅生門」"      => true
  "羅生門", "《羅生門》"      => true
  "Moths", "M\u{43e}ths"      => true
  "Salt", "Salt\u{2800}"      => true
  "!!!", "???"                => false
  "Part 1", "Part 2"          => false
  "Part Two", "Part 2"        => false
  "Salt", "Salt Road"         => false
  "Stand", "Stand by"         => false
  "Stand", "Standby Me"       => false
  "!!!", "By the Sea"         => false
  "The", "The by An"          => true
  "Кот", "Кит"                => true
  "「雪」", "「雨」"          => true
  "!!!", "!?"                 => true
  "....", "…"                 => true
}

// Each is a different story. Its twin reads the same, in other characters.
table Subject | title: Str    | twin: Str {
  ash         | "Ash"         | "\u{410}sh"
  cafe        | "Café"        | "Caf\u{435}"
  moths       | "Moths"       | "M\u{3bf}ths"
  first       | "Part 1"      | "Part\u{2800}\u{ff11}"
  second      | "Part 2"      | "\u{420}art 2"
  stand       | "Stand by Me" | "Stand b\u{443} Me"
  war         | "Война"       | "Boйна"
  gate        | "羅生門"      | "羅・生・門"
  kappa       | "カッパ"      | "ｶｯﾊﾟ"
}

table Writer | written: Str {
  lee        | "Ann Lee"
  initials   | "A. S. Örn"
  handle     | "bo_7"
  kanji      | "芥川"
}

type Dress = plain | capitals | twin | article | quoted | cornered
type Credit = uncredited | after | bracketed | before | with_by

fn dressed(subject: Subject, dress: Dress) -> Text {
  match dress {
    :plain => subject.title
    :capitals => unicode.upper(subject.title)
    :twin => subject.twin
    :article => "The {subject.title}"
    :quoted => "“{subject.title}”,"
    :cornered => "『{subject.title}』"
  }
}

fn credited(title: Str, credit: Credit, author: Str) -> Title {
  match credit {
    :uncredited => title
    :after => "{title} - {author}"
    :bracketed => "{title}（{author}）"
    :before => "{author}: {title}"
    :with_by => "{title} BY {author}"
  }
}

test "however a story and its author are typed, it's suggested with itself and with no other" (
  dresses: (Dress, Dress),
  writer: Writer,
  credit: Credit,
) {
  for subject in Subject.all {
    named = Story { title: dressed(subject, dresses.0), author: writer.written }
    for other in Subject.all {
      title = credited(dressed(other, dresses.1), credit, writer.written)
      expect is_suggested(named, Story { title }) == (other == subject)
    }
  }
}

test "no punctuation or blank hides a title, in any script" {
  title = each("Ash", "雪国", "Дым")
  for c in chars_with("Punctuation") + blank_chars() {
    expect are_titles_suggested(title, "{c}{title}{c}")
  }
}

test "titles that have no words are told apart by their marks" {
  marks: [Str] = ["!!!", "???", "…", "*", "—", "#", "&", "§", "。"]
  (open, close) = each(("", ""), ("“", "”"), ("(", ")"), ("「", "」"))
  for a in marks {
    for b in marks {
      expect are_titles_suggested(a, "{open}{b}{close}") == (a == b)
      expect are_titles_suggested("{open}{a}{close}", "{open}{b}{close} by Ann Lee") == (a == b)
    }
  }
}

test "undoing a mistaken merge brings back a pair that the clerk was never asked about" {
  play(() => {
    clerk = signed_in("admin")
    id = closed_award(clerk, [(clerk, ["Mohts", "Moths", "Mouths"])])
    merge_as(clerk, id, ["Mohts", "Mouths"], "Mouths")
    expect suggested(clerk, id) == [("Moths", "Mouths")]
    clerk.send(Server.desk.keep_apart(id, clerk.send(Server.desk.show(id)).suggestions[0]))

    mistake = works_named(clerk, id, ["Mouths"])[0]
    clerk.send(Server.desk.separate(id, mistake, Story { title: "Mohts" }))
    expect suggested(clerk, id) == [("Mohts", "Moths")]
  })
}

// Each of these is a typo away from every other, and no ballot has the last.
const lanterns: List<Text> = ["Lantern A", "Lantern B", "Lantern C", "Lantern D", "Lantern Z"]

type Pick = Int where 0 <= it < 60
type Step = merge(Pick, Pick, name: Pick) | separate(Pick) | different(Pick)
type Steps = List<Step> where it.size <= 10

test "the desk asks about every pair that looks alike, until it's been answered" (steps: Steps) {
  set_time_limit(5m)
  play(() => {
    clerk = signed_in("admin")
    id = closed_award(clerk, [(clerk, lanterns[..4])])
    var answered = Set<(Story, Story)>()
    for step in steps {
      take_step(clerk, id, step, edit answered)
      shown = clerk.send(Server.desk.show(id))
      for i, first in shown.works {
        for second in shown.works[i + 1..] {
          was_answered = (first.spellings + [first.name]).any(
            a => (second.spellings + [second.name]).any(b => answered.has((a, b)))
          )
          expect shown.suggestions.has(Suggestion { first, second }) == not was_answered
        }
      }
    }
  })
}

// `answered` has the names that were on the screen each time that the clerk said "Different".
fn take_step(clerk: TestClient, id: Str, step: Step, edit answered: Set<(Story, Story)>) {
  shown = clerk.send(Server.desk.show(id))
  works = shown.works
  match step {
    :merge(a, b, name) => {
      chosen = [copy works[a % works.size], copy works[b % works.size]]
      names = chosen.flat_map(work => work.spellings) + [Story { title: lanterns[4] }]
      _ = clerk.post_call(Server.desk.merge(id, chosen, names[name % names.size]))
    }
    :separate(pick) => {
      spelling = Story { title: lanterns[pick % 4] }
      work = works.first_where(it => it.spellings.has(spelling)) else panic("it's listed")
      clerk.send(Server.desk.separate(id, work, spelling))
    }
    :different(pick) => {
      if shown.suggestions.is_empty() { return }
      pair = shown.suggestions[pick % shown.suggestions.size]
      clerk.send(Server.desk.keep_apart(id, pair))
      answered.add((pair.first.name, pair.second.name))
      answered.add((pair.second.name, pair.first.name))
    }
  }
}
