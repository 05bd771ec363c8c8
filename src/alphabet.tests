// Every list of titles that's in alphabetical order, as the page shows it.
import test_tabs { BrowserTab, css }
import server/scenarios { wait }
import ../share/story { Story, Title }
import ./desk
import ./helpers {
  blank_chars, chars_with, closed_award, publish_now, published_award, signed_in, works_named,
}
import ./main { play }

with scenarios, test_tabs

test "a title that starts with punctuation is listed by its first word" {
  play(() => {
    clerk = signed_in("admin")
    id = closed_award(
      clerk,
      [(clerk, ["Apple", "“Winter”", "Zebra", "¿Quién?", "…And Then"])],
      places: 5,
    )
    expected: List<Text> = ["…And Then", "Apple", "¿Quién?", "“Winter”", "Zebra"]
    tab = clerk.open_tab("/awards/{id}/desk")
    expect tab.texts(css("td .story")) == expected
    publish_now(clerk, id)
    tab.visit("/awards/{id}")
    expect tab.texts(css(".shortlist .story")) == expected
  })
}

test "quotation marks don't part a title's spellings, in whichever order they were named" {
  expected: List<Text> = [
    "!!!", "(500) Days", "Ash", "Moths", "The “Moths”", "“Moths”", "“The Moths”", "Moths Again",
    "Nettle", "'Tis Pity",
  ]

  play(() => {
    clerk = signed_in("admin")
    id = closed_award(clerk, [(clerk, each(copy expected, expected.reversed()))])
    expect clerk.open_tab("/awards/{id}/desk").texts(css("td .story")) == expected
  })
}

test "punctuation is ignored before a leading article, but not just after one" {
  play(() => {
    clerk = signed_in("admin")
    id = closed_award(clerk, [(clerk, ["Zebra", "The …End", "…The End", "Fir", "Ash"])])
    expect clerk.open_tab("/awards/{id}/desk").texts(css("td .story"))
      == ["Ash", "…The End", "Fir", "Zebra", "The …End"]
  })
}

// These are in alphabetical order. A title is filed under its stem, however it's dressed up.
table Stem | words: Str {
  number   | "500 Days"
  ash      | "ash"
  elan     | "Élan"
  moths    | "Moths"
  sequel   | "Moths Again"
  theory   | "Theory"
  zebra    | "Zebra"
}

table Marks | open: Str | close: Str {
  bare      | ""        | ""
  straight  | "'"       | "'"
  curly     | "“"       | "”"
  french    | "« "      | " »"
  japanese  | "「"      | "」"
  square    | "["       | "]"
}

table Lead | marks: Str {
  bare     | ""
  dots     | "…"
  spanish  | "¿"
  dash     | "— "
  hash     | "#"
}

table Article | word: Str {
  bare        | ""
  the         | "The "
  a           | "a "
  an          | "AN "
}

data Entry {
  stem: Stem,
  outer: Marks,
  lead: Lead,
  article: Article,
  inner: Marks,
  is_ruled_out: Bool,
}

type Entries = List<Entry> where it.size <= 8

fn Entry.title(self) -> Text {
  inside = "{@lead.marks}{@article.word}{@inner.open}{@stem.words}{@inner.close}"
  "{@outer.open}{inside}{@outer.close}"
}

test "every alphabetical list goes by the titles' words" (entries: Entries) {
  set_time_limit(5m)
  by_title = Map.of(entries, entry => (entry.title(), entry))
  ruled_out = by_title.keys().filter(title => by_title[title].is_ruled_out)
  play(() => {
    clerk = signed_in("admin")
    id = closed_award(clerk, [(clerk, by_title.keys())], places: 10)
    tab = clerk.open_tab("/awards/{id}/desk")
    on_desk = tab.texts(css("td .story"))
    expect on_desk.sorted() == by_title.keys().sorted()
    stems = on_desk.map(title => Int(by_title[title].stem))
    expect stems == stems.sorted()
    check_sorting_by_work(tab, on_desk)

    for work in works_named(clerk, id, ruled_out.map(title => title[..])) {
      clerk.send(Server.desk.rule_out(id, work, "Too long"))
    }

    publish_now(clerk, id)
    tab.visit("/awards/{id}")
    expect tab.texts(css(".shortlist .story")) == on_desk.filter(title => not ruled_out.has(title))
    expect tab.texts(css(".ruled-out .story")) == on_desk.filter(title => ruled_out.has(title))
    tab.click("All works")
    check_sorting_by_work(tab, on_desk)
  })
}

fn check_sorting_by_work(tab: BrowserTab, expected: [Text]) {
  tab.click(css("th button", text: "Work"))
  expect tab.texts(css("td .story")) == expected
  tab.click(css("th button", text: "Work"))
  expect tab.texts(css("td .story")) == expected.reversed()
}

fn is_filed_as_moths(title: Title) -> Bool {
  (before, after) = (Story { title: "Moth" }, Story { title: "Moths 2" })
  before.sort_key() < Story { title }.sort_key() < after.sort_key()
}

test "no punctuation or blank before the first word moves a title" {
  for c in chars_with("Punctuation") + blank_chars() { expect is_filed_as_moths("{c}The Moths") }
}

test "no quotation mark or bracket moves a title, wherever it is" {
  for c in chars_with("Quotation_Mark") + chars_with("Ps") + chars_with("Pe") + ['<', '>', '`'] {
    expect is_filed_as_moths("The{c} {c} Mo{c}ths{c}")
  }
}

test "All works is searched by its titles, and not by their places in the alphabet" {
  play(() => {
    clerk = signed_in("admin")
    id = published_award(clerk, [(clerk, ["Ash", "Birch", "Catch 1"])], places: 1)
    tab = clerk.open_tab("/awards/{id}/works")
    if each(false, true) {
      tab.click("Columns")
      tab.click(css("label", text: "Also written as"))
      expect tab.count(css("th")) == 4
    }

    tab.type(css("input[type=search]"), each("1", "catch"))
    wait(1s)
    expect tab.texts(css("td .story")) == ["Catch 1"]
  })
}
