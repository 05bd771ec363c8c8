// The example in README.md, step by step. If this has to change, so does that.
import test_tabs { BrowserTab, css, open_tab }
import server/scenarios { checkpoint }
import ./helpers { mailed_code, sign_in_by_form }
import ./main { play }

test "the README's example gives its shortlist" with scenarios, test_tabs {
  play(() => {
    (you, since) = (open_tab("/"), checkpoint())
    sign_in_by_form(you, "admin", "a-password")
    you.click("People")
    for name in ["ann", "bo"] {
      you.type("Their name", name)
      you.type("Their email", "{name}@example.com")
      you.click("Invite")
    }

    for step in ["Awards", "Open an award"] { you.click(step) }
    you.type("Name", "Best Story")
    you.type("Stories on a ballot", "3")
    you.type("Places on the shortlist", "2")
    you.click("Open nominations")
    nominate(you, ["Ash", "Moths", "Salt"])

    for (name, titles) in [("ann", ["Mohts", "Salt"]), ("bo", ["Moths", "Tides"])] {
      tab = open_tab("/reset#{mailed_code(name, since)}", browser: "private")
      tab.type("Password", "their-password")
      for step in ["Set password", "Sign in with it"] { tab.click(step) }
      sign_in_by_form(tab, name, "their-password")
      tab.click("Best Story")
      nominate(tab, titles)
      tab.close()
    }

    for step in ["Clerk's desk", "Close nominations", "Close them"] { you.click(step) }
    for step in ["Same work: Mohts and Moths", "Use Moths", "Merge"] { you.click(step) }
    for step in ["Count and publish", "Publish"] { you.click(step) }
    expect you.texts(css(".shortlist .story")) == ["Moths", "Salt"]
    expect you.texts(css(".reserves .story")) == ["Tides", "Ash"]

    you.click("Rounds")
    expect you.texts(css("td .story")) == ["Moths", "Salt", "Tides", "Ash"]
    expect you.texts(css("td strong")) == ["1 1/3", "5/6", "1/2", "1/3"]
    expect you.is_visible("They're on equally many ballots, so “Ash” leaves on points.")
    you.click("Next round")
    expect you.texts(css("td strong")) == ["1 1/2", "1", "1/2"]
    expect you.is_visible("“Tides” leaves, since it's on fewer ballots.")
    you.click("Next round")
    expect you.texts(css("td strong")) == ["2", "1"]
  })
}

fn nominate(tab: BrowserTab, titles: [Str]) {
  for title in titles {
    tab.type("Title", title)
    tab.click("Nominate")
  }
}
