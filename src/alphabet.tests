// Every list of titles that's in alphabetical order, as the page shows it.
import test_tabs { css }
import server/scenarios
import ./account { signed_in }
import ./awards { open_award }
import ./ballots { cast }
import ./desk { close_now }
import ./main { play }
import ./publishing { publish_now }
import ./suggestions { desk_with }

with scenarios, test_tabs

test "a title that starts with punctuation is listed by its first word" {
  play(() => {
    clerk = signed_in("admin")
    id = open_award(clerk, ballot_size: 5, places: 5)
    cast(clerk, id, ["Apple", "“Winter”", "Zebra", "¿Quién?", "…And Then"])
    close_now(clerk, id)
    expected: List<Text> = ["…And Then", "Apple", "¿Quién?", "“Winter”", "Zebra"]
    tab = clerk.open_tab("/awards/{id}/desk")
    expect tab.texts(css("td .story")) == expected
    publish_now(clerk, id)
    tab.visit("/awards/{id}")
    expect tab.texts(css(".shortlist .story")) == expected
  })
}

test "quotation marks don't part a title's spellings, in whichever order they were named" {
  expected: List<Text> = [
    "!!!", "(500) Days", "Ash", "Moths", "The “Moths”", "“Moths”", "“The Moths”", "Moths Again",
    "Nettle", "'Tis Pity",
  ]

  play(() => {
    (clerk, id) = desk_with(each(copy expected, expected.reversed()))
    expect clerk.open_tab("/awards/{id}/desk").texts(css("td .story")) == expected
  })
}
