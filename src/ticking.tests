// Ticks works on the clerk's desk while they change, and then merges what's ticked.
import test_tabs { BrowserTab, css }
import server/scenarios { TestClient, wait }
import ../share/story { Story, Work }
import ./desk
import ./helpers { closed_award, joined, merge_as, signed_in }
import ./main { play }

with scenarios

test "cancelling and renaming leave the other ticks alone, and a merge clears them" with test_tabs {
  play(() => {
    clerk = signed_in("admin")
    id = closed_award(clerk, [(clerk, ["Ash", "Birch", "Cedar", "Dune"])])
    tab = clerk.open_tab("/awards/{id}/desk")
    for step in ["Select Ash", "Select Birch", "Rename Dune", "Cancel"] { tab.click(step) }
    expect ticks_in(tab) == ["Ash", "Birch"]
    rename(tab, "Dune", "Dunes")
    expect ticks_in(tab) == ["Ash", "Birch"]
    for step in ["Merge selected", "Cancel"] { tab.click(step) }
    expect ticks_in(tab) == ["Ash", "Birch"]
    rename(tab, "Ash", "Alder")
    expect ticks_in(tab) == ["Birch"]

    for step in ["Select Cedar", "Merge selected", "Use Cedar", "Merge"] { tab.click(step) }
    expect tab.texts(css("td .story")) == ["Alder", "Cedar", "Dunes"]
    expect ticks_in(tab).is_empty()
  })
}

fn ticks_in(tab: BrowserTab) -> List<Text> {
  tab.texts(css("td .story")).filter(name => tab.is_checked("Select {name}"))
}

fn rename(tab: BrowserTab, was: Str, name: Str) {
  tab.click("Rename {was}")
  tab.type("Correct title", name)
  tab.click(css("dialog button.primary"))
}

// No ballot has `fresh`. A change names each work by one of its spellings.
type Title = ash | birch | cedar | dune | elm | fresh
type Change = merge(Title, Title, name: Title) | separate(Title)
type Dialog = renaming(Title, name: Title) | ruling(Title) | merging
type Answer = confirm | cancel | escape
type Step = tick(Title) | search(Title) | change(Change) | open(Dialog, Answer)
type Steps = List<Step> where it.size <= 6

// A tick only goes when the clerk unticks it or merges what's ticked, or when no work has its name.
// `late` is made while the last dialog is open.
test "a merge joins the ticked works as the table showed them" (steps: Steps, late: Change?)
    with test_tabs {
  set_time_limit(5m)
  play(() => {
    (clerk, other) = (signed_in("admin"), joined("cy", :clerk))
    id = closed_award(clerk, [(clerk, Title.all[..5].map(title => Text(title.name)))])
    merge_as(clerk, id, ["ash", "birch"], "ash")

    tab = clerk.open_tab("/awards/{id}/desk")
    var ticked: List<Text> = ["ash", "cedar", "dune"]
    for name in ticked { tab.click("Select {name}") }
    for step in steps {
      match step {
        :tick(title) => if tab.is_visible("Select {title.name}") {
          tab.click("Select {title.name}")
          if ticked.find(title.name) is some(at) {
            ticked.remove(at)
          } else {
            ticked.push(title.name)
          }
        }
        :search(title) => tab.type(css("input[type=search]"), title.name)
        :change(change) => make(other, id, change)
        :open(dialog, answer) => if opens(tab, dialog) {
          give(tab, answer)
          if dialog is :merging and answer is :confirm { ticked.clear() }
        }
      }

      wait(5s)
      names = works_of(clerk, id).map(work => Text(work.name.title))
      ticked.retain(name => names.has(name))
      expect names.filter(
        name => tab.is_visible("Select {name}") and tab.is_checked("Select {name}")
      ) == ticked.sorted()
    }

    expect tab.is_disabled("Merge selected") == (ticked.size < 2)
    if ticked.size < 2 { return }
    chosen = works_of(clerk, id).filter(work => ticked.has(work.name.title))
    offered = chosen.flat_map(work => work.spellings).map(story => Text(story.title))
    tab.click("Merge selected")
    if late is some(change) { make(other, id, change) }
    wait(5s)
    expect tab.texts(css("dialog .choice")) == offered

    before = works_of(clerk, id)
    tab.click("Merge")
    after = works_of(clerk, id)
    if chosen.all(work => before.has(work)) {
      joined = after.filter(work => not before.has(work))
      expect joined.map(work => work.spellings.map(story => Text(story.title)))
        == [offered.sorted()]
      expect after.size == before.size - chosen.size + 1
    } else {
      expect tab.has_text(css("dialog"), "These titles have changed") and after == before
    }
  })
}

// Returns false if the desk doesn't offer that dialog.
fn opens(tab: BrowserTab, dialog: Dialog) -> Bool {
  button = match dialog {
    :renaming(title, _) => "Rename {title.name}"
    :ruling(title) => "Rule out {title.name}"
    :merging => "Merge selected"
  }

  if not tab.is_visible(button) or tab.is_disabled(button) { return false }
  tab.click(button)
  match dialog {
    :renaming(_, name) => tab.type("Correct title", name.name)
    :ruling(_) => tab.type("Reason", "Too long")
    :merging => {}
  }

  true
}

fn give(tab: BrowserTab, answer: Answer) {
  match answer {
    :confirm => tab.click(css("dialog footer button:first-child"))
    :cancel => tab.click("Cancel")
    :escape => tab.press("escape")
  }

  if tab.is_visible("Another work goes by that name. Merge it too, or choose a different name.") {
    tab.click("Cancel")
  }
}

fn works_of(clerk: TestClient, id: Str) -> List<Work> { clerk.send(Server.desk.show(id)).works }

fn story(title: Title) -> Story { Story { title: title.name } }

fn make(clerk: TestClient, id: Str, change: Change) {
  works = works_of(clerk, id)
  match change {
    :merge(a, b, name) => {
      chosen = works.filter(work => work.spellings.has(story(a)) or work.spellings.has(story(b)))
      _ = clerk.post_call(Server.desk.merge(id, chosen, story(name)))  // The name may be taken.
    }
    :separate(title) => {
      work = works.first_where(it => it.spellings.has(story(title))) else return
      clerk.send(Server.desk.separate(id, work, story(title)))
    }
  }
}
