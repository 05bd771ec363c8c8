import test_tabs { css }
import server/scenarios { TestClient, anonymous, wait }
import ./helpers {
  cast, close_now, joined, merge_as, open_award, publish_now, published_award, signed_in,
  status_seen,
}
import ./main { play }

with scenarios

test "a clerk opens an award, and a member sees it with its terms" with test_tabs {
  play(() => {
    (ann, office) = (joined("ann").open_tab("/"), signed_in("admin").open_tab("/"))
    expect ann.is_visible("No awards yet") and not ann.is_visible("Open an award")
    office.click("Open an award")
    office.type("Name", "Best Ghost Story")
    office.type("Stories on a ballot", "4")
    office.type("Places on the shortlist", "3")
    office.click("Open nominations")

    ann.reload()
    ann.click("Best Ghost Story")
    expect ann.texts(css(".terms li")) == ["4 stories on a ballot", "3 places on the shortlist"]
  })
}

test "a deadline that has passed is refused, and what was typed stays" with test_tabs {
  play(() => {
    office = signed_in("admin").open_tab("/new-award")
    office.type("Name", "Best Story")
    office.type("Deadline (optional)", "2027-02-01T12:00")
    office.click("Open nominations")
    expect office.is_visible("That time has already passed.")
      and office.value("Name") == "Best Story"
  })
}

test "a member can't open, edit or call off an award, and a visitor can't see one" {
  play(() => {
    id = open_award(signed_in("admin"))
    ann = joined("ann")
    change = Edit.of(Details { name: "Best Story" }, Details { name: "Ann's Award" })
    expect open_award(ann) fails e and e.kind is :forbidden
    expect ann.send(Server.awards.update(id, change)) fails e and e.kind is :forbidden
    expect ann.send(Server.awards.call_off(id, status_seen(ann, id))) fails e
      and e.kind is :forbidden
    expect anonymous().send(Server.awards.one(id)) fails e and e.kind is :signed_out
  })
}

test "a clerk moves a deadline that has passed, but not once they've seen the titles"
    with test_tabs {
  play(() => {
    clerk = signed_in("admin")
    id = open_award(clerk, deadline: Clock.now() + 1m)
    wait(2m)
    expect cast(clerk, id, ["Moths"]) fails e and e.message.contains("have closed")
    office = clerk.open_tab("/awards/{id}/desk")
    office.type("Deadline (optional)", "2027-04-01T12:00")
    office.click("Save details")
    expect office.has_text(css(".terms"), "Deadline Apr 1, 2027")
    cast(clerk, id, ["Moths"])

    close_now(clerk, id)
    details = clerk.send(Server.awards.one(id)).details
    change = Edit.of(details, Details { ..details, deadline: none })
    expect clerk.send(Server.awards.update(id, change)) fails e
      and e.message.contains("have closed")
  })
}

test "an award that's called off takes no ballots and is never counted" with test_tabs {
  play(() => {
    clerk = signed_in("admin")
    id = open_award(clerk)
    office = clerk.open_tab("/awards/{id}/desk")
    office.click("Call off this award")
    office.click("Call it off")
    expect office.is_visible("Called off")
    expect cast(clerk, id, ["Moths"]) fails e and e.message.contains("called off")
    expect publish_now(clerk, id) fails e and e.message.contains("called off")

    published = published_award(clerk, [(clerk, ["Moths"])], places: 1)
    expect clerk.send(Server.awards.call_off(published, status_seen(clerk, published))) fails e
      and e.message.contains("can't be called off")
  })
}

test "a clerk who is closing nominations is stopped if another has just moved the deadline"
    with test_tabs {
  play(() => {
    (clerk, other) = (signed_in("admin"), joined("cy", :clerk))
    id = open_award(clerk, deadline: Clock.now() + 1m)
    wait(2m)
    office = clerk.open_tab("/awards/{id}/desk")
    office.click("Close nominations")

    details = other.send(Server.awards.one(id)).details
    extended = Details { ..details, deadline: Clock.now() + 168h }
    _ = other.send(Server.awards.update(id, Edit.of(details, extended)))
    wait(5s)
    office.click("Close them")
    expect clerk.send(Server.awards.one(id)).is_open

    wait(1s)
    office.click("Close nominations")
    expect office.has_text(css("dialog"), "The deadline hasn't passed yet.")
  })
}

// These are all that a clerk can do to an award and not undo.
table Decision | button: Str           | confirmation: Str {
  close        | "Close nominations"   | "Close them"
  call_off     | "Call off this award" | "Call it off"
  publish      | "Count and publish"   | "Publish"
}

type Meanwhile = new_name | new_guidance | new_deadline | closing | merging

fn make_change(clerk: TestClient, id: Str, change: Meanwhile) {
  was = clerk.send(Server.awards.one(id)).details
  edited = match change {
    :new_name => Details { ..was, name: "Best Fable" }
    :new_guidance => Details { ..was, guidance: "Fables count too." }
    :new_deadline => Details { ..was, deadline: Clock.now() + 168h }
    :closing => return close_now(clerk, id)
    :merging => return merge_as(clerk, id, ["Ash", "Tides"], "Ash")
  }

  _ = clerk.send(Server.awards.update(id, Edit.of(was, edited)))
}

test "what can't be undone is only done to an award as the clerk saw it" with test_tabs {
  set_time_limit(5m)
  (decision, change) = each(
    (Decision.close, each(Meanwhile.new_name, Meanwhile.new_guidance, Meanwhile.new_deadline)),
    (Decision.call_off, each(Meanwhile.new_name, Meanwhile.new_deadline, Meanwhile.closing)),
    (Decision.publish, Meanwhile.merging),
  )
  play(() => {
    (clerk, other) = (signed_in("admin"), joined("cy", :clerk))
    id = open_award(clerk)
    cast(clerk, id, ["Ash", "Tides"])
    if decision is :publish { make_change(clerk, id, :closing) }
    office = clerk.open_tab("/awards/{id}/desk")
    office.click(decision.button)

    // The page may hear of the change before the press, or only after it.
    if each(false, true) { office.set_network(:offline) }
    make_change(other, id, change)
    stage = other.send(Server.awards.one(id)).stage
    wait(5s)
    office.click(decision.confirmation)
    office.set_network(:ok)
    wait(30s)
    expect clerk.send(Server.awards.one(id)).stage == stage

    // Once they've seen the change, they can go ahead.
    for step in [decision.button, decision.confirmation] { office.click(step) }
    expect clerk.send(Server.awards.one(id)).stage != stage
  })
}

test "neither their own edit nor the deadline's passing stops a clerk from closing" with test_tabs {
  play(() => {
    clerk = signed_in("admin")
    office = clerk.open_tab("/awards/{open_award(clerk, deadline: Clock.now() + 1m)}/desk")
    office.type("Name", "Best Fable")
    office.click("Save details")
    wait(2m)
    for step in ["Close nominations", "Close them"] { office.click(step) }
    expect office.is_visible("Titles are being merged")
  })
}

// The page sends the details back with the decision, so they have to come through unchanged.
test "an award with odd details can still be closed" with test_tabs {
  micros = each(1_900_000_000_123_457, 570_000_000_000_123_457)
  details = Details {
    name: " Be\u{301}st ",
    guidance: "One\r\ntwo\u{0}",
    deadline: Moment.checked_from_micros(micros),
  }

  play(() => {
    clerk = signed_in("admin")
    id = clerk.send(Server.awards.open(details, Terms { ballot_size: 1, places: 1 }))
    office = clerk.open_tab("/awards/{id}/desk")
    for step in ["Close nominations", "Close them"] { office.click(step) }
    expect office.is_visible("Titles are being merged")
  })
}
