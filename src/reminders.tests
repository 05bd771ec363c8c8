import tasks
import test_tabs { css }
import time
import server/scenarios {
  Checkpoint, TestClient, anonymous, checkpoint, kill, move_clock, set_peer, start, wait,
}
import ../share/award { Details, Terms }
import ../share/story { Story }
import ./awards
import ./ballots
import ./helpers {
  Ending, cast, close_now, end_nominations, id_of, invite, joined, move_clock_to, open_award,
  publish_now, remind, signed_in,
}
import ./main { play }
import ./people
import ./results

with scenarios

data Circle { clerk: TestClient, bo: TestClient, id: Text }

// The clerk has named Birch, and Ann Ash. Bo has named nothing, and Cy has removed his only story.
// Di is disabled, and Ed hasn't accepted his invitation.
fn gather_circle(deadline: Moment? = none) -> Circle {
  (clerk, ann, bo, cy) = (signed_in("admin"), joined("ann"), joined("bo"), joined("cy"))
  _ = joined("di")
  clerk.send(Server.people.set_disabled(id_of(clerk, "di"), true))
  _ = invite(clerk, "ed")
  id = open_award(clerk, deadline: deadline)
  cast(clerk, id, ["Birch"])
  cast(ann, id, ["Ash"])
  cast(cy, id, ["Cedar"])
  cy.send(Server.ballots.remove(id, Story { title: "Cedar" }))
  Circle { clerk, bo, id }
}

fn listed(clerk: TestClient, id: Str) -> List<ShownReminder> {
  clerk.send(Server.reminders.list(id))
}

// Waits for the mail, and returns whom each went to, in alphabetical order.
fn mailed(since: Checkpoint) -> Text {
  wait(5s)
  names = since.outgoing_calls("MAIL").map(call => Text(call.header("to").cut('@').0))
  names.sorted().join(" ")
}

fn moment(text: Str) -> Moment { time.parse(text) else panic("that isn't a time") }

test "a reminder goes to each member whose ballot is empty, and to them alone" {
  (deadline, sentence) = each(
    (some(moment("2027-03-15T19:00:00+01:00")), " The deadline is 15 March 2027 at 18:00 UTC."),
    (none, ""),
  )
  play(() => {
    circle = gather_circle(deadline: deadline)
    since = checkpoint()
    remind(circle.clerk, circle.id)
    expect mailed(since) == "bo cy"
    for (name, other) in [("bo", "cy"), ("cy", "bo")] {
      [letter] = since.outgoing_calls("MAIL {name}@example.com") else panic("each gets one")
      expect letter.header("subject") == "Reminder: Best Story" and not letter.contains("{other}@")
      expect letter.body.lines() == [
        "You haven't nominated yet for Best Story.{sentence}",
        "",
        "To nominate, open this link:",
        "https://app.example/awards/{circle.id}",
      ]
    }
  })
}

test "the next reminder waits 24 hours, even after a restart, and both are listed for good" {
  play(() => {
    Circle { clerk, bo, id, .. } = gather_circle()
    asked_at = moment("2027-03-01T10:00:30Z")
    move_clock_to(asked_at)
    remind(clerk, id)
    sent_at = listed(clerk, id)[0].sent_at
    expect asked_at <= sent_at <= asked_at + 1ms
    wait(5s)
    cast(bo, id, ["Ash"])
    kill()
    start([])

    since = checkpoint()
    move_clock_to(moment("2027-03-02T09:59:30Z"))
    expect remind(clerk, id) fails e
      and e.message.contains("The next can go on 2 March 2027 at 10:01 UTC.")
    expect mailed(since) == ""

    // Each try arrives a millisecond too soon, or else just on time.
    for _ in 0..30 {
      move_clock_to(sent_at + 24h - 1ms)
      if not clerk.post_call(Server.reminders.send(id)).contains("The next can go on") { break }
    }

    expect mailed(since) == "cy"

    close_now(clerk, id)
    publish_now(clerk, id)
    kill()
    start([])
    expect clerk.send(Server.results.outcome(id))?.ballot_count == 3
    [first, second] = listed(clerk, id) else panic("two were sent")
    expect first.sent_at == sent_at and second.sent_at == sent_at + 24h
    expect (first.recipients, second.recipients) == (some(2), some(1))
  })
}

test "each award has its own reminders, which go to clerks too" {
  play(() => {
    Circle { clerk, id, .. } = gather_circle()
    remind(clerk, id)
    wait(5s)
    move_clock(1h)
    poem = clerk.send(
      Server.awards.open(Details { name: "Best Poem" }, Terms { ballot_size: 1, places: 1 })
    )
    since = checkpoint()
    remind(clerk, poem)
    expect mailed(since) == "admin ann bo cy"
    for letter in since.outgoing_calls("MAIL") {
      expect letter.header("subject") == "Reminder: Best Poem" and letter.contains("/awards/{poem}")
    }
  })
}

test "only a clerk sends a reminder, and only while ballots can change" {
  (ending, refusal) =
    each((each(Ending.deadline, Ending.closing), "have closed"), (Ending.calling_off, "called off"))
  play(() => {
    Circle { clerk, bo, id, .. } = gather_circle(deadline: moment("2027-03-01T18:00:00Z"))
    since = checkpoint()
    expect remind(bo, id) fails e and e.kind is :forbidden
    expect remind(anonymous(), id) fails e and e.kind is :signed_out
    expect remind(clerk, "no-such-award") fails e and e.kind is :not_found
    end_nominations(clerk, id, ending)
    expect remind(clerk, id) fails e and e.message.contains(refusal)
    expect mailed(since) == "" and listed(clerk, id).is_empty()
    expect listed(bo, id) fails e and e.kind is :forbidden
  })
}

test "a reminder is refused from the very instant of the deadline" {
  play(() => {
    (clerk, deadline) = (signed_in("admin"), moment("2027-03-01T18:00:00Z"))
    id = open_award(clerk, deadline: deadline)
    for _ in 0..30 {  // so that some arrive with no delay
      move_clock_to(deadline)
      expect remind(clerk, id) fails e and e.message.contains("have closed")
    }
  })
}

test "a reminder is refused where the site can't send mail, and doesn't hold up the next" {
  play(() => {
    Circle { clerk, id, .. } = gather_circle()
    since = checkpoint()
    start(["MAIL_FROM=nobody"])
    expect remind(clerk, id) fails e and e.message.contains("can't send email")
    start(["MAIL_FROM=app@example.com"])
    expect mailed(since) == "" and listed(clerk, id).is_empty()
    remind(clerk, id)
    expect mailed(since) == "bo cy"
  })
}

test "of two reminders that are sent at once, only one is accepted" {
  play(() => {
    Circle { clerk, id, .. } = gather_circle()
    clerk.send(Server.people.set_role(id_of(clerk, "ann"), :clerk))
    (clerks, since) = ([clerk, signed_in("ann")], checkpoint())
    replies = simulate(only: [], () => {
      tasks.map_index(2, i => clerks[i].post_call(Server.reminders.send(id)))
    })

    expect replies.count(reply => reply.status() < 300) == 1
    expect replies.count(reply => reply.contains("The next can go on")) == 1
    expect mailed(since) == "bo cy" and listed(clerk, id).size == 1
  })
}

test "a reminder outlasts a relay that's down and a restart, and goes to whom it was meant for" {
  play(() => {
    Circle { clerk, bo, id, .. } = gather_circle()
    since = checkpoint()
    set_peer("smtp", :down)
    remind(clerk, id)
    expect mailed(since) == ""

    // Whose ballots are empty was settled when the clerk confirmed.
    cast(bo, id, ["Ash"])
    clerk.send(Server.ballots.remove(id, Story { title: "Birch" }))
    kill()
    start([])
    wait(each(1m, 48h))
    set_peer("smtp", :ok)
    wait(2h)
    expect mailed(since) == "bo cy"
  })
}

// A mail is sent again if the server dies before it hears that the relay has it. That one has the
// same id, so that the mailbox can hide it.
test "whatever fails as a reminder is sent, it goes to just its members" {
  set_time_limit(5m)
  play(() => {
    Circle { clerk, id, .. } = gather_circle()
    (same_call, since) = (clerk.with_header("idempotency-key", "remind"), checkpoint())
    simulate(() => {
      _ = same_call.post_call(Server.reminders.send(id))
      wait(1s)
    })

    remind(same_call, id)
    wait(2h, jumps: 20)
    letters = since.outgoing_calls("MAIL")
    addresses = Map.of(letters, letter => (letter.header("message-id"), letter.header("to")))
    expect addresses.values().sorted() == ["bo@example.com", "cy@example.com"]
    expect listed(clerk, id).size == 1
  })
}

test "an odd name or address doesn't stop a reminder" {
  (name, shown) = each(
    ("Best\r\nBcc: x@example.com\u{0}\u{7f}\t.", "Best  Bcc: x@example.com   ."),
    ("é".repeat(80), "é".repeat(80)),
    ("Best\u{85}\u{2028}=?utf-8?q?x?=", "Best\u{85}\u{2028}=?utf-8?q?x?="),
  )
  play(() => {
    (clerk, _) = (signed_in("admin"), joined("zoë"))
    id = clerk.send(Server.awards.open(Details { name }, Terms { ballot_size: 1, places: 1 }))
    since = checkpoint()
    remind(clerk, id)
    expect mailed(since) == "admin zoë"
    expect since.outgoing_calls("MAIL").all(it => it.header("subject") == "Reminder: {shown}")
  })
}

// ## Through the page

test "a clerk sends reminders from the desk, which lists them at every stage" with test_tabs {
  play(() => {
    Circle { clerk, bo, id, .. } = gather_circle()
    (office, since) = (clerk.open_tab("/awards/{id}/desk"), checkpoint())
    expect office.is_visible("None has been sent.")
    for step in ["Send a reminder", "Cancel"] { office.click(step) }
    expect mailed(since) == ""
    move_clock_to(moment("2027-03-01T10:00:30Z"))
    for step in ["Send a reminder", "Send it"] { office.click(step) }
    expect mailed(since) == "bo cy"

    link = since.outgoing_calls("MAIL bo@example.com")[0].body.lines().last() else ""
    home = bo.open_tab(link.strip_prefix("https://app.example") else panic("it leads elsewhere"))
    expect home.texts(css("h1")) == ["Best Story"]
    home.type("Title", "Ash")
    home.click("Nominate")

    for step in ["Send a reminder", "Send it"] { office.click(step) }
    expect office.has_text(css("body"), "The next can go on 2 March 2027 at 10:01 UTC.")
    move_clock_to(moment("2027-03-02T10:01:00Z"))
    for step in ["Send a reminder", "Send it"] { office.click(step) }
    (first, second) = ("Mar 1, 2027, 10:00 AM", "Mar 2, 2027, 10:01 AM")
    expect office.texts(css(".reminders li")) == [first, second]
    for step in ["Close nominations", "Close them"] { office.click(step) }
    expect office.texts(css(".reminders li")) == [first, second]

    for step in ["Count and publish", "Publish", "Clerk's desk"] { office.click(step) }
    expect office.texts(css(".reminders li"))
      == ["{first} Sent to 2 members", "{second} Sent to 1 member"]
    expect not office.is_visible("Send a reminder")
    home.reload()
    expect home.is_visible("All works") and not home.is_visible("Clerk's desk")
  })
}

test "once ballots can't change, the desk offers no reminder, and keeps its list" with test_tabs {
  ending = each(Ending.deadline, Ending.closing, Ending.calling_off)
  was_sent = each(false, true)
  play(() => {
    clerk = signed_in("admin")
    id = open_award(clerk, deadline: moment("2027-03-01T18:00:00Z"))
    if was_sent { remind(clerk, id) }
    end_nominations(clerk, id, ending)
    office = clerk.open_tab("/awards/{id}")
    office.click("Clerk's desk")
    expect not office.is_visible("Send a reminder")
    expect office.texts(css(".reminders li")).join("")
      == if was_sent { "Mar 1, 2027, 9:00 AM" } else { "" }
  })
}

test "a desk that's left open stops offering a reminder at the deadline" with test_tabs {
  play(() => {
    clerk = signed_in("admin")
    office = clerk.open_tab("/awards/{open_award(clerk, deadline: Clock.now() + 1m)}/desk")
    expect office.is_visible("Send a reminder")
    wait(2m)
    expect not office.is_visible("Send a reminder")
  })
}
