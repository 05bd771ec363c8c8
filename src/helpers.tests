// What the tests share. No other test file has anything for others to import, apart from `play` in
// main.tests.
//
// `Server.FILE.NAME(…)` makes the call that the page would. A client's `send` sends it and returns
// the result, or fails as it would on the page. `post_call` returns the whole reply.
import calls { Seen }
import test_tabs { BrowserTab }
import unicode
import server/saved_state
import server/scenarios {
  Checkpoint, TestClient, anonymous, as_user, becomes_true, checkpoint, last_as_reply, move_clock,
}
import ../share/award { Details, Status, Terms }
import ../share/story { Story, Work }
import ./account
import ./awards
import ./ballots
import ./desk
import ./people
import ./publishing
import ./reminders
import ./reset
import ./results { Outcome }
import ./roles { Role }
import ./state { State }

// ## People

// The settings in `play` add an admin, who is `signed_in("admin")`.
pub fn signed_in(name: Str) -> TestClient {
  signing_in = Server.account.sign_in("{name}@example.com", "a-password")
  as_user(name).with_login(anonymous().post_call(signing_in))
}

pub fn sign_in_by_form(tab: BrowserTab, name: Str, password: Str) {
  tab.type("Email", "{name}@example.com")
  tab.type("Password", password)
  tab.click("Sign in")
}

// Returns the code in their link.
pub fn invite(staff: TestClient, name: Str, role: Role = :member) -> Text {
  since = checkpoint()
  staff.send(Server.people.invite(name, "{name.lower_ascii()}@example.com", role))
  mailed_code(name, since)
}

// Returns someone who has accepted the admin's invitation, and signed in.
pub fn joined(name: Str, role: Role = :member) -> TestClient {
  code = invite(signed_in("admin"), name, role)
  anonymous().send(Server.reset.set_password(code, "a-password"))
  signed_in(name)
}

// Returns the code in the newest mail to them, which starts with a link that ends in it.
pub fn mailed_code(name: Str, since: Checkpoint) -> Text {
  to_them: Text = "MAIL {name.lower_ascii()}@example.com"
  expect becomes_true(20s, () => not since.outgoing_calls(to_them).is_empty())
  line = copy last_as_reply(since.outgoing_calls(to_them)).body.lines()[0]
  Text(line.cut('#').1 else panic("it has no link"))
}

pub fn id_of(staff: TestClient, name: Str) -> Text {
  everyone = staff.send(Server.people.list())
  copy (everyone.first_where(it => it.email == "{name}@example.com") else panic("not listed")).id
}

// ## The steps of an award

pub fn open_award(
  clerk: TestClient,
  ballot_size: Int = 3,
  places: Int = 2,
  deadline: Moment? = none,
) -> Text {
  details = Details { name: "Best Story", deadline }
  clerk.send(Server.awards.open(details, Terms { ballot_size, places }))
}

pub fn status_seen(reader: TestClient, id: Str) -> Seen<Status> {
  shown = reader.send(Server.awards.one(id))
  Seen.of(Status { details: shown.details, stage: shown.stage })
}

// To give a story an author, write it as "Ash / Lind".
pub fn cast(member: TestClient, id: Str, stories: [Str]) {
  for story in stories {
    (title, author) = story.cut_text(" / ")
    member.send(Server.ballots.nominate(id, Story { title, author: author else "" }))
  }
}

pub fn titles_of(member: TestClient, id: Str) -> List<Text> {
  member.send(Server.ballots.mine(id)).map(story => Text(story.title))
}

pub fn remind(clerk: TestClient, id: Str) { clerk.send(Server.reminders.send(id)) }

pub fn close_now(clerk: TestClient, id: Str) {
  clerk.send(Server.desk.close_nominations(id, status_seen(clerk, id)))
}

pub type Ending = deadline | closing | calling_off

pub fn end_nominations(clerk: TestClient, id: Str, ending: Ending) {
  match ending {
    :deadline => {
      deadline = clerk.send(Server.awards.one(id)).details.deadline else panic("it has no deadline")
      move_clock_to(deadline)
    }
    :closing => close_now(clerk, id)
    :calling_off => clerk.send(Server.awards.call_off(id, status_seen(clerk, id)))
  }
}

// The next call reaches the server at that instant, or a millisecond later.
pub fn move_clock_to(when: Moment) { move_clock(when - Moment.from_ms(checkpoint().at)) }

pub fn works_named(clerk: TestClient, id: Str, titles: [Str]) -> List<Work> {
  clerk.send(Server.desk.show(id)).works.filter(work => titles.has(work.name.title))
}

pub fn merge_as(clerk: TestClient, id: Str, titles: [Str], title: Str) {
  clerk.send(Server.desk.merge(id, works_named(clerk, id, titles), Story { title }))
}

pub fn rule_out(clerk: TestClient, id: Str, title: Str, reason: Str) {
  clerk.send(Server.desk.rule_out(id, works_named(clerk, id, [title])[0], reason))
}

pub fn seen_by(clerk: TestClient, id: Str) -> Seen<Text> {
  Seen.of(clerk.send(Server.desk.show(id)).fingerprint)
}

pub fn publish_now(clerk: TestClient, id: Str) {
  clerk.send(Server.publishing.publish(id, seen_by(clerk, id)))
}

pub fn outcome_for(member: TestClient, id: Str) -> Outcome {
  member.send(Server.results.outcome(id)) else panic("it isn't published")
}

// ## Whole awards

// A voter, and the titles on their ballot.
pub type Vote = (TestClient, List<Text>)

// Has a new member join for each paper, which is a ballot's titles with spaces between them.
pub fn by_new_members(papers: [Str]) -> List<Vote> {
  List.filled_by(papers.size, i => {
    (joined("member{i}"), papers[i].words().list().map(title => Text(title)))
  })
}

// Opens an award with just enough room for these votes, casts them, and closes nominations.
pub fn closed_award(clerk: TestClient, votes: [Vote], places: Int = 2) -> Text {
  longest = votes.map(vote => vote.1.size).max() else 0
  id = open_award(clerk, ballot_size: max(longest, 1), places: places)
  for (voter, titles) in votes { cast(voter, id, titles.map(title => title[..])) }
  close_now(clerk, id)
  id
}

pub fn published_award(clerk: TestClient, votes: [Vote], places: Int = 2) -> Text {
  id = closed_award(clerk, votes, places: places)
  publish_now(clerk, id)
  id
}

// Returns the clerk, Ann, and an award with two places that's ready to count. By hand, its points
// go:
//
//              Ash (3 ballots)   Moths (3)   Salt (2)   Tides (1)
//     Round 1  1 5/6             1 1/3       5/6        1           Tides leaves, and not Salt.
//     Round 2  1 5/6             1 1/3       5/6                    Salt leaves.
//     The end  2                 2
pub fn ready_award() -> (TestClient, TestClient, Text) {
  (clerk, ann) = (signed_in("admin"), joined("ann"))
  id = open_award(clerk)
  cast(ann, id, ["Ash", "Moths", "Salt"])
  cast(joined("bo"), id, ["Moths", "mohts", "Salt"])
  cast(joined("cy"), id, ["Ash", "mohts"])
  cast(joined("di"), id, ["Ash"])
  cast(joined("ed"), id, ["Tides"])

  // A ballot that has been emptied isn't counted, and nor is what was on it.
  cast(clerk, id, ["Winter"])
  clerk.send(Server.ballots.remove(id, Story { title: "Winter" }))

  close_now(clerk, id)
  merge_as(clerk, id, ["mohts", "Moths"], "Moths")
  (clerk, ann, id)
}

pub const eleven_papers: [Str] = [
  "Ash Moths", "Ash Moths", "Ash Moths", "Birch", "Birch", "Birch", "Birch", "Cedar", "Cedar",
  "Dune", "Moths",
]

// ## The store's rules

// Returns the rule that someone would break by making this edit, or "" if it's allowed. Only
// "clerk" is a clerk.
pub fn rule_broken_by(
  user_id: Str,
  before: State,
  now: Moment = Moment.epoch(),
  make_edit: fn(edit State),
) -> Text {
  role = if user_id == "clerk" { Role.clerk } else { Role.member }
  var after = copy before, tx = saved_state.fake_tx(user_id, now, role.rank())
  make_edit(edit after)
  saved_state.run_rules(before, after, edit tx)
  if tx.broken_rule is some(broken) { "{broken}" } else { "" }
}

// ## Characters

pub fn chars_with(property: Str) -> List<Char> {
  var found = List<Char>()
  for range in (unicode.property_ranges(property) else panic("Unicode has it")).chunks(2) {
    for code in range[0]..=range[1] { found.push(Char.of(u32(code)) else panic("it's assigned")) }
  }

  found
}

// Every space, and the symbols that have no ink: the empty Braille pattern and the null notehead.
pub fn blank_chars() -> List<Char> { chars_with("White_Space") + ['\u{2800}', '\u{1d159}'] }
