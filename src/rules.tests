// These tests break each rule on purpose. The mutations never do, so nothing else
// would notice if a rule were weakened or removed.
import server/private_rows { Private }
import server/store
import ../share/award { Details, Terms }
import ../share/story { Story }
import ./helpers { rule_broken_by }
import ./state { Ballot, Count, Distinction, Invitation, Spelling, Withdrawal }

const noon = Moment.epoch() + 12h

fn award_at(stage: Stage) -> Award {
  details = Details { name: "Best Story", deadline: noon }
  Award { details, terms: Terms { ballot_size: 2, places: 1 }, stage }
}

// There's one award, "best", whose deadline is noon. Once that has closed, it has one spelling.
fn sample_at(stage: Stage) -> State {
  var sample = State {}
  sample.awards.insert("best", award_at(stage))
  if stage != :nominating {
    sample.ballots.insert(("best", "cy"), Private("cy", Ballot {
      stories: [Story { title: "Mohts" }],
    }))

    sample.spellings.insert(("best", 0), spelling("Mohts", "Mohts"))
  }

  sample
}

fn is_allowed(
  user_id: Str,
  stage: Stage,
  now: Moment = Moment.epoch(),
  make_edit: fn(edit State),
) -> Bool {
  broken = rule_broken_by(user_id, sample_at(stage), now, make_edit)

  // The audit comes last, and mustn't hide a gap in a rule. soundness.tests breaks it.
  expect not broken.contains("come from its ballots")
  broken.is_empty()
}

test "only a clerk can set someone else's name" {
  expect is_allowed(each("ann", "clerk"), :nominating, db => db.names.put("ann", "Ann"))
  expect not is_allowed("bo", :nominating, db => db.names.put("ann", "Ann"))
}

test "only a clerk sends or ends an invitation" {
  invitation = each(Invitation.lasts_until(noon), Invitation.ended)
  expect is_allowed("clerk", :nominating, db => db.invitations.put("ann", invitation))
  expect not is_allowed(each("ann", "bo"), :nominating, db => db.invitations.put("ann", invitation))
}

test "only a clerk runs an award" {
  expect is_allowed("clerk", :nominating, db => db.awards.put("new", award_at(:nominating)))
  expect not is_allowed("ann", :nominating, db => db.awards.put("new", award_at(:nominating)))
  expect not is_allowed("ann", :nominating, db => db.awards.put("best", award_at(:merging)))
}

test "an award only moves forward, and keeps its terms" {
  expect is_allowed("clerk", :nominating, db => db.awards.put("best", award_at(:merging)))
  expect not is_allowed("clerk", :merging, db => db.awards.put("best", award_at(:nominating)))
  expect not is_allowed("clerk", :merging, db => db.awards.put("new", award_at(:merging)))
  expect not is_allowed("clerk", :called_off, db => db.awards.put("best", award_at(:merging)))
  expect not is_allowed("clerk", :published, db => db.awards.put("best", award_at(:called_off)))
  expect not is_allowed("clerk", :nominating, db => db.awards.remove("best"))

  longer = Award { ..award_at(:nominating), terms: Terms { ballot_size: 2, places: 2 } }
  expect not is_allowed("clerk", :nominating, db => db.awards.put("best", longer))
}

fn put_ballot(edit db: State, member: Str, owner: Str, size: Size = 1) {
  stories = List.filled_by(size, i => Story { title: "Story {i}" })
  db.ballots.put(("best", member), Private(owner, Ballot { stories }))
}

test "a member has one ballot, which only they change" {
  expect is_allowed("ann", :nominating, db => put_ballot(edit db, "ann", "ann"))
  expect not is_allowed(each("bo", "clerk"), :nominating, db => put_ballot(edit db, "ann", "ann"))
  expect not is_allowed("ann", :nominating, db => put_ballot(edit db, "second", "ann"))
  expect not is_allowed("ann", :nominating, db => put_ballot(edit db, "ann", "clerk"))
}

test "no ballot changes once nominations have closed" {
  expect is_allowed("ann", :nominating, noon - 1ms, db => put_ballot(edit db, "ann", "ann"))
  expect not is_allowed("ann", :nominating, noon, db => put_ballot(edit db, "ann", "ann"))
  stage = each(Stage.merging, Stage.published, Stage.called_off)
  expect not is_allowed("ann", stage, db => put_ballot(edit db, "ann", "ann"))
}

test "no ballot holds more stories than its award allows" {
  expect is_allowed("ann", :nominating, db => put_ballot(edit db, "ann", "ann", size: 2))
  expect not is_allowed("ann", :nominating, db => put_ballot(edit db, "ann", "ann", size: 3))
}

fn spelling(written: Str, counts_as: Str) -> Spelling {
  Spelling { written: Story { title: written }, counts_as: Story { title: counts_as } }
}

test "only a clerk merges, and only before the count" {
  merged = spelling("Mohts", "Moths")
  expect is_allowed("clerk", :merging, db => db.spellings.put(("best", 0), merged))
  expect not is_allowed("ann", :merging, db => db.spellings.put(("best", 0), merged))
  expect not is_allowed(
    "clerk",
    each(Stage.nominating, Stage.published),
    db => db.spellings.put(("best", 0), merged),
  )
}

test "only a clerk rules a work out, and only before the count" {
  ruled_out = Spelling { ..spelling("Mohts", "Mohts"), ruling: "Too long" }
  expect is_allowed("clerk", :merging, db => db.spellings.put(("best", 0), ruled_out))
  expect not is_allowed("ann", :merging, db => db.spellings.put(("best", 0), ruled_out))
  stage = each(Stage.nominating, Stage.published, Stage.called_off)
  expect not is_allowed("clerk", stage, db => db.spellings.put(("best", 0), ruled_out))
}

test "only a clerk sets two titles apart, and only before the count" {
  pair = Distinction { first: Story { title: "Mohts" }, second: Story { title: "Months" } }
  expect is_allowed("clerk", :merging, db => db.distinctions.put(("best", "1"), pair))
  expect not is_allowed("ann", :merging, db => db.distinctions.put(("best", "1"), pair))
  stage = each(Stage.nominating, Stage.published, Stage.called_off)
  expect not is_allowed("clerk", stage, db => db.distinctions.put(("best", "1"), pair))
}

test "nobody removes a ballot once it has been listed" {
  expect not is_allowed(each("cy", "clerk"), :merging, db => db.ballots.remove(("best", "cy")))
}

test "no spelling is altered, dropped or added later" {
  other = spelling("Tides", "Tides")
  expect not is_allowed("clerk", :merging, db => db.spellings.put(("best", each(0, 1)), other))
  expect not is_allowed("clerk", :merging, db => db.spellings.remove(("best", 0)))
}

const true_count = Count { works: [Story { title: "Mohts" }], rounds: [], published_at: noon }

test "a count is saved as it's published, and never changes" {
  expect is_allowed("clerk", :merging, db => {
    db.awards.put("best", award_at(:published))
    db.counts.put("best", true_count)
  })

  expect not is_allowed("clerk", :merging, db => db.awards.put("best", award_at(:published)))
  stage = each(Stage.merging, Stage.published)
  expect not is_allowed("clerk", stage, db => db.counts.put("best", true_count))
}

fn counted_sample() -> State {
  var sample = sample_at(:published)
  sample.counts.put("best", true_count)
  sample
}

test "a count that's been published isn't replaced or removed" {
  later = Count { ..true_count, published_at: noon + 1h }
  for broken in [
    rule_broken_by("clerk", counted_sample(), noon, db => db.counts.put("best", later)),
    rule_broken_by("clerk", counted_sample(), noon, db => db.counts.remove("best")),
  ] {
    expect broken.contains("never changes")
  }
}

const declined = Withdrawal { work: 0, reason: "The author declined", made_at: noon }

fn decline(edit db: State) { db.withdrawals.put("best", [declined]) }

test "only a clerk withdraws a work, and only after the count" {
  expect rule_broken_by("clerk", counted_sample(), noon, decline) == ""
  expect rule_broken_by("cy", counted_sample(), noon, decline).contains("only a clerk withdraws")
  uncounted = sample_at(each(Stage.nominating, Stage.merging, Stage.called_off))
  expect rule_broken_by("clerk", uncounted, noon, decline).contains("only after the count")
}

// Returns the rule that a clerk would break by giving these to an award that has had its first.
fn rule_against(withdrawals: List<Withdrawal>?) -> Text {
  var before = counted_sample()
  decline(edit before)
  rule_broken_by("clerk", before, noon, db => set_list(edit db.withdrawals, withdrawals))
}

fn set_list<T: Copy + Owned>(edit table: store.Table<Text, List<T>>, list: List<T>?) {
  if list is some(items) { table.put("best", items) } else { table.remove("best") }
}

test "no withdrawal is altered or undone" {
  altered = Withdrawal { ..declined, reason: "Dull" }
  expect rule_against(each(none, some([]), some([altered]))).contains("altered or undone")
}

test "only a work that's on the shortlist is withdrawn" {
  second = each(declined, Withdrawal { ..declined, work: 1 })
  expect rule_against([declined, second]).contains("shortlist come from")
}

fn reminder_at(sent_at: Moment) -> Reminder { Reminder { sent_at, recipients: 2 } }

test "only a clerk reminds, and only while ballots can change" {
  (early, late) = ([reminder_at(noon - 1ms)], [reminder_at(noon)])
  expect is_allowed("clerk", :nominating, noon - 1ms, db => db.reminders.put("best", early))
  expect not is_allowed("ann", :nominating, noon - 1ms, db => db.reminders.put("best", early))
  expect not is_allowed("clerk", :nominating, noon - 1ms, db => db.reminders.put("other", early))
  expect not is_allowed("clerk", :nominating, noon, db => db.reminders.put("best", late))
  stage = each(Stage.merging, Stage.published, Stage.called_off)
  expect not is_allowed("clerk", stage, noon - 1ms, db => db.reminders.put("best", early))
}

const first_reminder = reminder_at(noon - 48h)

// Returns whether a clerk may give these reminders to an award that has had its first.
fn may_list(reminders: List<Reminder>?, now: Moment) -> Bool {
  var before = sample_at(:nominating)
  before.reminders.put("best", [first_reminder])
  rule_broken_by("clerk", before, now, db => set_list(edit db.reminders, reminders)).is_empty()
}

test "a reminder comes 24 hours or more after the last" {
  due = first_reminder.sent_at + 24h
  expect may_list([first_reminder, reminder_at(due)], due)
  now = due - each(1ms, 24h, 48h)
  expect not may_list([first_reminder, reminder_at(now)], now)
}

test "no reminder is altered, dropped, misdated or doubled" {
  now = noon - 1h
  (next, altered) = (reminder_at(now), Reminder { ..first_reminder, recipients: 3 })
  expect not may_list(none, now) and not may_list([next], now)
  expect not may_list([altered, next], now)
  expect not may_list([first_reminder, reminder_at(now - 1ms)], now)
  expect not may_list([first_reminder, next, next], now)
}
