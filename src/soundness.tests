// These tests spoil an award's rows on purpose, as no mutation can.
import server/private_rows { Private }
import ../share/award { Details, Terms }
import ./count { Round }
import ./helpers { rule_broken_by }
import ./state { Ballot }

fn put_award(edit db: State, id: Str, stage: Stage) {
  terms = Terms { ballot_size: 3, places: 1 }
  db.awards.put(id, Award { details: Details { name: "Best Story" }, terms, stage })
}

fn put_ballot(edit db: State, id: Str, member: Str, titles: [Str]) {
  stories = titles.map(title => Story { title })
  db.ballots.put((id, member), Private(member, Ballot { stories }))
}

// Each pair is a title as it was written, and the name that it counts as.
fn put_spellings(edit db: State, id: Str, pairs: [(Str, Str)]) {
  for number, (title, name) in pairs {
    spelling = Spelling { written: Story { title }, counts_as: Story { title: name } }
    db.spellings.put((id, number), spelling)
  }
}

// The award "best" is taking nominations, and so is another whose id begins in the same way.
fn nominated() -> State {
  var db = State {}
  for id in ["best", "best2"] { put_award(edit db, id, :nominating) }
  put_ballot(edit db, "best", "ann", ["Ash", "Mohts", "Moths"])
  put_ballot(edit db, "best", "bo", ["Moths"])
  put_ballot(edit db, "best2", "ann", ["Tides"])
  db
}

fn close_with(edit db: State, pairs: [(Str, Str)]) {
  put_award(edit db, "best", :merging)
  put_spellings(edit db, "best", pairs)
}

fn closed_with(pairs: [(Str, Str)]) -> State {
  var db = nominated()
  close_with(edit db, pairs)
  db
}

fn may_close_with(pairs: [(Str, Str)]) -> Bool {
  rule_broken_by("clerk", nominated(), db => close_with(edit db, pairs)).is_empty()
}

test may_close_with {
  [("Ash", "Ash"), ("Mohts", "Mohts"), ("Moths", "Moths")]                     => true
  [("Ash", "Ash"), ("Moths", "Moths")]                                         => false
  [("Ash", "Ash"), ("Ash", "Ash"), ("Mohts", "Mohts"), ("Moths", "Moths")]     => false
  [("Ash", "Ash"), ("Mohts", "Mohts"), ("Moths", "Moths"), ("Tides", "Tides")] => false
}

test "a build won't start on a work that's named as another is spelled" {
  expect audit_all(closed_with([("Ash", "Ash"), ("Mohts", "Moths"), ("Moths", "Moths")]))
  expect not audit_all(closed_with([("Ash", "Mohts"), ("Mohts", "Moths"), ("Moths", "Moths")]))
}

fn rule_out(edit db: State, numbers: [Int]) {
  for number in numbers {
    expect db.spellings.update(("best", number), spelling => { spelling.ruling = "Too long" })
  }
}

test "a build won't start on a work that's only partly ruled out" {
  var db = closed_with([("Ash", "Ash"), ("Mohts", "Moths"), ("Moths", "Moths")])
  rule_out(edit db, [each(1, 2)])
  expect not audit_all(db)
  rule_out(edit db, [1, 2])
  expect audit_all(db)
}

test "a build won't start on spellings that nobody closed, or a ballot that's too long" {
  var db = nominated()
  expect audit_all(db)
  if each(true, false) {
    put_spellings(edit db, each("best", "no such award"), [("Ash", "Ash")])
  } else {
    put_ballot(edit db, "best", "cy", List.filled(max_ballot_size + 1, "Ash"))
  }

  expect not audit_all(db)
}

// Ann's ballot has Ash and Moths, and Bo's has Moths. So Ash leaves, whichever lot it draws.
fn may_publish(titles: [Str], rounds: [Round], ruled_out: List<Int> = []) -> Bool {
  var before = closed_with([("Ash", "Ash"), ("Mohts", "Moths"), ("Moths", "Moths")])
  rule_out(edit before, ruled_out)
  works = titles.map(title => Story { title })
  broken = rule_broken_by("clerk", before, db => {
    put_award(edit db, "best", :published)
    db.counts.put("best", Count { works, rounds, published_at: Moment.epoch() })
  })

  broken.is_empty()
}

test "only the rounds that the ballots lead to can be saved as the count" {
  (first_leaves, second_leaves) = (Round { leaver: 0, rival: 1 }, Round { leaver: 1, rival: 0 })
  expect may_publish(["Ash", "Moths"], [first_leaves])
  expect may_publish(["Moths", "Ash"], [second_leaves])
  expect not may_publish(["Ash", "Moths"], [second_leaves])
  expect not may_publish(["Ash", "Moths"], [])
  expect not may_publish(["Ash", "Moths"], [first_leaves, second_leaves])
}

test "a count has each work once, under the name that the clerk gave it" {
  rounds = [Round { leaver: 0, rival: 1 }]
  expect not may_publish(["Moths"], [])
  expect not may_publish(["Ash", "Mohts"], rounds)
  expect not may_publish(
    ["Ash", each("Ash", "Tides"), "Moths"],
    rounds + [Round { leaver: 1, rival: 2 }],
  )
}

test "a count has no work that was ruled out, even as its first leaver" {
  expect may_publish(["Moths"], [], ruled_out: [0])
  expect not may_publish(["Ash", "Moths"], [Round { leaver: 0, rival: 1 }], ruled_out: [0])
  expect not may_publish([], [], ruled_out: [0])
}
