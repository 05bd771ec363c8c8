// These tests break each rule in `State.rules` on purpose. The mutations never do, so nothing else
// would notice if a rule were weakened or removed.

const noon = Moment.epoch() + 12h

fn award_at(stage: Stage) -> Award {
  details = Details { name: "Best Story", deadline: noon }
  Award { details, terms: Terms { ballot_size: 2, places: 1 }, stage }
}

// There's one award, "best", whose deadline is noon.
fn sample_at(stage: Stage) -> State {
  var sample = State {}
  sample.awards.insert("best", award_at(stage))
  sample
}

// Returns whether the rules let someone make this edit. Only "clerk" is a clerk.
fn is_allowed(
  user_id: Str,
  stage: Stage,
  now: Moment = Moment.epoch(),
  make_edit: fn(edit State),
) -> Bool {
  role = if user_id == "clerk" { Role.clerk } else { Role.member }
  before = sample_at(stage)
  var after = copy before, tx = saved_state.fake_tx(user_id, now, role.rank())
  make_edit(edit after)
  saved_state.run_rules(before, after, edit tx)
  tx.broken_rule is none
}

test "only a clerk can set someone else's name" {
  expect is_allowed(each("ann", "clerk"), :nominating, db => db.names.put("ann", "Ann"))
  expect not is_allowed("bo", :nominating, db => db.names.put("ann", "Ann"))
}

test "only a clerk runs an award" {
  expect is_allowed("clerk", :nominating, db => db.awards.put("new", award_at(:nominating)))
  expect not is_allowed("ann", :nominating, db => db.awards.put("new", award_at(:nominating)))
  expect not is_allowed("ann", :nominating, db => db.awards.put("best", award_at(:merging)))
}

test "an award only moves forward, and keeps its terms" {
  expect is_allowed("clerk", :nominating, db => db.awards.put("best", award_at(:merging)))
  expect not is_allowed("clerk", :merging, db => db.awards.put("best", award_at(:nominating)))
  expect not is_allowed("clerk", :merging, db => db.awards.put("new", award_at(:merging)))
  expect not is_allowed("clerk", :called_off, db => db.awards.put("best", award_at(:merging)))
  expect not is_allowed("clerk", :published, db => db.awards.put("best", award_at(:called_off)))
  expect not is_allowed("clerk", :nominating, db => db.awards.remove("best"))

  longer = Award { ..award_at(:nominating), terms: Terms { ballot_size: 2, places: 2 } }
  expect not is_allowed("clerk", :nominating, db => db.awards.put("best", longer))
}
