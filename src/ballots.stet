// A member's own ballot. Each change names one story, so two devices can't undo each other's work.
import calls { Edit }
import server/backend { Tx, User }
import server/private_rows { Private }
import ../share/story { Story }
import ./access
import ./state { Award, Ballot, State }
import ./tidying { tidy }

export query mine(user: User, db: State, id: Text) -> List<Story> {
  _ = access.award(db, id)
  access.own_stories(db, user, id)
}

export mutation nominate(user: User, edit db: State, edit tx: Tx, id: Text, story: Story) {
  award = access.award_taking_ballots(db, id, tx.now)
  var stories = access.own_stories(db, user, id)
  added = tidy(story)
  check_is_new(stories, added)
  stories.push(added)
  save(edit db, tx, id, award, stories)
}

export mutation correct(
  user: User,
  edit db: State,
  edit tx: Tx,
  id: Text,
  original: Story,
  change: Edit<Story>,
) -> Story {
  award = access.award_taking_ballots(db, id, tx.now)
  var stories = access.own_stories(db, user, id)
  position = stories.find(original) else fail calls.invalid("That's no longer on your ballot.")
  corrected = tidy(change.over(stories[position]))
  if corrected != original { check_is_new(stories, corrected) }
  stories[position] = corrected
  save(edit db, tx, id, award, stories)
  corrected
}

export mutation remove(user: User, edit db: State, edit tx: Tx, id: Text, story: Story) {
  award = access.award_taking_ballots(db, id, tx.now)
  stories = access.own_stories(db, user, id)
  if not stories.has(story) { fail calls.invalid("That's no longer on your ballot.") }
  save(edit db, tx, id, award, stories.filter(other => other != story))
}

fn check_is_new(stories: [Story], story: Story) {
  if stories.has(story) {
    fail calls.invalid("That's already on your ballot.", field: "title")
  }
}

fn save(edit db: State, tx: Tx, id: Str, award: Award, take stories: List<Story>) {
  if stories.size > award.terms.ballot_size {
    fail calls.invalid("Your ballot is full. Remove a story to make room.")
  }

  db.ballots.put((id, tx.user_id), Private(tx.user_id, Ballot { stories }))
}
