// A member's own ballot. Each change names one story, so two devices can't undo each other's work.
// `tx.user_id` is the same as `user.id`, which the claims have no way to know.
import calls { Edit }
import server/backend { Tx, User }
import server/private_rows { Private }
import ../share/story { Story }
import ./access
import ./meaning { own_paper }
import ./state { Award, Ballot, State }
import ./tidying { tidy }

export query mine(user: User, db: State, id: Text) -> List<Story> {
  claim if succeeds { result == own_paper(db, id, user.id) }

  _ = access.award(db, id)
  access.own_stories(db, user, id)
}

export mutation nominate(user: User, edit db: State, edit tx: Tx, id: Text, story: Story) {
  spec was = own_paper(old db, id, user.id)
  claim if succeeds { own_paper(db, id, old tx.user_id) == was + [tidy(story)] }
  claim if (old db).awards.row(id) is some(award) and tidy(story) returns tidied {
    succeeds
      == (award.is_open_at(old tx.now)
        and was.size < award.terms.ballot_size
        and not was.has(tidied))
  }

  award = access.award_taking_ballots(db, id, tx.now)
  var stories = access.own_stories(db, user, id)
  added = tidy(story)
  check_is_new(stories, added)
  stories.push(added)
  save(edit db, tx, id, award, stories)
}

export mutation correct(
  user: User,
  edit db: State,
  edit tx: Tx,
  id: Text,
  original: Story,
  change: Edit<Story>,
) -> Story {
  spec was = own_paper(old db, id, user.id)
  claim if succeeds {
    was.find(original) is some(at)
      and own_paper(db, id, old tx.user_id) == was.with_item_at(at, result)
  }

  // What's saved is what the member typed, and it's only refused if it's late or a repeat.
  claim if succeeds { result == tidy(change.over(original)) }
  claim if (old db).awards.row(id) is some(award)
      and was.size <= award.terms.ballot_size
      and change.over(original) returns typed
      and tidy(typed) returns tidied {
    succeeds
      == (award.is_open_at(old tx.now)
        and was.has(original)
        and (tidied == original or not was.has(tidied)))
  }

  award = access.award_taking_ballots(db, id, tx.now)
  var stories = access.own_stories(db, user, id)
  position = stories.find(original) else fail calls.invalid("That's no longer on your ballot.")
  corrected = tidy(change.over(stories[position]))
  if corrected != original { check_is_new(stories, corrected) }
  stories[position] = corrected
  save(edit db, tx, id, award, stories)
  corrected
}

export mutation remove(user: User, edit db: State, edit tx: Tx, id: Text, story: Story) {
  spec was = own_paper(old db, id, user.id)
  claim if succeeds {
    own_paper(db, id, old tx.user_id) == was.filter(other => other != story)
  }

  claim if (old db).awards.row(id) is some(award) and was.size <= award.terms.ballot_size {
    succeeds == (award.is_open_at(old tx.now) and was.has(story))
  }

  award = access.award_taking_ballots(db, id, tx.now)
  stories = access.own_stories(db, user, id)
  if not stories.has(story) { fail calls.invalid("That's no longer on your ballot.") }
  save(edit db, tx, id, award, stories.filter(other => other != story))
}

fn check_is_new(stories: [Story], story: Story) {
  if stories.has(story) {
    fail calls.invalid("That's already on your ballot.", field: "title")
  }
}

fn save(edit db: State, tx: Tx, id: Str, award: Award, take stories: List<Story>) {
  if stories.size > award.terms.ballot_size {
    fail calls.invalid("Your ballot is full. Remove a story to make room.")
  }

  db.ballots.put((id, tx.user_id), Private(tx.user_id, Ballot { stories }))
}
