// The words that claims use for an award's saved rows. None of this runs. It shares only
// `Story.sort_key` with the functions that it describes.
import server/members { Member }
import server/private_rows { Private }
import ../share/story { Reason, Story, Work }
import ./award_rows { rows_of }
import ./state { Ballot, Reminder, Spelling, State, Withdrawal }
import ./tally { share_for }

// ## Ballots

// The stories on each of an award's saved ballots, as they were written.
pub spec fn papers(db: State, id: Str) -> [[Story]] {
  rows_of(db.ballots, id).map(row => stories_in(row.1))
}

pub spec fn own_paper(db: State, id: Str, member: Str) -> [Story] {
  stored = db.ballots.row((id, member)) else return []
  if stored.owner == member { stories_in(stored) } else { [] }
}

pub spec fn stories_in(stored: Private<Ballot>) -> [Story] {
  stored.read(private_rows.read_as(stored.owner))?.stories else []
}

pub spec fn was_written(story: Story, papers: [[Story]]) -> Bool {
  papers.any(paper => paper.has(story))
}

// Whether these are all the spellings on the papers and no others, each once, in alphabetical
// order.
pub spec fn is_list_of(stories: [Story], papers: [[Story]]) -> Bool {
  (every story: Story { stories.has(story) == was_written(story, papers) })
    and every j in 0..stories.size {
      every i in 0..j { stories[i].sort_key() < stories[j].sort_key() }
    }
}

// So the list says which spellings were written, and keeps no trace of how often, when or by whom.
pub proof fn only_one_list(a: [Story], b: [Story], a_papers: [[Story]], b_papers: [[Story]]) {
  require is_list_of(a, a_papers), is_list_of(b, b_papers)
  require every story: Story { was_written(story, a_papers) == was_written(story, b_papers) }
  claim a == b

  same_members_sorted(a, b, (first, second) => first.sort_key() < second.sort_key())
}

// ## Spellings and works

pub spec fn listed(db: State, id: Str) -> [Spelling] { rows_of(db.spellings, id).map(row => row.1) }

// Whether the two differ in nothing but this award's spellings.
pub spec fn only_spellings_differ(db: State, was: State, id: Str) -> Bool {
  identical(db, State { ..was, spellings: db.spellings }) and every key: (Text, Int) {
    key.0 == id or db.spellings.row(key) == was.spellings.row(key)
  }
}

// Whether no spelling has been added, dropped or rewritten, whatever each now counts as.
pub spec fn is_written_alike(db: State, was: State) -> Bool {
  every key: (Text, Int) {
    db.spellings.row(key)?.written == was.spellings.row(key)?.written
  }
}

pub spec fn written(spellings: [Spelling]) -> [Story] {
  spellings.map(spelling => spelling.written)
}

pub spec fn is_name(name: Story, spellings: [Spelling]) -> Bool {
  spellings.any(spelling => spelling.counts_as == name)
}

// Whether this is the name of a work that isn't ruled out.
pub spec fn is_eligible(name: Story, spellings: [Spelling]) -> Bool {
  spellings.any(spelling => spelling.counts_as == name and spelling.ruling is none)
}

pub spec fn spellings_of(name: Story, spellings: [Spelling]) -> [Story] {
  written(spellings.filter(spelling => spelling.counts_as == name))
}

pub spec fn ruling_on(name: Story, spellings: [Spelling]) -> Reason? {
  (try spellings.first_where(spelling => spelling.counts_as == name)).ruling
}

pub spec fn is_spelling_of(story: Story, name: Story, spellings: [Spelling]) -> Bool {
  spellings.any(spelling => spelling.written == story and spelling.counts_as == name)
}

// Whether there's one work for each name, with just the spellings that count as it.
pub spec fn are_works_of(works: [Work], spellings: [Spelling]) -> Bool {
  works.all_distinct(work => work.name)
    and spellings.all(spelling => works.any(work => work.name == spelling.counts_as))
    and works.all(work => is_work(work, spellings))
}

pub spec fn is_alphabetical(works: [Work]) -> Bool {
  every j in 0..works.size {
    every i in 0..j { works[i].name.sort_key() <= works[j].name.sort_key() }
  }
}

pub spec fn is_no_later(a: Story, b: Story) -> Bool { a == b or a.sort_key() < b.sort_key() }

pub spec fn are_in_order(stories: [Story]) -> Bool {
  opaque
  every j in 0..stories.size {
    every i in 0..j { is_no_later(stories[i], stories[j]) }
  }
}

pub spec fn is_work(work: Work, spellings: [Spelling]) -> Bool {
  is_name(work.name, spellings)
    and is_permutation(work.spellings, spellings_of(work.name, spellings))
    and are_in_order(work.spellings)
    and work.ruling == ruling_on(work.name, spellings)
}

// There's only one way to list a work's spellings.
pub proof fn is_found(work: Work, works: [Work], spellings: [Spelling]) {
  require are_works_of(works, spellings)
  claim works.has(work) == is_work(work, spellings)

  if works.first_where(it => it.name == work.name) is some(found) and is_work(work, spellings) {
    only_one_order(work.spellings, found.spellings)
  }
}

proof fn only_one_order(a: [Story], b: [Story]) {
  require is_permutation(a, b), are_in_order(a), are_in_order(b)
  claim a == b

  permutation_sorted(a, b, (first, second) => not is_no_later(second, first))
}

// Whether no spelling is listed twice, no work is named as another is spelled, and each work's
// spellings agree on its ruling.
pub spec fn is_unambiguous(spellings: [Spelling]) -> Bool {
  spellings.all_distinct(spelling => spelling.written) and every a in spellings {
    every b in spellings {
      (if a.counts_as == b.written { a.counts_as == b.counts_as })
        and (if a.counts_as == b.counts_as { a.ruling == b.ruling })
    }
  }
}

// The works with no ruling are those whose spellings have none.
pub proof fn eligible_works(works: [Work], spellings: [Spelling]) {
  require is_unambiguous(spellings), are_works_of(works, spellings)
  claim every name: Story {
    is_eligible(name, spellings) == works.any(work => work.name == name and work.ruling is none)
  }
}

// ## Withdrawals

pub spec fn withdrawals_of(db: State, id: Str) -> [Withdrawal] { db.withdrawals.row(id) else [] }

// ## Reminders

pub spec fn reminders_of(db: State, id: Str) -> [Reminder] { db.reminders.row(id) else [] }

pub spec fn needs_reminding(member: Member, db: State, id: Str) -> Bool {
  has_nominated = db.ballots.row((id, member.id)) is some(stored) and stories_in(stored).size > 0
  not (has_nominated or member.disabled or member.invited)
}

// ## From spellings to numbers

// The papers that name anything, each as those of `names` that it has. A count's names leave out
// the works that were ruled out, so a paper may have none.
pub spec fn merged_papers(papers: [[Story]], spellings: [Spelling], names: [Story]) -> [[Size]] {
  papers.filter(paper => not paper.is_empty()).map(paper => picks_of(paper, spellings, names))
}

// A published award's saved ballots, and one member's own, as places among its count's works.
pub spec fn all_picks(db: State, id: Str) -> [[Size]] {
  merged_papers(papers(db, id), listed(db, id), db.counts.row(id)?.works else [])
}

pub spec fn own_picks(db: State, id: Str, member: Str) -> [Size] {
  picks_of(own_paper(db, id, member), listed(db, id), db.counts.row(id)?.works else [])
}

// The works that a ballot names, as places in `names`.
pub spec fn picks_of(paper: [Story], spellings: [Spelling], names: [Story]) -> [Size] {
  paper.filter_map(story => number_of(story, spellings, names))
}

pub spec fn number_of(story: Story, spellings: [Spelling], names: [Story]) -> Size? {
  spelling =
    try spellings.last_where(other => other.written == story and names.has(other.counts_as))
  place_of(spelling.counts_as, names)
}

pub spec fn place_of(name: Story, names: [Story]) -> Size? {
  Size.of(try names.find_last_where(other => other == name))
}

// Whether the paper has any of the spellings that count as this name.
pub spec fn is_on(name: Story, paper: [Story], spellings: [Spelling]) -> Bool {
  paper.any(story => is_spelling_of(story, name, spellings))
}

// A ballot reaches the count with each work that it has a spelling of, and with no other.
pub proof fn picks_follow_merges(
  paper: [Story],
  spellings: [Spelling],
  names: [Story],
  work: Size,
) {
  require spellings.all_distinct(spelling => spelling.written)
  require names.all_distinct(name => name), work < names.size
  claim picks_of(paper, spellings, names).has(work) == is_on(names[work], paper, spellings)

  prove every story in paper {
    (number_of(story, spellings, names) == work) == is_spelling_of(story, names[work], spellings)
  }
}

// So a work is on as many ballots as there are papers with any of its spellings.
pub proof fn ballots_follow_merges(
  papers: [[Story]],
  spellings: [Spelling],
  names: [Story],
  work: Size,
) {
  require spellings.all_distinct(spelling => spelling.written)
  require names.all_distinct(name => name), work < names.size
  claim tally.times_named(work, merged_papers(papers, spellings, names))
    == papers.count(paper => is_on(names[work], paper, spellings))

  if papers.is_empty() { return }
  last = papers.size - 1
  ballots_follow_merges(papers[..last], spellings, names, work)
  picks_follow_merges(papers[last], spellings, names, work)
}

// Two ballots that name the same works give each the same share, whichever spellings they use, and
// however many. So naming a work twice under different spellings counts once.
pub proof fn spellings_count_once(
  a: [Story],
  b: [Story],
  spellings: [Spelling],
  names: [Story],
  is_in: [Bool],
  work: Size,
) {
  require spellings.all_distinct(spelling => spelling.written)
  require names.all_distinct(name => name), work < names.size, is_in.size == names.size
  require every name in names { is_on(name, a, spellings) == is_on(name, b, spellings) }

  spec (first, second) = (picks_of(a, spellings, names), picks_of(b, spellings, names))
  claim first.has(work) == second.has(work)
  claim share_for(work, first, is_in) == share_for(work, second, is_in)

  prove every other: Size {
    if other < names.size { first.has(other) == second.has(other) }
  } by {
    picks_follow_merges(a, spellings, names, other)
    picks_follow_merges(b, spellings, names, other)
  }

  tally.repeats_count_once(first, second, is_in, work)
}
