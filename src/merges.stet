// What the desk's claims mean by a merge, a separation and a ruling. `was` is an award's spellings
// before one, and `now` is those after it. None of this runs.
import ../share/story { Reason, Story, Work }
import ./meaning { are_works_of, is_no_later, is_spelling_of, is_unambiguous, is_work, written }
import ./state { Spelling }

pub spec fn reassigned(
  spelling: Spelling,
  moved: [Story],
  name: Story,
  ruling: Reason?,
) -> Spelling {
  if moved.has(spelling.written) {
    Spelling { ..spelling, counts_as: name, ruling }
  } else {
    spelling
  }
}

pub spec fn is_among(spelling: Spelling, works: [Work]) -> Bool {
  works.any(work => work.spellings.has(spelling.written))
}

// Whether the works are as they're listed, and no other work has this name or is spelled so.
pub spec fn may_merge(spellings: [Spelling], works: [Work], name: Story) -> Bool {
  works.all(work => is_work(work, spellings)) and every other in spellings {
    is_among(other, works) or (other.counts_as != name and other.written != name)
  }
}

// Whether those of the works that are ruled out all have one reason.
pub spec fn rulings_agree(works: [Work]) -> Bool {
  every a in works {
    every b in works { a.ruling is none or b.ruling is none or a.ruling == b.ruling }
  }
}

pub spec fn joint_ruling(works: [Work]) -> Reason? {
  (try works.first_where(work => work.ruling is not none)).ruling
}

// The chosen works' spellings count as this name and have this ruling, and every other is as it
// was.
pub spec fn is_merge(
  now: [Spelling],
  was: [Spelling],
  works: [Work],
  name: Story,
  ruling: Reason?,
) -> Bool {
  now.size == was.size and every i, spelling in was {
    now[i]
      == (if is_among(spelling, works) {
        Spelling { ..spelling, counts_as: name, ruling }
      } else {
        spelling
      })
  }
}

// The spellings that count as this name have this ruling, and nothing else has changed.
pub spec fn is_ruling(now: [Spelling], was: [Spelling], name: Story, ruling: Reason?) -> Bool {
  now.size == was.size and every i, spelling in was {
    now[i] == (if spelling.counts_as == name { Spelling { ..spelling, ruling } } else { spelling })
  }
}

// No work was split, and none was merged unless it's one of these.
pub spec fn joins_only(now: [Spelling], was: [Spelling], works: [Work]) -> Bool {
  now.size == was.size and every i, a in was {
    every j, b in was {
      are_one_work(now[i], now[j])
        == (are_one_work(a, b) or (is_among(a, works) and is_among(b, works)))
    }
  }
}

// The story counts as itself. If its work was named after it, the rest take the name of one of
// their own spellings. Every other spelling is as it was, and so is every ruling.
pub spec fn is_separation(now: [Spelling], was: [Spelling], story: Story) -> Bool {
  now.size == was.size and every i, spelling in was {
    now[i].written == spelling.written
      and now[i].ruling == spelling.ruling
      and if spelling.written == story {
        now[i].counts_as == story
      } else if spelling.counts_as == story {
        is_next_name(now[i].counts_as, story, was)
      } else {
        now[i] == spelling
      }
  }
}

// Whether this comes first in the alphabet, of the work's spellings other than its name.
spec fn is_next_name(next: Story, name: Story, spellings: [Spelling]) -> Bool {
  next != name and is_spelling_of(next, name, spellings) and every other in spellings {
    other.counts_as != name or other.written == name or is_no_later(next, other.written)
  }
}

// The story is alone, and no other spellings were joined or parted.
pub spec fn parts_only(now: [Spelling], was: [Spelling], story: Story) -> Bool {
  now.size == was.size and every i, a in was {
    every j, b in was {
      are_one_work(now[i], now[j])
        == (i == j or (are_one_work(a, b) and a.written != story and b.written != story))
    }
  }
}

spec fn are_one_work(a: Spelling, b: Spelling) -> Bool { a.counts_as == b.counts_as }

// ## Lemmas

pub proof fn members_of_work(work: Work, spellings: [Spelling]) {
  require is_work(work, spellings), spellings.all_distinct(spelling => spelling.written)
  claim every spelling in spellings {
    work.spellings.has(spelling.written) == (spelling.counts_as == work.name)
  }

  claim every story in work.spellings { is_spelling_of(story, work.name, spellings) }
}

proof fn among_by_name(spellings: [Spelling], works: [Work]) {
  require is_unambiguous(spellings), works.all(work => is_work(work, spellings))
  claim every spelling in spellings {
    is_among(spelling, works) == works.any(work => work.name == spelling.counts_as)
  }

  prove every work in works {
    every spelling in spellings {
      work.spellings.has(spelling.written) == (spelling.counts_as == work.name)
    }
  } by {
    members_of_work(work, spellings)
  }
}

pub proof fn rivals_for_name(spellings: [Spelling], all: [Work], chosen: [Work], name: Story) {
  require is_unambiguous(spellings), are_works_of(all, spellings), chosen.all(work => all.has(work))
  claim may_merge(spellings, chosen, name) == not all.any(
    other => not chosen.has(other) and (other.name == name or other.spellings.has(name))
  )

  among_by_name(spellings, chosen)
  prove every work in all {
    every spelling in spellings {
      work.spellings.has(spelling.written) == (spelling.counts_as == work.name)
    }
  } by {
    members_of_work(work, spellings)
  }

  prove every work in all {
    if work.spellings.has(name) { is_spelling_of(name, work.name, spellings) }
  } by {
    members_of_work(work, spellings)
  }

  prove every work in all {
    every spelling in spellings {
      if spelling.counts_as == work.name { is_among(spelling, chosen) == chosen.has(work) }
    }
  }
}

pub proof fn merge_is_safe(
  now: [Spelling],
  was: [Spelling],
  works: [Work],
  name: Story,
  ruling: Reason?,
) {
  require is_unambiguous(was), may_merge(was, works, name), is_merge(now, was, works, name, ruling)
  claim joins_only(now, was, works)
  claim is_unambiguous(now) and written(now) == written(was)

  among_by_name(was, works)
}

pub proof fn ruling_is_safe(now: [Spelling], was: [Spelling], work: Work, ruling: Reason?) {
  require is_unambiguous(was), is_work(work, was)
  require now == was.map(spelling => reassigned(spelling, work.spellings, work.name, ruling))
  claim is_ruling(now, was, work.name, ruling)
  claim is_unambiguous(now) and written(now) == written(was)

  members_of_work(work, was)
}

pub proof fn first_of_rest(work: Work, spellings: [Spelling], story: Story, next: Story) {
  require is_unambiguous(spellings), is_work(work, spellings)
  require work.spellings.filter(other => other != story).first() == next
  claim if work.name == story { is_next_name(next, story, spellings) }

  members_of_work(work, spellings)
  prove every other in work.spellings { other == story or is_no_later(next, other) }
}

pub proof fn separation_is_safe(now: [Spelling], was: [Spelling], story: Story) {
  require is_unambiguous(was), is_separation(now, was, story)
  claim parts_only(now, was, story)
  claim is_unambiguous(now) and written(now) == written(was)
}
