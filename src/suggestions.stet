// Pairs of works that may be the same, for a clerk to decide.
import ../share/likeness { Gist }
import ../share/story { Work }
import ./state { Distinction }

pub data Suggestion { first: Work, second: Work }

// A hundred similar titles make thousands of pairs, so the desk gets this many at a time.
const max_suggestions = 12

pub fn find(works: [Work], distinctions: [Distinction]) -> List<Suggestion> {
  gists = works.map(work => (work.spellings + [work.name]).map(story => Gist(story.title)))
  var found = List<Suggestion>()
  for i, first in works {
    for j in i + 1..works.size {
      if not gists[i].any(gist => gists[j].any(other => gist.is_like(other))) { continue }
      if distinctions.any(distinction => sets_apart(distinction, first, works[j])) { continue }
      found.push(Suggestion { first, second: works[j] })
      if found.size == max_suggestions { return found }
    }
  }

  found
}

fn sets_apart(distinction: Distinction, a: Work, b: Work) -> Bool {
  Distinction { first, second } = distinction
  (a.goes_by(first) and b.goes_by(second)) or (a.goes_by(second) and b.goes_by(first))
}
