// Pairs of works that may be the same, for a clerk to decide. share/likeness.stet says what makes
// two look alike.
import ../share/likeness { Reading }
import ../share/story { Story, Work }
import ./state { Distinction }

pub data Suggestion { first: Work, second: Work }

// A hundred similar titles make thousands of pairs, so the desk gets this many at a time.
const max_suggestions = 12

pub fn find(works: [Work], distinctions: [Distinction]) -> List<Suggestion> {
  readings = works.map(work => Set.of(work.spellings + [work.name]).into_list().map(Reading.new))
  var found = List<Suggestion>()
  for i, first in works {
    for j in i + 1..works.size {
      if not readings[i].any(a => readings[j].any(b => a.is_like(b))) { continue }
      if distinctions.any(distinction => sets_apart(distinction, first, works[j])) { continue }
      found.push(Suggestion { first, second: works[j] })
      if found.size == max_suggestions { return found }
    }
  }

  found
}

fn sets_apart(distinction: Distinction, a: Work, b: Work) -> Bool {
  Distinction { first, second } = distinction
  (a.goes_by(first) and b.goes_by(second)) or (a.goes_by(second) and b.goes_by(first))
}
