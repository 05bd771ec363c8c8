// Counting and publishing are one step, so a clerk can't look at a result and then merge again.
import calls { Seen }
import random
import server/backend { After, Staff, Tx }
import server/store
import ../share/story { Story, Work }
import ./access
import ./catalog
import ./count
import ./meaning { listed, merged_papers, papers }
import ./soundness { are_names_of, is_sound }
import ./state { Award, Count, State }

// `seen` is the fingerprint of the works and rulings that the clerk was shown. A transaction can't
// draw a random number, so the lot's seed is drawn here, and Publication's `save` is the
// transaction.
export mutation publish(_: Staff, id: Text, seen: Seen<Text>) -> After<Publication, ()> {
  After(Publication { id, seen, seed: Random.below(Int.max_value()) })
}

data Publication { id: Text, seen: Seen<Text>, seed: Int }

Publication is backend.Change {
  // It's inline so that the proof of `always_finishes` can look inside it.
  inline fn save(self, _clerk: Staff, edit db: State, edit tx: Tx) {
    claim succeeds
      == ((old db).awards.row(@id)?.stage == :merging
        and @seen.value == catalog.fingerprint(catalog.spellings(old db, @id)))
    claim if succeeds { db.awards.row(@id)?.stage == :published }
    claim if succeeds and is_sound(old db, @id) { is_sound(db, @id) }

    award = access.award_at(db, @id, :merging)
    spellings = catalog.spellings(db, @id)
    @seen.check_unchanged(catalog.fingerprint(spellings))
    (eligible, _) = catalog.by_ruling(spellings)
    works = draw_lots(eligible, @seed)
    prove if meaning.is_unambiguous(spellings) { are_names_of(works, listed(db, @id)) }

    places = award.terms.places
    db.awards.put(@id, Award { ..award, stage: :published })
    ballots = access.counted_ballots(db, @id, works) else panic("every change keeps an award sound")
    rounds = count.run(ballots, works.size, places)
    proof {
      merged = merged_papers(papers(db, @id), listed(db, @id), works)
      count.same_count(rounds, ballots, merged, works.size, places)
    }

    db.counts.insert(@id, Count { works, rounds, published_at: tx.now })
  }
}

fn draw_lots(works: [Work], seed: Int) -> List<Story> {
  claim is_permutation(result, works.map(work => work.name))

  var names = works.map(work => copy work.name), lot = random.new(seed)
  lot.shuffle(edit names)
  names
}

// Publishing is the only road to a shortlist, so it has to work whatever was written and merged.
// Nothing calls this. The panics that it leaves out are the store's checks on its own walks.
pub fn always_finishes(edit db: State, edit tx: Tx, clerk: Staff, id: Text, seed: Int) -> Bool {
  proved require is_sound(db, id) and db.awards.row(id)?.stage == :merging
  claim never panics except [
    store.panic_too_many_rows,
    store.panic_missing_row,
    store.panic_key_has_wrong_type,
  ]
  claim terminates
  claim succeeds and result

  seen = Seen.of(catalog.fingerprint(catalog.spellings(db, id)))
  Publication { id, seen, seed }.save(clerk, edit db, edit tx)
  soundness.audit(db, id)
}
