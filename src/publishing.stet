// Counting and publishing are one step, so a clerk can't look at a result and then merge again.
import calls { Seen }
import random
import server/backend { After, Staff, Tx }
import ./access
import ./catalog
import ./count
import ./state { Award, Count, State }

// `seen` is the fingerprint of the works that the clerk was shown. A transaction can't draw a
// random number, so the lot's seed is drawn here, and Publication's `save` is the transaction.
export mutation publish(_: Staff, id: Text, seen: Seen<Text>) -> After<Publication, ()> {
  After(Publication { id, seen, seed: Random.below(Int.max_value()) })
}

data Publication { id: Text, seen: Seen<Text>, seed: Int }

Publication is backend.Change {
  fn save(self, _clerk: Staff, edit db: State, edit tx: Tx) {
    award = access.award_at(db, @id, :merging)
    @seen.check_unchanged(catalog.fingerprint(db, @id))

    var works = catalog.works(db, @id).map(work => copy work.name), lot = random.new(@seed)
    lot.shuffle(edit works)

    db.awards.put(@id, Award { ..award, stage: :published })
    rounds = count.run(access.counted_ballots(db, @id, works), works.size, award.terms.places)
    db.counts.insert(@id, Count { works, rounds, published_at: tx.now })
  }
}
