import tasks
import server/scenarios { anonymous, kill, start }
import ../share/story { Story }
import ./desk
import ./helpers {
  cast, close_now, closed_award, id_of, joined, merge_as, open_award, outcome_for, publish_now,
  published_award, ready_award, seen_by, signed_in, works_named,
}
import ./main { play }
import ./people
import ./results

with scenarios

test "the count uses the merged titles, and nobody sees it until it's published" {
  play(() => {
    (clerk, ann, id) = ready_award()
    expect clerk.send(Server.results.outcome(id)) is none
    expect ann.send(Server.publishing.publish(id, seen_by(clerk, id))) fails e
      and e.kind is :forbidden
    publish_now(clerk, id)

    fates = outcome_for(ann, id).fates
    expect fates.map(fate => fate.ballots) == [3, 3, 2, 1]
    expect fates.map(fate => fate.left_in) == [none, none, some(2), some(1)]
    expect anonymous().send(Server.results.outcome(id)) fails e and e.kind is :signed_out
  })
}

test "a published count can't be run again or merged further, and survives a restart" {
  play(() => {
    (clerk, ann, id) = ready_award()
    publish_now(clerk, id)
    first = outcome_for(ann, id)
    expect publish_now(clerk, id) fails e and e.message.contains("already been published")
    expect merge_as(clerk, id, ["Ash", "Salt"], "Ash") fails e
      and e.message.contains("already been published")
    kill()
    start([])
    expect outcome_for(ann, id) == first
  })
}

test "a clerk can't publish merges that they haven't seen" {
  play(() => {
    (clerk, _, id) = ready_award()
    seen = seen_by(clerk, id)
    (titles, author) = each((["Ash", "Salt"][..], ""), (["Ash"][..], "Lind"))
    clerk.send(Server.desk.merge(id, works_named(clerk, id, titles), Story {
      title: "Ash",
      author,
    }))

    expect clerk.send(Server.publishing.publish(id, seen)) fails e and e.code == "changed_elsewhere"
  })
}

test "of a merge and a publication that are sent at once, only one is accepted" {
  play(() => {
    simulate(only: [], () => {
      clerk = signed_in("admin")
      id = closed_award(clerk, [(clerk, ["Ash", "Tides"])])
      (seen, works) = (seen_by(clerk, id), works_named(clerk, id, ["Ash", "Tides"]))
      replies = tasks.map_index(2, i => if i == 0 {
        clerk.post_call(Server.desk.merge(id, works, works[0].name))
      } else {
        clerk.post_call(Server.publishing.publish(id, seen))
      })

      if clerk.send(Server.results.outcome(id)) is some(outcome) {
        expect replies[0].contains("already been published") and outcome.fates.size == 2
      } else {
        expect replies[1].contains("changed_elsewhere")
        expect clerk.send(Server.desk.show(id)).works.size == 1
      }
    })
  })
}

test "the ballot of a member who is later disabled still counts" {
  play(() => {
    (clerk, leaver) = (signed_in("admin"), joined("bo"))
    id = open_award(clerk)
    cast(leaver, id, ["Farewell"])
    clerk.send(Server.people.set_disabled(id_of(clerk, "bo"), true))
    close_now(clerk, id)
    publish_now(clerk, id)
    expect outcome_for(clerk, id).fates.map(fate => fate.ballots) == [1]
  })
}

test "a count is published whole, even if the server crashes or its disk fails" {
  play(() => {
    (clerk, ann, id) = ready_award()
    (same_call, seen) = (clerk.with_header("idempotency-key", "publish"), seen_by(clerk, id))
    _ = simulate(() => same_call.post_call(Server.publishing.publish(id, seen)))
    same_call.send(Server.publishing.publish(id, seen))
    expect outcome_for(ann, id).round_count == 2
  })
}

test "a dead heat is settled by lot, and not by the alphabet" {
  play(() => {
    clerk = signed_in("admin")
    var ash_wins = 0
    for _ in 0..24 {
      drawn = outcome_for(clerk, published_award(clerk, [(clerk, ["Ash", "Tides"])], places: 1))
      expect drawn.ended_by_lot
      if drawn.fates[0].left_in is none { ash_wins += 1 }
    }

    expect 0 < ash_wins < 24
  })
}

test "every order of the lot is about as likely as any other" {
  works = ["Ash", "Moths", "Tides"].map(title => Work { name: Story { title }, spellings: [] })
  var draws = Map<List<Story>, Int>()
  for seed in 0..6000 { draws.get_or_insert(draw_lots(works, seed), 0) += 1 }
  expect draws.size == 6 and draws.all((_, times) => 900 < times < 1100)
}
