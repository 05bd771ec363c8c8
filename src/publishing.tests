import tasks
import server/scenarios { TestClient, anonymous, kill, start }
import ../share/story { Story }
import ./account { joined, signed_in }
import ./awards { open_award }
import ./ballots { cast }
import ./desk { close_now, merge_as, works_named }
import ./main { play }
import ./people { invited }
import ./results { Outcome }

with scenarios

pub fn publish_now(clerk: TestClient, id: Str) {
  clerk.send(Server.publishing.publish(id, seen_by(clerk, id)))
}

fn seen_by(clerk: TestClient, id: Str) -> Seen<Text> {
  Seen.of(clerk.send(Server.desk.show(id)).fingerprint)
}

fn outcome_for(member: TestClient, id: Str) -> Outcome {
  member.send(Server.results.outcome(id)) else panic("it isn't published")
}

// Returns the clerk, Ann, and an award with two places that's ready to count. By hand, its points
// go:
//
//              Ash (3 ballots)   Moths (3)   Salt (2)   Tides (1)
//     Round 1  1 5/6             1 1/3       5/6        1           Tides leaves, and not Salt.
//     Round 2  1 5/6             1 1/3       5/6                    Salt leaves.
//     The end  2                 2
pub fn ready_award() -> (TestClient, TestClient, Text) {
  (clerk, ann) = (signed_in("admin"), joined("ann"))
  id = open_award(clerk)
  cast(ann, id, ["Ash", "Moths", "Salt"])
  cast(joined("bo"), id, ["Moths", "mohts", "Salt"])
  cast(joined("cy"), id, ["Ash", "mohts"])
  cast(joined("di"), id, ["Ash"])
  cast(joined("ed"), id, ["Tides"])

  // A ballot that has been emptied isn't counted, and nor is what was on it.
  cast(clerk, id, ["Winter"])
  clerk.send(Server.ballots.remove(id, Story { title: "Winter" }))

  close_now(clerk, id)
  merge_as(clerk, id, ["mohts", "Moths"], "Moths")
  (clerk, ann, id)
}

test "the count uses the merged titles, and nobody sees it until it's published" {
  play(() => {
    (clerk, ann, id) = ready_award()
    expect clerk.send(Server.results.outcome(id)) is none
    expect ann.send(Server.publishing.publish(id, seen_by(clerk, id))) fails e
      and e.kind is :forbidden
    publish_now(clerk, id)

    fates = outcome_for(ann, id).fates
    expect fates.map(fate => fate.ballots) == [3, 3, 2, 1]
    expect fates.map(fate => fate.left_in) == [none, none, some(2), some(1)]
    expect anonymous().send(Server.results.outcome(id)) fails e and e.kind is :signed_out
  })
}

test "a published count can't be run again or merged further, and survives a restart" {
  play(() => {
    (clerk, ann, id) = ready_award()
    publish_now(clerk, id)
    first = outcome_for(ann, id)
    expect publish_now(clerk, id) fails e and e.message.contains("already been published")
    expect merge_as(clerk, id, ["Ash", "Salt"], "Ash") fails e
      and e.message.contains("already been published")
    kill()
    start([])
    expect outcome_for(ann, id) == first
  })
}

test "a clerk can't publish merges that they haven't seen" {
  play(() => {
    (clerk, _, id) = ready_award()
    seen = seen_by(clerk, id)
    (titles, author) = each((["Ash", "Salt"][..], ""), (["Ash"][..], "Lind"))
    clerk.send(Server.desk.merge(id, works_named(clerk, id, titles), Story {
      title: "Ash",
      author,
    }))

    expect clerk.send(Server.publishing.publish(id, seen)) fails e and e.code == "changed_elsewhere"
  })
}

test "of a merge and a publication that are sent at once, only one is accepted" {
  play(() => {
    simulate(only: [], () => {
      clerk = signed_in("admin")
      id = open_award(clerk)
      cast(clerk, id, ["Ash", "Tides"])
      close_now(clerk, id)
      (seen, works) = (seen_by(clerk, id), works_named(clerk, id, ["Ash", "Tides"]))
      replies = tasks.map_index(2, i => if i == 0 {
        clerk.post_call(Server.desk.merge(id, works, works[0].name))
      } else {
        clerk.post_call(Server.publishing.publish(id, seen))
      })

      if clerk.send(Server.results.outcome(id)) is some(outcome) {
        expect replies[0].contains("already been published") and outcome.fates.size == 2
      } else {
        expect replies[1].contains("changed_elsewhere")
        expect clerk.send(Server.desk.show(id)).works.size == 1
      }
    })
  })
}

test "the ballot of a member who is later disabled still counts" {
  play(() => {
    (clerk, (leaver, leaver_id)) = (signed_in("admin"), invited("bo"))
    id = open_award(clerk)
    cast(leaver, id, ["Farewell"])
    clerk.send(Server.people.set_disabled(leaver_id, true))
    close_now(clerk, id)
    publish_now(clerk, id)
    expect outcome_for(clerk, id).fates.map(fate => fate.ballots) == [1]
  })
}

test "a count is published whole, even if the server crashes or its disk fails" {
  play(() => {
    (clerk, ann, id) = ready_award()
    (same_call, seen) = (clerk.with_header("idempotency-key", "publish"), seen_by(clerk, id))
    _ = simulate(() => same_call.post_call(Server.publishing.publish(id, seen)))
    same_call.send(Server.publishing.publish(id, seen))
    expect outcome_for(ann, id).round_count == 2
  })
}

// Publishes an award with one place, whose only ballot has these titles.
pub fn publish_one_ballot(clerk: TestClient, titles: [Str]) -> Text {
  id = open_award(clerk, places: 1)
  cast(clerk, id, titles)
  close_now(clerk, id)
  publish_now(clerk, id)
  id
}

test "a dead heat is settled by lot, and not by the alphabet" {
  play(() => {
    clerk = signed_in("admin")
    var ash_wins = 0
    for _ in 0..24 {
      drawn = outcome_for(clerk, publish_one_ballot(clerk, ["Ash", "Tides"]))
      expect drawn.ended_by_lot
      if drawn.fates[0].left_in is none { ash_wins += 1 }
    }

    expect 0 < ash_wins < 24
  })
}

test "every order of the lot is about as likely as any other" {
  works = ["Ash", "Moths", "Tides"].map(title => Work { name: Story { title }, spellings: [] })
  var draws = Map<List<Story>, Int>()
  for seed in 0..6000 { draws.get_or_insert(draw_lots(works, seed), 0) += 1 }
  expect draws.size == 6 and draws.all((_, times) => 900 < times < 1100)
}
