import tasks
import server/scenarios { TestClient, kill, start }
import ./account { joined, signed_in }
import ./main { play }
import ./people { invited }
import ./results { Outcome, close_papers, publish_papers }
import ./rounds
import ./ruling_out { eleven_papers, rule_out }

with scenarios

fn outcome_for(reader: TestClient, id: Str) -> Outcome {
  reader.send(Server.results.outcome(id)) else panic("it isn't published")
}

fn withdraw_now(clerk: TestClient, id: Str, title: Str, reason: Str = "The author declined") {
  seen = Seen.of(outcome_for(clerk, id).withdrawals.size)
  clerk.send(Server.withdrawing.withdraw(id, Story { title }, seen, reason))
}

fn shortlist(reader: TestClient, id: Str) -> List<Text> {
  chosen = outcome_for(reader, id).fates.filter(fate => fate.placing is :finalist | :called_up)
  chosen.map(fate => Text(fate.work.name.title))
}

// The eleven papers shortlist Birch and Moths, and their reserves are Ash, Cedar and Dune.
test "each withdrawal calls up the next reserve, changes no round, and survives a restart" {
  play(() => {
    clerk = signed_in("admin")
    id = publish_papers(clerk, eleven_papers)
    published = List.filled_by(4, done => clerk.send(Server.rounds.show(id, done + 1)))
    var shortlists = List<Text>()
    for title in ["Moths", "Ash", "Birch", "Cedar"] {
      withdraw_now(clerk, id, title, reason: " {title}  declined")
      shortlists.push(shortlist(clerk, id).join(" "))
    }

    expect shortlists == ["Ash Birch", "Birch Cedar", "Cedar Dune", "Dune"]
    kill()
    start([])
    expect outcome_for(clerk, id).withdrawals
        .map(entry => "{entry.reason}: {entry.replacement?.title else "none"}")
      == [
        "Moths declined: Ash",
        "Ash declined: Cedar",
        "Birch declined: Dune",
        "Cedar declined: none",
      ]
    expect List.filled_by(4, done => clerk.send(Server.rounds.show(id, done + 1))) == published
  })
}

test "only a clerk withdraws, with a reason, and only a work that's on the shortlist" {
  play(() => {
    clerk = signed_in("admin")
    id = publish_papers(clerk, eleven_papers)
    withdraw_now(clerk, id, "Birch", reason: "é".repeat(200))
    before = outcome_for(clerk, id)
    for title in ["Cedar", "Birch", "Tides"] {
      expect withdraw_now(clerk, id, title) fails e and e.message.contains("isn't on the shortlist")
    }

    for reason in ["   ", "é".repeat(201)] {
      expect withdraw_now(clerk, id, "Moths", reason: reason) fails e
        and e.message.contains("Give a reason")
    }

    expect rule_out(clerk, id, "Dune", "Too long") fails e
      and e.message.contains("already been published")
    expect withdraw_now(joined("ann"), id, "Moths") fails e and e.kind is :forbidden
    expect outcome_for(clerk, id) == before and shortlist(clerk, id) == ["Ash", "Moths"]
  })
}

test "nothing is withdrawn before the count" {
  play(() => {
    clerk = signed_in("admin")
    (id, _) = close_papers(clerk, ["Ash"])
    call = Server.withdrawing.withdraw(id, Story { title: "Ash" }, Seen.of(0), "Declined")
    expect clerk.send(call) fails e and e.message.contains("has no shortlist")
  })
}

test "of two withdrawals that are sent at once, only one is accepted" {
  play(() => {
    clerks = [signed_in("admin"), invited("cy", :clerk).0]
    (id, titles) = (publish_papers(clerks[0], eleven_papers), ["Birch", "Moths"])
    simulate(only: [], () => {
      replies = tasks.map_index(2, i => {
        clerks[i].post_call(
          Server.withdrawing.withdraw(id, Story { title: titles[i] }, Seen.of(0), "Declined")
        )
      })

      refused = replies.find_where(reply => reply.contains("The shortlist has changed"))
        else panic("one is refused")
      expect shortlist(clerks[0], id) == ["Ash", titles[refused]]
    })
  })
}

test "a withdrawal is made once, even if the server crashes or its reply is lost" {
  play(() => {
    clerk = signed_in("admin")
    id = publish_papers(clerk, ["Ash Birch", "Ash Birch", "Ash Birch", "Cedar"])
    same_call = clerk.with_header("idempotency-key", "withdraw")
    call = Server.withdrawing.withdraw(id, Story { title: "Ash" }, Seen.of(0), "Declined")
    _ = simulate(() => same_call.post_call(call))
    same_call.send(call)
    expect shortlist(clerk, id) == ["Birch", "Cedar"]
      and outcome_for(clerk, id).withdrawals.size == 1
  })
}
