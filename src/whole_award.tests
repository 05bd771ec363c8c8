// Runs generated awards through the real server, beside a plain model that knows only titles. This
// covers what the proofs stop short of: the calls, and that reading a count doesn't panic.
import calls { Seen }
import server/scenarios { TestClient }
import ../share/points { one_point }
import ../share/story { Reason, Story, Work }
import ./desk
import ./helpers { cast, close_now, joined, open_award, publish_now, signed_in }
import ./main { play }
import ./results
import ./rounds
import ./withdrawing

with scenarios

// With so few titles, ballots overlap and merges collide. No ballot has `fresh`.
type Title = ash | birch | cedar | dawn | elm | fresh
type Paper = List<Title> where it.size <= 4
type Papers = List<Paper> where it.size <= 5
type Fault = too_long | too_old
type Step = merge(Title, Title, Title) | separate(Title) | rule_out(Title, Fault) | reinstate(Title)
type Steps = List<Step> where it.size <= 6
type Titles = List<Title> where it.size <= 6
type FewPlaces = Int where 1 <= it <= 3

// `names` has the name that each spelling counts as, and `faults` is by a work's name.
data Model {
  papers: List<List<Title>>,
  names: Map<Title, Title>,
  faults: Map<Title, Fault> = Map(),
}

test "a whole award agrees with a plain model" (
  papers: Papers,
  steps: Steps,
  places: FewPlaces,
  withdrawn: Titles,
) {
  set_time_limit(5m)
  play(() => run_award(papers, steps, places, withdrawn))
}

test "a work that's spelled three ways is merged, renamed and partly separated" {
  papers: List<Paper> = [[:ash, :birch, :cedar, :dawn], [:birch, :elm], [:cedar, :ash], [:dawn], []]
  steps: List<Step> = [
    :merge(:ash, :birch, :fresh),
    :merge(:cedar, :dawn, :birch),  // This is refused, since another work is spelled so.
    :merge(:ash, :cedar, :ash),
    :separate(each(:ash, :birch, :elm)),
  ]

  play(() => run_award(papers, steps, 1, Title.all[..] + Title.all))
}

test "works that are ruled out are merged, separated and reinstated" {
  papers: List<Paper> = [[:ash, :birch, :cedar, :dawn], [:birch, :elm], [:cedar, :ash], [:dawn], []]
  steps: List<Step> = [
    :rule_out(:birch, :too_long),
    :rule_out(:dawn, :too_old),
    :merge(:birch, :dawn, :dawn),  // This is refused, since their reasons differ.
    :merge(:ash, :birch, each(:ash, :birch, :fresh)),
    each(:separate(:ash), :separate(:elm)),
    :reinstate(each(:birch, :dawn)),
  ]

  play(() => run_award(papers, steps, 1, Title.all[..] + Title.all))
}

fn run_award(papers: [Paper], steps: [Step], places: Int, withdrawn: [Title]) {
  clerk = signed_in("admin")
  (id, other_id) = (open_award(clerk, ballot_size: 4, places: places), open_award(clerk))
  var model = Model { papers: [], names: Map() }, members = List<TestClient>()
  for i, drawn in papers {
    paper = Set.of(drawn.filter(title => title != :fresh)).into_list()
    members.push(joined("member{i}"))
    cast(members[i], id, paper.map(title => title.name))
    cast(members[i], other_id, ["ash", "fresh"])
    for title in paper { model.names[title] = title }
    model.papers.push(paper)
  }

  for award in [id, other_id] { close_now(clerk, award) }
  expect clerk.send(Server.desk.show(id)).works == model.works()
  for step in steps {
    was = clerk.send(Server.desk.show(id))
    take_step(clerk, id, edit model, step)
    shown = clerk.send(Server.desk.show(id))
    expect shown.works == model.works()
    expect (shown.fingerprint == was.fingerprint) == (shown.works == was.works)
  }

  publish_now(clerk, id)
  check_count(clerk, id, model, [], places)
  check_withdrawals(clerk, id, withdrawn)
  if members.first() is some(member) { check_count(member, id, model, model.papers[0], places) }
}

fn story(title: Title) -> Story { Story { title: title.name } }

fn Model.spelled(self, name: Title) -> List<Title> {
  Title.all.filter(title => @names.get(title) == name)
}

fn Model.work(self, name: Title) -> Work {
  Work {
    name: story(name),
    spellings: @spelled(name).map(story),
    ruling: @faults.get(name).map(fault => Reason(fault.name)),
  }
}

fn Model.work_names(self) -> List<Title> { Title.all.filter(name => not @spelled(name).is_empty()) }

fn Model.works(self) -> List<Work> { @work_names().map(name => @work(name)) }

fn take_step(clerk: TestClient, id: Str, edit model: Model, step: Step) {
  match step {
    :merge(a, b, name) => {
      chosen =
        model.work_names().filter(work => model.names.get(a) == work or model.names.get(b) == work)
      is_taken =
        model.names.any((title, work) => not chosen.has(work) and (title == name or work == name))
      reply =
        clerk.post_call(Server.desk.merge(id, chosen.map(work => model.work(work)), story(name)))
      faults = chosen.filter_map(work => model.faults.get(work))
      is_mixed = faults.any(fault => fault != faults[0])
      expect reply.contains("different reasons") == is_mixed
      expect reply.contains("Another work goes by that name") == (is_taken and not is_mixed)
      if is_taken or is_mixed { return }
      for work in chosen { model.faults.swap_remove(work) }
      if faults.first() is some(fault) { model.faults[name] = fault }
      for title in chosen.flat_map(work => model.spelled(work)) { model.names[title] = name }
    }
    :separate(title) => {
      work = copy model.names.get(title) else return
      clerk.send(Server.desk.separate(id, model.work(work), story(title)))
      rest = model.spelled(work).filter(other => other != title)
      if work == title {
        for other in rest { model.names[other] = rest[0] }
      }

      model.names[title] = title
      fault = model.faults.swap_remove(work) else return
      for part in rest + [title] { model.faults[model.names[part]] = fault }
    }
    :rule_out(title, fault) => {
      work = copy model.names.get(title) else return
      reply = clerk.post_call(Server.desk.rule_out(id, model.work(work), fault.name))
      expect reply.contains("already been ruled out") == model.faults.has(work)
      if not model.faults.has(work) { model.faults[work] = fault }
    }
    :reinstate(title) => {
      work = copy model.names.get(title) else return
      reply = clerk.post_call(Server.desk.reinstate(id, model.work(work)))
      expect reply.contains("isn't ruled out") == not model.faults.has(work)
      model.faults.swap_remove(work)
    }
  }
}

fn Model.is_on(self, work: Title, paper: [Title]) -> Bool {
  paper.any(title => @names.get(title) == work)
}

fn Model.ballots_for(self, work: Title) -> Int { @papers.count(paper => @is_on(work, paper)) }

// It adds twelfths, since a paper has at most four works.
fn Model.points_for(self, work: Title, left: [Title]) -> Int {
  if not left.has(work) { return 0 }
  naming = @papers.filter(paper => @is_on(work, paper))
  naming.sum(paper => 12 / left.count(other => @is_on(other, paper))) * one_point / 12
}

fn check_count(reader: TestClient, id: Str, model: Model, mine: [Title], places: Int) {
  outcome = reader.send(Server.results.outcome(id)) else panic("it's published")
  names = model.work_names().filter(work => not model.faults.has(work))
  expect outcome.fates.map(fate => copy fate.work) == names.map(name => model.work(name))
  expect outcome.ruled_out
    == model.work_names().filter(work => model.faults.has(work)).map(work => {
      results.RuledOut {
        work: model.work(work),
        ballots: model.ballots_for(work),
        is_mine: model.is_on(work, mine),
      }
    })

  expect outcome.ballot_count == model.papers.count(paper => not paper.is_empty())
  expect outcome.round_count == max(0, names.size - places)

  var lots = Map<Title, Int>(), left_in = Map<Title, Int>()
  for i, name in names { lots[name] = outcome.fates[i].lot }
  var left = copy names, earlier = copy names, was_by_lot = false, by_lot = List<Int>()
  for number in 1..=outcome.round_count + 1 {
    shown = reader.send(Server.rounds.show(id, number))
    rising =
      left.sorted_by(work => (model.points_for(work, left), model.ballots_for(work), lots[work]))
    expect shown.standings.reversed()
        .map(row => (copy row.name, row.points, row.gained, row.ballots, row.is_mine))
      == rising.map(work => {
        points = model.points_for(work, left)
        (
          story(work),
          points,
          points - model.points_for(work, earlier),
          model.ballots_for(work),
          model.is_on(work, mine),
        )
      })

    expect shown.standings.all(row => row.gained >= 0)
    expect shown.live_ballots
      == model.papers.count(paper => left.any(work => model.is_on(work, paper)))
    expect shown.live_ballots + shown.spent_ballots == outcome.ballot_count
    expect (shown.duel is none) == (left.size <= places)
    duel = shown.duel else break

    pair = rising[..2].sorted_by(work => model.ballots_for(work))
    expect (duel.leaver.name, duel.rival.name) == (story(pair[0]), story(pair[1]))
    was_by_lot = shown.standings.count(
      row => (row.points, row.ballots) == (duel.leaver.points, duel.leaver.ballots)
    ) > 1
    expect duel.needed_lot == was_by_lot
    if was_by_lot { by_lot.push(number) }
    left_in[pair[0]] = number
    earlier = copy left
    left.retain(work => work != pair[0])
  }

  expect outcome.ended_by_lot == was_by_lot and outcome.rounds_by_lot == by_lot
  expect outcome.fates.map(fate => (fate.left_in, fate.points, fate.ballots, fate.is_mine))
    == names.map(work => {
      (
        copy left_in.get(work),
        model.points_for(work, left),
        model.ballots_for(work),
        model.is_on(work, mine),
      )
    })
}

// Tries to withdraw each of these in turn, beside a shortlist and a queue of reserves.
fn check_withdrawals(clerk: TestClient, id: Str, titles: [Title]) {
  fates = clerk.send(Server.results.outcome(id))?.fates else panic("it's published")
  var shortlist = fates.filter(fate => fate.left_in is none).map(fate => copy fate.work.name)
  var queue = fates
    .filter(fate => fate.left_in is not none)
    .sorted_by(fate => -(fate.left_in else 0))
    .map(fate => copy fate.work.name)
  var history = List<(Story, Story?)>()
  for name in titles.map(story) {
    reply =
      clerk.post_call(Server.withdrawing.withdraw(id, name, Seen.of(history.size), "Declined"))
    expect reply.contains("isn't on the shortlist") == not shortlist.has(name)
    if shortlist.find(name) is some(at) {
      shortlist.remove(at)
      replacement = if queue.is_empty() { none } else { some(queue.remove(0)) }
      if replacement is some(next) { shortlist.push(next) }
      history.push((name, replacement))
    }

    shown = clerk.send(Server.results.outcome(id)) else panic("it's published")
    expect shown.next_reserves == queue[..min(3, queue.size)]
    expect shown.withdrawals.map(entry => (copy entry.name, copy entry.replacement)) == history
    for fate in shown.fates {
      expect (fate.placing is :finalist | :called_up) == shortlist.has(fate.work.name)
      expect (fate.placing == :reserve) == queue.has(fate.work.name)
      if fate.placing == :called_up { expect history.any(entry => entry.1 == fate.work.name) }
      if fate.placing == :finalist { expect fate.left_in is none }
    }
  }
}
