// The surviving works in one round, each with a bar for its points.
import fields
import extra/data_table
import ../../src/rounds { ShownRound, Standing }
import ./story_parts { Points, StoryName }

data StandingRow { title: Text, work: Standing }

StandingRow is fields.Fields

pub view StandingsTable(shown: ShownRound) {
  live most = shown.standings.first()?.points else 1
  live rows = shown.standings.map(work => StandingRow { title: work.name.title, work })
  live columns = [
    data_table.column("title", "Work", sortable: false, cell_class: "wrap"),
    data_table.column("work.points", "Points", sortable: false),
    data_table.column("work.ballots", "Ballots", sortable: false),
  ]
  live table = data_table.table(@rows, row => "{row.work.lot}", @columns)

  <div class="stack standings">
    <data_table.Table
      table={@table}
      label="Standings"
      empty={
        if shown.spent_ballots > 0 {
          "Every work was ruled out."
        } else {
          "Nobody nominated anything."
        }
      }
      cards={false}
    >
      view cell(row, field) {
        match field {
          "title" => <WorkBar work={row.work} most={@most} shown={shown}/>
          "work.points" => {
            if row.work.gained > 0 {
              <span class="gained">"+"<Points parts={row.work.gained}/></span>
            }
            <strong><Points parts={row.work.points}/></strong>
          }
          else => "{row.work.ballots}"
        }
      }
    </data_table.Table>
    if @table.page_count > 1 { <data_table.Footer table={@table}/> }
    <small class="muted">
      "Gold shows the points that came from the last work to leave. Works with equal points are ordered by their ballots, and then by lot."
    </small>
  </div>
}

view WorkBar(work: Standing, most: Int, shown: ShownRound) {
  <div class="name">
    <StoryName story={work.name}/>
    if work.is_mine { <span class="badge">"On your ballot"</span> }
    if shown.duel?.rival.lot == work.lot { <span class="badge success">"Stays"</span> }
    if shown.duel?.leaver.lot == work.lot { <span class="badge danger">"Leaves"</span> }
  </div>
  <div class="bar" aria-hidden="true">
    <span class="held" style.width="{100 * (work.points - work.gained) / most}%"></span>
    <span class="new" style.width="{100 * work.gained / most}%"></span>
  </div>
}
