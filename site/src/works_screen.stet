// Every work that was named for a published award, with the spellings that the clerk merged into
// it.
import fields
import extra/data_table { DataTable }
import ../../share/story { Work }
import ../../src/results { Fate, Outcome }
import ./award_screen { AwardLayout }
import ./story_parts { Ruling, StoryName, alphabetical_places }

// The first six fields are what the table searches and sorts by. A ruled-out work has no fate.
data FateRow {
  place: Text = "",
  name: Text,
  spellings: Text,
  ballots: Int,
  lasted: Int,
  lot: Int?,
  work: Work,
  is_mine: Bool,
  fate: Fate?,
}

FateRow is fields.Fields

fn rows_for(outcome: Outcome) -> List<FateRow> {
  var rows = outcome.fates.map(fate => row_for(fate.work, fate.ballots, fate.is_mine, fate))
    + outcome.ruled_out.map(entry => row_for(entry.work, entry.ballots, entry.is_mine, none))
  places = alphabetical_places(rows.map(row => row.work.name))
  for edit row in rows { row.place = places[row.work.name] }
  rows
}

fn row_for(work: Work, ballots: Int, is_mine: Bool, take fate: Fate?) -> FateRow {
  others = work.spellings.filter(story => story != work.name)
  FateRow {
    name: work.name.label(),
    spellings: others.map(story => story.label()).join(" · "),
    ballots,
    lasted: if fate is some(counted) { counted.left_in else Int.max_value() } else { 0 },
    lot: fate?.lot,
    work,
    is_mine,
    fate,
  }
}

view WorksScreen(id: Text) at "/awards/{id}/works" in AwardLayout {
  live outcome = await Server.results.outcome(id)

  if @outcome is some(outcome) {
    <FatesTable id={id} rows={rows_for(outcome)}/>
    <p class="muted">
      "Each work in the count drew a lot as it began. In a dead heat, the lower one leaves."
    </p>
  } else {
    <p class="alert">"This award has no published count."</p>
  }
}

view FatesTable(id: Text, rows: List<FateRow>) {
  live columns = [
    data_table.column("place", "Work", cell_class: "wrap", searchable: false),
    data_table.column(
      "spellings",
      "Also written as",
      sortable: false,
      cell_class: "wrap",
      also_shows: ["name"],
    ),
    data_table.column("ballots", "Ballots", searchable: false),
    data_table.column("lot", "Lot", searchable: false),
    data_table.column("lasted", "Result", searchable: false),
  ]
  live table = data_table.table(rows, row => row.work.name.id(), @columns, default_sort: "-lasted")

  <DataTable table={@table} label="Works" empty="Nobody nominated anything.">
    view cell(row, field) {
      match field {
        "place" => {
          <StoryName story={row.work.name}/>
          if row.is_mine { " " <span class="badge">"On your ballot"</span> }
        }
        "spellings" => <span class="muted also">{row.spellings}</span>
        "lasted" => if row.fate is some(fate) {
          <Result id={id} fate={fate}/>
        } else {
          <Ruling ruling={row.work.ruling}/>
        }
        else => "{@table.cell_text(row, field)}"
      }
    }
  </DataTable>
}

view Result(id: Text, fate: Fate) {
  if fate.left_in is some(number) {
    <a class="result" href="/awards/{id}/rounds?round={number}">"Left in round {number}"</a>
    if fate.placing != :reserve {
      " " <span class="badge" class.success={fate.placing == :called_up}>"Called up"</span>
    }
  } else {
    <span class="result badge" class.success={fate.placing == :finalist}>"Shortlisted"</span>
  }
  if fate.placing == :withdrawn { " " <span class="badge danger">"Withdrawn"</span> }
}
