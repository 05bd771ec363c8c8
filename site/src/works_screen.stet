// Every work in a published count, with the spellings that the clerk merged into it.
import fields
import extra/data_table { DataTable }
import ../../src/results { Fate }
import ./award_screen { AwardLayout }
import ./story_parts { StoryName }

// These fields are what the table searches and sorts by.
data FateRow { name: Text, spellings: Text, ballots: Int, lasted: Int, lot: Int, fate: Fate }

FateRow is fields.Fields

fn row_for(fate: Fate) -> FateRow {
  others = fate.work.spellings.filter(story => story != fate.work.name)
  FateRow {
    name: fate.work.name.label(),
    spellings: others.map(story => story.label()).join(" · "),
    ballots: fate.ballots,
    lasted: fate.left_in else Int.max_value(),
    lot: fate.lot,
    fate,
  }
}

view WorksScreen(id: Text) at "/awards/{id}/works" in AwardLayout {
  live outcome = await Server.results.outcome(id)

  if @outcome is some(outcome) {
    <FatesTable id={id} fates={outcome.fates}/>
    <p class="muted">
      "Each work drew a lot as the count began. In a dead heat, the lower one leaves."
    </p>
  } else {
    <p class="alert">"This award has no published count."</p>
  }
}

view FatesTable(id: Text, fates: List<Fate>) {
  live columns = [
    data_table.column("name", "Work", cell_class: "wrap"),
    data_table.column("spellings", "Also written as", sortable: false, cell_class: "wrap"),
    data_table.column("ballots", "Ballots", searchable: false),
    data_table.column("lot", "Lot", searchable: false),
    data_table.column("lasted", "Result", searchable: false),
  ]
  live table =
    data_table.table(fates.map(row_for), row => "{row.lot}", @columns, default_sort: "-lasted")

  <DataTable table={@table} label="Works" empty="Nobody nominated anything.">
    view cell(row, field) {
      match field {
        "name" => {
          <StoryName story={row.fate.work.name}/>
          if row.fate.is_mine { " " <span class="badge">"On your ballot"</span> }
        }
        "spellings" => <span class="muted also">{row.spellings}</span>
        "lasted" => <Result id={id} left_in={row.fate.left_in}/>
        else => "{@table.cell_text(row, field)}"
      }
    }
  </DataTable>
}

view Result(id: Text, left_in: Int?) {
  if left_in is some(number) {
    <a class="result" href="/awards/{id}/rounds?round={number}">"Left in round {number}"</a>
  } else {
    <span class="result badge success">"Shortlisted"</span>
  }
}
