// Every work on the clerk's desk, to merge, rename or take apart.
import fields
import icons { Icon }
import extra/data_table { DataTable }
import ../../share/story { Work }
import ../../src/desk
import ./merge_dialog { MergeDialog }
import ./story_parts { StoryName }

// The texts are what the table searches and sorts by.
data WorkRow { name: Text, spellings: Text, work: Work }

WorkRow is fields.Fields

fn row_for(work: Work) -> WorkRow {
  WorkRow {
    name: work.name.label(),
    spellings: work.spellings.map(story => story.label()).join(" "),
    work,
  }
}

pub view WorksTable(id: Text, works: List<Work>) {
  var merging: List<Work> = []
  live columns = [
    data_table.column("name", "Work", cell_class: "wrap"),
    data_table.column("spellings", "Merged from", sortable: false, cell_class: "wrap"),
    data_table.actions_column("Rename"),
  ]
  live table =
    data_table.table(works.map(row_for), row => row.work.name.id(), @columns, selectable: true)

  <section>
    <hgroup>
      <h2>"All titles"</h2>
      <p>
        "Tick the titles that mean the same work, and merge them. You can undo a merge until you publish."
      </p>
    </hgroup>
    <DataTable table={@table} label="Titles" empty="Nobody nominated anything.">
      view buttons() {
        <button
          disabled={@table.rows_when_selected().size < 2}
          on.click={@merging = @table.rows_when_selected().map(row => copy row.work)}
        >
          <Icon name={icons.merge}/>"Merge selected"
        </button>
      }
      view cell(row, field) {
        match field {
          "name" => <StoryName story={row.work.name}/>
          "spellings" => <MergedSpellings id={id} work={row.work}/>
          else => <button
            class="ghost icon"
            aria-label="Rename {row.name}"
            on.click={@merging = [row.work]}
          >
            <Icon name={icons.pencil}/>
          </button>
        }
      }
    </DataTable>
  </section>
  if not @merging.is_empty() {
    <MergeDialog
      id={id}
      works={@merging}
      on.close={
        @merging = []
        @table.clear_selection()
      }
    />
  }
}

view MergedSpellings(id: Text, work: Work) {
  <span class="spellings">
    for spelling in work.spellings if work.spellings != [work.name] key spelling.id() {
      <span class="spelling">
        {spelling.label()}
        if work.spellings.size > 1 {
          <button
            class="plain"
            aria-label="Separate {spelling.label()}"
            on.click={await Server.desk.separate(id, work, spelling)}
          >
            <Icon name={icons.x}/>
          </button>
        }
      </span>
    }
  </span>
}
