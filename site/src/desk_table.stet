// Every work on the clerk's desk, to merge, rename, take apart or rule out.
import fields
import icons { Icon }
import text_search
import extra/data_table
import ../../share/story { Work }
import ../../src/desk
import ./merge_dialog { MergeDialog }
import ./reason_dialog { ReasonDialog }
import ./story_parts { Ruling, StoryName, alphabetical_places }

// The texts are what the table searches and sorts by.
data WorkRow { place: Text, name: Text, spellings: Text, work: Work }

WorkRow is fields.Fields

fn rows_for(works: [Work]) -> List<WorkRow> {
  places = alphabetical_places(works.map(work => work.name))
  works.map(work => WorkRow {
    place: places[work.name],
    name: work.name.label(),
    spellings: work.spellings.map(story => story.label()).join(" "),
    work,
  })
}

fn WorkRow.matches(self, search: Str) -> Bool {
  text_search.contains("{@name} {@spellings}", search.trim())
}

pub view WorksTable(id: Text, works: List<Work>) {
  var merging: List<Work> = []
  var ruling_out: Work? = none
  live columns = [
    data_table.column("place", "Work", cell_class: "wrap"),
    data_table.column("spellings", "Merged from", sortable: false, cell_class: "wrap"),
    data_table.actions_column("Actions", width: 140),
  ]

  // The table's own search unticks the rows that it hides. This one keeps them in view, so that two
  // unlike titles can be found in turn.
  var search = ""
  var kept = Set<Text>()
  live all_rows = rows_for(works)
  live rows = @all_rows.filter(row => @kept.has(row.work.name.id()) or row.matches(@search))
  live table = data_table.table(@rows, row => row.work.name.id(), @columns, selectable: true)
  live ticked = @table.selected_rows().map(row => copy row.work)

  // A ticked work can also stop matching, by losing the spelling that was searched for.
  task keep_ticked {
    run while not @search.is_blank()
    restart on @table.selected

    for ticked_id in @table.selected { @kept.add(ticked_id) }
  }

  fn search_for(text: Text) {
    @kept = @table.selected
    @search = text
  }

  <section>
    <hgroup>
      <h2>"All titles"</h2>
      <p>
        "Tick the titles that mean the same work, and merge them. Rule out any that aren't eligible. You can undo either until you publish."
      </p>
    </hgroup>
    <div class="row">
      <input
        type="search"
        aria-label="Search the titles"
        placeholder="Search"
        value={@search}
        on.input={search_for(value)}
      />
      <button class="end" disabled={@ticked.size < 2} on.click={@merging = @ticked}>
        <Icon name={icons.merge}/>"Merge selected"
      </button>
    </div>
    <data_table.Table
      table={@table}
      label="Titles"
      empty={if works.is_empty() { "Nobody nominated anything." } else { "No title matches that." }}
    >
      view row(index, shown) {
        // The label names the row's checkbox, and would otherwise be its place.
        <data_table.TableRow
          table={@table}
          index={index}
          row={data_table.Row { ..shown, label: shown.record.name }}
        >
          view cell(row, field) {
            match field {
              "place" => <div>
                <StoryName story={row.work.name}/><Ruling ruling={row.work.ruling}/>
              </div>
              "spellings" => <MergedSpellings id={id} work={row.work}/>
              else => {
                <RulingButton id={id} work={row.work} on.rule_out={@ruling_out = row.work}/>
                <button
                  class="ghost icon"
                  aria-label="Rename {row.name}"
                  on.click={@merging = [row.work]}
                >
                  <Icon name={icons.pencil}/>
                </button>
              }
            }
          }
        </data_table.TableRow>
      }
    </data_table.Table>
    <data_table.Footer table={@table}/>
  </section>
  if not @merging.is_empty() {
    <MergeDialog
      id={id}
      works={@merging}
      on.save={if @merging.size > 1 { @table.clear_selection() }}
      on.close={@merging = []}
    />
  }
  if @ruling_out is some(work) {
    <ReasonDialog
      question="Rule out {work.name.quoted()}?"
      accept="Rule it out"
      on.confirm={await Server.desk.rule_out(id, work, value)}
      on.close={@ruling_out = none}
    >
      "It won't be counted. You can reinstate it until you publish, and then every member can read your reason."
    </ReasonDialog>
  }
}

view RulingButton(id: Text, work: Work, on.rule_out) {
  if work.ruling is none {
    <button class="ghost small" aria-label="Rule out {work.name.label()}" on.click={on.rule_out()}>
      "Rule out"
    </button>
  } else {
    <button
      class="ghost small"
      aria-label="Reinstate {work.name.label()}"
      on.click={await Server.desk.reinstate(id, work)}
    >
      "Reinstate"
    </button>
  }
}

view MergedSpellings(id: Text, work: Work) {
  <span class="spellings">
    for spelling in work.spellings if work.spellings != [work.name] key spelling.id() {
      <span class="spelling">
        {spelling.label()}
        if work.spellings.size > 1 {
          <button
            class="plain"
            aria-label="Separate {spelling.label()}"
            on.click={await Server.desk.separate(id, work, spelling)}
          >
            <Icon name={icons.x}/>
          </button>
        }
      </span>
    }
  </span>
}
