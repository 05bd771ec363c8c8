// Every work on the clerk's desk, to merge, rename, take apart or rule out.
import icons { Icon }
import extra/data_table
import ../../share/story { Work }
import ../../src/desk
import ./desk_search { WorkRow, work_search }
import ./naming_dialogs { MergeDialog, RenameDialog }
import ./reason_dialog { ReasonDialog }
import ./story_parts { Ruling, StoryName }

// What the clerk has opened a dialog for. It has the works as they were then, so the server refuses
// it if they change.
type Job = merging(List<Work>) | renaming(Work) | ruling_out(Work)

pub view WorksTable(id: Text, works: List<Work>) {
  var job: Job? = none
  live columns = [
    data_table.column("place", "Work", cell_class: "wrap"),
    data_table.column("spellings", "Merged from", sortable: false, cell_class: "wrap"),
    data_table.actions_column("Actions", width: 140),
  ]

  live search = work_search(works, @columns)

  <section>
    <hgroup>
      <h2>"All titles"</h2>
      <p>
        "Tick the titles that mean the same work, and merge them. Rule out any that aren't eligible. You can undo either until you publish."
      </p>
    </hgroup>
    <div class="row">
      <input
        type="search"
        aria-label="Search the titles"
        placeholder="Search"
        value={@search.text}
        on.input={@search.look_for(value)}
      />
      <button
        class="end"
        disabled={@search.ticked.size < 2}
        on.click={@job = :merging(@search.ticked)}
      >
        <Icon name={icons.merge}/>"Merge selected"
      </button>
    </div>
    <WorkRows
      id={id}
      table={@search.table}
      empty={if works.is_empty() { "Nobody nominated anything." } else { "No title matches that." }}
      on.start={@job = value}
    />
    <data_table.Footer table={@search.table}/>
  </section>
  if @job is some(job) {
    <JobDialog id={id} job={job} on.merge={@search.table.clear_selection()} on.close={@job = none}/>
  }
}

view JobDialog(id: Text, job: Job, on.merge, on.close) {
  match job {
    :merging(works) => <MergeDialog
      id={id}
      works={works}
      on.save={on.merge()}
      on.close={on.close()}
    />
    :renaming(work) => <RenameDialog id={id} work={work} on.close={on.close()}/>
    :ruling_out(work) => <ReasonDialog
      question="Rule out {work.name.quoted()}?"
      accept="Rule it out"
      on.confirm={await Server.desk.rule_out(id, work, value)}
      on.close={on.close()}
    >
      "It won't be counted. You can reinstate it until you publish, and then every member can read your reason."
    </ReasonDialog>
  }
}

view WorkRows(id: Text, table: data_table.table<WorkRow>, empty: Str, on.start: Job) {
  <data_table.Table table={table} label="Titles" empty={empty}>
    view row(index, shown) {
      // The label names the row's checkbox, and would otherwise be its place.
      <data_table.TableRow
        table={table}
        index={index}
        row={data_table.Row { ..shown, label: shown.record.name }}
      >
        view cell(row, field) {
          match field {
            "place" => <div>
              <StoryName story={row.work.name}/><Ruling ruling={row.work.ruling}/>
            </div>
            "spellings" => <MergedSpellings id={id} work={row.work}/>
            else => {
              <RulingButton id={id} work={row.work} on.rule_out={on.start(:ruling_out(row.work))}/>
              <RenameButton work={row.work} on.rename={on.start(:renaming(row.work))}/>
            }
          }
        }
      </data_table.TableRow>
    }
  </data_table.Table>
}

view RenameButton(work: Work, on.rename) {
  <button class="ghost icon" aria-label="Rename {work.name.label()}" on.click={on.rename()}>
    <Icon name={icons.pencil}/>
  </button>
}

view RulingButton(id: Text, work: Work, on.rule_out) {
  if work.ruling is none {
    <button class="ghost small" aria-label="Rule out {work.name.label()}" on.click={on.rule_out()}>
      "Rule out"
    </button>
  } else {
    <button
      class="ghost small"
      aria-label="Reinstate {work.name.label()}"
      on.click={await Server.desk.reinstate(id, work)}
    >
      "Reinstate"
    </button>
  }
}

view MergedSpellings(id: Text, work: Work) {
  <span class="spellings">
    for spelling in work.spellings if work.spellings != [work.name] key spelling.id() {
      <span class="spelling">
        {spelling.label()}
        if work.spellings.size > 1 {
          <button
            class="plain"
            aria-label="Separate {spelling.label()}"
            on.click={await Server.desk.separate(id, work, spelling)}
          >
            <Icon name={icons.x}/>
          </button>
        }
      </span>
    }
  </span>
}
