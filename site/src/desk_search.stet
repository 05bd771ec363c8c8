// Which works the desk's table shows as the clerk searches, and which of them are ticked.
import fields
import text_search
import extra/data_table { Column }
import ../../share/story { Work }
import ./story_parts { alphabetical_places }

// The texts are what the table searches and sorts by.
pub data WorkRow { place: Text, name: Text, spellings: Text, work: Work }

pub WorkRow is fields.Fields

fn rows_for(works: [Work]) -> List<WorkRow> {
  places = alphabetical_places(works.map(work => work.name))
  works.map(work => WorkRow {
    place: places[work.name],
    name: work.name.label(),
    spellings: work.spellings.map(story => story.label()).join(" "),
    work,
  })
}

fn WorkRow.matches(self, search: Str) -> Bool {
  text_search.contains("{@name} {@spellings}", search.trim())
}

// A data table's own search unticks the rows that it hides. This one keeps them in view, so that
// two unlike titles can be found in turn.
pub helper work_search(works: List<Work>, columns: [Column]) {
  pub var text = ""
  var kept = Set<Text>()
  live all_rows = rows_for(works)
  live rows = @all_rows.filter(row => @kept.has(row.work.name.id()) or row.matches(@text))
  pub live table = data_table.table(@rows, row => row.work.name.id(), columns, selectable: true)
  pub live ticked = @table.selected_rows().map(row => copy row.work)

  // A ticked work can also stop matching, by losing the spelling that was searched for.
  task keep_ticked {
    run while not @text.is_blank()
    restart on @table.selected

    for ticked_id in @table.selected { @kept.add(ticked_id) }
  }

  pub fn look_for(typed: Text) {
    @kept = @table.selected
    @text = typed
  }
}
