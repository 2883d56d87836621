// The table of the turbines that a house's flicker comes from.
import fields
import time { Year }
import extra/data_table
import ../rules/farm { Farm, House }
import ../rules/sources { Sources }
import ../state/answers { Question, kept_answer }
import ../state/auditor
import ../state/editor
import ./pending { catching_up, hours_text, minutes_text }

data Line { id: Text, name: Text, date: Text, year: Text }
Line is fields.Fields

// Give it the house's id as its key, so that it never has another house's year.
pub view FlickerSources(id: Int, house: House) {
  // This waits for the audit, so that a run of edits sends the farm to one worker and not two.
  live yearly = kept_answer(
    Question { ask: sources_in(_, editor.year, id) },
    is_wanted: auditor.current is not none,
    delay: 50ms,
  )

  // The date's figures follow a drag, so the year's can't stay beside them.
  live in_year: Sources? = if editor.has_unsaved_change { none } else { @yearly.current }
  live on_date = sources.on_date(editor.farm, editor.date, house)
  live is_unreached = @yearly.latest?.is_empty() == true and @on_date.is_empty()

  <div class="flicker-sources">
    if not @is_unreached {
      <h3>"Where its flicker comes from"</h3>
      <LineTable lines={lines(@on_date, @in_year, @yearly.latest)}/>
    }
    <p role="status">
      if @in_year is none {
        {catching_up}
      } else if @is_unreached {
        "No shadow reaches it in {editor.year}."
      } else {
        "These figures count the stops. A minute in which shadows overlap is in the total once."
      }
    </p>
  </div>
}

fn sources_in(farm: Farm, year: Year, id: Int) -> Sources {
  sources.in_year(farm, year, farm.houses[id])
}

// While the year catches up, the last one that was worked out keeps its rows in place.
fn lines(date: Sources, year: Sources?, last_year: Sources?) -> List<Line> {
  var found = date.turbines
    .filter(source => source.reaches or last_year?.reaches(source.id) == true)
    .map(source => Line {
      id: "{source.id}",
      name: editor.turbines[source.id].name,
      date: minutes_text(source.minutes),
      year: hours_text(year?.minutes_from(source.id)),
    })

  if date.overlap > 0 or (last_year?.overlap else 0) > 0 {
    found.push(Line {
      id: "overlap",
      name: "Less overlap",
      date: minus(date.overlap) + minutes_text(date.overlap),
      year: minus(year?.overlap) + hours_text(year?.overlap),
    })
  }

  found.push(Line {
    id: "total",
    name: "Total",
    date: minutes_text(date.total),
    year: hours_text(year?.total),
  })

  found
}

fn minus(minutes: Int?) -> Text {
  if (minutes else 0) > 0 { "−" } else { "" }
}

view LineTable(lines: List<Line>) {
  live columns = [
    data_table.column("name", "Turbine", sortable: false),
    data_table.column("date", "This date", sortable: false, numeric: true),
    data_table.column("year", "In {editor.year}", sortable: false, numeric: true),
  ]
  live table = data_table.table(lines, line => line.id, @columns, is_paged: false)

  <data_table.Table
    class="panel-table lines"
    table={@table}
    label="Where its flicker comes from"
    cards={false}
  >
    // The table's own body would draw only some of a long list, and takes its rows to be of one
    // height.
    view body() {
      for index, row in @table.page key row.id {
        <data_table.TableRow table={@table} index={index} row={row}/>
      }
    }
  </data_table.Table>
}
