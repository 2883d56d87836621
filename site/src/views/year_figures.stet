// The open year's figures, and each home's yearly allowance.
import fields
import extra/data_table
import ../rules/farm { Hours }
import ../rules/ledger { HomeYear }
import ../rules/wording { energy, hours_and_minutes, over_by }
import ../state/auditor
import ../state/editor
import ./pending { catching_up, energy_text, hours_text, minutes_text, pending }

data HomeRow { id: Int, name: Text, hours: Hours? }
HomeRow is fields.Fields

data TurbineRow { id: Int, name: Text, stopped: Text, energy: Text }
TurbineRow is fields.Fields

pub view YearFigures() {
  <div class="year-figures">
    <p class="state" role="status">
      if auditor.figures is none {
        {catching_up}
      } else {
        "These count every date of {editor.year}, planned or not."
      }
    </p>
    <dl>
      <div>
        <dt>"Energy given up"</dt>
        <dd>{energy_text(auditor.figures?.energy())}</dd>
      </div>
      <div>
        <dt>"Time stopped"</dt>
        <dd>{minutes_text(auditor.figures?.minutes_stopped())}</dd>
      </div>
    </dl>
    <HomeTable/>
    <TurbineTable/>
  </div>
}

// The figures can't be sorted by, or the rows would move each time that they caught up.
view HomeTable() {
  live rows =
    editor.houses.map((id, house) => HomeRow { id, name: house.name, hours: house.yearly_hours })
  live columns = [
    data_table.column("name", "Home"),
    data_table.column("flicker", "Flicker", sortable: false, numeric: true, has_data: false),
    data_table.column("hours", "Allowed, h"),
  ]
  live table = data_table.table(@rows, row => "{row.id}", @columns, is_paged: false)

  <data_table.Table
    class="panel-table year-homes"
    table={@table}
    label="The year’s flicker at each home"
    empty="Add a house to the plan."
    cards={false}
  >
    view cell(row, field) { <HomeCell row={row} field={field}/> }
  </data_table.Table>
}

view HomeCell(row: HomeRow, field: Str) {
  live found: HomeYear? = auditor.figures?.homes.first_where(home => home.id == row.id)

  match field {
    "name" => {
      <span class="name">{row.name}</span>
      <small class.over={(@found?.dates_over else 0) > 0}>
        {@found.map(home => "{home.dates_over.with_noun("date", "dates")} over") else pending}
      </small>
    }
    "flicker" => {
      <span>{hours_text(@found?.flicker)}</span>
      <small>
        {@found.map(home => "{hours_and_minutes(home.unstopped)} unstopped") else pending}
      </small>
    }
    else => {
      <HoursField row={row}/>
      <small class.over={(@found?.excess else 0) > 0}>
        if row.hours is not none { {@found.map(home => standing(home)) else pending} }
      </small>
    }
  }
}

fn standing(home: HomeYear) -> Text {
  if home.excess > 0 { over_by(home.excess) } else { "within" }
}

view HoursField(row: HomeRow) {
  <input
    key={row.id}
    inputmode="numeric"
    placeholder="none"
    aria-label="Hours a year allowed at {row.name}"
    value={row.hours}
    on.change={editor.change((edit farm) => farm.houses[row.id].yearly_hours = value)}
  />
}

view TurbineTable() {
  live rows = editor.turbines.map((id, turbine) => {
    found = auditor.figures?.turbines.first_where(it => it.id == id)
    TurbineRow {
      id,
      name: turbine.name,
      stopped: minutes_text(found?.minutes),
      energy: energy_text(found?.energy),
    }
  })

  live columns = [
    data_table.column("name", "Turbine"),
    data_table.column("stopped", "Stopped", sortable: false, numeric: true),
    data_table.column("energy", "Given up", sortable: false, numeric: true),
  ]
  live table = data_table.table(@rows, row => "{row.id}", @columns, is_paged: false)

  <data_table.Table
    class="panel-table year-turbines"
    table={@table}
    label="The year’s stops at each turbine"
    empty="Add a turbine to the plan."
    cards={false}
  />
}
