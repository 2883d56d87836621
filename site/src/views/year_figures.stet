// The open year's figures, and each home's yearly allowance.
import fields
import extra/data_table
import ../rules/farm { Hours }
import ../state/editor

data HomeRow { id: Int, name: Text, hours: Hours? }
HomeRow is fields.Fields

pub view YearFigures() {
  <div class="year-figures">
    <HomeTable/>
  </div>
}

view HomeTable() {
  live rows =
    editor.houses.map((id, house) => HomeRow { id, name: house.name, hours: house.yearly_hours })
  live columns = [data_table.column("name", "Home"), data_table.column("hours", "Allowed, h")]
  live table = data_table.table(@rows, row => "{row.id}", @columns, is_paged: false)

  <data_table.Table
    class="year-homes"
    table={@table}
    label="The year’s flicker at each home"
    empty="Add a house to the plan."
    cards={false}
  >
    view cell(row, field) {
      match field {
        "name" => <span class="name">{row.name}</span>
        else => <HoursField row={row}/>
      }
    }
  </data_table.Table>
}

view HoursField(row: HomeRow) {
  <input
    key={row.id}
    inputmode="numeric"
    placeholder="none"
    aria-label="Hours a year allowed at {row.name}"
    value={row.hours}
    on.change={editor.change((edit farm) => farm.houses[row.id].yearly_hours = value)}
  />
}
