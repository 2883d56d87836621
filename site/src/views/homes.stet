// The table of homes, where each one's flicker is shown and its allowance is entered.
import fields
import extra/data_table
import ../rules/flicker { Allowance }
import ../state/editor

data HomeRow { id: Int, name: Text, flicker: Int, unstopped: Int, allowance: Allowance }
HomeRow is fields.Fields

live rows = List.filled_by(editor.homes.size, index => {
  (id, home) = (editor.houses.key_at(index), editor.homes[index])
  HomeRow {
    id,
    name: editor.houses[id].name,
    flicker: home.flicker_minutes(editor.rotors),
    unstopped: home.shaded_minutes(),
    allowance: home.allowance,
  }
})

pub view Homes() {
  live columns = [
    data_table.column("name", "Home"),
    data_table.column("flicker", "Flicker"),
    data_table.column("allowance", "Allowed"),
  ]
  live table = data_table.table(@rows, row => "{row.id}", @columns, is_paged: false)

  <data_table.Table
    class="panel-table homes"
    table={@table}
    label="Minutes of flicker at each home"
    empty="Add a house to the plan."
    cards={false}
  >
    view cell(row, field) {
      match field {
        "name" => <span class="name">{row.name}</span>
        "flicker" => <Meter row={row}/>
        else => <AllowanceField row={row}/>
      }
    }
  </data_table.Table>
}

// The whole bar is the flicker without any stops, the filled part is what's left, and the mark is
// the allowance.
view Meter(row: HomeRow) {
  longest = F64(max(@rows.map(it => max(it.unstopped, it.allowance)).max() else 1, 1))

  <span
    class="meter"
    class.over={row.flicker > row.allowance}
    data-tip="{row.unstopped} min without any stops"
  >
    <span class="bars" aria-hidden="true">
      <span class="unstopped" style.width="{F64(row.unstopped) * 100.0 / longest}%"></span>
      <span class="left" style.width="{F64(row.flicker) * 100.0 / longest}%"></span>
      <span class="mark" style.left="{F64(row.allowance) * 100.0 / longest}%"></span>
    </span>
    <span class="minutes">"{row.flicker} min"</span>
  </span>
}

view AllowanceField(row: HomeRow) {
  <input
    key={row.id}
    inputmode="numeric"
    aria-label="Minutes allowed at {row.name}"
    value={row.allowance}
    on.change={editor.change((edit farm) => farm.houses[row.id].allowance = value)}
  />
}
