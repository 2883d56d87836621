// The warning of dates and homes that are over an allowance, and the list of them.
import icons { Icon }
import widgets/dialog
import ../rules/audit { Audit }
import ../rules/ledger { OverDate }
import ../rules/wording { over_by, planned_over, unplanned_over, yearly_over }
import ../state/auditor
import ../state/editor

const checking = "Checking the years that have stops…"

// It's the same button, of the same height, whatever it says, so that it keeps the focus and
// nothing moves under a click.
pub view OverDates() {
  var shows_list = false

  <div role="status">
    <button class="over-dates" aria-haspopup="dialog" on.click={@shows_list = true}>
      <Icon name={icons.calendar_days}/>
      <span class="lines">
        if auditor.current is some(audit) {
          homes = audit.homes_over().size
          <span>"In the years that have stops:"</span>
          <span class.over={not audit.planned.is_empty()}>{planned_over(audit.planned.size)}</span>
          <span class.over={not audit.unplanned.is_empty()}>
            {unplanned_over(audit.unplanned.size)}
          </span>
          <span class.over={homes > 0}>{yearly_over(homes)}</span>
        } else {
          <span>{checking}</span>
        }
      </span>
      <Icon name={icons.chevron_right}/>
    </button>
  </div>
  if @shows_list { <OverList on.close={@shows_list = false}/> }
}

view OverList(on.close) {
  <dialog.Dialog class="date-list" aria-labelledby="over-title" on.close={on.close()}>
    <h2 id="over-title">"What’s over an allowance"</h2>
    <p class="muted">
      "Every date of a year that has a stop is judged, and other years aren’t. A planned date is one that has a stop."
    </p>
    if auditor.current is some(audit) {
      <div class="kinds">
        <h3>{planned_over(audit.planned.size)}</h3>
        <Dates class="planned-over" audit={audit} over={audit.planned} on.choose={on.close()}/>
        <h3>{unplanned_over(audit.unplanned.size)}</h3>
        <Dates class="unplanned-over" audit={audit} over={audit.unplanned} on.choose={on.close()}/>
        <h3>{yearly_over(audit.homes_over().size)}</h3>
        <ul class="yearly-over">
          for id in audit.homes_over() {
            <li><span>"{audit.farm.houses[id].name} {years_over(audit, id)}"</span></li>
          }
        </ul>
      </div>
    } else {
      <h3>{checking}</h3>
    }
    <footer><button class="primary" on.click={on.close()}>"Close"</button></footer>
  </dialog.Dialog>
}

view Dates(audit: Audit, over: [OverDate], on.choose, ...ul) {
  <ul ...>
    for entry in over key entry.date.day_number() {
      <li>
        <button
          on.click={
            editor.open_date(entry.date)
            on.choose()
          }
        >
          "{entry.date}"
        </button>
        <span>{homes_over(audit, entry)}</span>
      </li>
    }
  </ul>
}

fn homes_over(audit: Audit, entry: OverDate) -> Text {
  entry.excess.map((id, minutes) => "{audit.farm.houses[id].name} {minutes} min over").join(", ")
}

fn years_over(audit: Audit, id: Int) -> Text {
  audit.yearly
    .filter(entry => entry.id == id)
    .map(entry => "{over_by(entry.excess)} in {entry.year}")
    .join(", ")
}
