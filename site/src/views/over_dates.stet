// The warning of planned dates that are over an allowance, and the list of them.
import icons { Icon }
import widgets/dialog
import ../rules/audit { Audit, OverDate }
import ../rules/wording { dates_over }
import ../state/auditor
import ../state/editor

// It's the same button whatever it says, so that it keeps the focus and nothing moves under a
// click.
pub view OverDates() {
  var shows_list = false
  live count = auditor.current?.over.size
  live words = if @count is some(dates) { dates_over(dates) } else { "Checking the planned dates…" }

  <div role="status">
    <button
      class="over-dates"
      class.over={(@count else 0) > 0}
      aria-haspopup="dialog"
      on.click={@shows_list = true}
    >
      <Icon name={icons.calendar_days}/><span>{@words}</span><Icon name={icons.chevron_right}/>
    </button>
  </div>
  if @shows_list {
    <dialog.Dialog class="date-list" aria-label="Planned dates" on.close={@shows_list = false}>
      <h2>{@words}</h2>
      <p class="muted">"A planned date is one that has a stop. Other dates aren’t judged."</p>
      if auditor.current is some(audit) {
        <ul>
          for entry in audit.over key entry.date.day_number() {
            <li>
              <button
                on.click={
                  editor.open_date(entry.date)
                  @shows_list = false
                }
              >
                "{entry.date}"
              </button>
              <span>{homes_over(audit, entry)}</span>
            </li>
          }
        </ul>
      }
      <footer><button class="primary" on.click={@shows_list = false}>"Close"</button></footer>
    </dialog.Dialog>
  }
}

fn homes_over(audit: Audit, entry: OverDate) -> Text {
  entry.excess.map((id, minutes) => "{audit.farm.houses[id].name} {minutes} min over").join(", ")
}
