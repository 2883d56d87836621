// Keeps track of what's over an allowance, in the years that have stops, and of the open year's
// figures.
import worker
import ../rules/audit { Audit }
import ../rules/farm { Farm }
import ../rules/ledger { Ledger }
import ./editor

var latest: Audit? = none

// It's none from the moment that the farm changes until the check has caught up.
pub live current: Audit? = if @latest is some(last) and is_current(last) { last } else { none }

pub fn is_current(audit: Audit) -> Bool { audit.farm == editor.undated }

task keep_up {
  restart on editor.undated

  await sleep(200ms)
  if @current is none { await check() }
}

// A year of dates takes a while, so the page's own thread only does it if there's no worker.
fn check() {
  farm = copy editor.undated
  @latest = await worker.run(() => Audit(farm)) else Audit(farm)
}

// Waits for an audit of the farm as it stands, which may change meanwhile, here or in another tab.
pub fn up_to_date() -> Audit {
  loop {
    editor.read_again()
    if @current is some(audit) { return audit }
    await check()
  }
}

// The figures of a year that the audit leaves out, and the farm that they're for.
var unjudged: (Farm, Ledger)? = none

// The open year's figures. Like the audit, they're none until they've caught up.
pub live figures: Ledger? = if @current is some(audit) { figures_beside(audit) } else { none }

fn figures_beside(audit: Audit) -> Ledger? {
  if audit.ledgers.first_where(it => it.year == editor.year) is some(judged) { return judged }
  (farm, other) = try @unjudged
  if other.year == editor.year and farm == audit.farm { other } else { none }
}

task add_up_unjudged_year {
  run while @current is not none and @figures is none
  restart on editor.year

  await sleep(50ms)
  (farm, year) = (copy editor.undated, editor.year)
  @unjudged = (farm, await worker.run(() => Ledger(farm, year)) else Ledger(farm, year))
}
