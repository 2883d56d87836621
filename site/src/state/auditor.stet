// Keeps track of which planned dates are over an allowance.
import time { Date }
import worker
import ../rules/audit { Audit }
import ./editor

// It makes no difference which date is open, so opening another doesn't start a new check. Nor does
// a drag, until it's saved.
live undated = editor.saved_farm.on(Date { year: 2000, month: 1, day: 1 })

var latest: Audit? = none

// It's none from the moment that the farm changes until the check has caught up.
pub live current: Audit? = if @latest is some(last) and last.farm == @undated { last } else { none }

task keep_up {
  restart on @undated

  await sleep(200ms)
  @latest = await audit_farm()
}

// A year of dates takes seconds, so the page's own thread only does it if there's no worker.
pub fn audit_farm() -> Audit {
  if @current is some(known) { return known }
  farm = copy @undated
  await worker.run(() => Audit(farm)) else Audit(farm)
}
