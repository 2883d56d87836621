// Keeps track of what's over an allowance, in the years that have stops.
import time { Date }
import worker
import ../rules/audit { Audit }
import ./editor

// It makes no difference which date is open, so opening another doesn't start a new check. Nor does
// a drag, until it's saved.
live undated = editor.saved_farm.on(Date { year: 2000, month: 1, day: 1 })

var latest: Audit? = none

// It's none from the moment that the farm changes until the check has caught up.
pub live current: Audit? = if @latest is some(last) and is_current(last) { last } else { none }

pub fn is_current(audit: Audit) -> Bool { audit.farm == @undated }

task keep_up {
  restart on @undated

  await sleep(200ms)
  if @current is none { await check() }
}

// A year of dates takes a while, so the page's own thread only does it if there's no worker.
fn check() {
  farm = copy @undated
  @latest = await worker.run(() => Audit(farm)) else Audit(farm)
}

// Waits for an audit of the farm as it stands, which may change meanwhile, here or in another tab.
pub fn up_to_date() -> Audit {
  loop {
    editor.read_again()
    if @current is some(audit) { return audit }
    await check()
  }
}
