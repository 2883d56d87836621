// Keeps track of what's over an allowance, in the years that have stops, and of the open year's
// figures.
import ../rules/audit { Audit }
import ../rules/ledger { Ledger }
import ./answers { Question, kept_answer }
import ./editor
import ./saving

live check = kept_answer(Question { ask: Audit.new(_) }, is_wanted: true, delay: 200ms)

// It's none from the moment that the farm changes until the check has caught up.
pub live current: Audit? = @check.current

pub fn is_current(audit: Audit) -> Bool { audit.farm == editor.undated }

// Waits for an audit of the farm as it stands, which may change meanwhile, here or in another tab.
pub fn up_to_date() -> Audit {
  loop {
    saving.read_again()
    if @current is some(audit) { return audit }
    await @check.work_out()
  }
}

// The audit has the open year's figures if that has a stop. Otherwise they're worked out after it.
live judged: Ledger? = @current?.ledgers.first_where(it => it.year == editor.year)

live unjudged = kept_answer(
  Question { ask: Ledger.new(_, editor.year) },
  is_wanted: @current is not none and @judged is none,
  delay: 50ms,
)

// Like the audit, they're none until they've caught up.
pub live figures: Ledger? = if @current is none { none } else { @judged else @unjudged.current }
