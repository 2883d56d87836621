// Propose the year, and its progress.
import icons { Icon }
import ../state/editor
import ../state/planner
import ./progress_bar { ProgressBar }

// The row is as tall whether or not a proposal is on its way, so that nothing moves under a click.
pub view YearButton() {
  <div class="year-button" tabindex="-1">
    <button
      data-tip="Replaces the unlocked stops of every date of {editor.year}"
      aria-busy={planner.year_progress is not none}
      disabled={editor.turbines.is_empty()}
      on.click={planner.propose_year()}
    >
      <Icon name={icons.calendar_check}/>"Propose the year"
    </button>
    if planner.year_progress is some(progress) {
      <ProgressBar progress={progress} on.cancel={planner.cancel_year()}/>
    }
  </div>
}
