// Propose the year, and its progress.
import icons { Icon }
import ../state/editor
import ../state/year_planner
import ./progress_bar { ProgressBar }

// The row is as tall whether or not a proposal is on its way, so that nothing moves under a click.
pub view YearButton() {
  <div class="year-button" tabindex="-1">
    <button
      data-tip="Replaces the unlocked stops of every date of {editor.year}"
      aria-busy={year_planner.progress is not none}
      disabled={editor.turbines.is_empty()}
      on.click={year_planner.propose()}
    >
      <Icon name={icons.calendar_check}/>"Propose the year"
    </button>
    if year_planner.progress is some(progress) {
      <ProgressBar progress={progress} on.cancel={year_planner.cancel()}/>
    }
  </div>
}
