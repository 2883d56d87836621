// How far a proposal has got, and its Cancel.
import ../state/planner { Progress }

pub view ProgressBar(progress: Progress, on.cancel) {
  <div class="progress">
    <span>"{progress.period}: {progress.percent}%"</span>
    <progress
      aria-label="Proposing {progress.period}"
      max="100"
      value={progress.percent}
    ></progress>
  </div>
  <button class="small" on.click={on.cancel()}>"Cancel"</button>
}
