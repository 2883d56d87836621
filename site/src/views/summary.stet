// How the day stands: whether every home is within its allowance, and what the stops cost.
import icons { Icon }
import ../rules/curfew
import ../rules/flicker { lost_energy }
import ../rules/track { minutes_in_day }
import ../rules/wording { energy }
import ../state/commands
import ../state/editor
import ../state/planner
import ../state/selection
import ./over_dates { OverDates }
import ./progress_bar { ProgressBar }
import ./year_button { YearButton }

pub view Summary() {
  live over = editor.homes.count(home => home.flicker_minutes(editor.rotors) > home.allowance)
  live clips = editor.rotors.flat_map(rotor => rotor.track.clips)
  live lost = lost_energy(editor.rotors)
  live output = editor.rotors.sum(rotor => rotor.power * minutes_in_day)
  live locked_only = curfew.without_unlocked(editor.rotors)
  live blanket = lost_energy(curfew.blanket(editor.homes, @locked_only))

  <section class="summary" class.pinned={selection.current is :clip(_, _)} aria-label="Summary">
    <p class="verdict" class.over={@over > 0} role="status">
      <Icon name={if @over > 0 { icons.triangle_alert } else { icons.circle_check }}/>
      {verdict(@over)}
    </p>
    <OverDates/>
    <dl>
      <div>
        <dt>"Energy given up"</dt>
        <dd class="figure">{energy(@lost)}</dd>
        <dd>"{(F64(@lost) * 100.0 / F64(max(@output, 1))).to_fixed(1)}% of the day’s output"</dd>
      </div>
      <div>
        <dt>"Time stopped"</dt>
        <dd class="figure">"{@clips.sum(clip => clip.minutes()).with_commas()} min"</dd>
        <dd>
          "{@clips.size.with_noun("stop", "stops")}, {@clips.count(clip => clip.is_locked)} locked"
        </dd>
      </div>
    </dl>
    // There's always a line here, or the buttons could move in the middle of a click.
    <div class="line" tabindex="-1">
      if planner.date_progress is some(progress) {
        <ProgressBar progress={progress} on.cancel={planner.cancel_date()}/>
      } else if editor.homes.any(home => not home.passes.is_empty()) {
        <p class="blanket">"Stopping for every shadow would cost {energy(@blanket)}."</p>
      } else {
        <p class="blanket">"There’s no shadow to stop for."</p>
      }
    </div>
    <div class="buttons">
      <button
        class="primary"
        data-tip="Replaces the unlocked stops, and keeps the locked ones"
        aria-busy={planner.is_date_busy}
        disabled={editor.turbines.is_empty()}
        on.click={planner.propose_stops()}
      >
        <Icon name={icons.wand_sparkles}/>"Propose stops"
      </button>
      <button disabled={@clips.all(clip => clip.is_locked)} on.click={commands.clear_unlocked()}>
        "Clear unlocked"
      </button>
    </div>
    <YearButton/>
  </section>
}

fn verdict(over: Int) -> Text {
  if editor.houses.is_empty() { return "There are no homes yet" }
  if editor.homes.all(home => home.passes.is_empty()) {
    return "No shadow reaches a home on this date"
  }

  match over {
    0 => "Every home is within its daily allowance"
    1 => "1 home is over its daily allowance"
    else => "{over} homes are over their daily allowance"
  }
}
