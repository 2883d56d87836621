// The bar above the timeline, which plays the day and zooms in on it.
import icons { Icon }
import ../rules/span
import ../rules/wording { clock }
import ../state/playhead

pub view Transport() {
  (shown, whole_day) = (playhead.shown, playhead.whole_day)

  <div class="transport">
    <button
      class="icon play"
      aria-label={if playhead.is_playing { "Pause" } else { "Play the day" }}
      on.click={playhead.play_or_pause()}
    >
      <Icon name={if playhead.is_playing { icons.pause } else { icons.play }}/>
    </button>
    <span class="clock">{clock(playhead.minute)}</span>
    <ul class="legend">
      <li class="key-shadow">"Shadow on a home"</li>
      <li class="key-stop">"Stopped"</li>
      <li class="key-slowing">"Still slowing"</li>
      <li class="key-flicker">"Flicker"</li>
      <li class="key-spared">"Spared"</li>
    </ul>
    <div class="zoom">
      if shown != whole_day {
        <input
          type="range"
          aria-label="Scroll the timeline"
          min={whole_day.start}
          max={whole_day.end - shown.minutes()}
          value={shown.start}
          on.input={playhead.pan_to(value)}
        />
      }
      <button
        class="icon ghost small"
        aria-label="Zoom out of the timeline"
        data-tip="Zoom out"
        disabled={shown == whole_day}
        on.click={playhead.zoom_at_playhead(0.5)}
      >
        <Icon name={icons.zoom_out}/>
      </button>
      <button
        class="icon ghost small"
        aria-label="Zoom in on the timeline"
        data-tip="Zoom in"
        disabled={shown.minutes() <= span.shortest}
        on.click={playhead.zoom_at_playhead(2.0)}
      >
        <Icon name={icons.zoom_in}/>
      </button>
    </div>
  </div>
}
