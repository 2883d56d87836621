// The day from left to right: a ruler to scrub along, and then a row for each turbine and home.
import page
import extra/gestures
import ../rules/wording { clock }
import ../state/editor
import ../state/playhead
import ./home_lane { HomeLane }
import ./lane { Row, left_of }
import ./sky
import ./transport { Transport }
import ./turbine_lane { TurbineLane }

// The pixels that a label of the ruler needs.
const tick_room = 56.0

var lane_width = 1000.0

live ticks = playhead.shown.ticks(max((@lane_width / tick_room).to_int_clamped(), 1))

pub view Timeline() {
  task measure {
    await page.watch_rect("#ruler", box => if box is some(found) {
      @lane_width = max(found.width, 1.0)
    })
  }

  <section class="timeline" aria-label="Timeline">
    <Transport/>
    <div class="scroller">
      <div class="rows" on.wheel={follow_wheel(event)}>
        <div class="overlay" aria-hidden="true">
          for minute in @ticks { <div class="gridline" style.left="{left_of(minute)}%"></div> }
        </div>
        <Row class="top">
          view heading() { <span class="muted">"Drag to scrub"</span> }
          <Ruler/>
        </Row>
        for index, id in editor.turbines.keys() key id {
          <TurbineLane
            id={id}
            rotor_index={index}
            name={editor.turbines[id].name}
            rotor={editor.rotors[index]}
          />
        }
        for index, id in editor.houses.keys() key id {
          <HomeLane name={editor.houses[id].name} home={editor.homes[index]}/>
        }
        <div class="overlay above" aria-hidden="true">
          <div
            class="playhead"
            style.left="{playhead.shown.percent(F64(playhead.minute) + 0.5)}%"
          ></div>
        </div>
      </div>
    </div>
  </section>
}

// A pinch, or the wheel with Ctrl, zooms. Scrolling sideways pans, and scrolling down is the
// browser's.
fn follow_wheel(event: PointerEvent) {
  motion = gestures.wheel(event)
  shown = playhead.shown
  if motion.scale != 1.0 {
    playhead.zoom(motion.scale, shown.time_at(1.0 - (event.width - event.x) / @lane_width))
  } else if motion.dx.abs() > motion.dy.abs() {
    minutes = (motion.dx.abs() / @lane_width * F64(shown.minutes())).ceil().copysign(motion.dx)
    playhead.pan_to(shown.start - minutes.to_int_clamped())
  } else {
    return
  }

  event.prevent_default()
}

// The browser's own slider lies unseen on top, and brings its keys and its touch.
view Ruler() {
  shown = playhead.shown

  <div id="ruler" class="ruler">
    <Sky/>
    for minute in @ticks {
      if 2.0 < left_of(minute) < 98.0 {
        <span class="tick" style.left="{left_of(minute)}%">{clock(minute)}</span>
      }
    }
    <input
      type="range"
      class="unseen-slider"
      aria-label="Time of day"
      aria-valuetext={clock(playhead.minute)}
      min={shown.start}
      max={shown.end - 1}
      value={playhead.minute}
      on.input={playhead.scrub(value)}
    />
  </div>
}

view Sky() {
  <svg class="sky" aria-hidden="true">
    <linearGradient id="sky">
      for step in 0..=48 {
        minute = playhead.shown.time_at(F64(step) / 48.0).to_int_clamped(0, editor.suns.size - 1)
        (red, green, blue) = sky.sky_color(editor.suns[minute].elevation)
        <stop offset={F64(step) / 48.0} stop-color="rgb({red} {green} {blue})"/>
      }
    </linearGradient>
    <rect width="100%" height="100%" rx="5" fill="url(#sky)"/>
  </svg>
}
