// A home's row of the timeline, which shows when it gets flicker and when the stops spare it.
import ../rules/bands
import ../rules/flicker { Home }
import ../rules/wording { times }
import ../state/editor
import ./lane { Row, Stretch, scrub_to }

pub view HomeLane(name: Str, home: Home) {
  var is_scrubbing = false

  live flickers = bands.flickering(home, editor.rotors)
  live spared = bands.spared(home, editor.rotors)

  <Row>
    view heading() { <span class="name">{name}</span> }
    <div
      class="lane"
      role="group"
      aria-label="Flicker at {name}"
      on.pointerdown={
        @is_scrubbing = event.button == 0
        if @is_scrubbing { scrub_to(event) }
      }
      on.pointermove={if @is_scrubbing { scrub_to(event) }}
      on.pointerup={@is_scrubbing = false}
      on.pointercancel={@is_scrubbing = false}
    >
      for i, (start, end) in @spared key i {
        <Stretch
          class="band spared"
          role="img"
          aria-label="Spared {times(start, end)}"
          start={start}
          end={end}
        />
      }
      for i, (start, end) in @flickers key i {
        <Stretch
          class="band flicker"
          role="img"
          aria-label="Flicker {times(start, end)}"
          start={start}
          end={end}
        />
      }
    </div>
  </Row>
}
