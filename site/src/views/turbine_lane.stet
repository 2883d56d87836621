// A turbine's row of the timeline, where its stop clips are drawn, moved and trimmed.
import icons { Icon }
import ../rules/bands
import ../rules/flicker { Rotor }
import ../rules/track { Clip }
import ../rules/trimming { Grip, Part, grip_at }
import ../rules/wording { times }
import ../state/commands
import ../state/dragging
import ../state/editor
import ../state/playhead
import ../state/selection
import ./inspector
import ./lane { Row, Stretch, left_of, scrub_to, time_under }

// What a drag took hold of. It has no grip if that was the empty lane, where it draws a new clip.
data Held { time: F64, grip: Grip? }

pub view TurbineLane(id: Int, rotor_index: Size, name: Str, rotor: Rotor) {
  var held: Held? = none
  var hovered: Part? = none

  live on_homes = bands.on_homes(editor.homes, rotor_index)
  live slowing = bands.slowing(rotor)

  fn begin(event: PointerEvent) {
    if not dragging.begin(event) { return }
    grip = grip_under(event, id)
    @held = Held { time: time_under(event), grip }
    selection.set(if grip is some(on_clip) { :clip(id, on_clip.index) } else { :nothing })
  }

  fn follow(event: PointerEvent) {
    if dragging.is_by(event) and @held is some(began) {
      if dragging.follow(event, only_sideways: true) is none { return }
      if began.grip is some(grip) {
        trim(event, id, grip, began.time)
      } else {
        draw(event, id, began.time)
      }
    } else {
      @hovered = grip_under(event, id)?.part
    }
  }

  fn finish(event: PointerEvent) {
    if not dragging.is_by(event) or @held is none { return }
    @held = none
    was_click = dragging.finish(event)
    if was_click { scrub_to(event) }
    if selection.current is :clip(_, index) { Window.focus("clip-{id}-{index}") }
  }

  <Row class="track">
    view heading() {
      <span class="name">{name}</span>
      <button
        class="icon ghost small"
        aria-label="Add a stop to {name}"
        data-tip="Add a stop at the playhead"
        on.click={commands.add_stop(id)}
      >
        <Icon name={icons.plus}/>
      </button>
    }
    <div
      class="lane"
      role="group"
      aria-label="Track of {name}"
      data-hovered={@hovered}
      on.pointerdown={begin(event)}
      on.pointermove={follow(event)}
      on.pointerup={finish(event)}
      on.pointercancel={dragging.cancel()}
    >
      for i, (start, end) in @on_homes key i {
        <Stretch
          class="on-homes"
          role="img"
          aria-label="Shadow on a home {times(start, end)}"
          start={start}
          end={end}
        />
      }
      for index, clip in rotor.track.clips key index {
        <ClipButton turbine={id} name={name} index={index} clip={clip}/>
      }
      for i, (start, end) in @slowing key i { <Stretch class="slowing" start={start} end={end}/> }
    </div>
  </Row>
}

fn grip_under(event: PointerEvent, turbine: Int) -> Grip? {
  pixels = if event.touch { 14.0 } else { 6.0 }
  slack = pixels * F64(playhead.shown.minutes()) / max(event.width, 1.0)
  grip_at(editor.farm.track(turbine), time_under(event), slack)
}

fn nearest_minute(time: F64) -> Int { time.round().to_int_clamped() }

fn trim(event: PointerEvent, turbine: Int, grip: Grip, from: F64) {
  if commands.refuses(turbine, grip.index) {
    dragging.cancel()
    return
  }

  minutes = nearest_minute(time_under(event) - from)
  editor.preview(
    (edit farm) => farm.change_track(
      turbine,
      (edit track) => trimming.drag(edit track, grip, minutes),
    )
  )
  playhead.scrub(commands.edge_of(turbine, grip))
}

fn draw(event: PointerEvent, turbine: Int, from: F64) {
  (anchor, to) = (nearest_minute(from), nearest_minute(time_under(event)))
  var drawn = selection.Selection.nothing
  editor.preview((edit farm) => farm.change_track(turbine, (edit track) => {
    if trimming.draw(edit track, anchor, to) { drawn = :clip(turbine, track.clips.size - 1) }
  }))

  selection.set(drawn)
  scrub_to(event)
}

view ClipButton(turbine: Int, name: Str, index: Size, clip: Clip) {
  fn choose() {
    selection.set(:clip(turbine, index))
    if clip.end <= playhead.shown.start or clip.start >= playhead.shown.end {
      playhead.jump(clip.start)
    }
  }

  // The arrows move the clip. With Shift they move its end, and with Alt its start.
  fn nudge(event: KeyEvent) {
    minutes = match event.key {
      "ArrowLeft" => -1
      "ArrowRight" => 1
      else => return
    }

    event.prevent_default()
    event.stop_propagation()
    if dragging.is_under_way { return }
    part: Part = if event.shift { :end } else if event.alt { :start } else { :whole }
    commands.nudge(turbine, Grip { index, part }, minutes)
  }

  <button
    id="clip-{turbine}-{index}"
    class="clip plain"
    class.locked={clip.is_locked}
    aria-label="{name} {if clip.is_locked { "locked stop" } else { "stop" }} {times(clip.start, clip.end)}"
    aria-pressed={selection.current == :clip(turbine, index)}
    style.left="{left_of(clip.start)}%"
    style.width="{left_of(clip.end) - left_of(clip.start)}%"
    on.focus={if not dragging.is_under_way { choose() }}
    on.click={
      if event.click_count == 0 {
        choose()
        inspector.take_focus()
      }
    }
    on.keydown={nudge(event)}
  >
    if clip.is_locked { <Icon name={icons.lock}/> }
    <span class="length">"{clip.minutes()} min"</span>
  </button>
}
