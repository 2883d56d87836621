// A turbine's row of the timeline, where its stop clips are drawn, moved and trimmed.
import icons { Icon }
import ../rules/bands
import ../rules/flicker { Rotor }
import ../rules/track { Clip }
import ../rules/trimming { Grip, Part, grip_at }
import ../rules/wording { times }
import ../state/commands
import ../state/editor
import ../state/playhead
import ../state/selection
import ./inspector
import ./lane { Row, Stretch, left_of, scrub_to, time_under }

// Where a drag began. It has no grip if that was on the empty lane, where it draws a new clip.
data Press { x: F64, time: F64, grip: Grip?, has_moved: Bool = false }

pub view TurbineLane(id: Int, rotor_index: Size, name: Str, rotor: Rotor) {
  var press: Press? = none
  var hovered: Part? = none

  live on_homes = bands.on_homes(editor.homes, rotor_index)
  live slowing = bands.slowing(rotor)

  fn begin(event: PointerEvent) {
    if event.button != 0 or not editor.begin_drag(event.id) { return }
    grip = grip_under(event, id)
    @press = Press { x: event.x, time: time_under(event), grip }
    selection.set(if grip is some(held) { :clip(id, held.index) } else { :nothing })
  }

  fn follow(event: PointerEvent) {
    if editor.is_dragged_by(event.id) and @press is some(began) {
      if not began.has_moved and (event.x - began.x).abs() < editor.click_slack { return }
      @press = Press { ..began, has_moved: true }
      if began.grip is some(grip) {
        trim(event, id, grip, began.time)
      } else {
        draw(event, id, began.time)
      }
    } else {
      @hovered = grip_under(event, id)?.part
    }
  }

  fn finish(event: PointerEvent) {
    if not editor.is_dragged_by(event.id) { return }
    began = replace(edit @press, none) else return
    editor.finish_drag(event.id)
    if not began.has_moved { scrub_to(event) }
    if selection.current is :clip(_, index) { Window.focus("clip-{id}-{index}") }
  }

  <Row class="track">
    view heading() {
      <span class="name">{name}</span>
      <button
        class="icon ghost small"
        aria-label="Add a stop to {name}"
        data-tip="Add a stop at the playhead"
        on.click={commands.add_stop(id)}
      >
        <Icon name={icons.plus}/>
      </button>
    }
    <div
      class="lane"
      role="group"
      aria-label="Track of {name}"
      data-hovered={@hovered}
      on.pointerdown={begin(event)}
      on.pointermove={follow(event)}
      on.pointerup={finish(event)}
      on.pointercancel={editor.cancel_drag()}
    >
      for i, (start, end) in @on_homes key i {
        <Stretch
          class="on-homes"
          role="img"
          aria-label="Shadow on a home {times(start, end)}"
          start={start}
          end={end}
        />
      }
      for index, clip in rotor.track.clips key index {
        <ClipButton turbine={id} name={name} index={index} clip={clip}/>
      }
      for i, (start, end) in @slowing key i { <Stretch class="slowing" start={start} end={end}/> }
    </div>
  </Row>
}

fn grip_under(event: PointerEvent, turbine: Int) -> Grip? {
  pixels = if event.touch { 14.0 } else { 6.0 }
  slack = pixels * F64(playhead.shown.minutes()) / max(event.width, 1.0)
  grip_at(editor.farm.track(turbine), time_under(event), slack)
}

fn nearest_minute(time: F64) -> Int { time.round().to_int_clamped() }

fn trim(event: PointerEvent, turbine: Int, grip: Grip, from: F64) {
  if commands.refuses(turbine, grip.index) {
    editor.cancel_drag()
    return
  }

  minutes = nearest_minute(time_under(event) - from)
  editor.preview(
    event.id,
    (edit farm) => farm.change_track(
      turbine,
      (edit track) => trimming.drag(edit track, grip, minutes),
    ),
  )
  playhead.scrub(commands.edge_of(turbine, grip))
}

fn draw(event: PointerEvent, turbine: Int, from: F64) {
  (anchor, to) = (nearest_minute(from), nearest_minute(time_under(event)))
  var drawn = selection.Selection.nothing
  editor.preview(event.id, (edit farm) => farm.change_track(turbine, (edit track) => {
    if trimming.draw(edit track, anchor, to) { drawn = :clip(turbine, track.clips.size - 1) }
  }))

  selection.set(drawn)
  scrub_to(event)
}

view ClipButton(turbine: Int, name: Str, index: Size, clip: Clip) {
  fn choose() {
    selection.set(:clip(turbine, index))
    if clip.end <= playhead.shown.start or clip.start >= playhead.shown.end {
      playhead.jump(clip.start)
    }
  }

  // The arrows move the clip. With Shift they move its end, and with Alt its start.
  fn nudge(event: KeyEvent) {
    minutes = match event.key {
      "ArrowLeft" => -1
      "ArrowRight" => 1
      else => return
    }

    event.prevent_default()
    event.stop_propagation()
    if editor.is_dragging { return }
    part: Part = if event.shift { :end } else if event.alt { :start } else { :whole }
    commands.nudge(turbine, Grip { index, part }, minutes)
  }

  <button
    id="clip-{turbine}-{index}"
    class="clip plain"
    class.locked={clip.is_locked}
    aria-label="{name} {if clip.is_locked { "locked stop" } else { "stop" }} {times(clip.start, clip.end)}"
    aria-pressed={selection.current == :clip(turbine, index)}
    style.left="{left_of(clip.start)}%"
    style.width="{left_of(clip.end) - left_of(clip.start)}%"
    on.focus={if not editor.is_dragging { choose() }}
    on.click={
      if event.click_count == 0 {
        choose()
        inspector.take_focus()
      }
    }
    on.keydown={nudge(event)}
  >
    if clip.is_locked { <Icon name={icons.lock}/> }
    <span class="length">"{clip.minutes()} min"</span>
  </button>
}
