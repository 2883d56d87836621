// A planner for stopping wind turbines, so that no home gets more shadow flicker than it agreed to.
import browser
import extra/panes/divider { Divider }
import widgets/dialog
import widgets/tabs
import widgets/toasts
import widgets/tooltips
import ./rules/timetable
import ./state/editor
import ./state/saving
import ./state/two_fingers
import ./state/viewport
import ./views/files
import ./views/homes { Homes }
import ./views/inspector { Inspector }
import ./views/keys
import ./views/plan { Plan }
import ./views/summary { Summary }
import ./views/timeline { Timeline }
import ./views/toolbar { Toolbar }
import ./views/year_figures { YearFigures }

// The CSV is only made from an audited farm. If anything in it is over, the planner has agreed.
claim never uses timetable.to_csv except [files.download_csv]

claim before files.download_csv(audit) {
  audit.is_clear() or files.is_wanted_anyway(audit) returned true
}

const least_plan_height = 160

// This leaves room for the toolbar and a few rows of the timeline.
fn most_plan_height() -> Int { max(Window.size().1 - 200, least_plan_height) }

view Page() {
  <div class="app dark" on.keydown={keys.press(event)} on.mount={two_fingers.watch(element)}>
    <Toolbar/>
    <main class="workspace">
      <Stage/>
      <aside class="panel" on.mount={inspector.uncover_focus(element)}>
        if saving.is_unreadable {
          <p class="alert warning" role="alert">
            "Your saved farm couldn’t be read, so this is the example. You can download it from the Farm menu."
          </p>
        }
        <Summary/>
        <Tables/>
        <Inspector/>
      </aside>
    </main>
    <keys.Help/>
    <dialog.ConfirmDialog/>
    <toasts.ToastList/>
    <tooltips.Tooltips/>
  </div>
}

type Period = date | year

view Tables() {
  var period = Period.date

  <tabs.Tabs
    id="period"
    class="periods"
    aria-label="Figures for"
    items={Period.all}
    selected={@period}
    on.select={@period = value}
  >
    view label(period) {
      if period == :date { "This date" } else { "The year {editor.year}" }
    }
  </tabs.Tabs>
  <tabs.Panel id="period" class="period">
    if @period == :date { <Homes/> } else { <YearFigures/> }
  </tabs.Panel>
}

// A press on the stage can replace the field that's being typed in. A mouse takes the focus from it
// first, which stores the entry, but a finger doesn't.
fn end_typing_at_touch(stage: HTMLElement) {
  stage.on_pointerdown(event => {
    if event.pointer_type == "mouse" { return }
    if document.active_element is some(focused) and focused.matches(".panel input") {
      focused.blur()
    }
  }, capture: true)
}

// The timeline is as tall as its rows need, until someone moves the divider above it.
view Stage() {
  var plan_height: Int? = none
  var height_at_grab = 0
  var most = most_plan_height()

  fn grab() {
    @height_at_grab = viewport.size.1.to_int_clamped()
    @most = most_plan_height()
  }

  <div
    class="stage"
    class.divided={@plan_height is not none}
    style.--plan-height="{@plan_height else 0}px"
    on.mount={end_typing_at_touch(element)}
  >
    <Plan/>
    <Divider
      class="divider"
      label="Height of the plan"
      is_stacked={true}
      size={viewport.size.1.to_int_clamped()}
      least={least_plan_height}
      most={@most}
      on.grab={grab()}
      on.move={@plan_height = (@height_at_grab + value).clamp(least_plan_height, @most)}
      on.release={}
    />
    <Timeline/>
  </div>
}
