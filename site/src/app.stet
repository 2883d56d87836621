// A planner for stopping wind turbines, so that no home gets more shadow flicker than it agreed to.
import widgets/toasts
import widgets/tooltips
import ./views/homes { Homes }
import ./views/inspector { Inspector }
import ./views/plan { Plan }
import ./views/summary { Summary }
import ./views/timeline { Timeline }
import ./views/toolbar { Toolbar }

view Page() {
  <div class="app dark">
    <Toolbar/>
    <main class="workspace">
      <div class="stage">
        <Plan/>
        <Timeline/>
      </div>
      <aside class="panel">
        <Summary/>
        <Homes/>
        <Inspector/>
      </aside>
    </main>
    <toasts.ToastList/>
    <tooltips.Tooltips/>
  </div>
}
