import ./views/plan { Plan }
import ./views/timeline { Timeline }

view Page() {
  <div class="app dark">
    <header class="bar"><h1>"Turbine Shadow Curfew"</h1></header>
    <main class="workspace"><Plan/><Timeline/></main>
  </div>
}
