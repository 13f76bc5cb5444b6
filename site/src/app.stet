import ./game
import ./panels/coach { Coach }
import ./panels/gauges { Gauges }
import ./panels/levers { Levers }
import ./panels/toolbox { Toolbox }
import ./picture/scene { Scene }

view Page() {
  <main>
    <header class="top"><h1>"Load the Excavator"</h1></header>
    <div class="stage"><Scene/></div>
    <Coach/>
    <fieldset class="panels" aria-label="Controls" disabled={game.is_on_road}>
      <Levers/><Toolbox/><Gauges/>
    </fieldset>
  </main>
}
