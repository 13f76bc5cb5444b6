import ./game
import ./panels/coach { Coach }
import ./panels/gauges { Gauges }
import ./panels/levers { Levers }
import ./panels/toolbox { Toolbox }
import ./picture/scene { Scene }

view Page() {
  <main>
    <header class="top"><h1>"Load the Excavator"</h1></header>
    <div class="stage"><Scene job={game.job} load={game.load}/></div>
    <Coach/>
    <div class="panels"><Levers/><Toolbox/><Gauges/></div>
  </main>
}
