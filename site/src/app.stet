import ./picture/scene { Scene }
import ./rules/load { Load }

view Page() {
  <main>
    <header><h1>"Load the Excavator"</h1></header>
    <div class="stage"><Scene job={:farm} load={Load()}/></div>
  </main>
}
