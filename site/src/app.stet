import widgets/tooltips
import ./controls { Controls }
import ./diagram { Diagram }
import ./scene { Scene }

view Page() {
  <main class="dark">
    <header class="masthead"><h1>"Trains of Steam Rings"</h1></header>
    <div class="board"><Scene/><Diagram/></div>
    <Controls/>
    <tooltips.Tooltips/>
  </main>
}
