import widgets/tooltips
import ./controls { Controls }
import ./scene { Scene }

view Page() {
  <main class="dark">
    <header class="masthead"><h1>"Trains of Steam Rings"</h1></header>
    <div class="board"><Scene/></div>
    <Controls/>
    <tooltips.Tooltips/>
  </main>
}
