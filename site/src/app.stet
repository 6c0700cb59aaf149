import widgets/tooltips
import ./arrival { Arrival }
import ./controls { Controls }
import ./diagram { Diagram }
import ./heading { Heading, LineMap }
import ./play
import ./scene { Scene }

view Page() {
  <main class="dark">
    <header class="masthead"><h1>"Trains of Steam Rings"</h1></header>
    <Heading><LineMap/></Heading>
    <div class="board">
      <Scene/>
      <Diagram/>
      if play.has_arrived { <Arrival/> }
    </div>
    <Controls/>
    <tooltips.Tooltips/>
  </main>
}
