import widgets/tabs
import widgets/tooltips
import ./arrival { Arrival }
import ./controls { Controls }
import ./diagram { Diagram }
import ./heading { Heading, LineMap }
import ./play
import ./progress
import ./scene { Scene }
import ./stations { Line }

view Page() {
  <main class="dark">
    <Masthead/>
    <tabs.Panel id="lines">
      <Heading>
        if play.level.line == :main_line { <LineMap/> }
      </Heading>
      <div class="board">
        <Scene/>
        <Diagram/>
        if play.has_arrived { <Arrival/> }
      </div>
      <Controls/>
    </tabs.Panel>
    <tooltips.Tooltips/>
  </main>
}

view Masthead() {
  <header class="masthead">
    <h1>"Trains of Steam Rings"</h1>
    <tabs.Tabs
      id="lines"
      aria-label="Lines"
      items={Line.all}
      selected={play.level.line}
      on.select={if value != play.level.line { play.open(progress.next_level(value)) }}
    >
      view label(line) { {line.title} }
    </tabs.Tabs>
  </header>
}
