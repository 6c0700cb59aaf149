import icons
import router
import widgets/tabs
import widgets/toasts
import widgets/tooltips
import ./arrival { Arrival }
import ./controls { Controls, Tool }
import ./diagram { Diagram }
import ./heading { Heading, LineMap, SpecialsMap }
import ./help { Help }
import ./play
import ./progress
import ./scene { Scene }
import ./sound
import ./stations { Line }
import ./workshop { Workshop }

task open_first_level {
  if router.query("puzzle") is some(code) {
    play.open_friends_puzzle(code)
  } else {
    play.open(progress.kept_place() else progress.next_level(:main_line))
  }
}

view Page() {
  <main class="dark" on.keydown={help.press(event)}>
    <Masthead/>
    <tabs.Panel id="lines" aria-label={play.level.name}>
      <Heading>
        if play.level.line == :main_line { <LineMap/> }
        if play.level.line == :specials { <SpecialsMap/> }
        if play.level.line == :open_line { <Workshop/> }
      </Heading>
      <div class="board">
        <Scene/>
        <Diagram/>
        if play.has_arrived { <Arrival/> }
      </div>
      <Controls/>
    </tabs.Panel>
    <Help/>
    <toasts.ToastList/>
    <tooltips.Tooltips/>
  </main>
}

view Masthead() {
  <header class="masthead">
    <h1>"Trains of Steam Rings"</h1>
    <tabs.Tabs
      id="lines"
      aria-label="Lines"
      items={Line.all.map(line => some(line))}
      selected={play.level.line}
      on.select={if value is some(line) { play.open(progress.next_level(line)) }}
    >
      view label(item) {
        if item is some(line) { {line.title} }
      }
    </tabs.Tabs>
    <div class="buttons">
      <Tool
        label={if sound.is_on { "Mute" } else { "Unmute" }}
        icon={if sound.is_on { icons.volume_2 } else { icons.volume_x }}
        on.click={sound.toggle()}
      />
      <Tool label="How to play" icon={icons.circle_question_mark} on.click={help.open()}/>
    </div>
  </header>
}
