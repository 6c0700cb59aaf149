// The ticket that's shown over the diagram when the trains have arrived.
import ./heading { Stars }
import ./play
import ./progress
import ./stations { stations }

// The specials carry on from the end of the main line.
fn go_on() {
  next_station = if stations.find(play.level) is some(index) {
    stations.get(index + 1)
  } else {
    none
  }

  play.open(next_station else progress.next_level(:specials))
  Window.focus("scene")
}

pub view Arrival() {
  live puffs = play.game.moves().size

  <section class="arrival" aria-label="Result">
    <Stars count={play.level.stars(@puffs)}/>
    <h3>
      if @puffs <= play.level.par { "Not a puff wasted" } else { "Safely in" }
    </h3>
    <p>"{@puffs.with_noun("puff", "puffs")}, for a par of {play.level.par}."</p>
    <button class="primary" autofocus on.click={go_on()}>"Next puzzle"</button>
  </section>
}
