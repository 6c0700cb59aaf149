// The ticket that's shown over the diagram when the trains have arrived.
import ./heading { Stars }
import ./play
import ./stations { Level, stations }

fn following(level: Level) -> Level? { stations.get((try stations.find(level)) + 1) }

pub view Arrival() {
  live puffs = play.game.moves().size

  <section class="arrival" aria-label="Result">
    <Stars count={play.level.stars(@puffs)}/>
    <h3>
      if @puffs <= play.level.par { "Not a puff wasted" } else { "Safely in" }
    </h3>
    <p>"{@puffs.with_noun("puff", "puffs")}, for a par of {play.level.par}."</p>
    if following(play.level) is some(next) {
      <button
        class="primary"
        autofocus
        on.click={
          play.open(next)
          Window.focus("scene")
        }
      >
        "On to {next.name}"
      </button>
    }
  </section>
}
