// What's above the board: the level's name and figures, and the way to other levels.
import icons { Icon }
import widgets/menus
import ./play
import ./progress
import ./specials { special, special_name }
import ./stations { stations }

pub view Heading(children: view()) {
  <section class="heading">
    <hgroup>
      <h2>{play.level.name}</h2>
      <p>{play.level.brief}</p>
    </hgroup>
    <dl>
      <div><dt>"Turn"</dt><dd>"{play.game.turn()} of {play.game.puzzle.last_turn}"</dd></div>
      <div><dt>"Puffs"</dt><dd>"{play.game.moves().size}"</dd></div>
      <div><dt>"Booked"</dt><dd>"{play.game.puffs_to_come().size}"</dd></div>
      if play.level.par > 0 { <div><dt>"Par"</dt><dd>"{play.level.par}"</dd></div> }
    </dl>
    children()
  </section>
}

pub view LineMap() {
  <nav class="line-map" aria-label="Stations">
    for index, station in stations key index {
      stars = progress.stars(station.name)
      <button
        class="plain"
        class.won={stars > 0}
        aria-current={if station == play.level { "step" } else { "false" }}
        aria-label="{station.name}, {stars.with_noun("star", "stars")}"
        data-tip={station.name}
        on.click={if station != play.level { play.open(station) }}
      >
        <b>"{index + 1}"</b>
        <Stars count={stars}/>
      </button>
    }
  </nav>
}

pub view SpecialsMap() {
  // The list's button would take the shortcuts' letters for itself, if it kept the focus.
  fn choose(number: Int) {
    if special_name(number) != play.level.name { play.open(special(number)) }
    Window.focus("scene")
  }

  // This button goes with the specials, so it hands on the focus.
  fn go_back_to(code: Str) {
    play.open_friends_puzzle(code)
    Window.focus("scene")
  }

  <nav class="specials-map" aria-label="Other puzzles">
    <menus.Select aria-label="Choose a special" popup_class="specials-list">
      view label() {
        {play.level.name} <Stars count={progress.stars(play.level.name)}/>
      }
      for number in progress.open_specials() {
        name = special_name(number)
        stars = progress.stars(name)
        <menus.Option
          selected={name == play.level.name}
          aria-label="{name}, {stars.with_noun("star", "stars")}"
          on.click={choose(number)}
        >
          {name}
          <Stars count={stars}/>
        </menus.Option>
      }
    </menus.Select>
    if progress.friends_code is some(code) {
      <button
        class="small ghost"
        aria-label="Back to your friend's puzzle"
        on.click={go_back_to(code)}
      >
        <Icon name={icons.arrow_left}/>"Friend's puzzle"
      </button>
    }
  </nav>
}

pub view Stars(count: Int) {
  <span class="stars" role="img" aria-label="{count} of 3 stars">
    for star in 1..=3 {
      if star <= count { <i class="earned">"★"</i> } else { <i>"☆"</i> }
    }
  </span>
}
