// The open line's buttons, and the dialog that gives a link to a puzzle made there.
import browser
import icons { Icon }
import random
import widgets/dialog
import widgets/toasts
import ./links { challenge, to_code }
import ./open_line { Pattern }
import ./play
import ./row { Row }
import ./specials { random_trains }

fn shuffle() {
  var rng = random.new(Random.below(1_000_000_000))
  lengths = [5, 4, 3, 3, 2, 2].map(longest => 1 + rng.below(longest))
  play.lay_out(random_trains(edit rng, lengths))
}

pub view Workshop() {
  var code: Text? = none

  fn make_puzzle() {
    play.settle()
    _ = challenge(play.game) catch unsuitable {
      toasts.show(unsuitable.reason)
      return
    }

    @code = to_code(play.game)
  }

  <div class="workshop">
    for pattern in Pattern.all {
      <button class="small ghost" on.click={play.lay_out(Row(pattern.rings))}>
        {pattern.title}
      </button>
    }
    <button class="small ghost" on.click={shuffle()}>"Shuffle"</button>
    <div class="buttons">
      <button
        class="small"
        disabled={not play.game.can_start_here()}
        on.click={play.start_from_here()}
      >
        <Icon name={icons.flag}/>"Start from here"
      </button>
      <button class="small" on.click={make_puzzle()}>
        <Icon name={icons.factory}/>"Make a puzzle"
      </button>
    </div>
  </div>
  if @code is some(code) { <Invitation code={code} on.close={@code = none}/> }
}

view Invitation(code: Str, on.close) {
  var link = "{window.location.origin}{window.location.pathname}?puzzle={code}"

  action copy_link() {
    skip if running

    is_copied = await Clipboard.write(@link)
    toasts.show(if is_copied { "Link copied." } else { "Select the link, and copy it by hand." })
  }

  <dialog.Dialog aria-label="Your puzzle" on.close={on.close()}>
    <h2>"Your puzzle is ready"</h2>
    <p>"It starts as your game did, with a chimney wherever a ring last landed."</p>
    <label>"Link" <input readonly value={@link}/></label>
    <footer>
      <button class="ghost" on.click={on.close()}>"Close"</button>
      <a class="button" href="?puzzle={code}" target="_blank">"Try it"</a>
      <button class="primary" autofocus on.click={copy_link()}>"Copy link"</button>
    </footer>
  </dialog.Dialog>
}
