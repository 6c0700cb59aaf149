// The canvas that shows the past turns and the forecast, with its key.
import browser
import ./columns { Columns, left_margin }
import ./paint { surface_of, train_colors }
import ./play
import ./sheet { Sheet, turn_at }
import ./words

var shows_tracks = false
var hovered_turn: Int? = none

fn keep_drawn(canvas: HTMLCanvasElement) {
  pen = canvas.get_context("2d") else return
  var drawn: Sheet? = none
  loop {
    _ = await Window.next_frame()
    latest = Sheet {
      game: play.game,
      surface: surface_of(canvas),
      flight: play.flight,
      cursor: play.cursor,
      hovered_turn: @hovered_turn,
      shows_tracks: @shows_tracks,
    }

    if drawn != latest { latest.draw(pen) }
    drawn = latest
  }
}

fn turn_under(event: PointerEvent) -> Int? {
  turn_at(event.y, event.height, play.game.puzzle.last_turn)
}

// A click on the present row puffs, as it does in the sky, and on a later one it books a puff. On
// an earlier row, or on any turn's number, it goes to that turn.
fn choose(event: PointerEvent) {
  turn = turn_under(event) else return
  if turn >= play.game.turn() and event.x >= left_margin {
    play.puff_on(turn, Columns(play.game.puzzle, event.width).space_at(event.x))
  } else {
    play.go_to_turn(turn)
  }
}

pub view Diagram() {
  <canvas
    id="diagram"
    role="slider"
    tabindex="0"
    aria-orientation="vertical"
    aria-valuemin="0"
    aria-valuemax={play.game.puzzle.last_turn}
    aria-valuenow={play.game.turn()}
    aria-label={words.forecast(play.game)}
    style.min-height="{14 * play.game.puzzle.last_turn + 34}px"
    on.mount={await keep_drawn(element)}
    on.pointermove={@hovered_turn = turn_under(event)}
    on.pointerleave={@hovered_turn = none}
    on.click={choose(event)}
    on.keydown.up.prevent={play.go_to_turn(play.game.turn() - 1)}
    on.keydown.down.prevent={play.hop()}
  ></canvas>
  <div class="key">
    <span><i class="dot solid"></i>"So far"</span>
    <span><i class="dot"></i>"Forecast"</span>
    <span><i class="booked">"+"</i>"Booked"</span>
    <span>
      "Length = speed"
      for index, color in train_colors key index {
        <b style.background-color="rgb({color.red} {color.green} {color.blue})">
          "{index + 1}"
          if index == train_colors.size - 1 { "+" }
        </b>
      }
    </span>
    <span class="wide-only">
      "Click a later row to book a puff, or a turn's number to go there"
    </span>
    <div class="buttons">
      <button class="small" disabled={play.game.bookings().is_empty()} on.click={play.clear_plan()}>"Clear plan"</button>
      if not play.game.puzzle.chimneys.rings.is_empty() {
        <label><input type="checkbox" role="switch" checked={edit @shows_tracks}/>"Tracks"</label>
      }
    </div>
  </div>
}
