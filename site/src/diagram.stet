// The canvas that shows the past turns and the forecast, with its key.
import browser
import ./columns { left_margin }
import ./paint { surface_of, train_colors }
import ./play
import ./pointer { space_under, turn_under }
import ./sheet { Sheet }
import ./words

var shows_tracks = false
var hovered_turn: Int? = none

// Where a pointer went down, with no space if it's on the turn's number. Nothing changes until it
// leaves that space or is let go, so a finger can scroll the page without stopping a run.
data Press { pointer: Int, turn: Int, space: Int?, is_slide: Bool = false }

var press: Press? = none

// What's on the canvas. That's none at first, and after the browser has reset its graphics.
var drawn: Sheet? = none

fn keep_drawn(canvas: HTMLCanvasElement) {
  pen = canvas.get_context("2d") else return
  canvas.on_contextrestored(_ => @drawn = none)
  loop {
    _ = await Window.next_frame()
    latest = Sheet {
      game: play.game,
      surface: surface_of(canvas),
      flight: play.flight,
      cursor: play.cursor,
      hovered_turn: @hovered_turn,
      shows_tracks: @shows_tracks,
    }

    if @drawn == latest { continue }
    latest.draw(pen)
    @drawn = latest
  }
}

fn begin_press(event: PointerEvent) {
  turn = turn_under(event) else return
  if event.button != 0 or @press is not none { return }
  space = if event.x < left_margin { none } else { some(space_under(event)) }
  @press = Press { pointer: event.id, turn, space }
}

fn follow_pointer(event: PointerEvent) {
  @hovered_turn = turn_under(event)
  held = @press else return
  from = held.space else return
  if event.id != held.pointer { return }
  if not held.is_slide and space_under(event) != from and held.turn >= play.game.turn() {
    @press = Press { ..held, is_slide: true }
    play.begin_slide_on_turn(held.turn, from)
  }

  play.slide_to(space_under(event))
}

// A click on the present row puffs, as it does in the sky, and on a later one it books a puff. On
// an earlier row, or on any turn's number, it goes to that turn.
fn end_press(event: PointerEvent) {
  if @press?.pointer != event.id { return }
  held = @press.take() else return
  match held.space {
    some(_) if held.is_slide => play.end_slide()
    some(space) if held.turn >= play.game.turn() => play.puff_on_turn(held.turn, space)
    else => play.go_to_turn(held.turn)
  }
}

fn cancel_press() {
  @press = none
  play.cancel_slide()
}

pub view Diagram() {
  <canvas
    id="diagram"
    role="slider"
    tabindex="0"
    aria-orientation="vertical"
    aria-valuemin="0"
    aria-valuemax={play.game.puzzle.last_turn}
    aria-valuenow={play.game.turn()}
    aria-label={words.forecast(play.game)}
    style.min-height="{14 * play.game.puzzle.last_turn + 34}px"
    on.mount={await keep_drawn(element)}
    on.pointerdown={begin_press(event)}
    on.pointermove={follow_pointer(event)}
    on.pointerup={end_press(event)}
    on.pointercancel={cancel_press()}
    on.pointerleave={@hovered_turn = none}
    on.keydown.up.prevent={play.go_to_turn(play.game.turn() - 1)}
    on.keydown.down.prevent={play.hop()}
  ></canvas>
  <div class="key">
    <span><i class="dot solid"></i>"So far"</span>
    <span><i class="dot"></i>"Forecast"</span>
    <span><i class="booked">"+"</i>"Booked"</span>
    <span><i class="booked idle">"+"</i>"Idle"</span>
    <span>
      "Length = speed"
      for index, color in train_colors key index {
        <b style.background-color="rgb({color.red} {color.green} {color.blue})">
          "{index + 1}"
          if index == train_colors.size - 1 { "+" }
        </b>
      }
    </span>
    <span>"Click a later row to book a puff"</span>
    if not play.game.puzzle.chimneys.rings.is_empty() {
      <label><input type="checkbox" role="switch" checked={edit @shows_tracks}/>"Tracks"</label>
    }
  </div>
}
