// The canvas on which the rings drift over the town, and where the player puffs them.
import browser
import ./columns { Columns }
import ./engine { draw_train }
import ./landscape { draw_landscape }
import ./paint { Pen, Surface, begin_frame, disc, oval, set_stroke, sign, surface_of, white }
import ./play
import ./pointer { space_under }
import ./row { Row }
import ./stage { Stage }
import ./steam { draw_hopping, draw_resting }
import ./town { draw_chimneys, draw_houses }
import ./words

fn animate(canvas: HTMLCanvasElement) {
  pen = canvas.get_context("2d") else return
  var won_at = 0.0
  loop {
    now = await Window.next_frame()
    seconds = if play.prefers_stillness() { 0.0 } else { now / 1000.0 }
    if not play.has_arrived { won_at = seconds }
    draw(pen, surface_of(canvas), seconds, since_win: max(seconds - won_at, 0.0))
  }
}

fn draw(pen: Pen, surface: Surface, seconds: F64, since_win: F64) {
  game = play.game
  columns = Columns(game.puzzle, surface.width)
  stage = Stage { columns, width: surface.width, height: surface.height, seconds }
  begin_frame(pen, surface)
  draw_landscape(pen, stage)
  draw_train(pen, stage, since_win)
  draw_houses(pen, stage, lit: 0.25 + 0.4 * since_win)
  for space in 1..=columns.last {
    disc(pen, columns.middle(space), stage.lane(), min(columns.cell * 0.09, 1.6), white.css(0.4))
  }

  if play.flight is some(progress) and game.past.last() is some(last_turn) {
    draw_chimneys(pen, stage, game.puzzle.chimneys, overhead: Row([]))
    draw_hopping(pen, stage, last_turn.row(), game.now.landed, progress)
  } else {
    draw_chimneys(pen, stage, game.puzzle.chimneys, overhead: game.row())
    draw_resting(pen, stage, game.row())
    draw_choices(pen, stage)
  }
}

// Marks this turn's puff, and more faintly what a click would do.
fn draw_choices(pen: Pen, stage: Stage) {
  if play.game.now.puff is some(space) { draw_badge(pen, stage, space, opacity: 1.0) }
  if play.cursor is some(space) and play.game.can_touch(space) {
    (wide, tall) = stage.ring_radii()
    draw_badge(pen, stage, space, opacity: 0.5)
    set_stroke(pen, white.css(0.5), 1.5)
    oval(pen, stage.columns.middle(space), stage.lane(), wide * 1.55, tall * 1.35)
  }
}

fn draw_badge(pen: Pen, stage: Stage, space: Int, opacity: F64) {
  x = stage.columns.middle(space)
  y = stage.lane() - stage.ring_radii().1 * 1.35 - 14.0
  disc(pen, x, y, 8.0, white.css(opacity))
  set_stroke(pen, "#1c1d4a", 2.0)
  sign(pen, x, y, 4.0, is_added: not play.game.now.landed.has(space))
}

pub view Scene() {
  <canvas
    id="scene"
    role="slider"
    tabindex="0"
    aria-label={words.scene(play.game)}
    aria-valuemin="1"
    aria-valuemax={play.game.puzzle.length}
    aria-valuenow={play.chosen_space}
    on.mount={await animate(element)}
    on.pointerdown={if event.button == 0 { play.begin_slide_in_sky(space_under(event)) }}
    on.pointermove={play.point_at(space_under(event))}
    on.pointerup={play.end_slide()}
    on.pointercancel={play.cancel_slide()}
    on.pointerleave={play.point_at(none)}
    on.focus={play.move_cursor(0)}
    on.blur={play.point_at(none)}
    on.keydown.left.prevent={play.move_cursor(-1)}
    on.keydown.right.prevent={play.move_cursor(1)}
    on.keydown.enter.prevent={play.puff_in_sky(play.chosen_space)}
    on.keydown.space.prevent={play.hop()}
  ></canvas>
}
