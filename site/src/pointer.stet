// What a pointer is over, from its event on a canvas.
import browser
import ./columns { Columns }
import ./play
import ./sheet { turn_at }

// The sky and the diagram have the same columns, so this suits either.
pub fn space_under(event: PointerEvent) -> Int {
  Columns(play.game.puzzle, event.width).space_at(event.x)
}

// Only the diagram has rows.
pub fn turn_under(event: PointerEvent) -> Int? {
  turn_at(event.y, event.height, play.game.puzzle.last_turn)
}
