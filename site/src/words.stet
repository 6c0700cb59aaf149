// Puts the state of a game into sentences.
import ./game { Game, Move }
import ./hints { Step, can_win_at_par, hint_for }
import ./row { Row }
import ./solver { most_puffs }

// Lists a row by its trains, as in "2 to 4, 9".
pub fn spaces(row: Row) -> Text {
  if row.rings.is_empty() { return "none" }
  names = row.trains().map(train => {
    if train.length == 1 {
      "{train.rear}"
    } else {
      "{train.rear} to {train.rear + train.length - 1}"
    }
  })

  names.join(", ")
}

expect spaces(Row([-1, 0, 1, 9])) == "-1 to 1, 9" and spaces(Row([])) == "none"

pub fn scene(game: Game) -> Text {
  "Rings: {spaces(game.row())}. Chimneys: {spaces(game.puzzle.chimneys)}."
}

// Names the puff of this turn, or of a later one.
pub fn puff(game: Game, turn: Int) -> Text {
  space = game.choice(turn) else return "Add or disperse one ring, or just hop."
  is_added = game.would_add(Move { turn, space })
  if turn > game.turn() {
    return "Booked: {if is_added { "add a" } else { "disperse the" }} ring at {space} on turn {turn}."
  }

  if is_added { "Added a ring at {space}." } else { "Dispersed the ring at {space}." }
}

// What follows a count of the rings, if some have drifted past the edge.
fn out_of_sight(row: Row, length: Int) -> Text {
  gone = row.rings.count(space => space > length)
  if gone == 0 { "" } else { " ({gone} out of sight)" }
}

// Off course, this describes the rings just after the last puff that will be made.
pub fn outlook(game: Game) -> Text {
  claim if game.arrival() is some(turn) {
    result == "On course! The trains arrive on turn {turn}."
  } else {
    not result.starts_with("On course")
  }

  // A player whose rings are astray is always told how many have left the picture.
  spec gone = game.planned_row().rings.count(space => space > game.puzzle.length)
  claim if gone > 0 and game.arrival() is none and game.planned_row() != game.puzzle.chimneys {
    result.contains(" ({gone} out of sight)")
  }

  (row, chimneys) = (game.planned_row(), game.puzzle.chimneys)
  unseen = out_of_sight(row, game.puzzle.length)
  rings = row.rings.size.with_noun("ring", "rings") + unseen
  if chimneys.rings.is_empty() {
    return "{rings} in {row.trains().size.with_noun("train", "trains")}."
  }

  if game.arrival() is some(turn) { return "On course! The trains arrive on turn {turn}." }
  if row == chimneys { return "They'll hop away. They have to land there." }
  if row.rings.size == chimneys.rings.size {
    return "The right number of rings{unseen}, but not on course."
  }

  "Not on course: {rings} for {chimneys.rings.size.with_noun("chimney", "chimneys")}."
}

pub fn forecast(game: Game) -> Text {
  var text = "Diagram of every turn."
  for index, row in game.forecast() { text += " Turn {game.turn() + index + 1}: {spaces(row)}." }
  text
}

const clear_first = "Clear the plan. "
const go_back = "No {most_puffs} puffs can save this. Go back a turn or two."
const too_far = "This takes over {most_puffs} puffs, which is further than a hint can see."

// A first hint only says when to puff. A full one says where, too.
pub fn hint(game: Game, par: Int, is_full: Bool) -> Text {
  claim if game.arrival() is not none { result == "Touch nothing more, and let them run." }

  // A player is never told to clear the plan, and then left with nothing in its place.
  claim if result.starts_with("Clear the plan") {
    hint_for(game, par) is :clear_plan_then(step)
      and result == clear_first + instruction(step, is_full)
  }

  // A player who can still win at par is never sent back.
  claim if result == go_back or result == clear_first + go_back { not can_win_at_par(game, par) }

  match hint_for(game, par) {
    :next(step) => instruction(step, is_full)
    :clear_plan_then(step) => clear_first + instruction(step, is_full)
    :too_far => too_far
  }
}

fn instruction(step: Step, is_full: Bool) -> Text {
  // A step's words are never empty, and never those of the rest of a hint.
  claim result.size > 0 and result != too_far and not result.starts_with("Clear the plan")

  match step {
    :let_run => "Touch nothing more, and let them run."
    :take_back_and_let_run => "Take this puff back, and let them run."
    :puff(move) => point_out(move, is_full)
    :take_back_and_puff(move) => "Take this puff back. " + point_out(move, is_full)
    :go_back => go_back
  }
}

fn point_out(move: Move, is_full: Bool) -> Text {
  if not is_full {
    return "Look closely at turn {move.turn}. Ask again to learn where."
  }

  "On turn {move.turn}, click space {move.space}."
}
