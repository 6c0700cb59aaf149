// The game on the table, and everything that the player can do to it. A move takes effect at once,
// and its animation only catches up with it, so interrupting one never loses or repeats a hop.
import router
import extra/undo
import widgets/toasts
import ./game { Game, Puzzle }
import ./links { from_code }
import ./progress
import ./row { Row }
import ./sound
import ./stations { Level }

// What Undo brings back. `numbering` changes whenever a turn's number comes to mean another turn,
// which is at Start from here and on another level.
pub data Position { game: Game, numbering: Int = 0 }

pub var level = progress.next_level(:main_line)
var position = Position { game: progress.game_on(@level) }
pub live game = @position.game
pub var history = undo.History<Position>.new()

// How far through the latest hop the rings are drawn, from 0 to 1, or none once they've landed.
pub var flight: F64? = none

// The space that the pointer or the arrow keys are on.
pub var cursor: Int? = none

// The space that Enter acts on. A pointer that has left the sky, or is on the tunnel, chooses none.
pub live chosen_space = if @cursor is some(space) and space >= 1 {
  space
} else {
  @game.now.puff else 1
}

// `before` is how things stood when the pointer went down, since a whole slide is one step to
// undo. `choice` is the puff that's being slid.
data Slide { before: Position, choice: Choice }

var slide: Slide? = none

// A puff that the player chose, by its turn's number at the time.
data Choice { turn: Int, numbering: Int }

// A choice stands until its puff is gone, passed, idle or renumbered.
fn Position.standing(self, choice: Choice?) -> Choice? {
  chosen = try choice
  if chosen.numbering == @numbering and @game.can_move(chosen.turn) { chosen } else { none }
}

var last_chosen: Choice? = none

// The turn whose puff is named under the sentence, and that the buttons nudge.
pub live chosen_turn = @position.standing(@slide?.choice else @last_chosen)?.turn else @game.turn()

pub live has_arrived = @game.outcome() == :arrived and @flight is none

// Back can wake this page as it was, after a later one in the same tab has kept another place.
task keep_place_on_waking {
  loop {
    await Window.wait_for(["pageshow"])
    progress.keep_place(@level)
  }
}

pub fn prefers_stillness() -> Bool { Window.matches_media("(prefers-reduced-motion: reduce)") }

// Stops whatever is going on, so that the next move starts from a board at rest. The game
// stays as it is, with a slide's puff wherever that has got to.
pub fn settle() {
  end_slide()
  run.stop()
  fly.stop()
  @flight = none
}

// Only a move is saved. Anything less would write over a later one that another tab has made.
fn finish_move() {
  progress.keep_game(@level, @game)

  // A choice that no longer stands is forgotten, so going back or Undo doesn't revive it.
  @last_chosen = @position.standing(@last_chosen)
}

// If the game has changed, makes a step to undo, and saves the game and the stars for a win.
fn record(before: Position) {
  if before.game == @game { return }
  @history.record(before)
  if @game.outcome() == :arrived {
    progress.award(@level.name, @level.stars(@game.moves().size))
  }

  finish_move()
}

// Stops whatever is going on, and changes the game to this one, as one step to undo.
fn make_move(take moved: Game, renumbers: Bool = false) {
  settle()
  numbering = @position.numbering + (if renumbers { 1 } else { 0 })
  record(replace(edit @position, Position { game: moved, numbering }))
}

fn show(chosen: Level) {
  settle()
  @level = chosen
  @position = Position { game: progress.game_on(chosen), numbering: @position.numbering + 1 }
  @history.clear()
  @cursor = none
  progress.keep_place(chosen)
}

// Goes to a level on one of the lines. A link that stayed in the address would win at a reload.
pub fn open(chosen: Level) {
  show(chosen)
  if router.query("puzzle") is not none { router.replace("/") }
}

pub fn open_friends_puzzle(code: Str) {
  linked = from_code(code) else {
    toasts.show("That link doesn't hold a puzzle, so here's the main line.", kind: :warning)
    return open(progress.next_level(:main_line))
  }

  show(linked)
  progress.keep_friends_code(code)
  if router.query("puzzle") != code { router.replace("?puzzle={code}") }
}

pub fn point_at(space: Int?) {
  @cursor = space
  if space is some(reached) { slide_to(reached) }
}

pub fn slide_to(space: Int) {
  held = @slide else return
  turn = held.choice.turn

  // A press on the puff took it back, and it stays that way unless the pointer leaves its space.
  is_taken_back = @game.choice(turn) is none and space == held.before.game.choice(turn)
  if is_taken_back or space < 1 { return }

  // An idle booking can't be placed anew, so this leaves it where it was.
  @position = held.before
  @position.game.choose(turn, space)
}

// The sky only has this turn's puff, and never an idle booking.
pub fn begin_slide_in_sky(space: Int) {
  if @game.can_touch(space) { begin_slide_on_turn(@game.turn(), space) }
}

// Puts a turn's puff on a space, or takes it back if it's there already.
pub fn begin_slide_on_turn(turn: Int, space: Int) {
  // A second finger is the start of a pinch, and mustn't make the first one's puff final.
  if @slide is not none { return }
  var changed = copy @position
  changed.game.choose(turn, if @game.choice(turn) == space { none } else { space })
  if changed == @position { return }
  settle()
  choice = Choice { turn, numbering: @position.numbering }
  @slide = Slide { before: replace(edit @position, changed), choice }
}

pub fn end_slide() {
  held = @slide.take() else return
  @last_chosen = held.choice
  record(held.before)
}

pub fn cancel_slide() {
  if @slide.take() is some(held) { @position = held.before }
}

pub fn move_cursor(by: Int) {
  @cursor = ((@cursor else @game.now.puff else 0) + by).clamp(1, @game.puzzle.length)
}

pub fn puff_in_sky(space: Int) {
  begin_slide_in_sky(space)
  end_slide()
}

pub fn puff_on_turn(turn: Int, space: Int) {
  begin_slide_on_turn(turn, space)
  end_slide()
}

pub fn nudge_puff(by: Int) {
  if @game.choice(@chosen_turn) is some(space) { puff_on_turn(@chosen_turn, space + by) }
}

pub fn hop() {
  settle()
  hop_once()
}

fn hop_once() {
  if @game.is_over() { return }
  later = Position { game: @game.hopped(), numbering: @position.numbering }
  before = replace(edit @position, later)
  sound.play_hop(before.game.row(), flight_time())
  record(before)
  if @game.outcome() == :arrived { sound.play_whistle(delay: flight_time()) }
  if not prefers_stillness() { fly(flight_time()) }
}

// How long the latest hop takes. A booked puff comes after it.
fn flight_time() -> Duration { 360ms + 70ms * min(@game.now.landed.rings.size, 9) }

action fly(time: Duration) {
  restart if running

  @flight = 0.0
  takeoff = await Window.next_frame()
  while @flight is not none {
    now = await Window.next_frame()
    share = (now - takeoff) / F64(time.ms())
    @flight = if share < 1.0 { share } else { none }
  }
}

pub action run() {
  skip if running

  loop {
    hop_once()
    if @game.is_over() { return }
    await sleep(flight_time() + 150ms)
  }
}

pub fn run_or_pause() {
  if run.running {
    run.stop()
  } else {
    settle()
    run()
  }
}

pub fn undo_step() { retrace(() => @history.undo(edit @position)) }

pub fn redo_step() { retrace(() => @history.redo(edit @position)) }

// Takes a step through the history. `step` returns false if there's none to take.
fn retrace(step: fn() -> Bool) {
  settle()
  if step() { finish_move() }
}

pub fn go_to_turn(turn: Int) { make_move(@game.at(turn)) }

pub fn clear_plan() { make_move(@game.without_bookings()) }

pub fn start_from_here() { make_move(@game.started_here(), renumbers: true) }

pub fn start_over() { lay_out(@game.puzzle.start) }

// Begins again from these rings.
pub fn lay_out(take start: Row) { make_move(Game(Puzzle { ..@game.puzzle, start })) }
