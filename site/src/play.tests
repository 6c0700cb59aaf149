// Plays Overtaking Cross through the page, beside a plain model of the rules in README.md.
import random { Rng }
import test_tabs { css, role }
import ./board { open_station }
import ./plain
import ./player { figures, forecast, report }
import ./reader

with test_tabs

const start: List<Int> = [-2, -1, 0]
const chimneys: List<Int> = [14, 21, 22, 23]
const last_turn = 7

// A game is just the puff of each turn so far, with this turn's last, and the bookings by turn.
data Model { puffs: List<Int?> = [none], booked: Map<Int, Int> = Map() }

fn Model.turn(self) -> Int { @puffs.size - 1 }

fn Model.puff_count(self) -> Int { @puffs.count(puff => puff is not none) }

fn Model.booked_count(self) -> Int { @booked.count((turn, _) => turn < @final_turn()) }

fn Model.puff_on(self, turn: Int) -> Int? { @booked.get(turn) else try @puffs.get(turn) }

// The rings on each turn so far, and then on each turn that's to come if nothing is touched.
fn Model.rows(self) -> List<List<Int>> {
  var rows = List<List<Int>>(), rings = copy start
  for turn in 0..=last_turn {
    if turn > 0 and rings == chimneys { return rows + [rings] }
    if @puff_on(turn) is some(space) { rings = plain.puffed(rings, space) }
    rows.push(rings)
    rings = plain.hop(rings)
  }

  rows
}

fn Model.final_turn(self) -> Int { @rows().size - 1 }

fn Model.is_over(self) -> Bool { @turn() == @final_turn() }

fn Model.is_on_course(self) -> Bool { @rows().last() == chimneys }

fn Model.touch(edit self, space: Int) {
  if @is_over() or space < 1 { return }
  turn = @turn()
  @puffs[turn] = if @puffs[turn] == space { none } else { space }
}

// A slide leaves the puff on the last space in reach. One that reaches no other is just a click.
fn Model.slide(edit self, path: [Int]) {
  if @is_over() or path[0] < 1 { return }
  reached = path.filter(space => space >= 1)
  if reached.all(space => space == path[0]) { return @touch(path[0]) }
  turn = @turn()
  @puffs[turn] = reached.last()
}

fn Model.go_to(edit self, turn: Int) {
  for later, puff in @puffs {
    if later > turn and puff is some(space) { @booked[later] = space }
  }

  @puffs.truncate(turn + 1)
  while @turn() < turn and not @is_over() {
    next = @turn() + 1
    @puffs.push(if next < @final_turn() { @booked.swap_remove(next) } else { none })
  }
}

fn Model.click_row(edit self, turn: Int, space: Int) {
  if turn < @turn() { return @go_to(turn) }
  if @booked.get(turn) == space {
    _ = @booked.swap_remove(turn)
  } else if turn == @turn() {
    @touch(space)
  } else if turn < @final_turn() and space >= 1 {
    @booked[turn] = space
  }
}

fn Model.booking_marks(self) -> List<Text> {
  rows = @rows()
  @booked.keys().sorted().map(turn => {
    space = @booked.get(turn) else panic("no booking")
    is_empty = turn >= rows.size or not plain.hop(rows[turn - 1]).has(space)
    sign = if is_empty { "+" } else { "-" }
    "{turn}/{space}{sign}" + (if turn < @final_turn() { "" } else { " idle" })
  })
}

// A puff at 9 on turn 0 wins.
table Spot | space: Int {
  tunnel   | 0
  mouth    | 1
  near     | 5
  winning  | 9
  far      | 14
  edge     | 24
}

type Step =
  | touch(Spot)
  | slide(List<Spot>)
  | hop
  | click_diagram(Int, Spot)
  | click_number(Int)
  | undo
  | redo
  | clear_plan
  | start_over

fn random_step(edit rng: Rng) -> Step {
  spot = Spot.all[rng.below(Spot.all.size)]
  match rng.below(19) {
    0..=3 => :touch(spot)
    4..=6 => :hop
    7..=11 => :click_diagram(rng.below(last_turn + 1), spot)
    12 | 13 => :click_number(rng.below(last_turn + 1))
    14 | 15 => :undo
    16 => :redo
    17 => :clear_plan
    else => :start_over
  }
}

fn check_play(steps: [Step]) {
  board = open_station(:overtaking_cross)
  tab = board.tab
  var model = Model {}, undone = List<Model>(), done = List<Model>(), stars = 0
  for step in steps {
    before = copy model
    match step {
      :touch(spot) => {
        board.puff(spot.space)
        model.touch(spot.space)
      }
      :slide(spots) => {
        path = spots.map(spot => spot.space)
        board.slide_in_sky(path)
        model.slide(path)
      }
      :hop => {
        tab.press("h")
        model.go_to(model.turn() + 1)
      }
      :click_diagram(turn, spot) => {
        // The ticket for a win covers part of the diagram.
        if model.is_over() and model.is_on_course() { continue }
        board.click_diagram(turn, spot.space)
        model.click_row(turn, spot.space)
      }
      :click_number(turn) => {
        board.click_number(turn)
        model.go_to(turn)
      }
      :undo => {
        tab.press("ctrl+z")
        if done.pop() is some(earlier) { undone.push(replace(edit model, earlier)) }
      }
      :redo => {
        tab.press("ctrl+shift+z")
        if undone.pop() is some(later) { done.push(replace(edit model, later)) }
      }
      :clear_plan => if not model.booked.is_empty() {
        tab.click("Clear plan")
        model.booked.clear()
      }
      :start_over => {
        tab.click(role(:button, "Start over"))
        model = Model {}
      }
    }

    if step != :undo and step != :redo and model != before {
      done.push(before)
      undone.clear()
    }

    rows = model.rows()
    has_won = model.is_over() and model.is_on_course()
    if has_won { stars = max(stars, max(3 - model.puff_count() / 2, 1)) }
    expect player.rings(tab) == plain.in_words(rows[model.turn()])
    expect forecast(tab) == plain.forecast(rows, model.turn())
    expect figures(tab)
      == ["{model.turn()} of 7", "{model.puff_count()}", "{model.booked_count()}", "1"]
    expect (report(tab)[0] == "On course! The trains arrive on turn {rows.size - 1}.")
      == (model.is_on_course() and not has_won)
    expect tab.is_disabled("Hop") == model.is_over()
    expect tab.is_disabled("Clear plan") == model.booked.is_empty()
    expect (tab.count(css(".arrival")) == 1) == has_won
    expect tab.is_visible("Overtaking Cross, {stars.with_noun("star", "stars")}")
  }

  // Pixels are slow to read, so the canvases are only read at the end.
  rows = model.rows()
  expect reader.sky(board) == reader.line_of(board, rows[model.turn()], is_solid: true)
  for turn, line in reader.rings(board) {
    expect line == reader.line_of(board, rows.get(turn) else [], is_solid: turn <= model.turn())
  }

  expect reader.bookings(board) == model.booking_marks()
}

// A session takes seconds, so there are a few long ones, and not the hundreds that a parameter
// gives.
test "the page agrees with the model through random play" {
  set_time_limit(5m)
  var rng = random.new(each(0..4))
  check_play(List.filled_by(30, _ => random_step(edit rng)))
}

test "the page agrees with the model through a win, its Undo, and a change to the past" {
  set_time_limit(120s)
  check_play([
    :touch(:winning),
    :hop,
    :touch(:edge),
    :touch(:edge),
    :click_number(7),
    :touch(:near),
    :undo,
    :redo,
    :undo,
    :click_number(3),
    :click_diagram(3, :far),
    :click_number(7),
    :click_diagram(2, :far),
    :touch(:near),
    :hop,
    :start_over,
    :undo,
  ])
}

test "the page agrees with the model as a plan is run, gone back over, cleared and changed" {
  set_time_limit(120s)
  check_play([
    :click_diagram(6, :near),
    :click_diagram(3, :mouth),
    :click_number(7),
    :click_diagram(1, :tunnel),
    :click_diagram(3, :tunnel),
    :click_diagram(7, :near),
    :clear_plan,
    :undo,
    :click_number(0),
    :touch(:winning),
    :click_diagram(3, :mouth),
    :click_diagram(6, :near),
    :click_number(7),
    :click_number(2),
    :undo,
    :undo,
    :undo,
    :undo,
  ])
}

test "the page agrees with the model through every slide, from on or off this turn's puff" {
  set_time_limit(5m)
  from = each(Spot.near, Spot.mouth, Spot.tunnel)
  var steps = List<Step>()
  for via in [Spot.near, Spot.far, Spot.tunnel] {
    for to in [Spot.near, Spot.far, Spot.tunnel] {
      steps += [:touch(:edge), :touch(:near), :slide([from, via, to]), :undo]
    }
  }

  check_play(steps)
}
