import random { Rng }
import test_tabs { BrowserTab, css, wait }
import ./board { Board, open_empty_line, open_sorting }
import ./player { expect_kept, figures, forecast, open_game, report, rings, run_to_end }

with test_tabs

test "a puzzle made on the open line can be sent, and won" {
  tab = open_game()
  tab.click("Open line")
  tab.click("Empty")
  board = Board(tab, :open_line)
  board.puff(10)
  tab.click("Hop")
  board.puff(12)
  expect report(tab)[0] == "2 rings in 1 train."
  for button in ["Hop", "Make a puzzle", "Copy link"] { tab.click(button) }
  expect tab.copied() == tab.value("Link") and tab.value("Link").ends_with("/?puzzle=_0.10.1.12_2")

  tab.visit("/?puzzle=_0.10.1.12_2")
  expect tab.name_of(css("#scene")) == "Rings: none. Chimneys: 13 to 14."
  friends = Board(tab, :two_turn_link)
  friends.puff(11)
  tab.click("Hop")
  friends.puff(11)
  run_to_end(tab)
  expect tab.is_visible("2 puffs, for a par of 2.")
}

test "a game that makes no puzzle says why, and a new pattern can be undone" {
  tab = open_game()
  for button in ["Open line", "Run", "Make a puzzle"] { tab.click(button) }
  wait(2s)
  expect tab.is_visible("Pick a turn when every ring is out of the tunnel, and still in sight.")
  expect rings(tab) == "-2 to 0, 4 to 7, 10 to 11, 15"
  tab.click("Shuffle")
  expect figures(tab) == ["0 of 14", "0", "0"]
  tab.click("Undo")
  expect rings(tab) == "-2 to 0, 4 to 7, 10 to 11, 15"
}

// Presses Make a puzzle, and reads the toast, which it then waits out.
fn refusal(tab: BrowserTab) -> List<Text> {
  tab.click("Make a puzzle")
  said = tab.texts(css(".toast")).map(text => text.replace(" ×", ""))
  wait(6s)
  said
}

test "a puzzle needs a puff that has hopped, and a ring to put a chimney under" {
  set_time_limit(120s)
  too_easy = "Puff a ring and hop first. A puzzle shouldn't solve itself."
  board = open_empty_line()
  tab = board.tab
  expect refusal(tab) == [too_easy]
  tab.click("Hop")
  expect refusal(tab) == ["There are no rings to put chimneys under."]

  // Start from here folds the puff into the start, which then needs no help.
  tab.click("Empty")
  board.puff(3)
  for button in ["Start from here", "Hop"] { tab.click(button) }
  expect refusal(tab) == [too_easy]
}

test "a start with a ring past the edge says that it can't make a puzzle, and how to get out" {
  set_time_limit(120s)
  past_the_edge = "This start has a ring past the edge, so it can't make a puzzle. Undo if you can, or choose a preset or Shuffle."
  sorting = open_sorting()
  tab = sorting.tab
  sorting.click_number(14)
  tab.click("Start from here")
  board = Board(tab, :open_line)
  expect refusal(tab) == [past_the_edge]
  board.puff(10)
  tab.click("Hop")
  expect figures(tab) == ["1 of 14", "1", "0"] and refusal(tab) == [past_the_edge]
  tab.reload()
  expect refusal(tab) == [past_the_edge]

  tab.click("Empty")
  board.puff(3)
  for button in ["Hop", "Make a puzzle"] { tab.click(button) }
  expect tab.value("Link").ends_with("/?puzzle=_0.3_1")
}

test "a ring that started in sight, and has left it since, still asks for another turn" {
  set_time_limit(120s)
  board = open_empty_line()
  tab = board.tab
  board.puff(52)
  for button in ["Start from here", "Hop"] { tab.click(button) }
  expect rings(tab) == "53"
  expect refusal(tab) == ["Pick a turn when every ring is out of the tunnel, and still in sight."]
}

test "a look at another line doesn't wipe the open line" {
  tab = open_game()
  for button in ["Open line", "Empty"] { tab.click(button) }
  board = Board(tab, :open_line)
  board.puff(10)
  tab.click("Hop")
  board.puff(12)
  for button in ["Specials", "Open line"] { tab.click(button) }
  expect rings(tab) == "11 to 12" and figures(tab) == ["1 of 14", "2", "0"]
}

// Everything on the open line that can change its game, apart from a puff and Start from here.
const buttons: List<Text> = ["Plaid", "Shuffle", "Start over"]
const keys: List<Text> = ["h", "h", "h", "r", "b", "ctrl+z", "ctrl+shift+z"]

// The start keeps changing, so a puff may land a few spaces from where it's aimed. Any will do.
fn tinker(board: Board, edit rng: Rng) {
  tab = board.tab
  match rng.below(9) {
    0 => tab.click(buttons[rng.below(buttons.size)])
    1..=3 => board.puff(1 + rng.below(52))
    8 => if tab.is_enabled("Start from here") { tab.click("Start from here") }
    else => tab.press(keys[rng.below(keys.size)])
  }
}

// Goes back a turn at a time to the start, and says how the game stood on each.
fn whole_game(tab: BrowserTab) -> List<Text> {
  var turns = [rings(tab)] + report(tab) + figures(tab) + [forecast(tab)]
  while tab.attribute(css("#diagram"), "aria-valuenow") != "0" {
    tab.press("b")
    turns += [rings(tab)] + report(tab)
  }

  turns
}

type Absence = other_line | arrow_keys | reload | friends_link

test "however the open line is left, and whatever was done there, it's the same on coming back" {
  set_time_limit(5m)
  absence = Absence.all[each(0..Absence.all.size)]
  var rng = random.new(Int(absence))
  tab = open_game()
  tab.click("Open line")
  board = Board(tab, :open_line)
  for _ in 0..4 {
    for _ in 0..8 { tinker(board, edit rng) }
    turn = tab.attribute(css("#diagram"), "aria-valuenow")?.to_int() else panic("no turn")
    before = whole_game(tab)
    for _ in 0..turn { tab.press("ctrl+z") }
    match absence {
      :other_line => for button in ["Main line", "Hop"] { tab.click(button) }
      :arrow_keys => tab.press_in("Open line", "left")
      :reload => tab.reload()
      :friends_link => tab.visit("/?puzzle=_0.10.1.12_2")
    }

    tab.click("Open line")
    expect_kept(whole_game(tab), left: before)
  }
}

test "two tabs share one open line, and a tab that's on a puzzle leaves it alone" {
  (first, second) = (open_game(), open_game())
  for button in ["Open line", "Express", "Hop"] { first.click(button) }
  for button in ["Hop", "Open line"] { second.click(button) }
  expect rings(second) == "-3 to -1, 5, 9, 13, 17, 21, 25, 29"

  // Neither game changes under its player, and the later move is the one that's kept.
  second.click("Empty")
  expect rings(first) == "-3 to -1, 5, 9, 13, 17, 21, 25, 29"
  first.click("Undo")
  second.reload()
  second.click("Open line")
  expect rings(second) == "-6 to -4, 4, 8, 12, 16, 20, 24, 28"
}

test "an open line that can't be read starts afresh" {
  tab = open_game()
  tab.store(:local, "open_line", each("not JSON", `"-99_0.5_3"`))
  tab.click("Open line")
  expect rings(tab) == "-6 to -3, 1 to 3, 8 to 9, 14"
}

test "an open line that can't be saved says so, and play goes on until a reload" {
  tab = open_game()
  tab.click("Open line")
  tab.set_storage_full(true)
  tab.click("Empty")
  Board(tab, :open_line).puff(3)
  tab.click("Hop")
  expect rings(tab) == "4" and tab.is_visible("Your changes couldn't be saved on this device.")
  expect not tab.has_text(css("body"), "won't keep your game")
  tab.reload()
  expect rings(tab) == "-6 to -3, 1 to 3, 8 to 9, 14" and figures(tab) == ["0 of 14", "0", "0"]
}

test "a link makes the first of a turn's puffs, and passes over one that's out of reach" {
  tab = open_game("/?puzzle=_0.3.0.9.1.99_2")
  expect tab.name_of(css("#scene")) == "Rings: none. Chimneys: 5."
  expect figures(tab) == ["0 of 2", "0", "0", "1"]
}

test "a broken link says so, and opens the main line" {
  tab = open_game("/?puzzle=1_0")
  expect tab.is_visible("That link doesn't hold a puzzle, so here's the main line.")
  expect rings(tab) == "2 to 3"
}
