import random { Rng }
import test_tabs { BrowserTab, css, wait }
import ./board { Board }
import ./player { expect_kept, figures, forecast, open_game, report, rings, run_to_end }

with test_tabs

test "a puzzle made on the open line can be sent, and won" {
  tab = open_game()
  tab.click("Open line")
  tab.click("Empty")
  board = Board(tab, :open_line)
  board.puff(10)
  tab.click("Hop")
  board.puff(12)
  expect report(tab)[0] == "2 rings in 1 train."
  for button in ["Hop", "Make a puzzle", "Copy link"] { tab.click(button) }
  expect tab.copied() == tab.value("Link") and tab.value("Link").ends_with("/?puzzle=_0.10.1.12_2")

  tab.visit("/?puzzle=_0.10.1.12_2")
  expect tab.name_of(css("#scene")) == "Rings: none. Chimneys: 13 to 14."
  friends = Board(tab, :two_turn_link)
  friends.puff(11)
  tab.click("Hop")
  friends.puff(11)
  run_to_end(tab)
  expect tab.is_visible("2 puffs, for a par of 2.")
}

test "a game that makes no puzzle says why, and a new pattern can be undone" {
  tab = open_game()
  for button in ["Open line", "Run", "Make a puzzle"] { tab.click(button) }
  wait(2s)
  expect tab.is_visible("Pick a turn when every ring is out of the tunnel, and still in sight.")
  expect rings(tab) == "-2 to 0, 4 to 7, 10 to 11, 15"
  tab.click("Shuffle")
  expect figures(tab) == ["0 of 14", "0", "0"]
  tab.click("Undo")
  expect rings(tab) == "-2 to 0, 4 to 7, 10 to 11, 15"
}

test "a look at another line doesn't wipe the open line" {
  tab = open_game()
  for button in ["Open line", "Empty"] { tab.click(button) }
  board = Board(tab, :open_line)
  board.puff(10)
  tab.click("Hop")
  board.puff(12)
  for button in ["Specials", "Open line"] { tab.click(button) }
  expect rings(tab) == "11 to 12" and figures(tab) == ["1 of 14", "2", "0"]
}

// Everything on the open line that can change its game, apart from a puff and Start from here.
const buttons: List<Text> = ["Plaid", "Shuffle", "Start over"]
const keys: List<Text> = ["h", "h", "h", "r", "b", "ctrl+z", "ctrl+shift+z"]

// The start keeps changing, so a puff may land a few spaces from where it's aimed. Any will do.
fn tinker(board: Board, edit rng: Rng) {
  tab = board.tab
  match rng.below(9) {
    0 => tab.click(buttons[rng.below(buttons.size)])
    1..=3 => board.puff(1 + rng.below(52))
    8 => if tab.is_enabled("Start from here") { tab.click("Start from here") }
    else => tab.press(keys[rng.below(keys.size)])
  }
}

// Goes back a turn at a time to the start, and says how the game stood on each.
fn whole_game(tab: BrowserTab) -> List<Text> {
  var turns = [rings(tab)] + report(tab) + figures(tab) + [forecast(tab)]
  while tab.attribute(css("#diagram"), "aria-valuenow") != "0" {
    tab.press("b")
    turns += [rings(tab)] + report(tab)
  }

  turns
}

type Absence = other_line | arrow_keys | reload | friends_link

test "however the open line is left, and whatever was done there, it's the same on coming back" {
  set_time_limit(5m)
  absence = Absence.all[each(0..Absence.all.size)]
  var rng = random.new(Int(absence))
  tab = open_game()
  tab.click("Open line")
  board = Board(tab, :open_line)
  for _ in 0..4 {
    for _ in 0..8 { tinker(board, edit rng) }
    turn = tab.attribute(css("#diagram"), "aria-valuenow")?.to_int() else panic("no turn")
    before = whole_game(tab)
    for _ in 0..turn { tab.press("ctrl+z") }
    match absence {
      :other_line => for button in ["Main line", "Hop"] { tab.click(button) }
      :arrow_keys => tab.press_in("Open line", "left")
      :reload => tab.reload()
      :friends_link => tab.visit("/?puzzle=_0.10.1.12_2")
    }

    tab.click("Open line")
    expect_kept(whole_game(tab), left: before)
  }
}

test "two tabs share one open line, and a tab that's on a puzzle leaves it alone" {
  (first, second) = (open_game(), open_game())
  for button in ["Open line", "Express", "Hop"] { first.click(button) }
  for button in ["Hop", "Open line"] { second.click(button) }
  expect rings(second) == "-3 to -1, 5, 9, 13, 17, 21, 25, 29"

  // Neither game changes under its player, and the later move is the one that's kept.
  second.click("Empty")
  expect rings(first) == "-3 to -1, 5, 9, 13, 17, 21, 25, 29"
  first.click("Undo")
  second.reload()
  second.click("Open line")
  expect rings(second) == "-6 to -4, 4, 8, 12, 16, 20, 24, 28"
}

test "an open line that can't be read starts afresh" {
  tab = open_game()
  tab.store(:local, "open_line", each("not JSON", `"-99_0.5_3"`))
  tab.click("Open line")
  expect rings(tab) == "-6 to -3, 1 to 3, 8 to 9, 14"
}

test "a broken link says so, and opens the main line" {
  tab = open_game("/?puzzle=1_0")
  expect tab.is_visible("That link doesn't hold a puzzle, so here's the main line.")
  expect rings(tab) == "2 to 3"
}
