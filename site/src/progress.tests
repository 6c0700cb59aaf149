// Going from one level to another, and what the browser keeps of them.
import random { Rng }
import test_tabs { BrowserTab, css, wait }
import ./board { Board, Layout }
import ./player { expect_kept, figures, forecast, open_game, report, rings, run_to_end, title }

with test_tabs

const friends_link = "/?puzzle=_0.1.1.10.2.20.3.30.4.40_5"
const way_back = "Back to your friend's puzzle"

test "the Specials tab leads from a friend's puzzle to the first special" {
  tab = open_game(friends_link)
  expect title(tab) == "A private charter"
  tab.click("Specials")
  expect title(tab) == "Special No. 1"
}

// A level of each kind. The station isn't the one that its line would open.
table Place | layout: Layout   | tab: Str? {
  station   | :twopenny_bridge | "Main line"
  special   | :first_special   | "Specials"
  open      | :sorting         | "Open line"
  friends   | :five_turn_link  | none
}

fn go_to(tab: BrowserTab, place: Place) {
  if place.tab is some(line) { tab.click(line) } else { tab.visit(friends_link) }
  if place == :station { tab.click("Twopenny Bridge, 0 stars") }
  expect title(tab) == place.layout.title
}

test "from any level, a line's tab shows one of that line's own" {
  place = Place.all[each(0..Place.all.size)]
  (line, first) = each(
    ("Main line", "Coupling Halt"),
    ("Specials", "Special No. 1"),
    ("Open line", "The open line"),
  )
  tab = open_game()
  go_to(tab, place)
  if each(true, false) { tab.click(line) } else { tab.press_in(line, "enter") }
  expect title(tab) == (if place.tab == line { place.layout.title } else { first })
}

test "a puzzle comes back with this turn's puff, which can still be moved" {
  tab = open_game()
  go_to(tab, :station)
  board = Board(tab, :twopenny_bridge)
  board.puff(4)
  tab.click("Hop")
  board.puff(10)
  for button in ["Coupling Halt, 0 stars", "Specials", "Open line"] { tab.click(button) }
  go_to(tab, :station)
  tab.reload()
  expect title(tab) == "Twopenny Bridge"
  expect figures(tab) == ["1 of 7", "2", "0", "2"] and rings(tab) == "1 to 2, 6 to 7, 10"
  board.puff(12)
  expect figures(tab) == ["1 of 7", "2", "0", "2"] and rings(tab) == "1 to 2, 6 to 7, 12"
}

fn leave_and_come_back(tab: BrowserTab, stars: Int) {
  tab.click("Little Uncoupling, 0 stars")
  tab.click("Coupling Halt, {stars} stars")
}

test "a game that ran out of turns comes back as it was, and one that was won opens afresh" {
  tab = open_game()
  for _ in 0..5 { tab.click("Hop") }
  leave_and_come_back(tab, stars: 0)
  expect figures(tab) == ["5 of 5", "0", "0", "1"] and rings(tab) == "12 to 13"
  expect report(tab)[0] == "That was the last turn."
  tab.click("Start over")
  Board(tab, :coupling_halt).puff(1)
  run_to_end(tab)
  leave_and_come_back(tab, stars: 3)
  expect figures(tab) == ["0 of 5", "0", "0", "1"] and rings(tab) == "2 to 3"
  expect tab.is_visible("Coupling Halt, 3 stars")
}

test "tabs on different puzzles each keep their own" {
  (first, second) = (open_game(), open_game())
  go_to(first, :station)
  Board(first, :twopenny_bridge).puff(4)
  Board(second, :coupling_halt).puff(22)
  for tab in [first, second] { tab.click("Hop") }
  third = open_game()
  expect rings(third) == "4 to 5, 23"
  expect report(third)[0] == "The right number of rings (1 out of sight), but not on course."
  go_to(third, :station)
  expect rings(third) == "1 to 2, 6 to 7"
}

test "of two tabs on one level the later move is kept, whatever else the other does" {
  set_time_limit(120s)
  place = Place.all[each(0..Place.all.size)]
  (stale, later) = (open_game(), open_game())
  for tab in [stale, later] { go_to(tab, place) }
  stale.click("Hop")
  for _ in 0..3 { later.click("Hop") }

  // None of these is a move: a touch that turns into a scroll, an idle Redo, and leaving.
  Board(stale, place.layout).touch_sky(9)
  stale.cancel_touch()
  stale.press("ctrl+shift+z")
  expect figures(stale)[0].starts_with("1 of")
  stale.click(if place == :station { "Specials" } else { "Main line" })
  go_to(stale, place)
  expect figures(stale) == figures(later) and rings(stale) == rings(later)
}

type Change = puff | hop | run | back | diagram | book | clear_plan | undo | redo | start_over

fn make_change(board: Board, change: Change, edit rng: Rng) {
  (tab, layout) = (board.tab, board.layout)
  match change {
    :puff => board.puff(1 + rng.below(layout.last))
    :hop => tab.press("h")
    :run => for _ in 0..2 { tab.press("r") }
    :back => for key in ["h", "b"] { tab.press(key) }
    :diagram => board.click_diagram(rng.below(layout.last_turn + 1), 1 + rng.below(layout.last))
    :book => for key in ["h", "enter", "b"] { tab.press_in(css("#scene"), key) }
    :clear_plan => {
      make_change(board, :book, edit rng)
      if not tab.is_disabled("Clear plan") { tab.click("Clear plan") }
    }
    :undo => for key in ["h", "ctrl+z"] { tab.press(key) }
    :redo => for key in ["h", "ctrl+z", "ctrl+shift+z"] { tab.press(key) }
    :start_over => tab.click("Start over")
  }
}

fn all_that_shows(tab: BrowserTab) -> List<Text> {
  figures(tab) + report(tab) + [title(tab), tab.name_of(css("#scene")), forecast(tab)]
}

test "after every move on any level, a tab that comes to it finds the same game and forecast" {
  set_time_limit(5m)
  place = Place.all[each(0..Place.all.size)]
  var rng = random.new(Int(place))
  (tab, visitor) = (open_game(), open_game())
  for each_tab in [tab, visitor] { go_to(each_tab, place) }
  var changes: List<Change> = Change.all[..] + Change.all + [Change.puff, Change.puff]
  rng.shuffle(edit changes)
  board = Board(tab, place.layout)
  for change in changes {
    make_change(board, change, edit rng)
    visitor.reload()
    expect_kept(all_that_shows(visitor), left: all_that_shows(tab))
  }
}

test "a kept game that can't be read opens afresh, and spoils no other" {
  tab = open_game()
  tab.click("Hop")
  go_to(tab, :station)
  tab.click("Hop")
  tab.store(:local, kept.key(stations[0]), each("not JSON", `{"puffs":[9,23]}`))
  tab.click("Coupling Halt, 0 stars")
  expect figures(tab) == ["0 of 5", "0", "0", "1"] and rings(tab) == "2 to 3"
  go_to(tab, :station)
  expect figures(tab) == ["1 of 7", "0", "0", "2"]
}

test "a browser that can't keep the game says so once, and play goes on" {
  tab = open_game()
  tab.set_storage_full(true)
  for _ in 0..2 { tab.click("Hop") }
  expect rings(tab) == "6 to 7" and tab.count(css(".toast"), showing: "won't keep your game") == 1
  wait(10s)
  tab.click("Hop")
  expect tab.count(css(".toast")) == 0
}

test "what the page kept before it kept puzzles is still there" {
  tab = open_game()
  tab.store(:local, "progress", `{"stars":{"Coupling Halt":2,"Special No. 1":3}}`)
  tab.store(:local, "sound", "false")
  tab.store(:local, "open_line", `"_0.10.1.12_1"`)
  later = open_game()
  expect title(later) == "Little Uncoupling" and later.is_visible("Coupling Halt, 2 stars")
  later.click("Specials")
  expect title(later) == "Special No. 2" and later.is_visible("Unmute")
  later.click("Open line")
  expect rings(later) == "11 to 12" and figures(later) == ["1 of 14", "2", "0"]
}

test "a reload doesn't bring back a friend's puzzle that the player has left" {
  tab = open_game(friends_link)
  go_to(tab, :station)
  tab.reload()
  expect title(tab) == "Twopenny Bridge" and tab.address() == "/"
}

test "a reload stays on any level, whatever came before it and whatever another tab shows" {
  set_time_limit(5m)
  start = each("/", friends_link, "/?puzzle=1_0")
  (tab, other) = (open_game(start), open_game())
  for place in Place.all + Place.all.reversed() {
    go_to(tab, place)
    go_to(other, if place == :open { :station } else { :open })
    expect tab.address() == (if place == :friends { friends_link } else { "/" })
    tab.reload()
    expect title(tab) == place.layout.title
  }
}

test "a reload stays on a station that has just been won, however the page was opened" {
  tab = open_game(each("/", "/?puzzle=1_0"))
  Board(tab, :coupling_halt).puff(1)
  run_to_end(tab)
  tab.reload()
  expect title(tab) == "Coupling Halt" and figures(tab) == ["0 of 5", "0", "0", "1"]
  expect title(open_game()) == "Little Uncoupling"
}

test "a broken link opens the main line, whatever the tab was showing" {
  tab = open_game()
  go_to(tab, :open)
  tab.visit("/?puzzle=1_0")
  expect title(tab) == "Coupling Halt"
}

test "a place that can't be read opens the main line" {
  tab = open_game()
  tab.store(:session, "level", each("", "Nowhere", "Special No. x", "A private charter"))
  tab.reload()
  expect title(tab) == "Coupling Halt"
}

test "Specials leads back to a friend's puzzle, and each friend's has its own game" {
  tab = open_game(friends_link)
  board = Board(tab, :five_turn_link)
  for space in [1, 10] {
    board.puff(space)
    tab.click("Hop")
  }

  for button in ["Main line", "The Night Mail, 0 stars"] { tab.click(button) }
  expect tab.address() == "/"
  tab.reload()
  expect title(tab) == "The Night Mail"
  for button in ["Specials", way_back] { tab.click(button) }
  expect figures(tab) == ["2 of 5", "2", "0", "5"] and tab.address() == friends_link
  expect tab.name_of(css("#scene")) == "Rings: 3, 11. Chimneys: 6, 14, 23, 32, 41."
  expect tab.is_focused(css("#scene"))

  tab.visit("/?puzzle=_0.1_2")
  expect figures(tab) == ["0 of 2", "0", "0", "1"]
  expect tab.name_of(css("#scene")) == "Rings: none. Chimneys: 3."
  tab.visit(friends_link)
  expect figures(tab) == ["2 of 5", "2", "0", "5"] and rings(tab) == "3, 11"
  tab.click("Specials")
  expect title(tab) == "Special No. 1"
}

test "the way back is to the friend's puzzle that was opened last, in any tab" {
  tab = open_game()
  tab.click("Specials")
  expect not tab.is_visible(way_back)
  for link in [friends_link, "/?puzzle=_0.1_2", "/?puzzle=1_0"] { open_game(link).close() }
  tab.click(way_back)
  tab.reload()
  expect tab.name_of(css("#scene")) == "Rings: none. Chimneys: 3."
}

test "Next puzzle takes a friend's link out of the address too" {
  tab = open_game("/?puzzle=_0.1_2")
  Board(tab, :two_turn_link).puff(1)
  run_to_end(tab)
  tab.click("Next puzzle")
  expect title(tab) == "Special No. 1" and tab.address() == "/"
  tab.click(way_back)
  expect figures(tab) == ["0 of 2", "0", "0", "1"]
}

test "on any level, a booking is a move, which another tab finds and can run" {
  set_time_limit(120s)
  place = Place.all[each(0..Place.all.size)]
  (tab, other) = (open_game(), open_game())
  for each_tab in [tab, other] { go_to(each_tab, place) }
  other.click("Hop")

  Board(tab, place.layout).touch_diagram(3, 14)
  tab.finger_up()
  other.reload()
  expect forecast(other) == forecast(tab)
  expect figures(other)[0].starts_with("0 of") and figures(other)[1..3] == ["0", "1"]
  run_to_end(other)
  expect figures(other)[1..3] == ["1", "0"]
}
