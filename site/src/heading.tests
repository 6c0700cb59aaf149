import test_tabs { BrowserTab, css, open_blank_tab, role }
import ./board { Board }
import ./player { figures, open_game, run_to_end, title }

with test_tabs

const list = "Choose a special"

// Opens Specials in a browser that has these stars, by the special's number.
fn open_specials(won: [(Int, Int)], width: Int = 1280, height: Int = 800) -> BrowserTab {
  stars = won.map(((number, stars)) => "\"Special No. {number}\":{stars}").join(",")
  tab = open_blank_tab()
  tab.resize(width, height)
  tab.store(:local, "progress", `{"stars":{"Coupling Halt":3,"A private charter":3,` + stars + "}}")
  tab.visit("/")
  tab.set_frame_rate(5)
  tab.click("Specials")
  tab
}

fn choose(tab: BrowserTab, option: Str) {
  for button in [list, option] { tab.click(button) }
}

// Makes these puffs on the first turns of Special No. 1, and lets the trains run.
fn play_first_special(tab: BrowserTab, spaces: [Int]) {
  board = Board(tab, :first_special)
  for index, space in spaces {
    if index > 0 { tab.click("Hop") }
    board.puff(space)
  }

  run_to_end(tab)
}

fn stars_shown(tab: BrowserTab) -> Int { tab.count(css(".specials-map > button .earned")) }

test "a special can be won again, and keeps its best stars" {
  set_time_limit(120s)
  tab = open_game()
  tab.click("Specials")
  play_first_special(tab, [12, 8, 14, 9])
  expect figures(tab) == ["6 of 7", "4", "0", "2"] and tab.count(css(".arrival .earned")) == 2
  tab.click("Next puzzle")
  expect title(tab) == "Special No. 2" and stars_shown(tab) == 0

  choose(tab, "Special No. 1, 2 stars")
  expect title(tab) == "Special No. 1" and stars_shown(tab) == 2
  expect figures(tab) == ["0 of 7", "0", "0", "2"]
  play_first_special(tab, [7, 1])
  expect figures(tab) == ["7 of 7", "2", "0", "2"] and stars_shown(tab) == 3

  tab.reload()
  play_first_special(tab, [12, 8, 14, 9])
  expect tab.count(css(".arrival .earned")) == 2 and stars_shown(tab) == 3
}

test "the list has each special that was won, with its stars, and the first that wasn't" {
  tab = open_specials([(10, 1), (2, 3), (1, 2), (5, 0)])
  tab.click(list)
  expect tab.count(role(:option)) == 4
  for index, (number, stars) in [(1, 2), (2, 3), (3, 0), (10, 1)] {
    option = "[role=option]:nth-of-type({index + 1})"
    expect tab.name_of(css(option)) == "Special No. {number}, {stars.with_noun("star", "stars")}"
    expect tab.count(css("{option} .earned")) == stars
  }
}

test "with three won, Specials opens the fourth, which is the same for everyone" {
  tab = open_specials([(1, 3), (2, 3), (3, 3)])
  expect title(tab) == "Special No. 4" and figures(tab) == ["0 of 7", "0", "0", "3"]
  expect tab.name_of(css("#scene")) == "Rings: -3 to -1, 5 to 7, 10. Chimneys: 13, 17, 27 to 30."
}

test "each special has its own game, and choosing the one that's showing changes nothing" {
  tab = open_specials([(1, 2)])
  tab.click("Hop")
  choose(tab, "Special No. 2, 0 stars")
  expect tab.is_enabled("Undo")
  choose(tab, "Special No. 1, 2 stars")
  expect figures(tab)[0] == "0 of 7"
  choose(tab, "Special No. 2, 0 stars")
  expect figures(tab)[0] == "1 of 7"
}

test "with a hundred won, the list fits a phone, and reaches both of its ends" {
  set_time_limit(120s)
  tab = open_specials(List.filled_by(100, i => (i + 1, i % 3 + 1)), width: 360, height: 640)
  open_game("/?puzzle=_0.1_2").close()
  expect title(tab) == "Special No. 101" and tab.is_visible("Back to your friend's puzzle")
  tab.click(list)
  expect tab.count(role(:option)) == 101 and not tab.overflows_horizontally(css("html"))
  for target in [css(".specials-list"), "Special No. 101, 0 stars"] {
    box = tab.bounding_box(target)
    expect box.x >= 0.0 and box.x + box.width <= 360.0
    expect box.y >= 0.0 and box.y + box.height <= 640.0
  }

  // The game's shortcuts stay out of the list.
  tab.press("h")
  expect figures(tab)[0] == "0 of 7"
  for key in ["home", "enter"] { tab.press(key) }
  expect title(tab) == "Special No. 1"
  choose(tab, "Special No. 100, 1 star")
  tab.press("h")
  expect title(tab) == "Special No. 100" and figures(tab)[0] == "1 of 7"
}
