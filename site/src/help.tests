import test_tabs { css, role }
import ./player { open_game, rings }

with test_tabs

test "the shortcuts work with nothing focused, but not behind the help" {
  tab = open_game()
  for key in ["b", "h", "h", "h", "b"] { tab.press(key) }
  expect rings(tab) == "6 to 7"
  tab.press("ctrl+z")
  expect rings(tab) == "8 to 9"
  tab.press("?")
  expect tab.is_visible(role(:dialog))
  tab.press("h")
  tab.click("All aboard")
  expect rings(tab) == "8 to 9" and not tab.is_visible(role(:dialog))
}

test "the key and the help explain booking" {
  tab = open_game()
  for words in ["Booked", "Idle", "Click a later row to book a puff"] {
    expect tab.has_text(css(".key"), words)
  }

  tab.click("How to play")
  expect tab.has_text(role(:dialog), "Click a later row to book a puff")
}

test "the help mentions Start from here" {
  tab = open_game()
  tab.click("How to play")
  expect tab.has_text(
    role(:dialog),
    "On the open line, Start from here makes the present turn into turn 0.",
  )
}
