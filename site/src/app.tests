import test_tabs { css }
import ./board { Board }
import ./player { open_game, report, run_to_end }

with test_tabs

test "the first station is won as README.md shows" {
  tab = open_game()
  expect tab.name_of(css("#scene")) == "Rings: 2 to 3. Chimneys: 16 to 18."
  Board(tab, :coupling_halt).puff(1)
  expect report(tab)[0] == "On course! The trains arrive on turn 5."
  run_to_end(tab)
  expect tab.count(css(".arrival .earned")) == 3 and tab.is_visible("Not a puff wasted")
}

test "the page stays muted after a reload" {
  tab = open_game()
  tab.click("Mute")
  tab.reload()
  expect tab.is_visible("Unmute")
}

test "random clicks and keys never break the page" {
  set_time_limit(120s)
  open_game().run_random_steps(60)
}
