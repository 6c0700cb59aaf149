import test_tabs { BrowserTab, css }
import ./board { Board }
import ./player { open_game, report }

with test_tabs

// What can happen to the sky without its losing the focus.
type Step = left | right | mouse_over | mouse_in_tunnel | mouse_across | tap | hop | undo

fn take_step(board: Board, step: Step) {
  tab = board.tab
  match step {
    :left => tab.press("left")
    :right => tab.press("right")
    :mouse_over => board.point_at_sky(15)
    :mouse_in_tunnel => board.point_at_sky(-1)
    :mouse_across => {
      take_step(board, :mouse_over)
      tab.hover("Hop")
    }
    :tap => {
      board.touch_sky(9)
      tab.finger_up()
    }
    :hop => tab.press("space")
    :undo => tab.press("ctrl+z")
  }
}

// The space of this turn's puff, from "Added a ring at 9." or "Dispersed the ring at 2."
fn this_turns_puff(tab: BrowserTab) -> Int? {
  (try report(tab)[1].cut_text(" at ").1).cut('.').0.to_int()
}

test "whatever the mouse, a finger and the keys have done, Enter acts on the sky's space" {
  set_time_limit(5m)
  first = Step.all[each(0..Step.all.size)]
  tab = open_game()
  board = Board(tab, :coupling_halt)
  for last in Step.all {
    tab.click("Start over")
    tab.focus(css("#scene"))
    for step in [first, last] { take_step(board, step) }
    before = this_turns_puff(tab)
    space = tab.attribute(css("#scene"), "aria-valuenow")?.to_int() else panic("no space")
    if last == :mouse_over { expect space == 15 }
    if last is :mouse_across | :mouse_in_tunnel { expect space == (before else 1) }
    tab.press("enter")
    expect this_turns_puff(tab) == (if before == space { none } else { space })
  }
}
