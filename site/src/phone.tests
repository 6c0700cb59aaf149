// That the page fits an upright phone.
import test_tabs { BoundingBox, BrowserTab, css, open_blank_tab, wait }
import ./board { Board }
import ./player { figures, report, rings, run_to_end, title }

with test_tabs

data Phone { tab: BrowserTab, width: Int, height: Int }

const long_puzzle = "/?puzzle=_0.1.1.5.2.9.3.13.4.17.5.21_7"

// A touch screen makes the buttons larger.
fn open_phone(address: Str, width: Int, height: Int, has_touch_screen: Bool = true) -> Phone {
  tab = open_blank_tab()
  if has_touch_screen { tab.add_touch_screen() }
  tab.resize(width, height)
  tab.visit(address)
  tab.set_frame_rate(5)
  Phone { tab, width, height }
}

fn Phone.shows(self, box: BoundingBox) -> Bool {
  0.0 <= box.x <= F64(@width) - box.width and 0.0 <= box.y <= F64(@height) - box.height
}

// A test's steps scroll to what they press, so this goes back to the top first.
fn Phone.expect_fit(self) {
  @tab.scroll_by(css(".report"), 0.0, -2000.0)
  expect @shows(@tab.bounding_box(css(".masthead")))
  expect not @tab.overflows_horizontally(css("html"))
  buttons = @tab.bounding_boxes(css(".controls button"))
  expect buttons.size == 9 and buttons.filter(box => not @shows(box)) == []
}

test "the page fits a phone, where a puff that missed can be nudged" {
  tab = open_phone("/", 360, 740, has_touch_screen: false).tab
  Board(tab, :coupling_halt).puff(5)
  tab.click("Move the puff left")
  expect rings(tab) == "2 to 4"
  for line in ["Open line", "Specials", "Main line"] {
    tab.click(line)
    expect not tab.overflows_horizontally(css("html"))
  }
}

test "on a phone, a win's way on isn't hidden under the buttons" {
  tab = open_phone("/", 390, 664, has_touch_screen: false).tab
  Board(tab, :coupling_halt).puff(1)
  run_to_end(tab)
  expect not tab.bounding_box("Next puzzle").overlaps(tab.bounding_box(css(".controls")))
}

test "on a small phone, the whole bar is in sight on every kind of level, and so is station 12" {
  set_time_limit(120s)
  (width, height) = each((320, 568), (360, 740), (375, 667))
  phone = open_phone(long_puzzle, width, height)
  tab = phone.tab
  phone.expect_fit()
  for line in ["Specials", "Open line", "Main line"] {
    tab.tap(line)
    phone.expect_fit()
  }

  board = Board(tab, :coupling_halt)
  board.click_diagram(1, 10)
  tab.tap("Hint")
  expect report(tab)[1] == "Clear the plan. Look closely at turn 0. Ask again to learn where."
  phone.expect_fit()

  last_station = tab.bounding_box("The Night Mail, 0 stars")
  expect phone.shows(last_station) and not last_station.overlaps(tab.bounding_box(css(".controls")))
  tab.tap("The Night Mail, 0 stars")
  expect title(tab) == "The Night Mail"
}

// A test's click would scroll to the button, so this first checks that it needn't.
fn Phone.clear_plan_without_scrolling(self) {
  @tab.scroll_by(css("#scene"), 0.0, -1000.0)
  (button, masthead) = (@tab.bounding_box("Clear plan"), @tab.bounding_box(css(".masthead")))
  expect masthead.y >= 0.0 and @shows(button) and figures(@tab)[2] == "1"
  for corner in [0.15, 0.85] {
    @tab.point_at("Clear plan", button.width * corner, button.height * corner)
  }

  @tab.pointer_down()
  @tab.pointer_up()
  expect figures(@tab)[2] == "0" and @tab.bounding_box(css(".masthead")) == masthead
}

test "on a phone, Clear plan is in sight while a hint says to press it" {
  phone = open_phone("/", 390, 800, has_touch_screen: each(true, false))
  tab = phone.tab
  tab.click("The Night Mail, 0 stars")
  expect not tab.is_visible("Start from here")
  board = Board(tab, :night_mail)
  board.click_diagram(1, 10)
  expect report(tab)[1] == "Booked: add a ring at 10 on turn 1."
  phone.clear_plan_without_scrolling()
  board.click_diagram(1, 25)
  tab.click("Hint")
  expect report(tab)[1].starts_with("Clear the plan.")
  phone.clear_plan_without_scrolling()
}

test "on a phone, Clear plan is in sight on every kind of level, and no toast covers it" {
  set_time_limit(120s)
  line = each<Str?>("Main line", "Specials", "Open line", none)
  phone =
    open_phone("/?puzzle=_0.1.1.10.2.20.3.30_4", 390, 800, has_touch_screen: each(true, false))
  tab = phone.tab
  if line is some(name) { tab.click(name) }
  for key in ["h", "enter", "b"] { tab.press_in(css("#scene"), key) }
  if line == "Open line" {
    tab.click("Make a puzzle")
    wait(1s)
    expect not tab.bounding_box(css(".toast")).overlaps(tab.bounding_box("Clear plan"))
  }

  phone.clear_plan_without_scrolling()
}

// The least that a button should measure each way, to be pressed by a finger.
const fingertip = 44.0

// Every button has to be within the screen's width. Those of the bar have to be in sight too, with
// room for a finger, and with nothing over them.
fn Phone.expect_usable(self) {
  @expect_fit()
  everywhere = @tab.bounding_boxes(css("button, .line-map b"))
  expect everywhere.filter(box => box.x < 0.0 or box.x + box.width > F64(@width)) == []
  expect not @tab.overflows_horizontally(css(".controls, .controls button"))

  buttons = @tab.bounding_boxes(css(".controls button"))
  neighbors = buttons + @tab.bounding_boxes(css(".report, .toast"))
  for button in buttons {
    expect button.width >= fingertip and button.height >= fingertip
    expect neighbors.filter(other => other.overlaps(button)) == [button]
  }
}

// The states in which the bar, or what's above it, needs the most room, and a text that each shows.
table Crowd     | text: Str {
  longest_words | "Clear the plan. Take this puff back. Look closely at turn 2."
  running       | "Pause"
  won           | "Next puzzle"
  toast         | "Puff a ring and hop first."
  specials      | "Friend's puzzle"
}

fn crowd_the_page(tab: BrowserTab, crowd: Crowd) {
  match crowd {
    :longest_words => {
      tab.click("Little Uncoupling, 0 stars")
      Board(tab, :little_uncoupling).book([(0, 22), (3, 12), (4, 16)])
      tab.click("Hint")
      expect report(tab)[0] == "The right number of rings (1 out of sight), but not on course."
    }
    :running => for button in ["Open line", "Run"] { tab.click(button) }
    :won => {
      for key in ["enter", "h", "h", "h", "h", "h"] { tab.press_in(css("#scene"), key) }
      wait(2s)
    }
    :toast => {
      for button in ["Open line", "Make a puzzle"] { tab.click(button) }
      wait(1s)
    }
    :specials => {
      tab.visit(long_puzzle)
      tab.click("Specials")
    }
  }
}

test "on an upright phone of any width, the bar is usable however crowded the page is" {
  set_time_limit(5m)
  crowd = Crowd.all[each(0..Crowd.all.size)]
  tab = open_phone("/", 320, 568).tab
  crowd_the_page(tab, crowd)

  // These include each side of 360 and 408, where the style sheet changes the row of buttons.
  for width in [320, 340, 359, 360, 375, 390, 407, 408, 430, 480, 560, 640, 700, 767] {
    height = max(width, 568)
    tab.resize(width, height)
    Phone { tab, width, height }.expect_usable()
    expect tab.has_text(css("body"), crowd.text)
  }
}
