// That the page fits an upright phone with a touch screen, which makes its buttons larger.
import test_tabs { BoundingBox, BrowserTab, css, open_blank_tab }
import ./player { report, title }
import ./reader { Board }

with test_tabs

data Phone { tab: BrowserTab, width: Int, height: Int }

const long_puzzle = "/?puzzle=_0.1.1.5.2.9.3.13.4.17.5.21_7"

fn open_phone(address: Str, width: Int, height: Int) -> Phone {
  tab = open_blank_tab()
  tab.add_touch_screen()
  tab.resize(width, height)
  tab.visit(address)
  tab.set_frame_rate(5)
  Phone { tab, width, height }
}

fn Phone.shows(self, box: BoundingBox) -> Bool {
  0.0 <= box.x <= F64(@width) - box.width and 0.0 <= box.y <= F64(@height) - box.height
}

// A test's steps scroll to what they press, so this goes back to the top first.
fn Phone.expect_fit(self) {
  @tab.scroll_by(css(".report"), 0.0, -2000.0)
  expect @shows(@tab.bounding_box(css(".masthead")))
  expect not @tab.overflows_horizontally(css("html"))
  buttons = @tab.bounding_boxes(css(".controls button"))
  expect buttons.size == 9 and buttons.filter(box => not @shows(box)) == []
}

test "on a small phone, the whole bar is in sight on every kind of level, and so is station 12" {
  set_time_limit(120s)
  (width, height) = each((320, 568), (360, 740), (375, 667))
  phone = open_phone(long_puzzle, width, height)
  tab = phone.tab
  phone.expect_fit()
  for line in ["Specials", "Open line", "Main line"] {
    tab.tap(line)
    phone.expect_fit()
  }

  box = tab.bounding_box(css("#diagram"))
  board = Board { tab, first: -2, last: 22, last_turn: 5, width: box.width, height: box.height }
  board.click_diagram(1, 10)
  tab.tap("Hint")
  expect report(tab)[1] == "Clear the plan. Look closely at turn 0. Ask again to learn where."
  phone.expect_fit()

  last_station = tab.bounding_box("The Night Mail, 0 stars")
  expect phone.shows(last_station) and not last_station.overlaps(tab.bounding_box(css(".controls")))
  tab.tap("The Night Mail, 0 stars")
  expect title(tab) == "The Night Mail"
}
