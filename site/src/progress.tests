// Going from one level to another, and what the browser keeps of them.
import test_tabs { BrowserTab, css }
import ./player { open_game }

with test_tabs

const friends_link = "/?puzzle=_0.1.1.10.2.20.3.30.4.40_5"

fn title(tab: BrowserTab) -> Text { tab.texts(css(".heading h2"))[0] }

test "the Specials tab leads from a friend's puzzle to the first special" {
  tab = open_game(friends_link)
  expect title(tab) == "A private charter"
  tab.click("Specials")
  expect title(tab) == "Special No. 1"
}

// A level of each kind. The station isn't the one that its line would open.
table Place | name: Str           | tab: Str? {
  station   | "Twopenny Bridge"   | "Main line"
  special   | "Special No. 1"     | "Specials"
  open      | "The open line"     | "Open line"
  friends   | "A private charter" | none
}

fn go_to(tab: BrowserTab, place: Place) {
  if place.tab is some(line) { tab.click(line) } else { tab.visit(friends_link) }
  if place == :station { tab.click("Twopenny Bridge, 0 stars") }
  expect title(tab) == place.name
}

test "from any level, a line's tab shows one of that line's own" {
  place = Place.all[each(0..Place.all.size)]
  (line, first) = each(
    ("Main line", "Coupling Halt"),
    ("Specials", "Special No. 1"),
    ("Open line", "The open line"),
  )
  tab = open_game()
  go_to(tab, place)
  if each(true, false) { tab.click(line) } else { tab.press_in(line, "enter") }
  expect title(tab) == (if place.tab == line { place.name } else { first })
}
