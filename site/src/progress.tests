// Going from one level to another, and what the browser keeps of them.
import test_tabs { BrowserTab, css }
import ./player { open_game }

with test_tabs

const friends_link = "/?puzzle=_0.1.1.10.2.20.3.30.4.40_5"

fn title(tab: BrowserTab) -> Text { tab.texts(css(".heading h2"))[0] }

test "the Specials tab leads from a friend's puzzle to the first special" {
  tab = open_game(friends_link)
  expect title(tab) == "A private charter"
  tab.click("Specials")
  expect title(tab) == "Special No. 1"
}
