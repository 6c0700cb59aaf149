// Steps and questions that the page tests share, apart from those on the canvases, which are in
// board.tests and reader.tests.
import test_tabs { BrowserTab, css, open_tab, wait }

pub fn open_game(address: Str = "/") -> BrowserTab {
  tab = open_tab(address)
  tab.set_frame_rate(5)
  tab
}

// The rings that the scene says it shows, as in "2 to 3, 9".
pub fn rings(tab: BrowserTab) -> Text {
  tab.name_of(css("#scene")).cut('.').0.replace("Rings: ", "")
}

pub fn report(tab: BrowserTab) -> List<Text> { tab.texts(css(".report > *")) }

// The forecast, as a screen reader is given it.
pub fn forecast(tab: BrowserTab) -> Text { tab.name_of(css("#diagram")) }

// The rings that the forecast gives for one turn.
pub fn forecast_for(tab: BrowserTab, turn: Int) -> Text? {
  (try forecast(tab).cut_text(" Turn {turn}: ").1).cut('.').0
}

// The level's name. A dialog has a title too, so this also checks that none is open.
pub fn title(tab: BrowserTab) -> Text {
  expect tab.count(css("h2")) == 1
  tab.texts(css(".heading h2"))[0]
}

// The turn, the puffs made, those booked, and the par.
pub fn figures(tab: BrowserTab) -> List<Text> { tab.texts(css(".heading dd")) }

pub fn run_to_end(tab: BrowserTab) {
  tab.click("Run")
  wait(10s)
}

// Checks that what showed has come back. Which booking was chosen last isn't kept, so a line that
// named one has to name none now.
pub fn expect_kept(found: [Text], left: [Text]) {
  expect found.size == left.size
  for index, text in left {
    if text.starts_with("Booked: ") {
      expect not found[index].starts_with("Booked: ")
    } else {
      expect found[index] == text
    }
  }
}
