// Helpers for the tests that play the game in a tab.
import test_tabs { BrowserTab, css, open_tab, wait }

// Four frames a second is the fewest at which the ride keeps time.
pub fn start_ride() -> BrowserTab {
  tab = open_tab("/")
  tab.set_frame_rate(4)
  wait(500ms)
  tab
}

pub fn text_of(tab: BrowserTab, selector: Str) -> Text { tab.texts(css(selector)).join(" | ") }
