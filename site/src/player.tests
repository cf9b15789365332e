// What the page tests do as a player.
import test_tabs { BrowserTab, css, open_tab }

// Ten frames a second is the fewest at which the flight keeps up with the clock.
pub fn open_shop() -> BrowserTab {
  tab = open_tab("/")
  tab.set_frame_rate(10)
  tab
}

// The whole text of what a selector matches, with " | " between matches.
pub fn text_of(tab: BrowserTab, selector: Str) -> Text { tab.texts(css(selector)).join(" | ") }
