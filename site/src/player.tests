// What the page tests do as a player.
import test_tabs { BrowserTab, css, open_tab, wait }

// Ten frames a second is the fewest at which the flight keeps up with the clock, and a small window
// is quicker to paint. The shop is then 700 pixels by 320.
pub fn open_shop() -> BrowserTab {
  tab = open_tab("/")
  tab.set_frame_rate(10)
  tab.resize(726, 620)
  tab
}

// The whole text of what a selector matches, with " | " between matches.
pub fn text_of(tab: BrowserTab, selector: Str) -> Text { tab.texts(css(selector)).join(" | ") }

// Makes up the change in "coppers" or "silver", and lets fly.
pub fn send(tab: BrowserTab, metal: Str) {
  tab.click("Make up in {metal}")
  tab.click("Let fly")
}

// Waits for the flight to end, and returns the receipt's heading.
pub fn finish(tab: BrowserTab) -> Text {
  for _ in 0..70 {
    if tab.count(css("#receipt")) == 0 { wait(1s) }
  }

  text_of(tab, "#receipt h2")
}

// Works up the swing of a cup of coppers until a coin falls, and then leans left for good.
pub fn swing_wildly(tab: BrowserTab) {
  for beat in 0..12 {
    key = if beat % 2 == 0 { "left" } else { "right" }
    tab.key_down(key)
    wait(1200ms)
    tab.key_up(key)
    if text_of(tab, "#prompt").starts_with("There goes") { break }
  }

  tab.key_down("left")
}
