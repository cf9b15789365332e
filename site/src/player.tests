// What the page tests do as a player.
import json
import test_tabs { BrowserTab, TestColor, becomes_true, css, open_tab, wait }
import ./rules/best_day { Win }
import ./rules/cashier { Plan }
import ./rules/course { Side }
import ./rules/day { Day }
import ./rules/flight { Flight }
import ./rules/money { Coin }
import ./rules/packets { Packet }
import ./rules/sample_days { after_sending, farthingless }
import ./tab_day { Kept }

// Ten frames a second is the fewest at which the flight keeps up with the clock, and a small window
// is quicker to paint. The shop is then 700 pixels by 320.
pub fn open_shop() -> BrowserTab {
  tab = open_tab("/")
  tab.set_frame_rate(10)
  tab.resize(726, 620)
  tab
}

// Painting is most of a frame's cost, so this speeds up a stretch of flight that nobody looks at.
pub fn shrink(tab: BrowserTab) { tab.resize(320, 100) }

// The whole text of what a selector matches, with " | " between matches.
pub fn text_of(tab: BrowserTab, selector: Str) -> Text { tab.texts(css(selector)).join(" | ") }

// Makes up the change in "coppers" or "silver", and lets fly.
pub fn send(tab: BrowserTab, metal: Str) {
  tab.click("Make up in {metal}")
  tab.click("Let fly")
}

// Waits for the flight to end, and returns the receipt's heading.
pub fn finish(tab: BrowserTab) -> Text {
  for _ in 0..70 {
    if tab.count(css("#receipt")) == 0 { wait(1s) }
  }

  text_of(tab, "#receipt h2")
}

pub fn has_receipt(tab: BrowserTab) -> Bool { tab.count(css("#receipt")) == 1 }

// Waits for the very frame that brings up the receipt.
pub fn wait_for_receipt(tab: BrowserTab, width: Int = 726, height: Int = 620) {
  shrink(tab)
  expect becomes_true(1m, () => has_receipt(tab))
  tab.resize(width, height)
}

// Clicks one of the receipt's buttons, once they're ready.
pub fn answer(tab: BrowserTab, label: Str) {
  wait(1s)
  tab.click(label)
}

// Works up the swing of a cup of coppers until a coin falls, and then leans left for good.
pub fn swing_wildly(tab: BrowserTab) {
  for beat in 0..12 {
    key = if beat % 2 == 0 { "left" } else { "right" }
    tab.key_down(key)
    wait(1200ms)
    tab.key_up(key)
    if text_of(tab, "#prompt").starts_with("There goes") { break }
  }

  tab.key_down("left")
}

fn lean_in(flown: Flight, tick: Int) -> Side? {
  flown.leans.last_where(it => it.tick <= tick)?.side
}

// Presses a flight's keys from one tick to another, each at its very tick.
pub fn press_keys(tab: BrowserTab, flown: Flight, from: Int, end: Int) {
  var tick = from
  while tick < end {
    (held, lean) = (lean_in(flown, tick - 1), lean_in(flown, tick))
    if lean != held {
      if held is some(side) { tab.key_up(side.name) }
      if lean is some(side) { tab.key_down(side.name) }
    }

    // Frames are slow, so each is ten ticks wherever that fits.
    gap = min(flown.leans.first_where(it => it.tick > tick)?.tick else end, end) - tick
    is_coarse = tick % 10 == 0 and gap >= 10
    ticks = if is_coarse { gap / 10 * 10 } else { min(gap, 10 - tick % 10) }
    tab.set_frame_rate(if is_coarse { 10 } else { 100 })
    wait(10ms * ticks)
    tick += ticks
  }
}

pub type Input = left_key | mouse | finger

// Presses and holds. The mouse or a finger goes down at this point of the target.
pub fn hold(tab: BrowserTab, input: Input, target: Str, x: F64, y: F64) {
  match input {
    :left_key => tab.key_down("left")
    :finger => tab.finger_down(target, x, y)
    :mouse => {
      tab.point_at(target, x, y)
      tab.pointer_down()
    }
  }
}

pub fn let_go(tab: BrowserTab, input: Input) {
  match input {
    :left_key => tab.key_up("left")
    :finger => tab.finger_up()
    :mouse => tab.pointer_up()
  }
}

pub fn open_day() -> BrowserTab {
  tab = open_shop()
  tab.click("Open for the day")
  tab
}

// Puts in this tab a day that has gone this far.
pub fn resume(tab: BrowserTab, day: Day) {
  tab.store(:tab, "day", json.encode(Kept.of(day, true)), is_heard: false)
  tab.reload()
}

// Saves a day that won, as another tab would.
pub fn save_win(tab: BrowserTab, key: Str, day: Day, time: Int = 1) {
  tab.store_file("days/{key}", json.encode(Win.of(day, time)).bytes)
}

pub fn count_in(tab: BrowserTab, coins: [Coin]) {
  for coin in coins { tab.click("Add a {coin.name}") }
}

// Lets fly the coins that have been counted in a day, and steers them as Miss Tippet would.
pub fn steer_home(tab: BrowserTab, packet: Packet, coins: [Coin]) {
  hers = cashier.fly(packet.day_order(), Plan { coins, route: packet.plan().route })
    else panic("that isn't the change")
  tab.click("Let fly")
  shrink(tab)
  press_keys(tab, hers, 0, hers.ticks)
  if lean_in(hers, hers.ticks) is some(side) { tab.key_up(side.name) }

  // The next flight has to start on a tenth of a second, as the frames do.
  wait(10ms * (10 - hers.ticks % 10))
  tab.set_frame_rate(10)
  tab.resize(726, 620)
}

// Lets fly and touches no key.
pub fn let_her_give_up(tab: BrowserTab) {
  tab.click("Let fly")
  shrink(tab)
  expect finish(tab) == "Too late"
  tab.resize(726, 620)
}

pub fn after_mrs_pym_gives_up() -> BrowserTab {
  tab = open_day()
  tab.click("Make up in coppers")
  let_her_give_up(tab)
  tab
}

// Sends coppers in each tab, and swings them until just after a penny has left the cup. That's the
// first to fall at Early Ribbon, and the second at Silver Bells.
pub fn spill_a_penny(tabs: [BrowserTab]) {
  for tab in tabs { send(tab, "coppers") }
  for (key, time) in [("left", 1200ms), ("right", 1200ms), ("left", 1200ms), ("right", 1s)] {
    for tab in tabs { tab.key_down(key) }
    wait(time)
    for tab in tabs { tab.key_up(key) }
  }
}

// Lady Thrupp's only farthing came from the safe, and is the first coin to fall.
pub fn spill_the_farthing(tab: BrowserTab) {
  resume(tab, after_sending(farthingless))
  send(tab, "coppers")
  swing_wildly(tab)
  expect finish(tab) == "Short change"
  tab.key_up("left")
}

// Flies to within 0.3 seconds of a receipt with two buttons, in a day or at a single order.
pub fn near_the_end(is_in_day: Bool) -> BrowserTab {
  tab = if is_in_day { open_day() } else { open_shop() }
  shrink(tab)
  if is_in_day { spill_a_penny([tab]) } else { send(tab, "silver") }
  tab.key_down("left")
  wait(if is_in_day { 13100ms } else { 14800ms })
  tab.resize(726, 620)
  tab
}

// How many of each coin the drawer shows, from the farthing up.
pub fn drawer_of(tab: BrowserTab) -> Text {
  tab.texts(css(".drawer small")).join(" ").replace(" left", "")
}

// The customer at the counter, and the day's time.
pub fn counter_of(tab: BrowserTab) -> Text { text_of(tab, "#clock b, .patience b") }

// The day's money: where it came from and where it is, each with its total.
pub fn balance_of(tab: BrowserTab) -> Text { text_of(tab, ".balance dl div") }

pub const brass = TestColor { r: 226, g: 173, b: 63, a: 255 }

// Looks for the cup's brass. It hangs from (350, 203), and its belly is 70 pixels from there, so
// these are where that is at 28° to the left, plumb, and at 28° to the right.
pub fn drawn_lean(tab: BrowserTab) -> Text {
  spots = [("left", 317.0, 265.0), ("plumb", 353.0, 273.0), ("right", 383.0, 265.0)]
  spots.filter(it => tab.color_at(css("#shop"), it.1, it.2) == brass).map(it => it.0).join(" and ")
}
