import test_tabs { BoundingBox, BrowserTab, css, open_blank_tab, wait }
import ../player {
  counter_of, finish, open_shop, resume, save_win, send, spill_the_farthing, steer_home,
  swing_wildly, text_of,
}
import ../rules/packets { Packet }
import ../rules/sample_days { after_asking, after_sending, thrifty }

with test_tabs

test "the bill shows how the change comes about" {
  tab = open_shop()
  expect text_of(tab, "#bill dl div") == "Gave 2s 6d | Spent 1s | Change 1s 6d"
  expect text_of(tab, "[role=timer]") == "24.00 sec left"
}

test "a cup that isn't leaned waits at the first fork, and arrives late" {
  set_time_limit(3m)
  tab = open_shop()
  send(tab, "coppers")
  wait(10s)
  expect text_of(tab, "#prompt") == "Stopped at the fork! Lean to choose a branch."
  tab.key_down("a")
  expect finish(tab) == "Late" and text_of(tab, "[role=timer]").ends_with("over")
}

test "silver is caught by the first sleeve" {
  set_time_limit(3m)
  tab = open_shop()
  send(tab, "silver")
  tab.key_down("right")
  wait(8s)
  expect text_of(tab, "#prompt").starts_with("Caught in a sleeve!")
  expect finish(tab) == "Delivered"
  expect text_of(tab, "#receipt dl div")
    .starts_with("In the cup 1s 6d | On the floor 0d | Sent 1s 6d")
}

test "the receipt accounts for what was spilled" {
  set_time_limit(3m)
  tab = open_shop()
  send(tab, "coppers")
  swing_wildly(tab)
  expect text_of(tab, "#prompt") == "There goes a penny!"
  expect finish(tab) == "Short change"
  expect text_of(tab, "#receipt dl div")
    .starts_with("In the cup 1s 3d | On the floor 3d | Sent 1s 6d")
  expect text_of(tab, "#back li").starts_with("Shelter from wind. Shed 3d by swinging past 52°.")
}

// Each mark runs for 12° from the spill angle, on an arc that's 27% of the shop's height from where
// the cup hangs.
fn expect_bill_and_marks(tab: BrowserTab, spill_angle: F64) {
  wait(200ms)
  (shop, bill) = (tab.bounding_box(css("#shop")), tab.bounding_box(css("#bill")))
  expect bill.x >= shop.x and bill.x + bill.width <= shop.x + shop.width
  expect bill.y >= shop.y and bill.y + bill.height <= shop.y + shop.height
  expect not bill.overlaps(tab.bounding_box(css(".patience")))
  for sign in [-1.0, 1.0] {
    for along in [0.0, 6.0, 12.0] {
      angle = (sign * (spill_angle + along)).to_radians()
      x = shop.width / 2.0 + 0.273 * shop.height * angle.sin()
      y = shop.height * (0.634 + 0.273 * angle.cos())
      mark = BoundingBox { x: shop.x + x - 4.0, y: shop.y + y - 4.0, width: 8.0, height: 8.0 }
      expect tab.color_at(css("#shop"), x, y).r > 160 and not bill.overlaps(mark)
    }
  }
}

test "the bill hides neither red mark, with an empty cup or a full one" {
  (width, height) = each((726, 1100), (390, 800), (1366, 768))
  tab = open_shop()
  tab.resize(width, height)
  expect_bill_and_marks(tab, 70.0)
  tab.click("Make up in coppers")
  expect_bill_and_marks(tab, 52.0)
}

test "in a window of any shape, the longest bill and both marks show, however high the heap" {
  set_time_limit(3m)
  tab = open_shop()
  (packet, count, spill_angle) =
    each(("Grand Remnant", "Empty the cup", 70.0), ("Farthing Rambler", "Make up in coppers", 44.0))
  for label in [packet, "Ask Miss Tippet", count] { tab.click(label) }
  for width in [320, 390, 568, 700, 701, 800, 930, 1051, 1200, 1320, 1920] {
    for height in [280, 375, 620, 750, 860, 1100] {
      tab.resize(width, height)
      expect_bill_and_marks(tab, spill_angle)
    }
  }
}

test "the queue fits any window, and hides neither the bill nor a red mark" {
  set_time_limit(3m)
  tab = open_shop()

  // The last customer's queue also tells of a trip to the safe.
  resume(tab, after_asking(each(0, 5)))
  tab.click("Ask Miss Tippet")
  tab.click("Empty the cup")
  for (width, height) in [
    (1366, 768), (390, 800), (320, 568), (701, 620), (960, 620), (1051, 700),
  ] {
    tab.resize(width, height)
    expect_bill_and_marks(tab, 70.0)
    queue = tab.bounding_box(css("#queue"))
    expect queue.y + queue.height <= tab.bounding_box(css("#shop")).y
    expect not tab.overflows_horizontally(css("html, #queue, #queue li, #takings"))
  }

  tab.resize(1366, 768)
  till = tab.bounding_box(css(".drawer"))
  expect till.y + till.height <= 768.0
}

test "the last order has no next, and Miss Tippet races there until another is chosen" {
  set_time_limit(3m)
  tab = open_shop()
  tab.click("Grand Remnant")
  tab.click("Ask Miss Tippet")
  steer_home(tab, :remnant, Packet.remnant.plan().coins)
  expect text_of(tab, "#receipt h2, #receipt dl div:last-child dd, #receipt .rosette")
    == "Delivered | 28.65 sec | First prize"
  expect text_of(tab, "#receipt button") == "Fly again"

  tab.click("Make up in coppers")
  expect text_of(tab, "#rival") == "Follow Miss Tippet’s ghost, marked T."
  tab.click("Early Ribbon")
  expect tab.count(css("#rival")) == 0
}

// No receipt says more: it's short, it's behind the best day, and its pardon calls for the safe.
fn with_the_longest_receipt(has_touch_screen: Bool) -> BrowserTab {
  tab = open_blank_tab()
  if has_touch_screen { tab.add_touch_screen() }
  tab.visit("/")
  tab.set_frame_rate(10)
  tab.resize(726, 620)
  save_win(tab, "a", after_sending(thrifty))
  spill_the_farthing(tab)
  expect text_of(tab, "#standing") == "38.59 sec behind the best day."
  tab
}

test "the longest receipt stays inside the shop" {
  set_time_limit(5m)
  tab = with_the_longest_receipt(each(true, false))
  for (width, height) in [
    (1366, 768), (1366, 760), (1366, 740), (1366, 620), (701, 620), (320, 568), (390, 800),
  ] {
    tab.resize(width, height)
    (shop, slip) = (tab.bounding_box(css("#shop")), tab.bounding_box(css("#receipt")))
    expect slip.x >= shop.x and slip.x + slip.width <= shop.x + shop.width
    expect slip.y >= shop.y and slip.y + slip.height <= shop.y + shop.height
  }
}

test "both of that receipt's buttons are in reach of keys and fingers" {
  set_time_limit(5m)
  tab = with_the_longest_receipt(true)
  (width, height) = each((1366, 768), (390, 800))
  tab.resize(width, height)
  expect tab.is_focused("Next customer")
  tab.press("shift+tab")
  expect tab.is_focused("Beg her pardon")
  (way, after) = each(
    ("enter", "76.95 sec | Lady Thrupp"),
    ("Beg her pardon", "76.95 sec | Lady Thrupp"),
    // Widow Finch needs a farthing too, which is another trip.
    ("Next customer", "119.95 sec | Widow Finch"),
  )
  wait(1s)
  if way == "enter" { tab.press(way) } else { tab.tap(way) }
  expect counter_of(tab) == after
}
