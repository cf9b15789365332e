import test_tabs { BrowserTab, TestColor, css, wait }
import ../player { finish, open_shop, send, text_of }

with test_tabs

const brass = TestColor { r: 226, g: 173, b: 63, a: 255 }
const gleam = TestColor { r: 255, g: 233, b: 163, a: 255 }

// Looks for the cup's brass. It hangs from (350, 203), and its belly is 70 pixels from there, so
// these are where that is at 28° to the left, plumb, and at 28° to the right.
fn drawn_lean(tab: BrowserTab) -> Text {
  spots = [("left", 317.0, 265.0), ("plumb", 353.0, 273.0), ("right", 383.0, 265.0)]
  spots.filter(it => tab.color_at(css("#shop"), it.1, it.2) == brass).map(it => it.0).join(" and ")
}

// Lets fly, looks at the cup before the first fork, and calls it back.
fn lean_after_launch(tab: BrowserTab) -> Text {
  tab.click("Let fly")
  wait(1400ms)
  lean = drawn_lean(tab)
  tab.click("Call back")
  lean
}

fn is_arrow_lit(tab: BrowserTab, x: F64) -> Bool {
  any y in 140..165 { tab.color_at(css("#shop"), x, F64(y)) == gleam }
}

test "the red marks close in as the heap grows" {
  tab = open_shop()
  for (metal, is_red_at_58_degrees) in [("silver", false), ("coppers", true)] {
    tab.click("Make up in {metal}")
    wait(200ms)
    expect (tab.color_at(css("#shop"), 424.0, 249.0).r > 200) == is_red_at_58_degrees
  }
}

test "the cup is drawn leaning toward the branch that it then takes" {
  (key, bead_x) = each(("left", 27.0), ("right", 85.0))
  tab = open_shop()
  send(tab, "silver")
  tab.key_down(key)
  wait(1400ms)
  expect drawn_lean(tab) == key
  expect (is_arrow_lit(tab, 323.0), is_arrow_lit(tab, 377.0)) == (key == "left", key == "right")

  // The first branches bow out 2.4 m and 2.8 m, at 11.5 units a meter from the arch's leg at 54.
  wait(1200ms)
  expect any y in 155..180 { tab.color_at(css("#beads"), bead_x, F64(y)).a == 255 }
}

test "letting go of the second key goes back to the first" {
  tab = open_shop()
  send(tab, "silver")
  tab.key_down("d")
  tab.key_down("left")
  tab.key_up("left")
  wait(1400ms)
  expect drawn_lean(tab) == "right"
}

test "a lean ends when its key is let go, even if Shift has changed meanwhile" {
  tab = open_shop()
  tab.click("Make up in silver")
  starts_shifted = each(false, true)
  if starts_shifted { tab.key_down("shift") }
  tab.key_down("a")
  if starts_shifted { tab.key_up("shift") } else { tab.key_down("shift") }
  expect lean_after_launch(tab) == "left"
  tab.key_up("a")
  expect lean_after_launch(tab) == "plumb"
}

test "after a click on the packet in hand, an arrow leans the cup and doesn't change the order" {
  tab = open_shop()
  send(tab, "silver")
  tab.click("Early Ribbon")
  tab.key_down("right")
  wait(1400ms)
  expect text_of(tab, "#front h2") == "‘Early Ribbon’" and drawn_lean(tab) == "right"
}

test "wherever the focus is in a flight, the arrows lean the cup" {
  set_time_limit(3m)
  tab = open_shop()
  tab.click("Make up in silver")
  for (move, key) in [("tab", "left"), ("shift+tab", "right")] {
    for stops in 1..=3 {
      tab.click("Let fly")
      for _ in 0..stops { tab.press(move) }
      tab.key_down(key)
      wait(1400ms)
      expect drawn_lean(tab) == key
      tab.key_up(key)
      tab.click("Call back")
    }
  }
}

test "a finger leans the cup to the side that it has slid to, until its touch is interrupted" {
  tab = open_shop()
  send(tab, "silver")
  tab.finger_down(css("#shop"), 600.0, 200.0)
  tab.finger_move(css("#shop"), 100.0, 200.0)
  wait(1200ms)
  expect drawn_lean(tab) == "left"

  tab.cancel_touch()
  tab.click("Call back")
  tab.click("Let fly")
  wait(1400ms)
  expect drawn_lean(tab) == "plumb"
}

// Hiding the tab takes the focus from its window, and the page never hears the key come up.
test "a held key is let go each time that the window loses the focus" {
  set_time_limit(3m)
  tab = open_shop()
  tab.click("Make up in silver")
  for key in ["left", "right"] {
    tab.key_down(key)
    expect lean_after_launch(tab) == key
    tab.hide()
    tab.show()
    expect lean_after_launch(tab) == "plumb"
  }

  tab.key_up("left")
  tab.key_down("left")
  expect lean_after_launch(tab) == "left"
}

// The menu takes the button's release, so the page never hears of it.
test "a press on the shop that opens the browser's menu doesn't lean the next flight" {
  tab = open_shop()
  tab.click("Make up in silver")
  tab.point_at(css("#shop"), 100.0, 200.0)
  tab.pointer_down()
  tab.fire_event(css("#shop"), "contextmenu")
  tab.press("up")
  wait(1400ms)
  expect drawn_lean(tab) == "plumb"
}

test "a held key is let go wherever the browser's menu opens" {
  set_time_limit(3m)
  tab = open_shop()
  tab.click("Make up in silver")
  for place in ["#shop", "#bill", "h1", "#tally"] {
    tab.key_down("left")
    tab.right_click(css(place))
    expect lean_after_launch(tab) == "plumb"
    tab.key_up("left")
  }
}

// A phone asks for the menu whenever a finger is held still.
test "the browser's menu doesn't open on the shop in flight, so a lean goes on" {
  tab = open_shop()
  send(tab, "silver")
  tab.finger_down(css("#shop"), 100.0, 200.0)
  tab.right_click(css("#shop"))
  wait(1400ms)
  expect drawn_lean(tab) == "left"
}

test "the customer doesn't lose patience while the tab is hidden" {
  tab = open_shop()
  send(tab, "silver")
  tab.hide()
  wait(1m)
  tab.show()
  wait(300ms)
  expect text_of(tab, "[role=timer]").starts_with("23.")
}

test "a saved spill is drawn where it lies, and a saved try flies as a ghost" {
  tab = open_shop()
  wait(200ms)

  // This is the carpet 5 m ahead and 2 m to the right.
  expect tab.color_at(css("#shop"), 420.0, 234.0).r < 80
  ghost =
    `{"number":1,"coins":["shilling","sixpence"],"leans":[],"ticks":4800,"outcome":"abandoned"}`
  spill = `{"coin":"penny","depth":5,"across":2}`
  tab.store(
    :local,
    "daybook",
    `{"pages":{"ribbon":{"tries":[` + ghost + `],"floor":[` + spill + `]}}}`,
  )
  wait(200ms)
  expect tab.color_at(css("#shop"), 420.0, 234.0).r > 160

  // The silver ghost reaches the first fork well before the coppers do.
  send(tab, "coppers")
  wait(1800ms)
  expect tab.color_at(css("#beads"), 54.0, 223.0) == TestColor { r: 143, g: 211, b: 244, a: 255 }
  expect tab.color_at(css("#shop"), 363.0, 194.0).b > 160
}

test "the page fits a phone" {
  tab = open_shop()
  tab.resize(360, 700)
  tab.click("Grand Remnant")
  tab.click("Make up in coppers")
  expect not tab.overflows_horizontally(css("html"))
}

test "the whole shop shows on a phone that's held sideways" {
  tab = open_shop()
  tab.resize(667, 320)
  send(tab, "silver")
  shop = tab.bounding_box(css("#shop"))
  expect shop.y > -1.0 and shop.y + shop.height < 321.0
}

test "in a window of any shape, a flight is in view and nothing is written over the cup" {
  set_time_limit(3m)
  tab = open_shop()
  tab.click("Make up in silver")
  for width in [320, 390, 568, 700, 701, 1280] {
    for height in [700, 375, 280] {
      tab.resize(width, height)
      tab.click("Let fly")
      shop = tab.bounding_box(css("#shop"))
      expect shop.y > -1.0 and shop.y + shop.height < F64(height + 1)

      // The cup hangs from 63% of the way down the shop, and its tip reaches 90%.
      cup = test_tabs.BoundingBox {
        ..shop,
        y: shop.y + 0.63 * shop.height,
        height: 0.27 * shop.height,
      }

      notices = tab.bounding_boxes(css(".patience, .recall, #prompt span"))
      expect notices.size == 3 and not notices.any(it => it.overlaps(cup))
      tab.press("escape")
    }
  }
}

test "random clicks and keys break nothing" {
  set_time_limit(3m)
  tab = open_shop()
  tab.run_random_steps(40)
  expect tab.count(css("#shop")) == 1
}
