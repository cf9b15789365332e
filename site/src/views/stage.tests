import test_tabs { BrowserTab, TestColor, css, wait }
import ../player { drawn_lean, open_shop, send, text_of }

with test_tabs

const gleam = TestColor { r: 255, g: 233, b: 163, a: 255 }

fn is_arrow_lit(tab: BrowserTab, x: F64) -> Bool {
  any y in 140..165 { tab.color_at(css("#shop"), x, F64(y)) == gleam }
}

test "the red marks close in as the heap grows" {
  tab = open_shop()
  for (metal, is_red_at_58_degrees) in [("silver", false), ("coppers", true)] {
    tab.click("Make up in {metal}")
    wait(200ms)
    expect (tab.color_at(css("#shop"), 424.0, 249.0).r > 200) == is_red_at_58_degrees
  }
}

test "the cup is drawn leaning toward the branch that it then takes" {
  (key, bead_x) = each(("left", 27.0), ("right", 85.0))
  tab = open_shop()
  send(tab, "silver")
  tab.key_down(key)
  wait(1400ms)
  expect drawn_lean(tab) == key
  expect (is_arrow_lit(tab, 323.0), is_arrow_lit(tab, 377.0)) == (key == "left", key == "right")

  // The first branches bow out 2.4 m and 2.8 m, at 11.5 units a meter from the arch's leg at 54.
  wait(1200ms)
  expect any y in 155..180 { tab.color_at(css("#beads"), bead_x, F64(y)).a == 255 }
}

test "after a click on the packet in hand, an arrow leans the cup and doesn't change the order" {
  tab = open_shop()
  send(tab, "silver")
  tab.click("Early Ribbon")
  tab.key_down("right")
  wait(1400ms)
  expect text_of(tab, "#front h2") == "‘Early Ribbon’" and drawn_lean(tab) == "right"
}

test "wherever the focus is in a flight, the arrows lean the cup" {
  set_time_limit(3m)
  tab = open_shop()
  tab.click("Make up in silver")
  for (move, key) in [("tab", "left"), ("shift+tab", "right")] {
    for stops in 1..=3 {
      tab.click("Let fly")
      for _ in 0..stops { tab.press(move) }
      tab.key_down(key)
      wait(1400ms)
      expect drawn_lean(tab) == key
      tab.key_up(key)
      tab.click("Call back")
    }
  }
}

test "the customer doesn't lose patience while the tab is hidden" {
  tab = open_shop()
  send(tab, "silver")
  tab.hide()
  wait(1m)
  tab.show()
  wait(300ms)
  expect text_of(tab, "[role=timer]").starts_with("23.")
}

test "a saved spill is drawn where it lies, and a saved try flies as a ghost" {
  tab = open_shop()
  wait(200ms)

  // This is the carpet 5 m ahead and 2 m to the right.
  expect tab.color_at(css("#shop"), 420.0, 234.0).r < 80
  ghost =
    `{"number":1,"coins":["shilling","sixpence"],"leans":[],"ticks":4800,"outcome":"abandoned"}`
  spill = `{"coin":"penny","depth":5,"across":2}`
  tab.store(
    :local,
    "daybook",
    `{"pages":{"ribbon":{"tries":[` + ghost + `],"floor":[` + spill + `]}}}`,
  )
  wait(200ms)
  expect tab.color_at(css("#shop"), 420.0, 234.0).r > 160

  // The silver ghost reaches the first fork well before the coppers do.
  send(tab, "coppers")
  wait(1800ms)
  expect tab.color_at(css("#beads"), 54.0, 223.0) == TestColor { r: 143, g: 211, b: 244, a: 255 }
  expect tab.color_at(css("#shop"), 363.0, 194.0).b > 160
}

test "the page fits a phone" {
  tab = open_shop()
  tab.resize(360, 700)
  tab.click("Grand Remnant")
  tab.click("Make up in coppers")
  expect not tab.overflows_horizontally(css("html"))
}

test "the whole shop shows on a phone that's held sideways" {
  tab = open_shop()
  tab.resize(667, 320)
  send(tab, "silver")
  shop = tab.bounding_box(css("#shop"))
  expect shop.y > -1.0 and shop.y + shop.height < 321.0
}

test "in a window of any shape, a flight is in view and nothing is written over the cup" {
  set_time_limit(3m)
  tab = open_shop()
  tab.click("Make up in silver")
  for width in [320, 390, 568, 700, 701, 1280] {
    for height in [700, 375, 280] {
      tab.resize(width, height)
      tab.click("Let fly")
      shop = tab.bounding_box(css("#shop"))
      expect shop.y > -1.0 and shop.y + shop.height < F64(height + 1)

      // The cup hangs from 63% of the way down the shop, and its tip reaches 90%.
      cup = test_tabs.BoundingBox {
        ..shop,
        y: shop.y + 0.63 * shop.height,
        height: 0.27 * shop.height,
      }

      notices = tab.bounding_boxes(css(".patience, .recall, #prompt span"))
      expect notices.size == 3 and not notices.any(it => it.overlaps(cup))
      tab.press("escape")
    }
  }
}

test "random clicks and keys break nothing" {
  set_time_limit(3m)
  tab = open_shop()
  tab.run_random_steps(40)
  expect tab.count(css("#shop")) == 1
}
