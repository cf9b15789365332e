// These fly a cup by the rules, press the same keys on the page, and read the shop's pixels in the
// very frame that takes a branch.
import test_tabs { BrowserTab, TestColor, css, wait }
import ../player { brass, open_shop, press_keys, send, text_of }
import ../rules/cargo { Spill }
import ../rules/cashier
import ../rules/flying { fly_made_up, to_and_fro }
import ../rules/order { stopwatch }
import ../rules/till { Metal }

with test_tabs

const gleam = TestColor { r: 255, g: 233, b: 163, a: 255 }
const red = TestColor { r: 179, g: 48, b: 79, a: 255 }
const dull_wire = TestColor { r: 191, g: 157, b: 92, a: 255 }

// On a single wire, the cup hangs from this pixel, where a meter is 54 pixels.
const hub_x = 350.0
const hub_y = 203.0

fn shows(tab: BrowserTab, x: F64, y: F64, color: TestColor) -> Bool {
  tab.color_at(css("#shop"), x, y) == color
}

// The arrows that are lit over a cup that's at a fork. They fade as soon as it's past their middle,
// so a lit one is only near its ink. An unlit one has less than half of that red.
fn lit_arrows(tab: BrowserTab) -> List<Side> {
  Side.all.filter(side => tab.color_at(css("#shop"), hub_x + side.sign * 33.0, 182.0).r > 240)
}

fn tick_of_fork(flown: Flight, bay: Int) -> Int {
  flown.incidents.filter(it => it.what is :forked(_))[bay].tick
}

// A tab that's pressing a flight's keys, and has got as far as `tick`.
type Rerun { tab: BrowserTab, flown: Flight, tick: Int = 0 }

fn Rerun.new(packet: Packet, metal: Metal, flown: Flight) -> Rerun {
  tab = open_shop()
  tab.click(packet.variety)
  send(tab, if metal == :silver { "silver" } else { "coppers" })
  Rerun { tab, flown }
}

fn Rerun.play_to(edit self, end: Int) {
  press_keys(@tab, @flown, @tick, end)
  @tick = max(@tick, end)
  expect text_of(@tab, "[role=timer]") == "{stopwatch(@flown.order.patience - end)} left"
}

// The angle of the red tip of a cup that's at a fork. Reading a pixel is slow, so this looks only
// within 5° of where the tip should be, and is NaN if it's not there.
fn Rerun.drawn_angle(self) -> F64 {
  from = @flown.trace[@tick].angle.round() - 5.0
  tip_among(@tab, List.filled_by(11, i => from + F64(i)))
}

fn tip_among(tab: BrowserTab, angles: [F64]) -> F64 {
  hits = angles.filter(degrees => {
    angle = degrees.to_radians()
    shows(tab, hub_x + 78.0 * angle.sin(), hub_y + 78.0 * angle.cos(), red)
  })

  hits.sum() / F64(hits.size)
}

// Plays on until the branches are well apart. The cup's wheel is then to one side, on a wire that
// gleams ahead of it, and the other wire is dull. The camera follows four fifths of the way.
fn Rerun.expect_branch(edit self, bay: Int, side: Side) {
  @play_to(@flown.trace.partition_point(it => it.depth < fork_depth(bay) + 2.5))
  depth = @flown.trace[@tick].depth
  [own, other] = [side, opposite(side)].map(
    it => 54.0 * @flown.order.course.across(depth, it).abs()
  ) else panic("there are two branches")
  wheel_x = hub_x + side.sign * 0.2 * own
  other_x = hub_x - side.sign * (other + 0.8 * own)
  expect shows(@tab, wheel_x, hub_y - 4.0, brass) and not shows(@tab, hub_x, hub_y - 4.0, brass)
  expect any x in 0..30 {
    shows(@tab, wheel_x + side.sign * F64(x), hub_y - 15.0, gleam)
  }

  expect any x in -2..=2 { shows(@tab, other_x + F64(x), hub_y, dull_wire) }
}

fn opposite(side: Side) -> Side {
  if side == :left { :right } else { :left }
}

test "a waiting cup is drawn at 8° as it takes a branch, and then on that branch" {
  set_time_limit(3m)
  (packet, bay, side) = each(
    (Packet.ribbon, 0, Side.left),
    (Packet.ribbon, 0, Side.right),
    (Packet.muslin, 1, Side.right),
  )
  flown = fly_made_up(packet, :copper, it => {
    if it.track.route.size != bay { return :left }
    if it.ticks >= 400 + 700 * bay { side } else { none }
  })

  var page = Rerun(packet, :copper, flown)
  page.play_to(tick_of_fork(flown, bay) - 1)
  expect text_of(page.tab, "#prompt").starts_with("Stopped") and lit_arrows(page.tab) == []
  page.play_to(tick_of_fork(flown, bay))
  expect text_of(page.tab, "#prompt") == "" and lit_arrows(page.tab) == [side]
  expect 7.0 <= page.drawn_angle() * side.sign <= 9.5
  page.expect_branch(bay, side)
}

test "a cup that's swinging across as it meets a fork goes the way that it's drawn" {
  set_time_limit(3m)

  // It leans one way and then the other. If the key changes early enough, the cup has just swung
  // through plumb, and otherwise it's about to, and goes against the key.
  (first, change, side) =
    each((Side.left, 143, Side.right), (Side.left, 151, Side.left), (Side.right, 151, Side.right))
  flown =
    fly_made_up(:ribbon, :silver, it => if it.ticks < change { first } else { opposite(first) })
  expect not flown.incidents.any(it => it.what == :balked)

  var page = Rerun(:ribbon, :silver, flown)
  page.play_to(tick_of_fork(flown, 0))
  expect lit_arrows(page.tab) == [side] and 8.0 <= page.drawn_angle() * side.sign <= 10.0
  page.expect_branch(0, side)
}

test "at every fork of the longest order, the canvas shows the lean and then the branch" {
  set_time_limit(3m)
  route = Packet.remnant.plan().route
  flown = fly_made_up(:remnant, :copper, it => {
    if it.ticks % 10 == 0 { cashier.steer(it, route) } else { it.leans.last()?.side }
  })

  var page = Rerun(:remnant, :copper, flown)
  for bay, side in route {
    page.play_to(tick_of_fork(flown, bay))
    angle = page.drawn_angle()
    expect angle * side.sign >= 7.0 and angle.is_near(flown.trace[page.tick].angle, 1.0)
    expect lit_arrows(page.tab) == [side]
    page.expect_branch(bay, side)
  }
}

// How far a cup that's near a fork is drawn to this side, up to 24°. It's NaN if it isn't there.
fn drawn_lean_to(side: Side, tab: BrowserTab) -> F64 {
  side.sign * tip_among(tab, List.filled_by(25, i => side.sign * F64(i)))
}

// Silver at Early Ribbon, swung to one side and then hard back across the first fork.
fn swung_back_from(side: Side, at: Int) -> Flight {
  fly_made_up(:ribbon, :silver, it => if 90 <= it.ticks < at { side } else { opposite(side) })
}

test "on a slow screen, a cup that's swinging back is still seen to lean toward its branch" {
  set_time_limit(3m)
  flown = swung_back_from(:left, 150)
  expect flown.track.route[0] == :left and 160 < tick_of_fork(flown, 0) < 170

  var page = Rerun(:ribbon, :silver, flown)
  page.play_to(170)
  expect drawn_lean_to(:left, page.tab) >= 7.0
}

test "however long the frame that takes a branch is, it shows the cup leaning toward it" {
  set_time_limit(3m)
  flown = swung_back_from(each(Side.left, Side.right), each(143, 149))
  side = flown.track.route[0]
  var page = Rerun(:ribbon, :silver, flown)
  page.play_to(tick_of_fork(flown, 0) - 1)

  // The shorter frame ends between two ticks, and the longer one well after the fork.
  milliseconds = each(2, 50)
  page.tab.set_frame_rate(1000 / milliseconds)
  wait(1ms * milliseconds)
  expect drawn_lean_to(side, page.tab) >= 7.0
}

// Whether a copper is drawn where this one lies. The carpet has far less red.
fn Rerun.shows_on_floor(self, spill: Spill) -> Bool {
  (x, y) = Camera(700.0, 320.0, @flown.trace[@tick]).point(spill.across, 0.0, spill.depth)
  @tab.color_at(css("#shop"), x, y).r > 160
}

fn tick_of_first_spill(flown: Flight) -> Int {
  flown.incidents.filter(it => it.what is :spilled(_))[0].tick
}

test "a coin stays on the floor while the next try drops another on the same spot" {
  set_time_limit(3m)
  flown = fly_made_up(:ribbon, :copper, to_and_fro)
  frame = tick_of_first_spill(flown).ceil_div(10) * 10
  var first = Rerun(:ribbon, :copper, flown)
  first.play_to(frame)
  expect not first.shows_on_floor(flown.cargo.spills[0])
  first.tab.close()

  var second = Rerun(:ribbon, :copper, flown)
  second.play_to(frame)
  expect second.shows_on_floor(flown.cargo.spills[0])
}

test "all through a flight, a coin is drawn on the floor just when one has landed there" {
  set_time_limit(3m)
  flown = fly_made_up(:ribbon, :copper, it => if it.ticks / 120 % 2 == 0 { :right } else { :left })
  for is_second_try in [false, true] {
    var page = Rerun(:ribbon, :copper, flown)
    for beat in 0..4 {
      page.play_to(tick_of_first_spill(flown).ceil_div(10) * 10 + 25 * beat)
      for incident in flown.incidents.filter(it => it.tick <= page.tick) {
        :spilled(spill) = incident.what else continue
        expect page.shows_on_floor(spill) == (is_second_try or page.tick >= incident.tick + 60)
      }
    }

    page.tab.close()
  }
}
