import test_tabs { BrowserTab, TestColor, css, wait }
import ../player { open_shop }

with test_tabs

table color_of(branch: Side?) -> TestColor {
  none         => TestColor { r: 51, g: 35, b: 31, a: 255 }
  some(:left)  => TestColor { r: 22, g: 146, b: 74, a: 255 }
  some(:right) => TestColor { r: 240, g: 120, b: 24, a: 255 }
}

fn color_on(tab: BrowserTab, canvas: Str, spot: Point) -> TestColor {
  tab.color_at(css(canvas), spot.0, spot.1)
}

fn distance(a: Point, b: Point) -> F64 { (a.0 - b.0).hypot(a.1 - b.1) }

fn open_map(packet: Packet) -> BrowserTab {
  tab = open_shop()
  tab.click(packet.variety)
  wait(1s)
  expect tab.bounding_box(css("#beads")).width == width
  tab
}

test "both branches of every fork show in their own inks, and so does each hanging's ring" {
  set_time_limit(3m)
  packet = Packet.all[each(0..6)]
  (tab, wires) = (open_map(packet), packet.order().course)
  tags = wires.fixtures.map(it => wire_at(wires, it.depth, it.branch))
  for bay in 0..wires.bays.size {
    for (side, other) in [(Side.left, Side.right), (Side.right, Side.left)] {
      // A branch may be covered only by a hanging, or where the two meet.
      open = List
        .filled_by(19, meter => wire_at(wires, fork_depth(bay) + F64(meter + 1), side))
        .filter(spot => tags.all(tag => distance(tag, spot) > 10.0))
        .filter(spot => branch_of(wires, bay, other).all(it => distance(it, spot) > 5.0))
      expect open.size >= 5
      for spot in open {
        expect color_on(tab, ".plate canvas[role]", spot) == color_of(side)
      }
    }
  }

  for index, fixture in wires.fixtures {
    (x, y) = tags[index]
    ring = [(x - 7.3, y), (x + 7.3, y), (x, y - 7.3), (x, y + 7.3)]
    expect ring.count(it => color_on(tab, ".plate canvas[role]", it) == color_of(fixture.branch))
      >= 3
  }
}

test "no hanging's ring touches another's, or the branch that it isn't on" {
  wires = Packet.all[each(0..6)].order().course
  tags = wires.fixtures.map(it => wire_at(wires, it.depth, it.branch))
  for index, fixture in wires.fixtures {
    expect tags[..index].all(it => distance(it, tags[index]) > 2.0 * tag_radius)
    side = fixture.branch else continue
    other = branch_of(wires, fixture.bay, if side == :left { :right } else { :left })
    expect other.all(it => distance(it, tags[index]) > tag_radius + 1.6)
  }
}

test "the cup's bead is a blue diamond" {
  tab = open_map(:remnant)
  for x in [45.0, 63.0] {
    expect color_on(tab, "#beads", (x, 310.0)) == TestColor { r: 28, g: 70, b: 201, a: 255 }
    expect color_on(tab, "#beads", (x, 299.0)).a == 0
  }
}
