// The wires of one shop. A place is given by its depth, which is how many meters it is from the
// cashier's desk. The wire passes through a row of bays, and in each it forks and joins up again.
import json { Json }
import math { pi }

const lead_in = 14.0
const bay_length = 28.0
const run_out = 2.0

// The two branches of a fork meet again after this many meters.
pub const branch_length = 20.0

pub table Side | sign: F64 {
  left         | -1.0
  right        | 1.0
}

pub Side is Json

// A bell hangs to one side of its wire, and the cloths hang across it.
pub type Hanging = muslin | sleeve | bell(Side)

// A branch strays up to `bow` meters from the middle of the shop, in `lobes` curves that go to
// alternate sides. Each hanging comes with its distance from the fork.
pub data Branch { bow: F64, lobes: Int = 1, hangings: List<(F64, Hanging)> = [] }

// `beyond` hangs on the single wire past the join, where no route avoids it.
pub data Bay { left: Branch, right: Branch, beyond: Hanging? = none }

// A hanging in its place. `branch` is none on the single wire.
pub data Fixture { kind: Hanging, depth: F64, bay: Int, branch: Side? }

// No route has both of these, or else there are three meters between them.
fn are_apart(a: Fixture, b: Fixture) -> Bool {
  are_rivals = a.bay == b.bay and a.branch is some(one) and b.branch is some(other) and one != other
  are_rivals or (a.depth - b.depth).abs() >= 3.0
}

// A tick meets one hanging at most, so they have to be further apart than it can go. Each bell adds
// to that distance, and the limit on bays bounds its rounding. The layouts are constants, so one
// that breaks these stops the build.
pub type Course { pub readonly bays: List<Bay>, pub readonly fixtures: List<Fixture> }
  where bays.size <= 100,
    fixtures.count(it => it.kind is :bell(_)) <= 16,
    every i in 0..fixtures.size {
      every j in 0..i { are_apart(fixtures[i], fixtures[j]) }
    }

pub fn Course.new(take bays: List<Bay>) -> Course {
  var fixtures = List<Fixture>()
  for index, bay in bays {
    for side in Side.all {
      for (along, kind) in bay.branch(side).hangings {
        fixtures.push(Fixture { kind, depth: fork_depth(index) + along, bay: index, branch: side })
      }
    }

    if bay.beyond is some(kind) {
      depth = fork_depth(index) + branch_length + 2.0
      fixtures.push(Fixture { kind, depth, bay: index, branch: none })
    }
  }

  Course { bays, fixtures }
}

fn Bay.branch(self, side: Side) -> read Branch {
  if side == :left { @left } else { @right }
}

// A route is the side that was taken at each fork so far.
pub fn Fixture.is_on(self, route: [Side]) -> Bool { @branch is none or route.get(@bay) == @branch }

// On any route, no meter of wire has two hangings.
pub proof fn one_hanging_a_meter(course: Course, route: [Side], from: F64, to: F64) {
  require 0.0 <= from <= 3000.0 and to < from + 1.0
  claim every i, a in course.fixtures {
    every j, b in course.fixtures {
      if from < a.depth <= to and from < b.depth <= to and a.is_on(route) and b.is_on(route) {
        i == j
      }
    }
  }
}

// The count of bells never falls along the wire, and it rises at each one.
pub proof fn more_bells_further_on(fixtures: [Fixture], from: F64, to: F64) {
  require from <= to

  spec before = fixtures.count(it => it.kind is :bell(_) and it.depth <= from)
  spec after = fixtures.count(it => it.kind is :bell(_) and it.depth <= to)
  claim before <= after
  claim if any it in fixtures { it.kind is :bell(_) and from < it.depth <= to } { before < after }

  if fixtures.size > 0 {
    more_bells_further_on(fixtures[..fixtures.size - 1], from, to)
  }
}

pub fn fork_depth(bay: Int) -> F64 { lead_in + F64(bay) * bay_length }

pub fn Course.length(self) -> F64 { fork_depth(@bays.size) + run_out }

// The bay whose branches are apart at this depth. It's none where there's a single wire.
pub fn Course.bay_at(self, depth: F64) -> Int? {
  bay = try ((depth - lead_in) / bay_length).floor().to_int()
  if 0 <= bay < @bays.size and depth < fork_depth(bay) + branch_length { bay } else { none }
}

// How far to the right of the shop's middle the wire is, on the branch that set off to `side`.
pub fn Course.across(self, depth: F64, side: Side?) -> F64 {
  (some(bay), some(taken)) = (@bay_at(depth), side) else return 0.0
  branch = @bays[bay].branch(taken)
  taken.sign * branch.bow * (branch.radians_per_meter() * (depth - fork_depth(bay))).sin()
}

// The wire's curvature there, which is positive where it throws the cup out to the right.
pub fn Course.bend(self, depth: F64, side: Side?) -> F64 {
  (some(bay), some(taken)) = (@bay_at(depth), side) else return 0.0
  @across(depth, side) * @bays[bay].branch(taken).radians_per_meter().powi(2)
}

fn Branch.radians_per_meter(self) -> F64 { F64(@lobes) * pi / branch_length }

// The branch that a route is on at this depth.
pub fn Course.side_at(self, depth: F64, route: [Side]) -> Side? { route.get(try @bay_at(depth)) }
