// The wires of one shop. A place is given by its depth, which is how many meters it is from the
// cashier's desk. The wire passes through a row of bays, and in each it forks and joins up again.
import json { Json }
import math { pi }

const lead_in = 14.0
const bay_length = 28.0
const run_out = 2.0

// The two branches of a fork meet again after this many meters.
pub const branch_length = 20.0

pub table Side | sign: F64 {
  left         | -1.0
  right        | 1.0
}

pub Side is Json

// A bell hangs to one side of its wire, and the cloths hang across it.
pub type Hanging = muslin | sleeve | bell(Side)

// A branch strays up to `bow` meters from the middle of the shop, in `lobes` curves that go to
// alternate sides. Each hanging comes with its distance from the fork.
pub data Branch { bow: F64, lobes: Int = 1, hangings: List<(F64, Hanging)> = [] }

// `beyond` hangs on the single wire past the join, where no route avoids it.
pub data Bay { left: Branch, right: Branch, beyond: Hanging? = none }

// A hanging in its place. `branch` is none on the single wire.
pub data Fixture { kind: Hanging, depth: F64, bay: Int, branch: Side? }

pub type Course { pub readonly bays: List<Bay>, pub readonly fixtures: List<Fixture> }

pub fn Course.new(take bays: List<Bay>) -> Course {
  var fixtures = List<Fixture>()
  for index, bay in bays {
    for side in Side.all {
      for (along, kind) in bay.branch(side).hangings {
        fixtures.push(Fixture { kind, depth: fork_depth(index) + along, bay: index, branch: side })
      }
    }

    if bay.beyond is some(kind) {
      depth = fork_depth(index) + branch_length + 2.0
      fixtures.push(Fixture { kind, depth, bay: index, branch: none })
    }
  }

  Course { bays, fixtures }
}

fn Bay.branch(self, side: Side) -> read Branch {
  if side == :left { @left } else { @right }
}

// A route is the side that was taken at each fork so far.
pub fn Fixture.is_on(self, route: [Side]) -> Bool { @branch is none or route.get(@bay) == @branch }

pub fn fork_depth(bay: Int) -> F64 { lead_in + F64(bay) * bay_length }

pub fn Course.length(self) -> F64 { fork_depth(@bays.size) + run_out }

// The bay whose branches are apart at this depth. It's none where there's a single wire.
pub fn Course.bay_at(self, depth: F64) -> Int? {
  bay = try ((depth - lead_in) / bay_length).floor().to_int()
  if 0 <= bay < @bays.size and depth < fork_depth(bay) + branch_length { bay } else { none }
}

// How far to the right of the shop's middle the wire is, on the branch that set off to `side`.
pub fn Course.across(self, depth: F64, side: Side?) -> F64 {
  (some(bay), some(taken)) = (@bay_at(depth), side) else return 0.0
  branch = @bays[bay].branch(taken)
  taken.sign * branch.bow * (branch.radians_per_meter() * (depth - fork_depth(bay))).sin()
}

// The wire's curvature there, which is positive where it throws the cup out to the right.
pub fn Course.bend(self, depth: F64, side: Side?) -> F64 {
  (some(bay), some(taken)) = (@bay_at(depth), side) else return 0.0
  @across(depth, side) * @bays[bay].branch(taken).radians_per_meter().powi(2)
}

fn Branch.radians_per_meter(self) -> F64 { F64(@lobes) * pi / branch_length }

// The branch that a route is on at this depth.
pub fn Course.side_at(self, depth: F64, route: [Side]) -> Side? { route.get(try @bay_at(depth)) }
