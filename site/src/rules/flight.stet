// One trip of the cup, from the cashier's desk to the customer.
import json { Json }
import ./cargo { Cargo, Spill }
import ./course { Course, Fixture, Side, fork_depth, more_bells_further_on, one_hanging_a_meter }
import ./handling { Handling, Swing }
import ./money { Coin, worth }
import ./order { Order, ticks_per_second }
import ./track { Track }

const tick_seconds = 1.0 / F64(ticks_per_second)

// The catapult sends the cup off at this many times its pace.
const launch_boost = 1.25

// The share of the gap between its speed and its pace that the cup closes in a second.
const pickup = 0.65

// A bell rings if the cup is swung this many degrees toward it.
const bell_angle = 20.0

// A stalled cup gets free after swinging through this many degrees in all. The sleeve also slips
// off by itself, as if by `sleeve_slip` degrees a second.
const sleeve_grip = 220.0
const sleeve_slip = 50.0

// The fewest ticks between one spilled coin and the next.
const spill_gap = 15

pub type Outcome = delivered | late | short | abandoned
pub Outcome is Json

pub type Happening =
  | forked(Side)
  | balked
  | brushed(Fixture)
  | stalled(Fixture)
  | rang(Fixture)
  | missed(Fixture)
  | spilled(Spill)

pub data Incident { tick: Int, what: Happening }

spec fn is_meeting(what: Happening, fixture: Fixture) -> Bool {
  what is :brushed(met) | :stalled(met) | :rang(met) | :missed(met) and identical(met, fixture)
}

spec fn spills_among(incidents: [Incident]) -> [Spill] {
  incidents.flat_map(it => if it.what is :spilled(spill) { [spill] } else { [] })
}

// From this tick on, the player leaned to this side, or to neither.
pub data Lean { tick: Int, side: Side? }
pub Lean is Json

pub data Pose { depth: F64 = 0.0, across: F64 = 0.0, angle: F64 = 0.0 }

// `trace` has the cup's pose at the launch and after each tick.
pub type Flight {
  pub readonly order: Order,
  pub readonly cargo: Cargo,
  pub readonly track: Track = Track(),
  pub readonly swing: Swing = Swing {},
  pub readonly speed: F64,
  pub readonly ticks: Int = 0,
  pub readonly trace: List<Pose> = [Pose {}],
  pub readonly leans: List<Lean> = [],
  pub readonly incidents: List<Incident> = [],
  pub readonly is_balked: Bool = false,
  grip: F64 = 0.0,
  next_spill_tick: Int = 0,
}
  // Whatever is flying was launched as the exact change, in coins that the till had.
  claim @order.bill + worth(@cargo.launched) == @order.paid
  claim @order.till.can_supply(@cargo.launched)
  // The cup is never beyond a fork at which it hasn't taken a branch.
  claim @track.is_within(@order.course)
  // It never rolls backward, and only a bell can take it over 10 meters a second.
  claim 0.0 <= @speed <= top_speed(@order.course, @track.depth)
  // Nothing swaps the order or the coins in mid-flight.
  claim every method {
    identical(@order, old @order) and @cargo.launched == old @cargo.launched
  }

spec fn bells_up_to(wires: Course, depth: F64) -> Int {
  claim 0 <= result <= 16

  wires.fixtures.count(it => it.kind is :bell(_) and it.depth <= depth)
}

// In meters a second. The catapult gives less than 10, and each bell less than 5 more.
spec fn top_speed(wires: Course, depth: F64) -> F64 {
  claim 10.0 <= result <= 90.0

  F64(10 + 5 * bells_up_to(wires, depth))
}

pub fn launch(order: Order, coins: [Coin]) -> Flight? {
  claim (result is not none)
    == (order.bill + worth(coins) == order.paid and order.till.can_supply(coins))
  claim if result is some(flight) {
    flight.cargo.aboard == coins and flight.cargo.spills.is_empty()
  }

  claim if result is some(flight) {
    identical(flight.order, order) and flight.cargo.launched == coins
  }

  // Every flight starts free from the desk, with the clock at nought.
  claim if result is some(flight) {
    flight.ticks == 0
      and flight.track.depth == 0.0
      and flight.track.route.is_empty()
      and not flight.is_stalled()
  }

  if not order.accepts(coins) { return none }
  Flight { order, cargo: Cargo(coins), speed: Handling(coins).pace() * launch_boost }
}

// Flies these coins and leans again, to the end. It's none if the coins can't be launched.
pub fn replay(order: Order, coins: [Coin], leans: [Lean]) -> Flight? {
  claim terminates
  claim never panics
  claim if result is some(ghost) {
    identical(ghost.order, order) and ghost.cargo.launched == coins
  }

  var cup = try launch(order, coins)
  var lean: Side? = none, next = 0
  while cup.outcome() is none {
    decreases 2 * order.patience - cup.ticks

    if leans.get(next) is some(change) and change.tick <= cup.ticks {
      lean = change.side
      next += 1
    }

    cup.step(lean)
  }

  cup
}

pub fn Flight.handling(self) -> Handling { Handling(@cargo.aboard) }

pub fn Flight.is_stalled(self) -> Bool { @grip > 0.0 }

fn Flight.has_arrived(self) -> Bool { @track.depth >= @order.course.length() }

spec fn Flight.has_reached(self, fork: Size) -> Bool {
  fork < @order.course.bays.size and @track.depth >= fork_depth(fork)
}

spec fn Flight.has_passed_sleeve_since(self, start: F64) -> Bool {
  any it in @order.course.fixtures {
    it.kind == :sleeve and start < it.depth <= @track.depth and it.is_on(@track.route)
  }
}

// It's none until the flight is over. A customer walks out after twice her patience.
pub fn Flight.outcome(self) -> Outcome? {
  // A customer is never called served while she's owed a farthing.
  spec is_at_end = @track.depth >= @order.course.length()
  claim (result == :delivered)
    == (is_at_end
      and @ticks <= @order.patience
      and @order.bill + worth(@cargo.aboard) == @order.paid)
  claim (result is none) == (not is_at_end and @ticks < 2 * @order.patience)

  if not @has_arrived() {
    return if @ticks >= 2 * Int(@order.patience) { :abandoned } else { none }
  }

  if worth(@cargo.aboard) != @order.change() { return :short }
  if @ticks <= @order.patience { :delivered } else { :late }
}

// Moves on by one tick, with the player leaning to one side or to neither.
pub fn Flight.step(edit self, lean: Side?) {
  // A flight that's over is left alone, and any other moves on by exactly one tick.
  spec is_over = old @outcome() is not none
  claim if is_over { identical(self, old self) } else { @ticks == old @ticks + 1 }

  // What was spilled lies where it fell. Each new spill is among the new incidents, just once,
  // which is how the page learns to book it.
  spec seen = (old @incidents).size
  claim seen <= @incidents.size and identical(@incidents[..seen], old @incidents)
  claim identical(@cargo.spills, old @cargo.spills + spills_among(@incidents[seen..]))

  // A ghost is flown from the leans, so each change of key is recorded, with its tick.
  claim if not is_over and lean != (old @leans).last()?.side {
    @leans == old @leans + [Lean { tick: old @ticks, side: lean }]
  } else {
    @leans == old @leans
  }

  // A tick goes less than a meter, so it meets every hanging that it passes on its route.
  claim old @track.depth <= @track.depth < old @track.depth + 1.0
  claim every fixture in @order.course.fixtures {
    if old @track.depth < fixture.depth <= @track.depth and fixture.is_on(@track.route) {
      any incident in @incidents[seen..] { is_meeting(incident.what, fixture) }
    }
  }

  // It records one more pose, which is where the cup is and how it hangs.
  claim if not is_over {
    @trace.last() is some(pose)
      and identical(@trace, old @trace + [pose])
      and identical((pose.depth, pose.angle), (@track.depth, @swing.angle))
  }

  // That pose is on the wire of the branch that was taken.
  claim if not is_over {
    @trace.last() is some(pose)
      and identical(
        pose.across,
        @order.course.across(@track.depth, @order.course.side_at(@track.depth, @track.route)),
      )
  }

  // A cup that's at a fork takes a branch just when it leans that way. Otherwise it's balked.
  spec fork = (old @track.route).size
  claim if not is_over {
    (@track.route == old @track.route + [Side.left])
        == (@has_reached(fork) and @swing.angle <= -8.0)
      and (@track.route == old @track.route + [Side.right])
        == (@has_reached(fork) and @swing.angle >= 8.0)
      and @is_balked == (@has_reached(fork) and @track.route.size == fork)
  }

  // Nor can it be held just short of one. Unless it's stalled, which takes a sleeve, it rolls on.
  claim if not is_over and not old @is_stalled() {
    @track.depth >= old @track.next_stop(@order.course)
      or @track.depth >= old @track.depth + 0.0099 * old @speed + 0.0002
  }

  claim if @is_stalled() and not old @is_stalled() { @has_passed_sleeve_since(old @track.depth) }

  // The pose that's drawn for the tick in which the cup takes a branch leans toward that branch.
  claim if @track.route != old @track.route {
    @trace.last() is some(pose)
      and ((pose.angle <= -8.0 and @track.route == old @track.route + [Side.left])
        or (pose.angle >= 8.0 and @track.route == old @track.route + [Side.right]))
  }

  if @outcome() is not none { return }
  if lean != @leans.last()?.side { @leans.push(Lean { tick: @ticks, side: lean }) }
  @ticks += 1
  @sway(lean)
  @gather_speed()

  start = @track.depth
  proof roll_is_bounded(start, old @speed, @speed)
  progress = @track.roll(@order.course, @speed * tick_seconds, @swing.angle)
  proof more_bells_further_on(@order.course.fixtures, start, @track.depth)
  @follow(progress)
  @meet_fixtures_since(start)
  @spill_if_tipped()
  @trace.push(Pose { depth: @track.depth, across: @across(), angle: @swing.angle })
}

// Rounding can neither make a tick's roll long nor swallow it.
proof fn roll_is_bounded(start: F64, speed_before: F64, speed: F64) {
  require 0.0 <= start <= 3000.0, 0.0 <= speed_before <= 90.0, 0.0 <= speed <= 90.0
  claim 0.0 <= speed * tick_seconds <= 0.95
  claim if speed >= 0.993 * speed_before + 0.025 {
    start + speed * tick_seconds >= start + 0.0099 * speed_before + 0.0002
  }
}

fn Flight.side(self) -> Side? { @order.course.side_at(@track.depth, @track.route) }

fn Flight.across(self) -> F64 { @order.course.across(@track.depth, @side()) }

fn Flight.note(edit self, what: Happening) { @incidents.push(Incident { tick: @ticks, what }) }

fn Flight.sway(edit self, lean: Side?) {
  claim identical(self, Flight { ..old self, swing: @swing })

  throw = @order.course.bend(@track.depth, @side()) * @speed * @speed
  @swing = @swing.after(tick_seconds, @handling(), lean?.sign else 0.0, throw)
}

fn Flight.gather_speed(edit self) {
  claim identical(self, Flight { ..old self, speed: @speed, grip: @grip })
  claim if not old @is_stalled() { not @is_stalled() and @speed >= 0.993 * old @speed + 0.025 }

  if @is_stalled() {
    @grip -= (@swing.rate.abs() + sleeve_slip) * tick_seconds
  } else {
    @speed += (@handling().pace() - @speed) * pickup * tick_seconds
  }
}

fn Flight.follow(edit self, progress: track.Progress) {
  if progress is :forked(side) { @note(:forked(side)) }
  if progress == :balked and not @is_balked { @note(:balked) }
  @is_balked = progress == :balked
  if @is_balked { @speed = 0.0 }
}

fn Flight.meet_fixtures_since(edit self, start: F64) {
  proved require 0.0 <= start <= @track.depth < start + 1.0
  proved require @speed <= top_speed(@order.course, start)
  spec seen = (old @incidents).size
  claim identical(self, Flight { ..old self, speed: @speed, grip: @grip, incidents: @incidents })
  claim seen <= @incidents.size and identical(@incidents[..seen], old @incidents)
  claim spills_among(@incidents[seen..]).is_empty()
  claim identical(@grip, old @grip) or @has_passed_sleeve_since(start)
  claim every fixture in @order.course.fixtures {
    if start < fixture.depth <= @track.depth and fixture.is_on(@track.route) {
      @incidents.get(seen) is some(incident) and is_meeting(incident.what, fixture)
    }
  }

  proof more_bells_further_on(@order.course.fixtures, start, @track.depth)
  proof one_hanging_a_meter(@order.course, @track.route, start, @track.depth)
  fixtures = @order.course.fixtures
  met = fixtures.first_where(it => start < it.depth <= @track.depth and it.is_on(@track.route))
  if met is some(fixture) { @meet(fixture) }
}

fn Flight.meet(edit self, fixture: Fixture) {
  proved require if fixture.kind is :bell(_) {
    @speed + 4.9 <= top_speed(@order.course, @track.depth)
  }

  cup = @handling()
  (speed, what): (F64, Happening) = match fixture.kind {
    :muslin => (@speed * cup.through_muslin(), :brushed(fixture))
    :sleeve if cup.stalls_in_sleeves() => (0.0, :stalled(fixture))
    :sleeve => (@speed * cup.through_sleeve(), :brushed(fixture))
    :bell(side) if @swing.angle * side.sign >= bell_angle =>
      (@speed + cup.bell_shove(), :rang(fixture))
    :bell(_) => (@speed, :missed(fixture))
  }

  @speed = speed
  if what is :stalled(_) { @grip = sleeve_grip }
  @note(what)
}

fn Flight.spill_if_tipped(edit self) {
  spec seen = (old @incidents).size
  claim identical(self, Flight {
    ..old self,
    cargo: @cargo,
    incidents: @incidents,
    next_spill_tick: @next_spill_tick,
  })

  claim seen <= @incidents.size and identical(@incidents[..seen], old @incidents)
  claim identical(@cargo.spills, old @cargo.spills + spills_among(@incidents[seen..]))

  // A coin falls just when the cup is swung past its red marks, unless one has only just fallen.
  spec is_within_marks = old @swing.angle.abs() <= old @handling().spill_angle()
  spec is_loose = not (old @cargo.aboard).is_empty() and old @ticks >= old @next_spill_tick
  claim (@cargo.spills.size > (old @cargo.spills).size) == (is_loose and not is_within_marks)

  if @swing.angle.abs() <= @handling().spill_angle() or @ticks < @next_spill_tick { return }

  // The coin carries on forward and outward as it falls.
  depth = min(@track.depth + 2.0 + @speed * 1.1, @order.course.length() + 4.0)
  spill = @cargo.spill(depth, @across() * 0.6 + @swing.angle / 45.0) else return
  @next_spill_tick = @ticks + spill_gap
  @note(:spilled(spill))
}

// The cup's pose at any time, which may be between two ticks. It stays put after the last.
pub fn Flight.pose_at(self, tick: F64) -> Pose {
  last = @trace.size - 1
  index = tick.to_int_clamped(0, last)
  (from, to) = (@trace[index], @trace[min(index + 1, last)])
  share = (tick - F64(index)).clamp(0.0, 1.0)
  Pose {
    depth: from.depth + (to.depth - from.depth) * share,
    across: from.across + (to.across - from.across) * share,
    angle: from.angle + (to.angle - from.angle) * share,
  }
}
