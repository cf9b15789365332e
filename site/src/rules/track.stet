// How far the cup has come, and the rule for which way it goes at a fork.
import ./course { Course, Side, fork_depth }

// A cup that hangs closer to plumb than this many degrees leans neither way, as far as the eye can
// tell.
pub const visible_lean = 8.0

pub fn leaning(angle: F64) -> Side? {
  if angle <= -visible_lean { return :left }
  if angle >= visible_lean { :right } else { none }
}

// Only this file can move the cup or add to its route.
pub type Track { pub readonly depth: F64, pub readonly route: List<Side> }

pub fn Track.new() -> Track { Track { depth: 0.0, route: [] } }

// The depth of the next fork, or of the end if every fork has been taken.
pub spec fn Track.next_stop(self, course: Course) -> F64 {
  claim result <= 3000.0

  if @route.size < course.bays.size { fork_depth(@route.size) } else { course.length() }
}

// The cup isn't beyond a fork at which it hasn't taken a branch, or off either end of the wire.
pub spec fn Track.is_within(self, course: Course) -> Bool {
  @route.size <= course.bays.size and 0.0 <= @depth <= @next_stop(course)
}

pub type Progress = rolled | forked(Side) | balked

// Rolls on by up to `distance`. A fork stops the cup unless it's visibly leaning, so that the
// player never has to guess which way it went.
pub fn Track.roll(edit self, course: Course, distance: F64, angle: F64) -> Progress {
  spec fork = (old @route).size
  spec meets_fork = fork < course.bays.size and old @depth + distance >= fork_depth(fork)
  claim (result == :forked(:left)) == (meets_fork and angle <= -8.0)
  claim (result == :forked(:right)) == (meets_fork and angle >= 8.0)
  claim if result is :forked(side) { @route == old @route + [side] } else { @route == old @route }

  // The cup never gets past a fork without having taken one of its branches.
  claim if @route.size == fork and fork < course.bays.size { not (@depth > fork_depth(fork)) }

  // A short roll can't carry it through one fork and past the next.
  claim if old @is_within(course) and 0.0 <= distance <= 0.95 {
    @is_within(course) and old @depth <= @depth < old @depth + 1.0
  }

  reach = @depth + distance
  if @route.size >= course.bays.size {
    @depth = min(reach, course.length())
    return :rolled
  }

  if reach >= fork_depth(@route.size) {
    @depth = fork_depth(@route.size)
    side = leaning(angle) else return :balked
    @depth = reach
    @route.push(side)
    return :forked(side)
  }

  @depth = reach
  :rolled
}
