// The days that won a prize, of which the quickest is the one to beat.
import json { Json }
import ./day { Day, Visit }

// A day that won a prize, which is saved by itself and never changed. `time` is when it ended, in
// milliseconds.
pub data Win { time: Int, visits: List<Visit>, pardoned: Visit? = none }
pub Win is Json

pub fn Win.of(day: Day, time: Int) -> Win {
  Win { time, visits: day.visits, pardoned: day.pardoned }
}

// It's none if a save was edited into a day that couldn't have won.
pub fn Win.day(self) -> Day? {
  won = try Day.of(@visits, pardoned: @pardoned)
  if won.prize() is none { none } else { won }
}

// Every tab picks the same one, whatever order they reached it in. The older wins a tie.
pub fn among(wins: Map<Text, Win>) -> Day? {
  // The best won a prize, and no saved day that won is quicker.
  claim if result is some(best) { best.prize() is not none }
  claim every _, win in wins {
    if win.day() is some(won) { result is some(best) and best.time() <= won.time() }
  }

  var best: (Day, Int, Text)? = none
  for key, win in wins {
    won = win.day() else continue
    if best is some((held, time, held_key))
        and (held.time(), time, held_key) <= (won.time(), win.time, key) {
      continue
    }

    best = (won, win.time, key)
  }

  best?.0
}

// How many ticks a day is behind another, as of its latest customer. It's negative if it's ahead.
pub fn lag(today: Day, best: Day) -> Int { today.time() - best.time_after(today.visits.size) }
