// The daybook as this browser keeps it. Each line has a key of its own, and is never changed or
// removed, so no tab's save can undo another's.
import page
import storage
import ./rules/cargo { Spill }
import ./rules/daybook { Entries, Line, Note }
import ./rules/flight { Flight }
import ./rules/old_daybook { Saved }
import ./rules/packets { Packet, Prize }

// These outlast a browser that's killed. One that can't be saved stays, and goes with the next.
live saved = storage.records<Line>("lines")

// Where earlier builds kept the daybook. These are only read.
live first_build = storage.slot("daybook", Saved {})
live second_build = storage.slot("daybook", Saved {}, area: :unsent)

live lines = daybook.oldest_first(@saved.all)
live pages = Packet.all.map(packet => daybook.page(packet, @lines))

pub fn of(packet: Packet) -> Entries { @pages[Int(packet)] }

pub fn prize(packet: Packet) -> Prize? { packet.prize_for(try of(packet).best()?.ticks) }

pub fn add_try(packet: Packet, cup: Flight) {
  if of(packet).try_of(cup) is some(tried) { add(packet, :tried(tried)) }
}

pub fn add_spill(packet: Packet, spill: Spill) { add(packet, :spilled(spill)) }

fn add(packet: Packet, take note: Note) {
  // A new line comes last, even if the clock has been put back.
  time = max(Clock.now().ms(), @lines.last()?.time else 0)
  save(page.uuid(), Line { packet, time, note })
}

// A key that's taken is left as it is.
pub fn save(key: Str, take line: Line) {
  if not @saved.all.has(key) and not @saved.unreadable.has(key) { @saved.set(key, line) }
}

task carry_over {
  run while not @saved.is_loading
  restart on @first_build.value, @second_build.value

  for earlier in [@first_build.value, @second_build.value] {
    for key, line in earlier.lines() { save(key, line) }
  }
}
