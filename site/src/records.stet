// The daybook as this browser keeps it. Each line has a key of its own, and is never changed or
// removed, so no tab's save can undo another's.
import page
import storage
import ./rules/best_day { Win }
import ./rules/cargo { Spill }
import ./rules/day { Day }
import ./rules/daybook { Entries, Line, Note }
import ./rules/flight { Flight }
import ./rules/old_daybook { Saved }
import ./rules/packets { Packet, Prize }
import ./saves

// Two earlier builds each kept the whole daybook in one value, the older in the usual area and the
// newer in :unsent. Each also set aside one that it couldn't read. These are only read.
live older_daybook = storage.slot("daybook", Saved {}, from_text: read_old)
live older_set_aside = storage.slot("daybook.unread", Saved {}, from_text: read_old)
live newer_daybook = storage.slot("daybook", Saved {}, from_text: read_old, area: :unsent)
live newer_set_aside = storage.slot("daybook.unread", Saved {}, from_text: read_old, area: :unsent)

live old_saves = [
  @older_daybook.value,
  @older_set_aside.value,
  @newer_daybook.value,
  @newer_set_aside.value,
]

fn read_old(text: Str) -> Saved? { old_daybook.read(text) }

live lines = daybook.oldest_first(saves.lines)
live pages = Packet.all.map(packet => daybook.page(packet, @lines))

pub live is_loading = saves.is_loading

pub live has_unreadable =
  saves.has_unreadable_line or @lines.any(it => not it.is_sound()) or @has_damaged_old_save

live has_damaged_old_save = @old_saves.any(it => it.is_damaged())

pub live best = best_day.among(saves.wins)

pub live has_unreadable_day =
  saves.has_unreadable_win or saves.wins.any((_, win) => win.day() is none)

pub fn of(packet: Packet) -> Entries { @pages[Int(packet)] }

pub fn prize(packet: Packet) -> Prize? { packet.prize_for(try of(packet).best()?.ticks) }

pub fn add_try(packet: Packet, cup: Flight) {
  if of(packet).try_of(cup) is some(tried) { add(packet, :tried(tried)) }
}

pub fn add_spill(packet: Packet, spill: Spill) { add(packet, :spilled(spill)) }

fn add(packet: Packet, take note: Note) {
  // A new line comes last, even if the clock has been put back.
  time = max(Clock.now().ms(), @lines.last()?.time else 0)
  saves.add_line(page.uuid(), Line { packet, time, note })
}

// Only a day that won a prize is kept. It counts as the newest, even if the clock has been put
// back.
pub fn add_day(today: Day) {
  if today.prize() is none { return }
  var time = Clock.now().ms()
  for _, win in saves.wins { time = max(time, win.time.checked_add(1) else win.time) }
  saves.add_win(Win.of(today, time))
}

task carry_over {
  run while not @is_loading
  restart on @old_saves

  for earlier in @old_saves {
    for key, line in earlier.lines() { saves.add_line(key, line) }
  }
}
