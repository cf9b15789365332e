// How this tab's day is saved, and how it's found again by a reload, Back or Forward.
//
// `save` puts the day in the tab's own storage, and `find` reads it from there. That should be
// enough, but Chromium gives each process its own copy of that storage, and never brings one up to
// date, even for a reload. So each save is also counted and left in the relay, which all processes
// share. A page whose copy has missed a save mends it from there, and then finds the day again.
import browser
import json { Json }
import page
import storage
import ./game
import ./rules/day { Day, Visit }

// Nothing tells a closed tab from one that's away, so the relay has only those that saved last.
const most_tabs = 10

// A day as it's saved. `is_open` is false while it's set aside.
pub data Kept { visits: List<Visit>, is_open: Bool, pardoned: Visit? = none }
pub Kept is Json

pub fn Kept.of(day: Day, is_open: Bool) -> Kept {
  Kept { visits: day.visits, is_open, pardoned: day.pardoned }
}

pub data Found { day: Day, is_open: Bool }

// Which tab this is, and how many of its saves this copy of its storage has had. A copy of a tab
// starts with the same mark, and can tell that it's a copy because no page had left.
data Mark { tab: Text, saves: Int, has_left: Bool = false }
Mark is Json

// A tab's latest save in the relay, and how many it had made by then.
pub data Relayed { tab: Text, saves: Int, day: Text }
pub Relayed is Json { saves as "number" }

// The day is saved through a slot, which tells the player of a failure, and sets aside what it
// can't read. It's never found through that, since a slot goes on giving a save that failed.
live slot = storage.slot("day", Kept.of(Day(), false), from_text: read_for_slot, area: :tab)
live relay = storage.slot("latest days", List<Relayed>(), shows_notice: false)

pub live is_unreadable = @slot.is_unreadable

pub fn save(day: Day, is_open: Bool) {
  claim before Storage.set(_, key, _) { key != "daybook" and key != "daybook.unread" }

  @slot.set(Kept.of(day, is_open))
  if not @slot.has_failed { pass_on(json.encode(@slot.value)) }
}

// The day as it was last saved. If there's none that can be read, it's a fresh one, set aside.
pub fn find() -> Found {
  read(Storage.get(:tab, "day") else "") else Found { day: Day(), is_open: false }
}

fn read(text: Str) -> Found? {
  kept = try json.try_decode<Kept>(text)
  Found { day: try Day.of(kept.visits, pardoned: kept.pardoned), is_open: kept.is_open }
}

fn read_for_slot(text: Str) -> Kept? { read(text).map(it => Kept.of(it.day, it.is_open)) }

// This starts before the tasks below, so that a copy of a tab never takes its original's saves.
task keep_mark {
  if mark() is some(found) and found.has_left {
    set_mark(found.tab, found.saves)
  } else {
    set_mark(page.uuid(), 0)
  }

  loop {
    for (event, has_left) in [("pagehide", true), ("pageshow", false)] {
      await Window.wait_for([event])
      if mark() is some(found) { set_mark(found.tab, found.saves, has_left: has_left) }
    }
  }
}

// Back and Forward may bring up this page just as it was left, though the tab's day has gone on.
task find_on_coming_back {
  loop {
    shown = await window.next_pageshow()
    if shown.persisted {
      _ = mend_from_relay()
      game.take_up(find())
    }
  }
}

// This runs as the page loads, and again since a save may be heard of a moment after Back.
task find_after_missed_save {
  restart on @relay.value

  if mend_from_relay() { game.take_up(find()) }
}

fn pass_on(day: Str) {
  found = mark() else return
  latest = Relayed { tab: found.tab, saves: found.saves + 1, day }
  if not set_mark(latest.tab, latest.saves) { return }
  var all = [latest] + @relay.value.filter(it => it.tab != found.tab)
  all.truncate(most_tabs)
  @relay.set(all)
}

// It returns true if this copy of the tab's storage had missed a save, and now has it.
fn mend_from_relay() -> Bool {
  @relay.read_again()
  found = mark() else return false
  missed =
    @relay.value.first_where(it => it.tab == found.tab and it.saves > found.saves) else return false
  set_mark(missed.tab, missed.saves)
  copy_in(missed.day)
}

fn mark() -> Mark? { json.try_decode<Mark>(try Storage.get(:tab, "mark")) }

// This isn't a new save, so it skips the slot, and copies the text just as the other page wrote it.
fn copy_in(day: Str) -> Bool {
  claim before Storage.set(area, _, _) { area == :tab }

  Storage.set(:tab, "day", day)
}

// It returns false if the tab's storage is full.
fn set_mark(tab: Str, saves: Int, has_left: Bool = false) -> ignorable Bool {
  claim before Storage.set(area, _, _) { area == :tab }

  Storage.set(:tab, "mark", json.encode(Mark { tab, saves, has_left }))
}
