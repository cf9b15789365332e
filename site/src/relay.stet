// Carries a tab's day from one of its pages to another. The tab's storage should be enough, but
// Chromium gives each process its own copy of that, and never brings one up to date, even for a
// reload. So each save is numbered, and also left in the storage that all processes do share.
import json { Json }
import page
import storage

// Nothing tells a closed tab from one that's away, so only those that saved last are remembered.
const most_tabs = 10

// Which tab this is, and how many saves its own storage has seen. A copy of a tab starts with the
// same mark, and can tell that it's a copy because no page had left.
data Mark { tab: Text, saves: Int, has_left: Bool = false }
Mark is Json

pub data Save { tab: Text, number: Int, day: Text }
pub Save is Json

live shared = storage.slot("latest days", List<Save>(), shows_notice: false)

// Another page's save may be heard of a moment after this one has come back.
pub live latest = @shared.value

fn mark() -> Mark? { json.try_decode<Mark>(try Storage.get(:tab, "mark")) }

// It returns false if the tab's storage is full.
pub fn set_mark(tab: Str, saves: Int, has_left: Bool = false) -> ignorable Bool {
  claim before Storage.set(area, _, _) { area == :tab }

  Storage.set(:tab, "mark", json.encode(Mark { tab, saves, has_left }))
}

task keep_mark {
  if mark() is some(found) and found.has_left {
    set_mark(found.tab, found.saves)
  } else {
    set_mark(page.uuid(), 0)
  }

  loop {
    for (event, has_left) in [("pagehide", true), ("pageshow", false)] {
      await Window.wait_for([event])
      if mark() is some(found) { set_mark(found.tab, found.saves, has_left: has_left) }
    }
  }
}

// Passes on the day that has just been put in the tab's storage.
pub fn pass_on(day: Str) {
  found = mark() else return
  save = Save { tab: found.tab, number: found.saves + 1, day }
  if not set_mark(save.tab, save.number) { return }
  var all = [save] + @latest.filter(it => it.tab != found.tab)
  all.truncate(most_tabs)
  @shared.set(all)
}

// A save of this tab's that this process hasn't seen. It's only given once.
pub fn take_missed() -> Text? {
  @shared.read_again()
  found = try mark()
  missed = try @latest.first_where(it => it.tab == found.tab and it.number > found.saves)
  set_mark(missed.tab, missed.number)
  missed.day
}
