// The browser's stored files, which can only be read and added to. Anything in this module could
// remove one, so it's kept to this, and app.stet says who may call it.
import page
import storage
import ./rules/best_day { Win }
import ./rules/daybook { Line }

// These outlast a browser that's killed. One that can't be saved stays, and goes with the next.
live saved_lines = storage.records<Line>("lines")
live saved_wins = storage.records<Win>("days")

var latest_win: (Text, Win)? = none

pub live lines = @saved_lines.all
pub live wins = @saved_wins.all
pub live is_loading = @saved_lines.is_loading
pub live has_unreadable_line = @saved_lines.is_unavailable or not @saved_lines.unreadable.is_empty()
pub live has_unreadable_win = @saved_wins.is_unavailable or not @saved_wins.unreadable.is_empty()

// A key that's taken is left as it is.
pub fn add_line(key: Str, take line: Line) {
  if @saved_lines.all.has(key) or @saved_lines.unreadable.has(key) { return }
  @saved_lines.set(key, line)

  // The next win may be long in coming, so one that couldn't be saved goes with a line too.
  if @saved_wins.has_failed and @latest_win is some((win_key, win)) {
    @saved_wins.set(win_key, win)
  }
}

pub fn add_win(take win: Win) {
  key = page.uuid()
  @latest_win = (key, win)
  @saved_wins.set(key, win)
}
