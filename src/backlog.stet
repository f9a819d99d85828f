// Tells which lines may have waited through a long sleep. A line doesn't say when it was written,
// so an old reading would otherwise pass for a new one. All times are since boot.
import ./ending

pub type Backlog {
  seen_at: Duration,
  pub readonly is_empty: Bool = false,  // The latest read found no lines.
  pub readonly is_old: Bool = false,
}

pub fn Backlog.new(now: Duration) -> Backlog { Backlog { seen_at: now } }

// The keeper has been busy until now, so lines may have been waiting all that time.
pub fn Backlog.work_until(edit self, now: Duration) {
  if now - @seen_at > ending.max_reading_age { @is_old = true }
  @seen_at = now
}

// A read has just ended. If it waited on an empty pipe, its lines are new, since they would have
// ended the wait as they came.
pub fn Backlog.read_until(edit self, now: Duration, is_empty: Bool) {
  if not @is_empty { @work_until(now) }
  self = Backlog { seen_at: now, is_empty, is_old: @is_old and not is_empty }
}

test "lines are old from a sleep that they may have waited through, until there are none" {
  var backlog = Backlog.new(0s)
  backlog.read_until(0s, is_empty: true)
  backlog.read_until(1h, is_empty: false)
  backlog.work_until(1h + 10m)
  expect not backlog.is_old

  if each(false, true) { backlog.work_until(2h) }
  for _ in 0..2 {
    backlog.read_until(2h, is_empty: false)
    expect backlog.is_old
  }

  backlog.read_until(2h, is_empty: true)
  expect not backlog.is_old
}
