// The time by the server's clock, which is the one that deadlines go by, and how times are written.
import locale
import time
import tzdata
import zone { Zone }
import ../../src/jobs

pub var now = Clock.now()
var lag = 0s  // How far this device's clock is behind the server's.

const tick = 10s

// This wakes just after each whole minute too, which is when a deadline passes.
task keep_time {
  restart on @lag

  loop {
    @now = Clock.now() + @lag
    await sleep(@now.round_down(tick) + tick - @now + 1ms)
  }
}

// A device's clock can be changed at any time, so this keeps asking.
pub fn follow_server() {
  loop {
    await set_by_server()
    await sleep(30s)
  }
}

fn set_by_server() {
  asked_at = Clock.monotonic()

  // The last reading will do for now.
  server_time = await Server.jobs.time_now() catch _ { return }

  // The server read its clock at some point during the call, so any lag in this range may be right.
  least = server_time - Clock.now()
  most = least + (Clock.monotonic() - asked_at)
  @lag = max(least, min(@lag, most))
}

// The page is built with the server's rules for each zone, since a device's may be out of date.
// Loading them is slow, so a long list should do it once for each job, and not at each tick.
pub fn clocks_in(zone_name: Str) -> Zone {
  tzdata.load(zone_name) else panic("opening a job checks its zone")
}

pub fn device_differs(at: Moment, clocks: Zone) -> Bool {
  locale.utc_offset(at) != 1s * clocks.offset_at(at).seconds
}

pub fn time_text(at: Moment, clocks: Zone) -> Text { locale.time(clocks.to_local(at).time) }

pub fn days_ahead(at: Moment, today: Moment, clocks: Zone) -> Int {
  time.days_between(clocks.to_local(today).date, clocks.to_local(at).date)
}

// Returns "today", "tomorrow", "yesterday" or "on Mar 4, 2027".
pub fn day_text(at: Moment, today: Moment, clocks: Zone) -> Text {
  match days_ahead(at, today, clocks) {
    0 => "today"
    1 => "tomorrow"
    -1 => "yesterday"
    else => "on {locale.date(clocks.to_local(at).date)}"
  }
}

pub fn moment_text(at: Moment, today: Moment, clocks: Zone) -> Text {
  "{time_text(at, clocks)} {day_text(at, today, clocks)}"
}

// Rounds down, so it never promises more time than there is.
pub fn time_left(left: Duration) -> Text {
  minutes = left / 1m
  if minutes < 1 { return "Under a minute left" }
  if minutes < 60 { return "{minutes} min left" }
  if left < 48h { "{minutes / 60} h {minutes % 60} min left" } else { "{left / 24h} days left" }
}

expect time_left(59s) == "Under a minute left" and time_left(3599s) == "59 min left"
expect time_left(125m) == "2 h 5 min left" and time_left(71h) == "2 days left"
