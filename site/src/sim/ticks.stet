// The morning runs from 10:30 to 11:00, in ticks. A car rolls one length in a tick.

pub const seconds_per_tick = 2
pub const minute = 30
pub const half_hour = 30 * minute

// The first service should end at 10:35, which leaves twenty-five minutes to turn the lot over.
pub const planned_dismissal = 5 * minute

pub fn clock(tick: Int) -> Text {
  minutes = 10 * 60 + 30 + tick / minute
  "{minutes / 60}:{(minutes % 60).zero_pad(2)}"
}

pub fn clock_with_seconds(tick: Int) -> Text {
  "{clock(tick)}:{(tick % minute * seconds_per_tick).zero_pad(2)}"
}

// This leaves the seconds off a whole minute.
pub fn exact_clock(tick: Int) -> Text {
  if tick % minute == 0 { clock(tick) } else { clock_with_seconds(tick) }
}

// A length of time, such as "45 s" or "2 min 10 s".
pub fn length(ticks: Int) -> Text {
  (minutes, seconds) = (ticks / minute, ticks % minute * seconds_per_tick)
  if minutes == 0 { return "{seconds} s" }
  if seconds == 0 { "{minutes} min" } else { "{minutes} min {seconds} s" }
}

expect clock(0) == "10:30" and clock(29) == "10:30" and clock(150) == "10:35"
expect clock(899) == "10:59" and clock(900) == "11:00"
expect clock_with_seconds(300) == "10:40:00" and clock_with_seconds(453) == "10:45:06"
expect exact_clock(300) == "10:40" and exact_clock(899) == "10:59:58"
expect length(0) == "0 s" and length(29) == "58 s"
expect length(60) == "2 min" and length(65) == "2 min 10 s"
