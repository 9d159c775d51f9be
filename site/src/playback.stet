// The clock, which plays the console's morning as real time passes.
import ./best
import ./console
import ./dialogs/modal
import ./sim/ticks { seconds_per_tick }

pub table Speed | times: Int {
  slow          | 4
  usual         | 10
  fast          | 30
}

pub var is_running = false
pub var speed = Speed.usual

// How much of the current tick has been shown.
pub var fraction = 0.0

pub fn set_speed(chosen: Speed) { @speed = chosen }

pub fn toggle_clock() {
  if console.morning.is_over() { modal.open(:report) } else { @is_running = not @is_running }
}

pub fn pause() { @is_running = false }

// Pauses at the very start of a tick.
pub fn reset() { (@is_running, @fraction) = (false, 0.0) }

task run_clock {
  run while @is_running

  var last_frame = await Window.next_frame()
  while not console.morning.is_over() {
    now = await Window.next_frame()

    // A hidden tab gets no frames, so a long gap counts as a short one.
    seconds = min(now - last_frame, 250.0) / 1000.0
    last_frame = now
    pass_time(seconds * F64(@speed.times) / F64(seconds_per_tick))
  }

  best.record(console.morning.sunday, console.outcome.stars(console.morning.sunday))
  modal.open(:report)
}

fn pass_time(ticks: F64) {
  var (due, whole_ticks) = (@fraction + ticks, 0)
  while due >= 1.0 {
    whole_ticks += 1
    due -= 1.0
  }

  @fraction = due
  console.play(whole_ticks)
}
