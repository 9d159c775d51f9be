// The morning that's being played, and its clock.
import ./sim/forecast { forecast }
import ./sim/morning as simulation { Morning }
import ./sim/ticks { seconds_per_tick }

pub table Speed | times: Int {
  slow          | 4
  usual         | 10
  fast          | 30
}

pub var morning = Morning(:ordinary)

// How the morning will end. Only an order can change that, so it isn't worked out at every tick.
pub var outcome = forecast(Morning(:ordinary))

pub var is_running = false
pub var speed = Speed.usual

// How much of the current tick has been shown.
pub var fraction = 0.0

pub fn toggle_clock() { @is_running = not @is_running and not @morning.is_over() }

pub fn set_speed(chosen: Speed) { @speed = chosen }

task run_clock {
  run while @is_running

  var last_frame = await Window.next_frame()
  while not @morning.is_over() {
    now = await Window.next_frame()

    // A hidden tab gets no frames, so a long gap counts as a short one.
    seconds = min(now - last_frame, 250.0) / 1000.0
    last_frame = now
    pass_time(seconds * F64(@speed.times) / F64(seconds_per_tick))
  }

  @is_running = false
}

fn pass_time(ticks: F64) {
  var due = @fraction + ticks
  while due >= 1.0 {
    @morning.tick()
    due -= 1.0
  }

  @fraction = due
}
