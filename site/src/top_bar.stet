// The title, the sermon and the clock.
import icons { Icon }
import ./console
import ./dialogs/modal
import ./plan/whole_plan
import ./playback { Speed }
import ./sim/morning { Overrun }
import ./sim/ticks { clock, minute }

pub view TopBar() {
  <header class="top-bar">
    <h1><Icon name={icons.traffic_cone}/>"Parking Between Services"</h1>
    <button class="ghost" on.click={modal.open(:sundays)}>
      {console.morning.sunday.title}
      <Icon name={icons.chevron_down}/>
    </button>
    <Sermon/>
    <ClockControls/>
    <button
      class="ghost icon help-button"
      aria-label="How it works"
      data-tip="How it works"
      on.click={modal.open(:help)}
    >
      <Icon name={icons.circle_help}/>
    </button>
  </header>
}

view Sermon() {
  live is_over = console.morning.now >= console.morning.dismissal
  live can_shorten = console.morning.now < console.morning.dismissal - minute

  <div class="row sermon" role="group" aria-label="Sermon">
    <span>
      if @is_over { "Sermon ended " } else { "Sermon ends " }
      <strong>{clock(console.morning.dismissal)}</strong>
    </span>
    <SermonButton label="End the sermon a minute sooner" by={-1} is_possible={@can_shorten}>
      <Icon name={icons.minus}/>
    </SermonButton>
    <SermonButton label="Let the sermon run a minute longer" by={1} is_possible={not @is_over}>
      <Icon name={icons.plus}/>
    </SermonButton>
  </div>
}

view SermonButton(label: Str, by: Int, is_possible: Bool, children: view()) {
  live overrun = Overrun.of(console.morning.overrun() + by)

  <button
    class="icon small"
    aria-label={label}
    data-tip={label}
    disabled={not is_possible or @overrun is none}
    on.click={console.give(:run_sermon_over(@overrun else return))}
  >
    children()
  </button>
}

view ClockControls() {
  <div class="row clock-controls">
    <p class="clock" role="timer">{clock(console.morning.now)}</p>
    <button class="primary" on.click={playback.toggle_clock()}>
      if console.morning.is_over() {
        "Results"
      } else if playback.is_running {
        <Icon name={icons.pause}/>"Pause"
      } else {
        <Icon name={icons.play}/>
        if console.morning.now == 0 { "Start" } else { "Resume" }
      }
    </button>
    <button
      class="icon"
      aria-label="Start over"
      data-tip="Start over"
      on.click={whole_plan.start_over()}
    >
      <Icon name={icons.rotate_ccw}/>
    </button>
    <div class="segmented" role="group" aria-label="Speed">
      for speed in Speed.all {
        <button aria-pressed={playback.speed == speed} on.click={playback.set_speed(speed)}>
          "{speed.times}×"
        </button>
      }
    </div>
  </div>
}
