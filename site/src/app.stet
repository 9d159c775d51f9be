// A console for the half hour in which a church's parking lot turns over.
import icons { Icon }
import widgets/toasts
import widgets/tooltips
import ./console { Speed }
import ./map/hand
import ./map/lot_map { LotMap }
import ./panel/panel { Panel }
import ./sim/ticks

view Page() {
  <div class="console" on.keydown.escape={hand.cancel()}>
    <header class="top-bar">
      <h1><Icon name={icons.traffic_cone}/>"Parking Between Services"</h1>
      <ClockControls/>
    </header>
    <main class="stage"><LotMap/></main>
    <Panel/>
    <toasts.ToastList/>
    <tooltips.Tooltips/>
  </div>
}

view ClockControls() {
  <div class="row clock-controls">
    <p class="clock" role="timer">{ticks.clock(console.morning.now)}</p>
    <button class="primary" disabled={console.morning.is_over()} on.click={console.toggle_clock()}>
      if console.is_running {
        <Icon name={icons.pause}/>"Pause"
      } else {
        <Icon name={icons.play}/>
        if console.morning.now == 0 { "Start" } else { "Resume" }
      }
    </button>
    <div class="segmented" role="group" aria-label="Speed">
      for speed in Speed.all {
        <button aria-pressed={console.speed == speed} on.click={console.set_speed(speed)}>
          "{speed.times}×"
        </button>
      }
    </div>
  </div>
}
