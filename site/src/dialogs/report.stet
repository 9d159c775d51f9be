// How the morning went.
import widgets/dialog
import ../console
import ../panel/forecast_card { Goals, goal_figure }
import ../plan/whole_plan
import ../sim/forecast { forecast }
import ../sim/morning { Morning }
import ./modal
import ./stars { Stars }

table verdict(stars: Int) -> Str {
  3    => "Well done, good and faithful servant"
  2    => "Nearly a perfect morning"
  1    => "A trial of patience"
  else => "Forty years in the parking lot"
}

pub view Report() {
  live sunday = console.morning.sunday
  live stars = console.outcome.stars(@sunday)
  live untouched = forecast(Morning(@sunday))

  <dialog.Dialog class="report" aria-label="How it went" on.close={modal.close()}>
    <Stars count={@stars}/>
    <h2>{verdict(@stars)}</h2>
    <Goals outcome={console.outcome} sunday={@sunday}/>
    if console.outcome != @untouched {
      <p class="muted comparison">
        "Left alone, the lot would have blocked the road for "
        <strong>{goal_figure(:clear_road, @untouched)}</strong>
        ", and taken "
        <strong>{goal_figure(:quick_exit, @untouched)}</strong>
        " to get out of."
      </p>
    }
    <footer>
      <button on.click={modal.open(:sundays)}>"Another Sunday"</button>
      <button class="primary" autofocus on.click={whole_plan.start_over()}>"Try again"</button>
    </footer>
    <p class="muted">
      <small>"Trying again keeps the whole plan, with the orders that you gave on the way."</small>
    </p>
  </dialog.Dialog>
}
