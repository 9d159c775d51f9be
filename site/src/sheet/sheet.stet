// The page that's printed for the volunteers.
import icons { Icon }
import widgets/dialog
import ../console
import ../dialogs/modal
import ../panel/forecast_card { goal_figure, goal_name }
import ../sim/forecast { Goal }
import ../sim/rehearsal { Rehearsal }
import ../sim/roster { Volunteer, every_volunteer }
import ../sim/ticks { exact_clock }
import ../words
import ./duties { Duty, duties }
import ./instructions { instruction }
import ./setup_map { SetupMap }

pub view Sheet() {
  live sunday = console.ending.morning.sunday
  live all = duties(console.ending)
  live pattern = Rehearsal(@sunday, console.ending.steps).morning.lot.layout.pattern

  <dialog.Dialog
    class="handout light"
    aria-label="Sheet for the volunteers"
    on.close={modal.close()}
  >
    <header>
      <h2>"Parking plan: {@sunday.title}"</h2>
      <button on.click={modal.close()}>"Close"</button>
      <button class="primary" autofocus on.click={Window.print()}>
        <Icon name={icons.printer}/>
        "Print"
      </button>
    </header>
    <h3>"Forecast"</h3>
    <dl class="figures">
      for goal in Goal.all {
        <div><dt>{goal_name(goal)}</dt><dd>{goal_figure(goal, console.outcome)}</dd></div>
      }
    </dl>
    <h3>"The lot at 10:30"</h3>
    <SetupMap pattern={@pattern} duties={@all}/>
    <Steps all={@all} skipped={console.ending.steps.size - @all.size}/>
    <div class="rosters">
      for number in every_volunteer {
        own = @all.filter(duty => duty.volunteer == number)
        if not own.is_empty() { <OwnPosts number={number} own={own}/> }
      }
    </div>
  </dialog.Dialog>
}

view Steps(all: List<Duty>, skipped: Int) {
  <h3>"Steps"</h3>
  if all.is_empty() { <p class="no-steps">"There are no steps."</p> }
  if all.any(duty => duty.step.order is :reverse(_, _)) {
    <p>
      "While a lane is closed, let no car drive or back into it. The next steps don't wait for it."
    </p>
  }
  <ol class="instructions">
    for i, duty in all key i {
      <li><time>{exact_clock(duty.step.at)}</time> " " <span>{instruction(duty)}</span></li>
    }
  </ol>
  if skipped > 0 {
    <p class="left-off">
      "{skipped.with_noun("skipped step was", "skipped steps were")} left off."
    </p>
  }
}

view OwnPosts(number: Volunteer, own: List<Duty>) {
  <section data-volunteer={number}>
    <h3>"Volunteer {number}"</h3>
    <ol>
      for i, duty in own key i {
        place = duty.post().map(post => words.post_name(post)) else "Released"
        <li><time>{exact_clock(duty.step.at)}</time> " " <span>{place}</span></li>
      }
    </ol>
  </section>
}
