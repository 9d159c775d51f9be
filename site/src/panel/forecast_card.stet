// The warning about the road, the chart behind it, and how the morning is going to score.
import icons { Icon }
import ../console
import ../sim/forecast { Forecast, Goal, Warning, most_time_on_road, warning }
import ../sim/morning { Morning }
import ../sim/sundays { Sunday }
import ../sim/ticks { clock, length }
import ./line_chart { LineChart }

pub view ForecastCard() {
  live banner = banner_at(console.morning, console.outcome)

  <section class="forecast" aria-label="Forecast">
    <p class="road-warning" role="status" data-state={@banner.severity.name}>
      <Icon
        name={if @banner.severity == :clear { icons.circle_check } else { icons.triangle_alert }}
      />
      {@banner.text}
    </p>
    <LineChart
      lines={console.outcome.lines}
      now={console.morning.now}
      dismissal={console.ending.morning.dismissal}
    />
    <h2>
      if console.morning.is_over() { "How it went" } else { "If you change nothing more" }
    </h2>
    <Goals outcome={console.outcome} sunday={console.morning.sunday}/>
  </section>
}

// These are green, amber and red.
type Severity = clear | coming | blocked
data Banner { text: Text, severity: Severity }

// It looks ahead until 11:00, and then looks back.
fn banner_at(morning: Morning, outcome: Forecast) -> Banner {
  if morning.is_over() {
    return Banner {
      text: "County Road was blocked for {goal_figure(:clear_road, outcome)}.",
      severity: if outcome.meets(:clear_road, morning.sunday) { :clear } else { :blocked },
    }
  }

  state = warning(outcome.lines, morning.now)
  Banner { text: headline(state), severity: severity(state) }
}

table severity(state: Warning) -> Severity {
  :all_clear       => :clear
  :reaches_road(_) => :coming
  :on_road(_)      => :blocked
}

fn headline(state: Warning) -> Text {
  match state {
    :all_clear => "No line on County Road from now to 11:00."
    :reaches_road(at) => "The line will reach County Road at {clock(at)}."
    :on_road(some(until)) => "The line is on County Road, until {clock(until)}."
    :on_road(none) => "The line is on County Road, past 11:00."
  }
}

test headline {
  :all_clear          => "No line on County Road from now to 11:00."
  :reaches_road(419)  => "The line will reach County Road at 10:43."
  :on_road(some(420)) => "The line is on County Road, until 10:44."
  :on_road(none)      => "The line is on County Road, past 11:00."
}

pub view Goals(outcome: Forecast, sunday: Sunday) {
  <ul class="goals">
    for goal in Goal.all {
      is_met = outcome.meets(goal, sunday)
      <li class.met={is_met}>
        <span class="star" role="img" aria-label={if is_met { "Met" } else { "Missed" }}>
          <Icon name={icons.star}/>
        </span>
        <span>{goal_name(goal)} <small>{goal_target(goal, sunday)}</small></span>
        <strong>{goal_figure(goal, outcome)}</strong>
      </li>
    }
  </ul>
}

pub table goal_name(goal: Goal) -> Str {
  :clear_road => "Road blocked"
  :all_seated => "Families late"
  :quick_exit => "Average time to get out"
}

fn goal_target(goal: Goal, sunday: Sunday) -> Text {
  match goal {
    :clear_road => "goal {length(most_time_on_road)}"
    :all_seated => "goal 0"
    :quick_exit => "goal {length(sunday.target)}"
  }
}

pub fn goal_figure(goal: Goal, outcome: Forecast) -> Text {
  match goal {
    :clear_road => length(outcome.time_on_road())
    :all_seated => "{outcome.late}"
    :quick_exit => length(outcome.time_to_leave)
  }
}
