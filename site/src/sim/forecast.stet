// The figures, the warning and the goals for a morning, as it stands at 11:00. Nothing here knows
// of the plan. The console's forecast includes the steps to come because `Rehearsal.ending` has
// played them first.
import ./morning { LineLength, Morning }
import ./sundays { Sunday }
import ./ticks { half_hour, minute }

pub data Forecast {
  lines: List<LineLength>,  // One for each tick from 10:30 to 11:00, including those that are past.
  late: Int,                // Families of the second service who aren't in their seats at 11:00.
  time_to_leave: Int,       // The average from being ready to reaching the road, in ticks.
}

// A morning that isn't over is left alone to its end, as for the report's comparison.
pub fn forecast(morning: Morning) -> Forecast {
  // It starts with what has happened, and adds one entry for each tick that's left.
  claim result.lines.size == morning.lines.size + max(half_hour - morning.now, 0)
  claim result.lines[..morning.lines.size] == morning.lines

  var future = copy morning
  while not future.is_over() { future.tick() }
  Forecast {
    lines: future.lines,
    late: sundays.crowd(future.sunday).arriving - future.count(:seated),
    time_to_leave: average_time_to_leave(future),
  }
}

// Someone who's still trying to get out counts too, or shutting people in would improve the
// average.
fn average_time_to_leave(morning: Morning) -> Int {
  still_waiting = morning.families
    .filter(family => family.stage is :ready | :backing_out | :driving_out)
    .map(family => morning.now - family.ready_at)
  times = morning.times_to_leave + still_waiting
  if times.is_empty() { 0 } else { times.sum().ceil_div(times.size) }
}

// For how many ticks a car is stopped on the public road.
pub fn Forecast.time_on_road(self) -> Int { @lines.count(line => line.on_road > 0) }

pub type Warning =
  | all_clear
  | reaches_road(at: Int)
  | on_road(clears_at: Int?)  // It's none if the line is still there at 11:00.

pub fn warning(lines: [LineLength], now: Size) -> Warning {
  require now < lines.size
  claim (result == :all_clear) == every tick in now..lines.size { lines[tick].on_road <= 0 }
  claim (result is :on_road(_)) == (lines[now].on_road > 0)
  claim if result is :reaches_road(at) {
    now < at < lines.size
      and lines[at].on_road > 0
      and every tick in now..at { lines[tick].on_road <= 0 }
  }

  claim if result is :on_road(some(until)) {
    now < until < lines.size
      and lines[until].on_road <= 0
      and every tick in now..until { lines[tick].on_road > 0 }
  }

  claim (result == :on_road(none)) == every tick in now..lines.size { lines[tick].on_road > 0 }

  is_on_road = lines[now].on_road > 0
  for tick in now..lines.size {
    if is_on_road and lines[tick].on_road <= 0 { return :on_road(tick) }
    if not is_on_road and lines[tick].on_road > 0 { return :reaches_road(tick) }
  }

  if is_on_road { :on_road(none) } else { :all_clear }
}

// Each goal that's met earns a star.
pub type Goal = clear_road | all_seated | quick_exit

// The neighbors will forgive a moment's wait.
pub const most_time_on_road = minute / 2

pub fn Forecast.meets(self, goal: Goal, sunday: Sunday) -> Bool {
  match goal {
    :clear_road => @time_on_road() <= most_time_on_road
    :all_seated => @late == 0
    :quick_exit => @time_to_leave <= sunday.target
  }
}

pub fn Forecast.stars(self, sunday: Sunday) -> Int { Goal.all.count(goal => @meets(goal, sunday)) }
