// How the page puts things.
import ./rules/grounds { Gap, Gate, Lane, crosswalks_at, gaps }
import ./rules/layout { Way, bearing, is_exit }
import ./sim/morning { Event, Order, Post, Problem }
import ./sim/rehearsal { Fate, Step }
import ./sim/ticks { clock, clock_with_seconds, exact_clock, minute, planned_dismissal }

pub fn refusal(order: Order, problem: Problem) -> Text {
  match problem {
    :unsafe(:blocks_emergency_lane) => "Cones can't block the emergency lane."
    :unsafe(:cuts_off(cars)) =>
      "{doing(order)} would cut {cars.size.with_noun("car", "cars")} off from every exit."
    :none_left if order is :move_cone(_, _) =>
      "All the cones are out. Move some that you've placed."
    :none_left => "Every volunteer has a post. Move one of them."
    :place_is_taken if order is :move_cone(_, _) => "There are cones there already."
    :place_is_taken => "A volunteer is there already."
    :nothing_there if order is :move_volunteer(_, _) => "Nobody is posted there."
    :nothing_there => "There's nothing there to move."
    :already_that_way => "The lane already runs that way."
    :still_emptying => "The lane is still emptying."
    :not_emptying => "The lane isn't emptying."
    :too_late if order is :run_sermon_over(_) => "The sermon is over, or has run past that time."
    :too_late => "It's too late for that."
  }
}

test refusal {
  :move_cone(none, 20), :unsafe(:cuts_off([7]))        => "Cones there would cut 1 car off from every exit."
  :move_cone(none, 20), :none_left                     => "All the cones are out. Move some that you've placed."
  :move_cone(none, 20), :place_is_taken                => "There are cones there already."
  :move_volunteer(none, :gate(:main)), :place_is_taken => "A volunteer is there already."
  :move_cone(20, none), :nothing_there                 => "There's nothing there to move."
  :move_volunteer(:gate(:main), none), :nothing_there  => "Nobody is posted there."
  :run_sermon_over(1), :too_late                       => "The sermon is over, or has run past that time."
  :call_off(:aisle_b), :too_late                       => "It's too late for that."
}

fn doing(order: Order) -> Text {
  if order is :reverse(lane, _) { "Reversing {lane.title}" } else { "Cones there" }
}

pub fn news(event: Event) -> Text {
  match event {
    :reversed(lane, way) =>
      "{lane.title} has emptied and reversed: {direction(lane, way).lower_ascii()}."
    :reversal_dropped(lane) => "{lane.title} wasn't reversed, since that would now cut cars off."
  }
}

pub fn post_name(post: Post) -> Text {
  match post {
    :crosswalk(section) => "Crosswalk {section.letter}"
    :gate(gate) => gate.drive.title.replace("drive", "gate")
  }
}

fn is_drive(lane: Lane) -> Bool { Gate.all.any(gate => gate.drive == lane) }

pub fn direction(lane: Lane, way: Way) -> Str {
  if is_drive(lane) {
    return if is_exit(lane, way) { "Exit" } else { "Entrance" }
  }

  match bearing(lane, way) {
    :north => "Northbound"
    :east => "Eastbound"
    :south => "Southbound"
    :west => "Westbound"
  }
}

expect direction(:main_drive, :as_painted) == "Entrance"
  and direction(:south_drive, :as_painted) == "Exit"

expect direction(:aisle_a, :as_painted) == "Northbound"
  and direction(:aisle_e, :as_painted) == "Southbound"

expect direction(:north_ab, :as_painted) == "Eastbound"
expect direction(:north_ab, :against_paint) == "Westbound"

// This finishes a sentence such as "Make Aisle B…".
pub fn heading(lane: Lane, way: Way) -> Text {
  word = direction(lane, way).lower_ascii()
  if is_drive(lane) { "an {word}" } else { word }
}

// A lane's gaps, from north to south or from west to east.
pub fn gaps_along(lane: Lane) -> List<Gap> {
  if bearing(lane, :as_painted) is :south | :east { lane.gaps() } else { lane.gaps().reversed() }
}

// Where a gap is in its lane, for someone who's standing there.
pub fn position(gap: Gap) -> Text {
  facts = gaps[gap]
  along = gaps_along(facts.lane)
  before = along.find(gap) else panic("a gap is in its lane")
  after = along.size - 1 - before
  if before == after { return "middle" }
  ends = if facts.from_cell.row == facts.to_cell.row {
    ("west", "east")
  } else {
    ("north", "south")
  }

  (side, distance) = if before < after { (ends.0, before) } else { (ends.1, after) }
  if distance == 0 { return "{side} end" }
  if crosswalks_at[facts.from] is not none or crosswalks_at[facts.to] is not none {
    return "just {side} of the crosswalk"
  }

  "{distance.with_noun("car length", "car lengths")} from the {side} end"
}

pub fn gap_name(gap: Gap) -> Text { "{gaps[gap].lane.title} ({position(gap)})" }

pub fn sermon_end(overrun: Int) -> Text { clock(planned_dismissal + overrun * minute) }

pub fn order_name(order: Order) -> Text {
  match order {
    :move_cone(none, some(to)) => "Put out cones on {gap_name(to)}"
    :move_cone(some(from), some(to)) => "Move the cones from {gap_name(from)} to {gap_name(to)}"
    :move_cone(some(from), none) => "Put away the cones on {gap_name(from)}"
    :move_volunteer(none, some(to)) => "Post a volunteer at {post_name(to)}"
    :move_volunteer(some(from), some(to)) =>
      "Move the volunteer from {post_name(from)} to {post_name(to)}"
    :move_volunteer(some(from), none) => "Release the volunteer at {post_name(from)}"
    :move_cone(none, none) | :move_volunteer(none, none) => "Leave things as they are"
    :reverse(lane, wanted) => "Make {lane.title} {heading(lane, wanted)}"
    :call_off(lane) => "Call off reversing {lane.title}"
    :run_sermon_over(minutes) => "Set the sermon to end at {sermon_end(minutes)}"
  }
}

pub fn step_name(step: Step) -> Text { "{exact_clock(step.at)}, {order_name(step.order)}" }

// What will have become of a step by 11:00, as it's told at the tick `now`.
pub fn fate(step: Step, ending: Fate, now: Int) -> Text {
  match ending {
    :skipped(problem) =>
      "{if step.at > now { "Will be skipped" } else { "Skipped" }}. {refusal(step.order, problem)}"
    :done => if step.at > now { "Will be carried out." } else { "Done." }
    :turned(at) =>
      "The lane {if at > now { "will turn" } else { "turned" }} at {clock_with_seconds(at)}."
    :dropped(at) =>
      "{no_turn(at, now)}: once it's empty, at {clock_with_seconds(at)}, that would cut cars off."
    :called_off(at) => "{no_turn(at, now)}: it's called off at {clock_with_seconds(at)}."
    :emptying => "{no_turn(ticks.half_hour, now)}: it's still emptying at 11:00."
  }
}

fn no_turn(at: Int, now: Int) -> Str {
  if at > now { "The lane won't turn" } else { "The lane didn't turn" }
}
