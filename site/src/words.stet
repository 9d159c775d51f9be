// How the page puts things.
import ./rules/grounds { Gate, Lane }
import ./rules/layout { Way }
import ./sim/morning { Event, Order, Post, Problem }

pub fn refusal(order: Order, problem: Problem) -> Text {
  match problem {
    :unsafe(:blocks_emergency_lane) => "Cones can't block the emergency lane."
    :unsafe(:cuts_off(cars)) =>
      "{doing(order)} would cut {cars.size.with_noun("car", "cars")} off from every exit."
    :none_left if order is :move_cone(_, _) =>
      "All the cones are out. Move some that you've placed."
    :none_left => "Every volunteer has a post. Move one of them."
    :place_is_taken if order is :move_cone(_, _) => "There are cones there already."
    :place_is_taken => "A volunteer is there already."
    :nothing_there => "There's nothing there to move."
    :already_that_way => "The lane already runs that way."
    :still_emptying => "The lane is still emptying."
    :not_emptying => "The lane isn't emptying."
    :too_late => "It's too late for that."
  }
}

test refusal {
  :move_cone(none, 20), :unsafe(:cuts_off([7]))        => "Cones there would cut 1 car off from every exit."
  :move_cone(none, 20), :none_left                     => "All the cones are out. Move some that you've placed."
  :move_cone(none, 20), :place_is_taken                => "There are cones there already."
  :move_volunteer(none, :gate(:main)), :place_is_taken => "A volunteer is there already."
  :move_cone(20, none), :nothing_there                 => "There's nothing there to move."
  :run_sermon_over(1), :too_late                       => "It's too late for that."
}

fn doing(order: Order) -> Text {
  if order is :reverse(lane, _) { "Reversing {lane.title}" } else { "Cones there" }
}

pub fn news(event: Event) -> Text {
  match event {
    :reversed(lane, way) =>
      "{lane.title} has emptied and reversed: {direction(lane, way).lower_ascii()}."
    :reversal_dropped(lane) => "{lane.title} wasn't reversed, since that would now cut cars off."
  }
}

pub fn post_name(post: Post) -> Text {
  match post {
    :crosswalk(section) => "Crosswalk {section.letter}"
    :gate(gate) => gate.drive.title.replace("drive", "gate")
  }
}

pub fn direction(lane: Lane, way: Way) -> Str {
  (from, to) = if way == :as_painted { (lane.start, lane.end) } else { (lane.end, lane.start) }
  if Gate.all.any(gate => gate.drive == lane) {
    return if to.0 < from.0 { "Entrance" } else { "Exit" }
  }

  if from.0 != to.0 {
    return if to.0 < from.0 { "Westbound" } else { "Eastbound" }
  }

  if to.1 < from.1 { "Northbound" } else { "Southbound" }
}

expect direction(:main_drive, :as_painted) == "Entrance"
  and direction(:south_drive, :as_painted) == "Exit"

expect direction(:aisle_a, :as_painted) == "Northbound"
  and direction(:aisle_e, :as_painted) == "Southbound"

expect direction(:north_ab, :as_painted) == "Eastbound"
expect direction(:north_ab, :against_paint) == "Westbound"
