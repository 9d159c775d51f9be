// Each step, in words that a volunteer can follow.
import ../rules/grounds { Lane }
import ../rules/layout { Way }
import ../sim/rehearsal { Fate }
import ../sim/ticks { clock_with_seconds }
import ../words { heading, order_name, post_name }
import ./duties { Duty }

pub fn instruction(duty: Duty) -> Text {
  match (duty.step.order, duty.volunteer) {
    (:move_volunteer(none, some(to)), some(number)) => "Volunteer {number} goes to {post_name(to)}."
    (:move_volunteer(some(from), some(to)), some(number)) =>
      "Volunteer {number} moves from {post_name(from)} to {post_name(to)}."
    (:move_volunteer(some(from), none), some(number)) =>
      "Volunteer {number} is released from {post_name(from)}."
    (:reverse(lane, wanted), _) =>
      "Close {lane.title}, and wait until it's empty. {after_waiting(lane, wanted, duty.fate)}"
    (:call_off(lane), _) => "Stop waiting for {lane.title} to empty. Open it the way that it ran."
    (:run_sermon_over(minutes), _) =>
      "Ask the pastor to end the sermon at {words.sermon_end(minutes)}."
    else => "{order_name(duty.step.order)}."
  }
}

// Nobody is told to turn a lane that the forecast says won't turn.
fn after_waiting(lane: Lane, wanted: Way, fate: Fate) -> Text {
  (new_way, old_way) = (heading(lane, wanted), heading(lane, wanted.opposite()))
  match fate {
    :turned(at) => "Then make it {new_way} (at {clock_with_seconds(at)})."
    :dropped(at) => "Then open it again, still {old_way} (at {clock_with_seconds(at)}), "
      + "since making it {new_way} would cut cars off."
    :called_off(at) =>
      "It will stay {old_way}, since this is called off at {clock_with_seconds(at)}."
    :emptying => "It will stay closed, since it won't be empty by 11:00."
    :done | :skipped(_) => panic("this lane was never closed")
  }
}
