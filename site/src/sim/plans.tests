// Plans that several files' tests use.
import random { Rng }
import ../rules/grounds { Gate, Lane, Section }
import ../rules/layout { Way }
import ./morning { Order, Overrun, Post }
import ./rehearsal { Step }
import ./ticks { half_hour, minute }

// `time` is as on the clock's face, so 40 is 10:40.
pub fn step_at(time: Int, order: Order) -> Step { Step { at: (time - 30) * minute, order } }

pub fn turn(lane: Lane) -> Order { :reverse(lane, :against_paint) }

// Volunteers at the gates from the start, and four aisles turned outward at 10:40.
pub fn outward_plan() -> List<Step> {
  aisles: List<Lane> = [:aisle_b, :aisle_d, :aisle_f, :aisle_h]
  Gate.all.map(gate => step_at(30, :move_volunteer(none, :gate(gate))))
    + aisles.map(lane => step_at(40, turn(lane)))
}

// The volunteers move about. There's nobody to post at 10:38, and so nobody to move at 10:46.
pub fn relief_plan() -> List<Step> {
  Gate.all.map(gate => step_at(30, :move_volunteer(none, :gate(gate)))) + [
    step_at(30, :move_volunteer(none, :crosswalk(:a))),
    step_at(38, :move_volunteer(none, :crosswalk(:b))),
    step_at(40, :move_volunteer(:gate(:north), none)),
    step_at(42, :move_volunteer(:crosswalk(:a), :crosswalk(:c))),
    step_at(44, :move_volunteer(none, :crosswalk(:g))),
    step_at(46, :move_volunteer(:crosswalk(:b), :crosswalk(:d))),
  ]
}

// These keep to a few places, so that one step often undoes or spoils another.
pub fn draw_clashing_order(edit rng: Rng) -> Order {
  lanes: List<Lane> = [:main_drive, :north_drive, :aisle_b, :aisle_c, :north_bc]
  lane = lanes[rng.below(lanes.size)]
  gaps = lanes.map(it => it.gaps().first()) + [none, none, none]
  posts = Section.all[..6].map(section => some(Post.crosswalk(section))) + [none, none, none, none]
  match rng.below(10) {
    0..=3 => :reverse(lane, Way.all[rng.below(2)])
    4 => :call_off(lane)
    5..=6 => :move_cone(gaps[rng.below(gaps.size)], gaps[rng.below(gaps.size)])
    7..=8 => :move_volunteer(posts[rng.below(posts.size)], posts[rng.below(posts.size)])
    else => :run_sermon_over(Overrun(rng.below(11)))
  }
}

// The steps are in no order, and many share a time.
pub fn draw_plan(edit rng: Rng) -> List<Step> {
  var steps = List<Step>()
  for _ in 0..rng.below(80) {
    at = if rng.chance(0.8) { rng.below(30) * minute } else { rng.below(half_hour) }
    steps.push(Step { at, order: draw_clashing_order(edit rng) })
  }

  steps
}
