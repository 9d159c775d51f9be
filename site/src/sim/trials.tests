import random { Rng }
import ../rules/grounds { every_gap }
import ../sheet/duties { Duty, duties, post_at }
import ./forecast { forecast }
import ./morning { Overrun, every_post }
import ./plans { draw_clashing_order, step_at, turn }
import ./roster { every_volunteer }
import ./sundays { Sunday }

const north_of_b: Gap = Lane.aisle_b.gaps()[0]
const north_of_d: Gap = Lane.aisle_d.gaps()[0]
const south_of_f: Gap = Lane.aisle_f.gaps()[0]

fn turn_back(lane: Lane) -> Order { :reverse(lane, :as_painted) }

// The orders in a plan that began with these 10:30 steps, after some more by hand.
fn after_giving(planned: List<Order>, by_hand: List<Order>) -> List<Order> {
  var rehearsal = Rehearsal(:ordinary, planned.map(order => step_at(30, order)))
  for order in by_hand { rehearsal.give_replacing_tries(order) }
  rehearsal.steps.map(step => step.order)
}

test "only the steps for the thing that's moved are replaced" {
  others: List<Order> = [
    :run_sermon_over(1),
    :move_cone(none, south_of_f),
    :run_sermon_over(2),
    :move_cone(south_of_f, none),
  ]
  own: List<Order> = [:move_cone(none, north_of_b), :move_cone(north_of_b, north_of_d)]
  expect after_giving(own + others, [:move_cone(north_of_d, south_of_f)])
    == others + [Order.move_cone(none, south_of_f)]
  expect after_giving(others + own, [:move_cone(north_of_d, none)]) == others
}

test "a lane that relied on one that's turned back waits for the lane that it relies on now" {
  // Aisle D's cars can leave by the Main drive or by Aisle H, once the Center lane runs toward
  // them.
  tried = [turn(:main_drive), turn(:center_cd), turn(:aisle_h), turn_back(:main_drive)]
  expect after_giving([], tried) == [turn(:aisle_h), turn(:center_cd)]
}

test "a thing's skipped steps are replaced with the rest" {
  expect after_giving([turn(:aisle_b), turn(:aisle_b), :call_off(:aisle_b)], [turn_back(:aisle_b)])
    == []

  cones = Order.move_cone(none, north_of_b)
  refused = Order.move_cone(north_of_b, Lane.main_drive.gaps().first())
  expect after_giving([cones, cones, refused], [:move_cone(north_of_b, north_of_d)])
    == [:move_cone(none, north_of_d)]

  post = Order.move_volunteer(none, :gate(:main))
  expect after_giving([post, post], [:move_volunteer(:gate(:main), none)]) == []
}

test "a volunteer who was released and posted again has one step, and the same number" {
  planned: List<Order> = [
    :move_volunteer(none, :gate(:main)),
    :move_volunteer(none, :gate(:north)),
    :move_volunteer(:gate(:main), none),
    :move_volunteer(none, :gate(:south)),
  ]
  expect after_giving(planned, [:move_volunteer(:gate(:south), :crosswalk(:a))])
    == [:move_volunteer(none, :crosswalk(:a)), :move_volunteer(none, :gate(:north))]
}

test "a volunteer who's moved to a post that another passed through keeps their number" {
  planned: List<Order> = [
    :run_sermon_over(1),
    :run_sermon_over(2),
    :move_volunteer(none, :gate(:main)),
    :move_volunteer(none, :gate(:north)),
    :move_volunteer(:gate(:north), :gate(:south)),
  ]
  expect after_giving(planned, [:move_volunteer(:gate(:main), :gate(:north))])
    == planned[..2]
      + [Order.move_volunteer(none, :gate(:north)), Order.move_volunteer(none, :gate(:south))]
}

test "a released volunteer keeps their steps and their number, unless they're in the way" {
  planned: List<Order> = [
    :move_volunteer(none, :crosswalk(:a)),
    :move_volunteer(none, :gate(:main)),
    :move_volunteer(none, :gate(:north)),
    :move_volunteer(:gate(:north), :gate(:south)),
    :move_volunteer(:crosswalk(:a), none),
  ]
  south = Order.move_volunteer(none, :gate(:south))
  expect after_giving(planned, [:move_volunteer(:gate(:main), :gate(:north))])
    == [planned[0], planned[2], south, planned[4]]
  expect after_giving(planned, [:move_volunteer(:gate(:main), :crosswalk(:a))])
    == [planned[0], south]
}

test "cones that passed through a place which is no longer safe stay where they ended up" {
  planned: List<Order> = [
    turn(:aisle_b),
    :move_cone(none, Lane.aisle_b.gaps().last()),
    :move_cone(Lane.aisle_b.gaps().last(), north_of_d),
  ]
  expect after_giving(planned, [turn_back(:aisle_b)]) == [:move_cone(none, north_of_d)]
}

test "a skipped step for something else stays skipped" {
  release = Order.move_volunteer(:gate(:north), none)
  expect after_giving(
    [:move_volunteer(none, :gate(:main)), release],
    [:move_volunteer(:gate(:main), :gate(:north))],
  ) == [release, :move_volunteer(none, :gate(:north))]
}

test "a skipped step that would be set off is deleted, and other steps stay as they are" {
  others: List<Order> = [
    :move_cone(none, north_of_d),
    :move_cone(north_of_d, south_of_f),
    turn_back(:aisle_h),
  ]
  later = [step_at(31, turn(:aisle_b))]
  planned = [Order.move_cone(none, north_of_b), turn(:aisle_b)][..] + others
  var rehearsal = Rehearsal(:ordinary, planned.map(order => step_at(30, order)) + later)
  expect rehearsal.give_replacing_tries(:move_cone(north_of_b, none))
    == [step_at(30, turn(:aisle_b))]
  expect rehearsal.steps == others.map(order => step_at(30, order)) + later
}

test "every skipped step that a release would set off is deleted, not just the first" {
  posts = every_post[..6].map(post => step_at(30, :move_volunteer(none, post)))
  var rehearsal = Rehearsal(:ordinary, posts)
  expect rehearsal.give_replacing_tries(:move_volunteer(every_post[0], none)) == posts[4..]
  expect rehearsal.steps == posts[1..4]
}

test "a skipped step stays if the cones are still in its way" {
  gaps = Lane.north_drive.gaps()
  planned: List<Order> = [:move_cone(none, gaps[0]), turn(:south_drive)]
  expect after_giving(planned, [:move_cone(gaps[0], gaps[1])])
    == [:move_cone(none, gaps[1]), turn(:south_drive)]
}

// Something that the page would let the hand try. Most are lanes, since they rely on each other.
fn draw_try(morning: Morning, edit rng: Rng) -> Order {
  cones = morning.lot.layout.pattern.cones
  match rng.below(12) {
    0 => :move_cone(none, rng.choice(every_gap))
    1 => :move_cone(rng.choice(cones), rng.choice(every_gap))
    2 if not cones.is_empty() => :move_cone(rng.choice(cones), none)
    3 => :move_volunteer(none, rng.choice(every_post))
    4 => :move_volunteer(rng.choice(morning.posts), rng.choice(every_post))
    5 if rng.chance(0.5) and not morning.posts.is_empty() =>
      :move_volunteer(rng.choice(morning.posts), none)
    6 => :run_sermon_over(Overrun(rng.below(3)))
    else => morning.reversal_of(Lane.all[rng.below(Lane.all.size)])
  }
}

// Each volunteer's post at 10:30, by the sheet's numbers.
fn numbered_posts(rehearsal: Rehearsal) -> List<Post?> {
  every_volunteer.map(number => post_at(duties(rehearsal), number, 0))
}

// The model is a morning with no plan, and the volunteers standing in a row.
test "however much is tried by hand, the plan has one step for each thing that's left changed" (
  sunday: Sunday,
  seed: u16,
) {
  set_time_limit(120s)
  var rng = random.new(seed)
  later = [step_at(33, :move_cone(north_of_d, none)), step_at(40, turn(:aisle_b))]
  var (rehearsal, morning, row) = (Rehearsal(sunday, later), Morning(sunday), List<Post>())
  for _ in 0..rng.below(120) {
    (order, before) = (draw_try(morning, edit rng), copy rehearsal)
    morning.obey(order) catch _ {
      expect rehearsal.give_replacing_tries(order) fails _
      expect rehearsal == before
      continue
    }

    rehearsal.give_replacing_tries(order)
    match order {
      :move_volunteer(none, some(to)) => row.push(to)
      :move_volunteer(some(from), some(to)) => row = row.map(it => if it == from { to } else { it })
      :move_volunteer(some(from), none) => row.retain(it => it != from)
      else => {}
    }

    pattern = morning.lot.layout.pattern
    wanted = pattern.reversed.keys().map(lane => turn(lane))
      + pattern.cones.map(gap => Order.move_cone(none, gap))
      + row.map(post => Order.move_volunteer(none, post))
      + [Order.run_sermon_over(Overrun(morning.overrun()))].filter(it => it != :run_sermon_over(0))
    on_the_sheet = duties(rehearsal).map(duty => duty.step.order)
    expect on_the_sheet.size == wanted.size and wanted.all(it => on_the_sheet.has(it))
    expect rehearsal.steps[wanted.size..] == later
    expect numbered_posts(rehearsal) == every_volunteer.map(number => row.get(number - 1))
  }

  expect forecast(rehearsal.morning) == forecast(morning)
}

// The 10:30 steps are as Add a step or an earlier page could have left them. Unless `has_skips`,
// those that would be skipped are left out.
fn draw_setup(sunday: Sunday, edit rng: Rng, has_skips: Bool) -> Rehearsal {
  var rehearsal = Rehearsal(sunday)
  for _ in 0..rng.below(40) {
    order = if rng.chance(0.5) {
      draw_clashing_order(edit rng)
    } else {
      draw_try(rehearsal.morning, edit rng)
    }

    if has_skips or rehearsal.morning.problem_with(order) is none { rehearsal.add(0, order) }
  }

  rehearsal
}

fn Rehearsal.skipped_orders(self) -> List<Order> {
  List
    .filled_by(@fates.size, i => i)
    .filter(i => @fates[i] is :skipped(_))
    .map(i => @steps[i].order)
}

test "however the steps were made, an order by hand changes just what it would on its own" (
  sunday: Sunday,
  seed: u16,
) {
  set_time_limit(120s)
  var rng = random.new(seed)
  var rehearsal = draw_setup(sunday, edit rng, has_skips: true)
  var morning = copy rehearsal.morning
  for _ in 0..20 {
    (order, skipped) = (draw_try(morning, edit rng), rehearsal.skipped_orders())
    morning.obey(order) catch _ { continue }
    deleted = rehearsal.give_replacing_tries(order).map(step => step.order)
    expect setup_of(rehearsal.morning) == setup_of(morning)
    expect rehearsal.skipped_orders().all(it => skipped.has(it))
    expect skipped.all(
      it => (rehearsal.skipped_orders() + deleted).has(it) or is_same_kind(it, order)
    )

    // A step that's deleted was skipped, and the lot would now obey it.
    expect deleted.all(it => skipped.has(it) and morning.problem_with(it) is none)
  }
}

fn setup_of(morning: Morning) -> (List<Bool>, Int) {
  pattern = morning.lot.layout.pattern
  marks = Lane.all.map(lane => pattern.reversed.has(lane))
    + every_gap.map(gap => pattern.cones.has(gap))
    + every_post.map(post => morning.is_staffed(post))
  (marks, morning.dismissal)
}

fn is_same_kind(a: Order, b: Order) -> Bool {
  match (a, b) {
    (:move_cone(_, _), :move_cone(_, _)) | (:move_volunteer(_, _), :move_volunteer(_, _)) => true
    (:reverse(lane, _) | :call_off(lane), :reverse(other, _)) => lane == other
    else => false
  }
}

// The orders on the sheet for the thing that's been given this one. It's none if that's in the
// store.
fn lines_for(order: Order, all: [Duty]) -> List<Order>? {
  orders = all.map(duty => duty.step.order)
  match order {
    :reverse(lane, _) => orders.filter(it => it is :reverse(other, _) and other == lane)
    :run_sermon_over(_) => orders.filter(it => it is :run_sermon_over(_))

    // Other sets may have stood there earlier.
    :move_cone(_, some(to)) => [
      try orders.last_where(it => it is :move_cone(_, some(gap)) and gap == to),
    ]
    :move_volunteer(_, some(to)) => {
      number = every_volunteer.first_where(it => post_at(all, it, 0) == to)
      all.filter(duty => duty.volunteer == number).map(duty => duty.step.order)
    }
    else => none
  }
}

table wanted_lines(order: Order) -> List<Order>? {
  :reverse(_, :as_painted) or :run_sermon_over(0) => []
  :move_cone(_, none) or :move_volunteer(_, none) => none
  :move_cone(_, to)      => [:move_cone(none, to)]
  :move_volunteer(_, to) => [:move_volunteer(none, to)]
  else                   => [order]
}

test "whatever steps are skipped, the thing that's moved is left with one line or none" (
  sunday: Sunday,
  seed: u16,
) {
  set_time_limit(120s)
  var rng = random.new(seed)
  has_skips = rng.chance(0.5)
  planned = draw_setup(sunday, edit rng, has_skips)
  for _ in 0..20 {
    order = draw_try(planned.morning, edit rng)
    var rehearsal = copy planned
    rehearsal.give_replacing_tries(order) catch _ { continue }
    expect has_skips or rehearsal.skipped_orders() == []
    expect lines_for(order, duties(rehearsal)) == wanted_lines(order)
    if wanted_lines(order) is none { expect duties(rehearsal).size < duties(planned).size }

    // Numbers only move up, into the place of a volunteer who was released and has been dropped.
    :move_volunteer(some(from), some(to)) = order else continue
    before = numbered_posts(planned).map(post => if post == from { some(to) } else { post })
    after = numbered_posts(rehearsal)
    expect after.filter_map(post => post) == before.filter_map(post => post)
  }
}
