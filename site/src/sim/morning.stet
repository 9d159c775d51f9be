// One Sunday morning, a tick at a time. The same orders always lead to the same morning.
import ../rules/grounds {
  Gap, Gate, Lane, Section, Space, Spot, crosswalks_at, every_space, gaps_at, lanes, road, spaces,
  spaces_at, spot_count,
}
import json { Json }
import random { Rng }
import ../rules/layout { Pattern, Way }
import ../rules/lot {
  CarId, Lot, Place, Refusal, is_anyone, is_empty, is_safe, is_trapped_by_reversing,
}
import ./directions { Directions, Outlook, roomiest }
import ./habits { Habits, draw_arrivals, draw_habits }
import ./sundays { Sunday, crowd }
import ./ticks { half_hour, minute, planned_dismissal }
import ./walks { crosswalks_are_apart, ends_are_off_the_lanes, footstep, walk_length }

part on_foot, at_the_wheel, arrivals, orders

pub type Stage =
  | staying
  | worshipping
  | lingering
  | collecting_children
  | walking_out(steps: Size)
  | loading
  | ready
  | backing_out
  | driving_out
  | gone
  | expected
  | approaching(Gate)
  | in_line
  | hunting
  | unloading
  | walking_in(steps: Size)
  | seated
  | giving_up
  | gave_up

pub data Destination { section: Section, is_accessible: Bool }

// A family has the same number as its car.
pub data Family {
  habits: Habits,
  stage: Stage,
  busy_until: Int = 0,  // It does nothing more before this tick.
  moved_at: Int = 0,    // When its car last moved, and where its last two moves began.
  moved_from: Place = :away,
  earlier_from: Place = :away,
  ready_at: Int = 0,  // When it was in its car, and wanted to go.
  sent_to: Destination? = none,
  will_take_any: Bool = false,  // It has stopped looking only in the section it was sent to.
  entered_at: Int? = none,      // When it last turned in from the road.
  hunted_before: Int = 0,       // How long it hunted on its earlier times through the lot.
}

pub type Event = reversed(Lane, Way) | reversal_dropped(Lane)

// How many arriving cars are standing still on the drives, and on the public road.
pub data LineLength { on_drives: Int = 0, on_road: Int = 0 }

pub type Morning {
  pub readonly sunday: Sunday,
  pub readonly lot: Lot,
  pub readonly families: List<Family> = [],
  pub readonly now: Int = 0,
  pub readonly dismissal: Int = planned_dismissal,
  pub readonly posts: List<Post> = [],
  pub readonly news: List<Event> = [],

  // The cars that are stopped on the public road, in the order that they came.
  pub readonly line: List<Waiting> = [],

  // How long the line was at each tick so far.
  pub readonly lines: List<LineLength> = [LineLength {}],

  // For each family that has gone, how long it took from being ready to reaching the road.
  pub readonly times_to_leave: List<Int> = [],

  directions: Directions,

  // The last tick at which a car left each spot, and at which someone was on each crosswalk.
  vacated_at: [Int; spot_count] = [-1; spot_count],
  crossed_at: [Int; 8] = [-1; 8],
}
  // Each family has one car, which needs an accessible space just when the family does.
  claim @families.size == @lot.cars.size
  claim every id, family in @families {
    @lot.cars[id].needs_accessible == family.habits.needs_accessible
  }
  // No car is ever on a crosswalk with someone, whether they're walking out or in.
  claim every id, family in @families {
    if crossing(family.stage, @lot.cars[id].place) is some(section) {
      not is_anyone(@lot.cars, :driving(section.crosswalk_spot()))
    }
  }
  // Nobody stops on a crosswalk.
  claim every id, family in @families {
    crossing(family.stage, @lot.cars[id].place) is none or family.busy_until <= @now + 1
  }
  // A lane reverses only when every car is right out of it.
  claim every method {
    every lane: Lane {
      if @lot.layout.pattern.reversed.has(lane) != old @lot.layout.pattern.reversed.has(lane) {
        @has_emptied(lane)
      }
    }
  }
  // Only an order closes a lane, and only a lane that was closed can reverse.
  claim every method except [obey, reverse] {
    every lane: Lane {
      if not old @lot.layout.pattern.clearing.has(lane) {
        not @lot.layout.pattern.clearing.has(lane)
          and @lot.layout.pattern.reversed.has(lane) == old @lot.layout.pattern.reversed.has(lane)
      }
    }
  }
  // There are six sets of cones and four volunteers, and no two are in one place.
  claim @lot.layout.pattern.cones.size <= 6 and are_apart(@lot.layout.pattern.cones)
  claim @posts.size <= 4 and are_apart(@posts)
  // The sermon runs at most ten minutes long, and once it has ended, it stays ended.
  claim planned_dismissal <= @dismissal <= planned_dismissal + 10 * minute
  claim every method {
    if old @now >= old @dismissal { @dismissal == old @dismissal }
  }
  // Only an order moves a cone or a volunteer, or the sermon's end.
  claim every method except [obey, move_cone] {
    @lot.layout.pattern.cones == old @lot.layout.pattern.cones
      and @posts == old @posts
      and @dismissal == old @dismissal
  }

pub fn Morning.new(sunday: Sunday) -> Morning {
  var rng = random.new(Int(sunday) + 1)
  lot = Lot()
  var morning = Morning { sunday, directions: Directions(lot.layout), lot }
  for _ in 0..crowd(sunday).staying { morning.add_parked(edit rng, :staying) }
  for _ in 0..crowd(sunday).leaving { morning.add_parked(edit rng, :worshipping) }
  for time in draw_arrivals(edit rng, crowd(sunday)) {
    habits = draw_habits(edit rng, crowd(sunday))
    _ = morning.add_family(Family { habits, stage: :expected, busy_until: time - time_to_approach })
  }

  morning
}

fn Morning.add_family(edit self, family: Family) -> CarId {
  @families.push(family)
  @lot.add_car(family.habits.needs_accessible)
}

fn Morning.add_parked(edit self, edit rng: Rng, stage: Stage) {
  proved require stage is :staying | :worshipping

  id = @add_family(Family { habits: draw_habits(edit rng, crowd(@sunday)), stage })

  // People park near the doors, though not always in the very nearest space.
  choices = every_space.filter(space => @lot.may_use(id, space))
  costs = choices.map(space => (space, walk_length(space) + rng.below(60)))
  (space, _) = costs.min_by(((space, cost)) => (not spaces[space].is_accessible, cost))
    else panic("this crowd doesn't fit in the lot")
  if not @lot.park_earlier(id, space) { panic("a free space was refused") }
}

pub fn Morning.is_over(self) -> Bool { @now >= half_hour }

pub fn Morning.tick(edit self) {
  claim if old @now >= half_hour { identical(self, old self) } else { is_next_tick(old self, self) }

  if not @is_over() { @advance() }
}

spec fn is_next_tick(before: Morning, after: Morning) -> Bool {
  after.now == before.now + 1
    // The record of the line grows by one entry, which counts the cars that are on the road now.
    and after.lines.size == before.lines.size + 1
    and after.lines[..before.lines.size] == before.lines
    and after.lines[before.lines.size].on_road == after.line.size
    // A lane stays closed for no longer than it takes to empty.
    and (every lane in after.lot.layout.pattern.clearing { not after.has_emptied(lane) })
}

fn Morning.advance(edit self) {
  claim is_next_tick(old self, self)

  @now += 1

  // People go before cars, and a car that's backing out goes before one that's driving by.
  for id in 0..@families.size {
    // Everybody who's on a crosswalk is due a step, so the drivers below will have seen them all.
    invariant every earlier in 0..id { @is_seen(earlier) }
    invariant every later in id..@families.size {
      crossing(@families[later].stage, @lot.cars[later].place) is none
        or @families[later].busy_until <= @now
    }

    if @families[id].busy_until <= @now { @carry_on(id) }
  }

  for (id, spot) in @drivers_in_turn() { @steer(id, spot) }
  @admit_line()
  @finish_reversals()
  @lines.push(LineLength { on_drives: @stopped_on_drives(), on_road: @line.size })
}

pub fn Morning.count(self, stage: Stage) -> Int { @families.count(family => family.stage == stage) }

fn Morning.begin(edit self, id: CarId, stage: Stage, lasting: Int = 1) {
  proved require if id < @families.size and crossing(stage, @lot.cars[id].place) is some(section) {
    lasting == 1 and not is_anyone(@lot.cars, :driving(section.crosswalk_spot()))
  }

  @families[id].stage = stage
  @families[id].busy_until = @now + lasting
}

// The space of a family whose car is known to be parked.
pub fn Morning.space_of(self, id: CarId) -> Space {
  :parked(space) = @lot.cars[id].place else panic("this car isn't parked")
  space
}

// The lot only knows about cars. This is its rule as a family sees it.
pub proof fn accessible_spaces_go_to_families_that_need_them(morning: Morning, id: CarId) {
  require id < morning.families.size
  claim if morning.lot.cars[id].place is :parked(space) and spaces[space].is_accessible {
    morning.families[id].habits.needs_accessible
  }
}
