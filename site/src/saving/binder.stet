// What's kept of the leader's work: a plan for each Sunday, and where they left off.
import json { Json }
import ../sim/rehearsal { Rehearsal, Step }
import ../sim/sundays { Sunday }

// Where the leader left off, and the steps with which they got there.
pub data Bookmark { sunday: Sunday = :ordinary, now: Int = 0, steps: List<Step> = [] }
Bookmark is Json

pub fn Bookmark.of(rehearsal: Rehearsal) -> Bookmark {
  Bookmark { sunday: rehearsal.morning.sunday, now: rehearsal.morning.now, steps: rehearsal.steps }
}

pub fn Bookmark.replay(self) -> Rehearsal {
  var rehearsal = Rehearsal(@sunday, @steps)
  rehearsal.play_until(@now)
  rehearsal
}

pub data Binder { plans: Map<Text, List<Step>> = Map(), bookmark: Bookmark = Bookmark {} }

pub fn Binder.plan_for(self, sunday: Sunday) -> [Step] { @plans.get(sunday.name) else [] }

// The bookmark stays as it is, so this can leave it outdated.
pub fn Binder.set_plan(edit self, sunday: Sunday, steps: [Step]) { @plans[sunday.name] = steps }

// A time only counts with the plan that it was reached with. Any other plan opens at 10:30.
pub fn Binder.opens_at(self) -> Bookmark {
  claim result.sunday == @bookmark.sunday and result.steps == @plan_for(result.sunday)
  claim result.now == if @bookmark.steps == result.steps { @bookmark.now } else { 0 }

  steps = @plan_for(@bookmark.sunday)
  now = if @bookmark.steps == steps { @bookmark.now } else { 0 }
  Bookmark { sunday: @bookmark.sunday, now, steps }
}
