// The steps that the volunteers will really carry out, and who stands where.
import ../sim/morning { Post }
import ../sim/rehearsal { Fate, Rehearsal, Step }
import ../sim/roster { Roster, Volunteer }

// `volunteer` is the one whom the step posts, moves or releases.
pub data Duty { step: Step, fate: Fate, volunteer: Volunteer? }

// The steps of a morning that has been played, without those that were skipped.
pub fn duties(ending: Rehearsal) -> List<Duty> {
  claim result.size == ending.fates.count(fate => fate is not :skipped(_))
  claim every duty in result { duty.fate is not :skipped(_) }

  var (found, roster) = (List<Duty>(), Roster {})
  for i, fate in ending.fates {
    if fate is :skipped(_) { continue }
    step = ending.steps[i]
    volunteer: Volunteer? = match step.order {
      :move_volunteer(none, none) => none
      :move_volunteer(from, to) => roster.move(from, to)
      else => none
    }

    found.push(Duty { step, fate, volunteer })
  }

  found
}

// Where the step leaves its volunteer. It's none for one who's released.
pub fn Duty.post(self) -> Post? {
  if @step.order is :move_volunteer(_, to) { to } else { none }
}

// Where a volunteer stands once the steps for this tick are done.
pub fn post_at(all: [Duty], volunteer: Volunteer, tick: Int) -> Post? {
  (try all.last_where(duty => duty.volunteer == volunteer and duty.step.at <= tick)).post()
}
