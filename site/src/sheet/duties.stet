// The steps that the volunteers will really carry out, and who stands where.
import ../sim/morning { Post, volunteer_count }
import ../sim/rehearsal { Fate, Rehearsal, Step }

pub type Volunteer = Int where 1 <= it <= volunteer_count
pub const every_volunteer: List<Volunteer> = List.filled_by(volunteer_count, i => Volunteer(i + 1))

// `volunteer` is the one whom the step posts, moves or releases.
pub data Duty { step: Step, fate: Fate, volunteer: Volunteer? }

// Where each volunteer stands. It's none for one who's free.
type Roster { posts: [Post?; volunteer_count] = [none; volunteer_count] }

fn Roster.move(edit self, from: Post?, to: Post?) -> Volunteer {
  // It's whoever stood there, or for a new post the free one with the lowest number.
  claim old @posts[result - 1] == from and every i in 0..result - 1 { old @posts[i] != from }

  // Everybody else keeps their number and their post.
  claim every i in 0..volunteer_count {
    @posts[i] == if i == result - 1 { to } else { old @posts[i] }
  }

  index = @posts.find(from) else panic("the morning would have refused this move")
  @posts[index] = to
  index + 1
}

// The steps of a morning that has been played, without those that were skipped.
pub fn duties(ending: Rehearsal) -> List<Duty> {
  claim result.size == ending.fates.count(fate => fate is not :skipped(_))
  claim every duty in result { duty.fate is not :skipped(_) }

  var (found, roster) = (List<Duty>(), Roster {})
  for i, fate in ending.fates {
    if fate is :skipped(_) { continue }
    step = ending.steps[i]
    volunteer: Volunteer? = match step.order {
      :move_volunteer(none, none) => none
      :move_volunteer(from, to) => roster.move(from, to)
      else => none
    }

    found.push(Duty { step, fate, volunteer })
  }

  found
}

// Where the step leaves its volunteer. It's none for one who's released.
pub fn Duty.post(self) -> Post? {
  if @step.order is :move_volunteer(_, to) { to } else { none }
}

// Where a volunteer stands once the steps for this tick are done.
pub fn post_at(all: [Duty], volunteer: Volunteer, tick: Int) -> Post? {
  (try all.last_where(duty => duty.volunteer == volunteer and duty.step.at <= tick)).post()
}
