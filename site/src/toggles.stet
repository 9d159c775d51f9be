// The orders that a click on the map, or a button in the panel, stands for.
import ./console { give }
import ./rules/grounds { Lane }
import ./sim/morning { Post }

pub fn toggle_reversal(lane: Lane) {
  give(
    if console.pattern.clearing.has(lane) {
      :call_off(lane)
    } else {
      console.morning.reversal_of(lane)
    }
  )
}

// Takes a set of cones off a lane that has any, and otherwise puts one across the way in.
pub fn toggle_cones(lane: Lane) {
  gaps = lane.gaps()
  if gaps.first_where(gap => console.pattern.cones.has(gap)) is some(gap) {
    return give(:move_cone(gap, none))
  }

  give(
    :move_cone(none, if console.pattern.reversed.has(lane) { gaps.last() } else { gaps.first() })
  )
}

pub fn toggle_volunteer(post: Post) {
  give(
    if console.morning.is_staffed(post) {
      :move_volunteer(post, none)
    } else {
      :move_volunteer(none, post)
    }
  )
}
