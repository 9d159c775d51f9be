// The arrows on the lanes. A click on a lane reverses it, and the panel's list has a button that
// does the same.
import ../console
import ../rules/grounds { Lane }
import ../toggles
import ./geometry { arrows_on }

pub view Lanes() {
  for lane in Lane.all {
    <LaneArrows
      lane={lane}
      is_reversed={console.pattern.reversed.has(lane)}
      is_clearing={console.pattern.clearing.has(lane)}
    />
  }
}

view LaneArrows(lane: Lane, is_reversed: Bool, is_clearing: Bool) {
  live arrows = arrows_on(lane, is_reversed)
  live first = @arrows.first
  live last = @arrows.last

  <g
    class="lane"
    role="presentation"
    class.reversed={is_reversed}
    class.clearing={is_clearing}
    data-lane={lane.name}
    data-tip={if is_clearing { "Call off reversing {lane.title}" } else { "Reverse {lane.title}" }}
    on.click={toggles.toggle_reversal(lane)}
  >
    <rect
      x={min(@first.x, @last.x) - if @first.x == @last.x { 18.0 } else { 0.0 }}
      y={min(@first.y, @last.y) - if @first.y == @last.y { 18.0 } else { 0.0 }}
      width={max((@last.x - @first.x).abs(), 36.0)}
      height={max((@last.y - @first.y).abs(), 36.0)}
      rx="6"
    />
    for i, pose in @arrows.poses key i {
      <path class="arrow" transform={pose.transform()} d="M -3 -7 l 6 7 l -6 7"/>
    }
  </g>
}
