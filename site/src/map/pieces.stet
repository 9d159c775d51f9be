// The cones, and the store that they're dragged from.
import ../console
import ../sim/morning { cone_supply }
import ../words
import ./geometry { Pose, gap_pose, map_width }
import ./hand
import ./targets { Piece }

// A piece needs both handlers to keep the pointer. The map itself follows the moves.
view Draggable(piece: Piece, children: view(), ...g) {
  <g
    class="piece"
    class.lifted={hand.piece == piece}
    on.pointerdown={hand.pick_up(piece, event)}
    on.pointermove={}
    ...
  >
    children()
  </g>
}

pub view Cones() {
  for gap in console.plan.cones {
    <Draggable
      piece={:cones(gap)}
      data-cones={gap}
      data-tip="Drag these, or drop them on the grass"
    >
      <ConeLine pose={gap_pose(gap)}/>
    </Draggable>
  }
}

// Three cones across a lane, seen from above.
view ConeLine(pose: Pose) {
  <g class="cones" transform={pose.transform()}>
    <rect class="handle" x="-14" y="-22" width="28" height="44" rx="8"/>
    for y in [-12, 0, 12] {
      <rect class="cone-base" x="-5.5" y={F64(y) - 5.5} width="11" height="11" rx="2"/>
      <circle class="cone-band" cy={y} r="2.8"/>
    }
  </g>
}

pub view Store() {
  live cones_left = cone_supply - console.plan.cones.size

  <g class="store" transform="translate(760 440)">
    <rect class="shadow" x="3" y="4" width="160" height="170" rx="12"/>
    <rect class="store-floor" width="160" height="170" rx="12"/>
    <Draggable piece={:cones(none)} id="cone-store">
      <rect class="handle" x="6" y="6" width="148" height="76" rx="8"/>
      for i in 0..cone_supply {
        <g class.spent={i >= @cones_left} transform="translate({24 + 22 * i} 50)">
          <path class="cone-base" d="M -9 0 v -3 h 2.5 l 4.5 -24 h 4 l 4.5 24 h 2.5 v 3 z"/>
          <path class="cone-stripe" d="M -4.2 -14 h 8.4"/>
        </g>
      }
      <text x="80" y="72">"Drag cones · {@cones_left}"</text>
    </Draggable>
  </g>
}

// The piece that's being dragged, where it would land, with the reason if that would be refused.
pub view Preview() {
  order = hand.order else return

  <g class="preview" class.refused={hand.problem is not none}>
    match order {
      :move_cone(_, some(gap)) => <ConeLine pose={gap_pose(gap)}/>
      else => <ConeLine pose={Pose { at: hand.at }}/>
    }
    if hand.problem is some(problem) {
      <text
        class="reason"
        x={hand.at.x.clamp(220.0, map_width - 220.0)}
        y={hand.at.y + if hand.at.y < 60.0 { 52.0 } else { -40.0 }}
      >
        {words.refusal(order, problem)}
      </text>
    }
  </g>
}
