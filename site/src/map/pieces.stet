// The cones and the volunteers, and the store that they're dragged from.
import ../console
import ../sim/morning { cone_supply, volunteer_count }
import ../words
import ./geometry { Point, Pose, gap_pose, map_width, post_point }
import ./hand
import ./targets { Piece, every_post }

// A piece needs both handlers to keep the pointer. The map itself follows the moves.
view Draggable(piece: Piece, children: view(), ...g) {
  <g
    class="piece"
    class.lifted={hand.piece == piece}
    on.pointerdown={hand.pick_up(piece, event)}
    on.pointermove={}
    ...
  >
    children()
  </g>
}

pub view Cones() {
  for gap in console.plan.cones {
    <Draggable
      piece={:cones(gap)}
      data-cones={gap}
      data-tip="Drag these, or drop them on the grass"
    >
      <ConeLine pose={gap_pose(gap)}/>
    </Draggable>
  }
}

// Three cones across a lane, seen from above.
view ConeLine(pose: Pose) {
  <g class="cones" transform={pose.transform()}>
    <rect class="handle" x="-14" y="-22" width="28" height="44" rx="8"/>
    for y in [-12, 0, 12] {
      <rect class="cone-base" x="-5.5" y={F64(y) - 5.5} width="11" height="11" rx="2"/>
      <circle class="cone-band" cy={y} r="2.8"/>
    }
  </g>
}

pub view Posts() {
  for i, post in every_post key i {
    at = post_point(post)
    name = words.post_name(post)
    if console.morning.is_staffed(post) {
      <Draggable piece={:volunteer(post)} data-tip="Drag to another post, or onto the grass">
        <Volunteer at={at}/>
      </Draggable>
    } else {
      <g
        class="post"
        class.wanted={hand.piece is some(:volunteer(_))}
        transform="translate({at.x} {at.y})"
        data-post={name}
        data-tip="Post a volunteer at {name}"
        on.click={console.toggle_volunteer(post)}
      >
        <circle r="12"/>
        <path d="M -5 0 h 10 M 0 -5 v 10"/>
      </g>
    }
  }
}

view Volunteer(at: Point) {
  <g class="volunteer" transform="translate({at.x} {at.y})">
    <circle class="handle" r="21"/>
    <circle class="badge-disc" r="15"/>
    <path class="vest" d="M -9 9 q 0 -10 9 -10 q 9 0 9 10 q -9 8 -18 0 z"/>
    <path class="stripes" d="M -3.5 0 v 12 M 3.5 0 v 12"/>
    <circle class="head" cy="-6" r="4.5"/>
  </g>
}

pub view Store() {
  live volunteers_left = volunteer_count - console.morning.posts.size
  live cones_left = cone_supply - console.plan.cones.size

  <g class="store" transform="translate(760 440)">
    <rect class="shadow" x="3" y="4" width="160" height="170" rx="12"/>
    <rect class="store-floor" width="160" height="170" rx="12"/>
    <Draggable piece={:cones(none)} id="cone-store">
      <rect class="handle" x="6" y="6" width="148" height="76" rx="8"/>
      for i in 0..cone_supply {
        <g class.spent={i >= @cones_left} transform="translate({24 + 22 * i} 50)">
          <path class="cone-base" d="M -9 0 v -3 h 2.5 l 4.5 -24 h 4 l 4.5 24 h 2.5 v 3 z"/>
          <path class="cone-stripe" d="M -4.2 -14 h 8.4"/>
        </g>
      }
      <text x="80" y="72">"Drag cones · {@cones_left}"</text>
    </Draggable>
    <Draggable piece={:volunteer(none)} id="volunteer-store">
      <rect class="handle" x="6" y="88" width="148" height="76" rx="8"/>
      for i in 0..volunteer_count {
        <g class.spent={i >= @volunteers_left}>
          <Volunteer at={Point { x: F64(29 + 34 * i), y: 116.0 }}/>
        </g>
      }
      <text x="80" y="153">"Drag volunteers · {@volunteers_left}"</text>
    </Draggable>
  </g>
}

// The piece that's being dragged, where it would land, with the reason if that would be refused.
pub view Preview() {
  order = hand.order else return

  <g class="preview" class.refused={hand.problem is not none}>
    match order {
      :move_cone(_, some(gap)) => <ConeLine pose={gap_pose(gap)}/>
      :move_volunteer(_, to) => <Volunteer at={to.map(post => post_point(post)) else hand.at}/>
      else => <ConeLine pose={Pose { at: hand.at }}/>
    }
    if hand.problem is some(problem) {
      <text
        class="reason"
        x={hand.at.x.clamp(220.0, map_width - 220.0)}
        y={hand.at.y + if hand.at.y < 60.0 { 52.0 } else { -40.0 }}
      >
        {words.refusal(order, problem)}
      </text>
    }
  </g>
}
