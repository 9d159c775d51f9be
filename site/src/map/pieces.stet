// The cones and the volunteers, and the store that they're dragged from.
import ../console
import ../sim/morning { cone_supply, every_post, volunteer_count }
import ../toggles
import ../words
import ./geometry { Point, Pose, cone_pose, map_width, post_point }
import ./hand
import ./targets { Piece }

// A piece needs both pointer handlers to keep the pointer. The map itself follows the moves. A
// finger on it mustn't scroll the page, and `touch-action` does nothing inside an <svg>.
view Draggable(piece: Piece, children: view(), ...g) {
  <g
    class="piece"
    class.lifted={hand.piece == piece}
    on.pointerdown={hand.pick_up(piece, event)}
    on.pointermove={}
    on.touchmove.prevent={}
    ...
  >
    children()
  </g>
}

pub view Cones() {
  for gap in console.pattern.cones {
    <Draggable
      piece={:cones(gap)}
      data-cones={gap}
      data-tip="Drag these, or drop them on the grass"
    >
      <ConeLine pose={cone_pose(gap)}/>
    </Draggable>
  }
}

// Three cones across a lane. They're drawn upright, whichever way the lane runs.
view ConeLine(pose: Pose) {
  <g class="cones" transform={pose.transform()}>
    <rect class="handle" x="-15" y="-24" width="30" height="48" rx="8"/>
    for across in [-13, 0, 13] {
      <g transform="translate(0 {across}) rotate({-pose.angle}) translate(0 9) scale(0.72)">
        <Cone/>
      </g>
    }
  </g>
}

view Cone() {
  <path class="cone" d="M -9 0 v -3 h 2.5 l 4.5 -24 h 4 l 4.5 24 h 2.5 v 3 z"/>
  <path class="cone-stripe" d="M -4.2 -14 h 8.4"/>
}

pub view Posts() {
  for i, post in every_post key i {
    at = post_point(post)
    name = words.post_name(post)
    if console.morning.is_staffed(post) {
      <Draggable piece={:volunteer(post)} data-tip="Drag to another post, or onto the grass">
        <Volunteer at={at}/>
      </Draggable>
    } else {
      <g
        class="post"
        role="presentation"
        class.wanted={hand.piece is some(:volunteer(_))}
        transform="translate({at.x} {at.y})"
        data-post={name}
        data-tip="Post a volunteer at {name}"
        on.click={toggles.toggle_volunteer(post)}
      >
        <circle r="12"/>
        <path d="M -5 0 h 10 M 0 -5 v 10"/>
      </g>
    }
  }
}

view Volunteer(at: Point) {
  <g class="volunteer" transform="translate({at.x} {at.y})">
    <circle class="handle" r="21"/>
    <circle class="badge-disc" r="15"/>
    <path class="vest" d="M -9 9 q 0 -10 9 -10 q 9 0 9 10 q -9 8 -18 0 z"/>
    <path class="stripes" d="M -3.5 0 v 12 M 3.5 0 v 12"/>
    <circle class="head" cy="-6" r="4.5"/>
  </g>
}

pub view Store() {
  live volunteers_left = volunteer_count - console.morning.posts.size
  live cones_left = cone_supply - console.pattern.cones.size

  <g class="store" transform="translate(760 440)">
    <rect class="shadow" x="3" y="4" width="160" height="170" rx="12"/>
    <rect class="store-floor" width="160" height="170" rx="12"/>
    <Draggable piece={:cones(none)} id="cone-store">
      <rect class="handle" x="6" y="6" width="148" height="76" rx="8"/>
      for i in 0..cone_supply {
        <g class.spent={i >= @cones_left} transform="translate({24 + 22 * i} 50)">
          <Cone/>
        </g>
      }
      <text x="80" y="72">"Drag cones · {@cones_left}"</text>
    </Draggable>
    <Draggable piece={:volunteer(none)} id="volunteer-store">
      <rect class="handle" x="6" y="88" width="148" height="76" rx="8"/>
      for i in 0..volunteer_count {
        <g class.spent={i >= @volunteers_left}>
          <Volunteer at={Point { x: F64(29 + 34 * i), y: 116.0 }}/>
        </g>
      }
      <text x="80" y="153">"Drag volunteers · {@volunteers_left}"</text>
    </Draggable>
  </g>
}

// The piece that's being dragged, where it would land, with the reason if that would be refused.
pub view Preview() {
  order = hand.order else return

  <g class="preview" class.refused={hand.problem is not none}>
    match order {
      :move_cone(_, some(gap)) => <ConeLine pose={cone_pose(gap)}/>
      :move_volunteer(_, to) => <Volunteer at={to.map(post => post_point(post)) else hand.at}/>
      else => <ConeLine pose={Pose { at: hand.at }}/>
    }
    if hand.problem is some(problem) {
      <Reason text={words.refusal(order, problem)} near={hand.at}/>
    }
  </g>
}

view Reason(text: Str, near: Point) {
  live half_width = F64(text.char_count()) * 4.2 + 14.0
  live x = near.x.clamp(@half_width, map_width - @half_width)
  live y = near.y + if near.y < 70.0 { 56.0 } else { -56.0 }

  <g class="reason" transform="translate({@x} {@y})">
    <rect x={-@half_width} y="-16" width={2.0 * @half_width} height="32" rx="16"/>
    <text y="5.5">{text}</text>
  </g>
}
