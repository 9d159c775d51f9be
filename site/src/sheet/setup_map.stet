// The lot as it's set up at 10:30, in black lines that any printer can manage.
import ../map/geometry { Point, arrows_on, center, cone_pose, gate_y, lane_line, post_point }
import ../rules/grounds { Gate, Lane, Section }
import ../rules/layout { Pattern }
import ../sim/roster { every_volunteer }
import ../words
import ./duties { Duty, post_at }

pub view SetupMap(pattern: Pattern, duties: List<Duty>) {
  <figure class="setup">
    <svg viewBox="40 -16 1030 752" role="img" aria-label="The lot at 10:30">
      <Landmarks/>
      for lane in Lane.all { <path class="edges" d={line_of(lane)}/> }
      for lane in Lane.all { <path class="surface" d={line_of(lane)}/> }
      for lane in Lane.all {
        <Chevrons lane={lane} is_reversed={pattern.reversed.has(lane)}/>
      }
      <EmergencyLane/>
      <Names/>
      for gap in pattern.cones {
        pose = cone_pose(gap)
        <g class="cone-mark" data-place={words.gap_name(gap)} transform={pose.transform()}>
          <rect x="-11" y="-31" width="22" height="62" rx="4"/>
          for across in [-19, 0, 19] {
            <path
              transform="translate(0 {across}) rotate({-pose.angle})"
              d="M 0 -8 l 8 16 h -16 z"
            />
          }
        </g>
      }
      for number in every_volunteer {
        post = post_at(duties, number, 0) else continue
        at = post_point(post)
        <g class="number" data-place={words.post_name(post)} transform="translate({at.x} {at.y})">
          <circle r="17"/>
          <text y="8">{number}</text>
        </g>
      }
    </svg>
    <figcaption>
      "Heavy dashes enclose the emergency lane, which is the Main drive and the whole Center lane. A black lane runs against its painted arrows. Triangles are cones, and a numbered circle is a volunteer. Stripes are crosswalks, which have their aisles' letters."
    </figcaption>
  </figure>
}

fn line_between(from: Point, to: Point) -> Text { "M {from.x} {from.y} L {to.x} {to.y}" }

fn line_of(lane: Lane) -> Text {
  (start, end) = lane_line(lane)
  line_between(start, end)
}

view Chevrons(lane: Lane, is_reversed: Bool) {
  live arrows = arrows_on(lane, is_reversed)

  <g class="way" class.turned={is_reversed} data-way={lane.name}>
    if is_reversed {
      <path class="band" d={line_between(@arrows.first, @arrows.last)}/>
    }
    for i, pose in @arrows.poses key i {
      <path class="chevron" transform={pose.transform()} d="M -4 -8 l 8 8 l -8 8"/>
    }
  </g>
}

// It's drawn over the arrows, so that it shows round a black lane too.
view EmergencyLane() {
  live west = lane_line(:center_ab).1
  live east = lane_line(:main_drive).0
  live border = "M {@east.x + 15.0} {@east.y - 16.0} H {@west.x - 16.0} v 32 H {@east.x + 15.0}"

  <g class="emergency-lane">
    <path class="blank" d={@border}/>
    <path class="dashes" d={@border}/>
    <text x="830" y="406">"Emergency lane"</text>
    <text class="after" x="254" y="394">"Emergency"</text>
    <text class="after" x="254" y="418">"lane"</text>
  </g>
}

view Landmarks() {
  <rect class="outline" x="44" y="150" width="56" height="420"/>
  <text transform="translate(80 360) rotate(-90)">"Church"</text>
  <rect class="outline" x="1016" y="-14" width="50" height="748"/>
  <text transform="translate(1049 360) rotate(-90)">"County Road"</text>
  <path class="outline" d="M 820 220 v -70 m -10 16 l 10 -16 l 10 16"/>
  <text x="820" y="246">"North"</text>
}

view Names() {
  for section in Section.all {
    at = center(section.crosswalk())
    <path class="crossing" d="M {at.x - 14.0} {at.y} h 29"/>
    <text transform="translate({at.x - 28.0} {at.y}) rotate(-90)">{section.aisle.title}</text>
  }
  for gate in Gate.all {
    y = gate_y(gate) + if gate == :north { 44.0 } else { -28.0 }
    <text class="before" x="678" y={y}>{gate.drive.title}</text>
    <text class="after" x="936" y={y}>{words.post_name(:gate(gate))}</text>
  }
  for (name, y) in [("North lane", 48), ("Center lane", 368), ("South lane", 688)] key y {
    <text class="after" x="254" y={y}>{name}</text>
  }

  // A lane between two aisles is marked with the letters that end its name.
  for lane in Lane.all {
    (_, some(letters)) = lane.title.cut_text(" lane ") else continue
    (start, end) = lane_line(lane)
    at = (start + end) * 0.5
    <text x={at.x} y={at.y + if lane.start.1 > grounds.center_row { 42.0 } else { -26.0 }}>
      {letters}
    </text>
  }
}
