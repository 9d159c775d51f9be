// The parts of the map that never move.
import ../rules/grounds { Gate, Section, every_space, spaces }
import ./geometry { center, gate_y, map_height, map_top, map_width, space_pose }

const trees: List<(Int, Int, Int)> = [
  (738, 112, 22), (772, 96, 15), (730, 250, 17), (905, 108, 19), (936, 150, 14), (928, 262, 22),
  (892, 288, 13), (732, 440, 16), (938, 430, 18), (734, 600, 19), (936, 575, 15), (26, 14, 20),
  (70, 4, 13), (170, 16, 16), (24, 706, 19), (120, 716, 14), (176, 704, 17),
]

pub view Scenery() {
  <rect class="grass" y={map_top} width={map_width} height={map_height}/>
  <path
    class="pond"
    d="M 790 170 c 20 -34 84 -30 100 2 c 18 34 -6 70 -44 66 c -26 -2 -26 -16 -48 -22 c -18 -6 -18 -30 -8 -46 z"
  />
  <Road/>
  <rect class="paving" x="150" y="44" width="80" height="632" rx="8"/>
  <Church/>
  <Asphalt/>
  <EmergencyLane/>
  for section in Section.all { <Bays section={section}/> }
  for i, tree in trees key i { <Tree x={tree.0} y={tree.1} size={tree.2}/> }
}

view Tree(x: Int, y: Int, size: Int) {
  <circle class="shadow" cx={x + 4} cy={y + 5} r={size}/>
  <circle class="tree" cx={x} cy={y} r={size}/>
  <circle class="treetop" cx={x - size / 5} cy={y - size / 5} r={size * 3 / 5}/>
}

view Road() {
  <rect class="paving" x="974" y={map_top} width="100" height={map_height}/>
  <rect class="highway" x="982" y={map_top} width="84" height={map_height}/>
  <path class="center-line" d="M 1022 {map_top} v {map_height} m 4 0 v -{map_height}"/>
  <text class="place-name on-grass" transform="translate(966 200) rotate(-90)">"County Road"</text>
}

view Asphalt() {
  <rect class="asphalt curbed" x="224" y="18" width="474" height="684" rx="16"/>
  for gate in Gate.all {
    <path class="curb" d="M 698 {gate_y(gate) - 20.0} H 974 m 0 40 H 698"/>
    <rect class="asphalt" x="680" y={gate_y(gate) - 19.0} width="303" height="38"/>
  }
}

view EmergencyLane() {
  <rect class="asphalt" x="186" y="341" width="44" height="38" rx="4"/>
  <rect class="fire-lane" x="186" y="342" width="796" height="36"/>
  <path class="fire-line" d="M 982 342 H 186 v 36 H 982"/>
  <text class="place-name emergency" x="860" y="394">"Emergency lane"</text>
  <path class="first-aid" d="M 236 353 v 14 m -7 -7 h 14"/>
}

view Church() {
  <rect class="playground" x="14" y="52" width="130" height="108" rx="14"/>
  <text class="place-name" x="79" y="70">"Children"</text>
  <rect class="paving" x="14" y="530" width="150" height="146" rx="14"/>
  <text class="place-name" x="84" y="666">"Coffee patio"</text>
  <rect class="shadow" x="36" y="172" width="110" height="362" rx="4"/>
  <rect class="shadow" x="10" y="292" width="150" height="148" rx="4"/>
  <path class="roof" d="M 30 166 h 55 v 362 h -55 z"/>
  <path class="roof shaded" d="M 85 166 h 55 v 362 h -55 z"/>
  <path class="roof" d="M 4 286 h 150 v 74 h -150 z"/>
  <path class="roof shaded" d="M 4 360 h 150 v 74 h -150 z"/>
  <path class="ridge" d="M 85 166 v 120 m 0 148 v 94 M 4 360 h 150 M 4 286 h 150 v 148 h -150 z"/>
  <rect class="steeple" x="102" y="334" width="52" height="52" rx="3"/>
  <path class="spire" d="M 154 334 l -26 26 l -26 26 h 52 z"/>
  <path class="cross" d="M 128 345 v 30 m -10 -19 h 20"/>
}

view Bays(section: Section) {
  live middle = center(section.crosswalk())

  <g transform="translate({@middle.x} {@middle.y})">
    <path class="footpath" d="M -60 -140 v 280 M 60 -140 v 280"/>
    <path class="island" d="M -60 -18 h 41 v 36 h -41 z M 19 -18 h 41 v 36 h -41 z"/>
    <path class="zebra" d="M -16 0 h 34"/>
  </g>
  for space in every_space.filter(space => spaces[space].section == section) {
    <g transform={space_pose(space).transform()}>
      if spaces[space].is_accessible {
        <rect class="accessible-space" x="-18" y="-10" width="36" height="20"/>
        <path
          class="wheelchair"
          transform="rotate(180)"
          d="M -1 -6 v 0.1 m 0 2.9 v 4 h 4 l 2 4 M -3 -1 a 3.6 3.6 0 1 0 5 5"
        />
      }
      <path class="bay-line" d="M -17 -10 h 35 m 0 20 h -35"/>
    </g>
  }
}

pub view Rain() {
  <defs>
    <pattern id="drops" width="70" height="60" patternUnits="userSpaceOnUse">
      <path class="drops" d="M 12 4 l -3 11 M 44 18 l -3 11 M 26 38 l -3 11 M 62 44 l -3 11"/>
    </pattern>
  </defs>
  <g class="rain">
    <rect class="gloom" y={map_top} width={map_width} height={map_height}/>
    <rect fill="url(#drops)" y={map_top} width={map_width} height={map_height}/>
  </g>
}
