// The signs that name the sections and direct arrivals to them.
import ../console
import ../rules/grounds { Gate, center_row }
import ../rules/layout { is_exit }
import ../sim/directions { Outlook }
import ../sim/morning { Morning }
import ./geometry { center, gate_y }

pub view Signs() {
  live outlooks = console.morning.outlooks(false)

  for i, outlook in @outlooks key i {
    <SectionSign outlook={outlook} is_open={console.morning.is_open(outlook.section)}/>
  }
  for gate in Gate.all {
    <GateSign gate={gate} message={gate_message(console.morning, gate)}/>
  }
  if console.morning.now == 0 { <Welcome/> }
  if not console.morning.line.is_empty() {
    <g class="sign road-count" transform="translate(1024 720)">
      <rect x="-54" y="-13" width="108" height="26" rx="13"/>
      <text y="5">"{console.morning.line.size} waiting"</text>
    </g>
  }
}

view SectionSign(outlook: Outlook, is_open: Bool) {
  live is_north = outlook.section.crosswalk().row < center_row

  <g
    class="sign section-sign"
    class.full={not is_open or outlook.room() <= 0}
    transform="translate({center(outlook.section.crosswalk()).x} {if @is_north { 1 } else { 719 }})"
  >
    <rect x="-54" y="-12" width="108" height="24" rx="12"/>
    <text class="letter" x="-39" y="6">{outlook.section.letter}</text>
    <text x="10" y="5">
      if not is_open {
        "closed"
      } else if outlook.room() > 0 {
        "room for {outlook.room()}"
      } else {
        "full"
      }
    </text>
  </g>
}

type Message = park_in(letter: Text) | exit | closed

fn gate_message(morning: Morning, gate: Gate) -> Message {
  if morning.way_in(gate) is some(spot) and morning.destination(spot, false) is some(goal) {
    return :park_in(goal.section.letter)
  }

  pattern = morning.lot.layout.pattern
  is_open = gate.drive.gaps().all(gap => pattern.move_across(gap) is not none)
  if is_open and is_exit(gate.drive, pattern.way(gate.drive)) { :exit } else { :closed }
}

view GateSign(gate: Gate, message: Message) {
  <g
    class="sign gate-sign"
    class.directing={message is :park_in(_)}
    transform="translate(770 {gate_y(gate) + if gate == :north { 38.0 } else { -38.0 }})"
  >
    <rect x="-52" y="-13" width="104" height="26" rx="5"/>
    <text y="5">
      match message {
        :park_in(letter) => "Park in {letter}"
        :exit => "Exit"
        :closed => "Closed"
      }
    </text>
  </g>
}

// What to do first. It covers the pond until the clock starts.
view Welcome() {
  <g class="welcome" transform="translate(718 104)">
    <rect class="shadow" x="3" y="4" width="232" height="186" rx="12"/>
    <rect class="store-floor" width="232" height="186" rx="12"/>
    <text class="heading" x="16" y="32">"You lead the team"</text>
    <text x="16" y="60">"Keep the line off the road."</text>
    <text x="16" y="92">"Click a lane to reverse it."</text>
    <text x="16" y="114">"Drag cones and volunteers."</text>
    <text x="16" y="136">"Watch the forecast change."</text>
    <text class="last" x="16" y="168">"Then press Start."</text>
  </g>
}
