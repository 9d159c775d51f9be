// Every lane and its buttons, for a keyboard or a small screen.
import icons { Icon }
import ../console
import ../rules/grounds { Lane }
import ../toggles
import ../words

pub view LaneList() {
  <ul class="controls">
    for lane in Lane.all { <LaneRow lane={lane}/> }
  </ul>
}

view LaneRow(lane: Lane) {
  live is_clearing = console.pattern.clearing.has(lane)

  <li data-lane={lane.name}>
    <span>
      {lane.title}
      <small class.warning={@is_clearing}>
        if @is_clearing {
          "Reverses after {console.morning.cars_left_in(lane).with_noun("car", "cars")}"
        } else {
          {words.direction(lane, console.pattern.way(lane))}
        }
      </small>
    </span>
    <button
      class="small"
      aria-label="Cones on {lane.title}"
      aria-pressed={lane.gaps().any(gap => console.pattern.cones.has(gap))}
      disabled={console.morning.is_over()}
      on.click={toggles.toggle_cones(lane)}
    >
      <Icon name={icons.traffic_cone}/>
      "Cones"
    </button>
    <button
      class="small"
      aria-label={
        if @is_clearing { "Call off reversing {lane.title}" } else { "Reverse {lane.title}" }
      }
      disabled={console.morning.is_over()}
      on.click={toggles.toggle_reversal(lane)}
    >
      <Icon name={icons.arrow_left_right}/>
      if @is_clearing { "Call off" } else { "Reverse" }
    </button>
  </li>
}
