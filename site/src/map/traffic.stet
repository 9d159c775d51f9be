// The cars and the people.
import ../console
import ../notices
import ../playback
import ./figures { CarFigure, FamilyFigure }
import ./hand

live cut_off = if hand.problem is some(:unsafe(:cuts_off(cars))) { cars } else { notices.cut_off }

pub view Traffic() {
  live parked = figures.parked_cars(console.morning)
  live moving = figures.moving_cars(console.morning, playback.fraction)
  live on_foot = figures.families_on_foot(console.morning, playback.fraction)

  <g class="parked">
    for car in @parked { <Car car={car}/> }
  </g>
  <g class="moving">
    for car in @moving { <Car car={car}/> }
  </g>
  for family in @on_foot { <People family={family}/> }
}

view Car(car: CarFigure) {
  <g
    class="car service-{car.service.name} shade-{car.id % 4} lights-{car.lights.name}"
    class.cut-off={@cut_off.has(car.id)}
    transform={car.pose.transform()}
  >
    <rect class="body" x="-16" y="-7.5" width="32" height="15" rx="4.5"/>
    <path
      class="glass"
      d="M 4 -5.5 l 4.5 -0.5 q 2 6 0 12 l -4.5 -0.5 z M -9 -5 l -3.5 -0.5 q -1 5.5 0 11 l 3.5 -0.5 z"
    />
    if car.lights != :off { <path class="lamps" d="M -16 -6 v 3 m 0 6 v 3"/> }
    if car.has_permit {
      <circle class="permit" cx={if car.sent_to is none { -2.5 } else { 12.0 }} r="3.4"/>
    }
    if car.sent_to is some(section) {
      <text y="4.3" transform="translate(-2.5 0) rotate({(-car.pose.angle).to_fixed(0)})">
        {section.letter}
      </text>
    }
  </g>
}

view People(family: FamilyFigure) {
  <g
    class="people service-{family.service.name}"
    transform="translate({family.at.x.to_fixed(1)} {family.at.y.to_fixed(1)})"
  >
    <circle r="3.6"/>
    for child in 0..family.children {
      <circle r="2.3" cx={5 * child - 5} cy={if child == 1 { 7 } else { 5 }}/>
    }
  </g>
}
