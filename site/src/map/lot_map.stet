// The map of the lot.
import ../console
import ./geometry { map_height, map_top, map_width }
import ./hand
import ./lanes { Lanes }
import ./pieces { Cones, Posts, Preview, Store }
import ./scenery { Rain, Scenery }
import ./signs { Signs }
import ./traffic { Traffic }

pub view LotMap() {
  <svg
    class="map"
    viewBox="0 {map_top} {map_width} {map_height}"
    class.dragging={hand.piece is not none}
    on.pointermove={hand.follow(event)}
    on.pointerup={hand.let_go(event)}
    on.pointercancel={hand.cancel()}
    role="img"
    aria-label="The parking lot"
  >
    <Scenery/>
    if console.morning.sunday == :rainy { <Rain/> }
    <Lanes/>
    <Store/>
    <Traffic/>
    <Signs/>
    <Cones/>
    <Posts/>
    <Preview/>
  </svg>
}
