// The map of the lot.
import ./geometry { map_height, map_top, map_width }
import ./lanes { Lanes }
import ./scenery { Scenery }
import ./traffic { Traffic }

pub view LotMap() {
  <svg
    class="map"
    viewBox="0 {map_top} {map_width} {map_height}"
    role="img"
    aria-label="The parking lot"
  >
    <Scenery/>
    <Lanes/>
    <Traffic/>
  </svg>
}
