// What dropping a piece at some point on the map would mean.
import ../rules/grounds { Gap, every_gap }
import ../sim/morning { Order, Post, every_post }
import ./geometry { Point, cone_pose, post_point }

// `from` is where the piece stands, and is none for one that's in the store.
pub type Piece = cones(from: Gap?) | volunteer(from: Post?)

const cone_reach = 32.0
const volunteer_reach = 52.0

// A piece that's dropped out of reach of anywhere it could stand goes back to the store.
pub fn order_for(piece: Piece, at: Point) -> Order {
  match piece {
    :cones(from) =>
      :move_cone(from, nearest(every_gap, gap => cone_pose(gap).at.distance_to(at), cone_reach))
    :volunteer(from) => :move_volunteer(
      from,
      nearest(every_post, post => post_point(post).distance_to(at), volunteer_reach),
    )
  }
}

fn nearest<T: Copy + Owned>(places: [T], distance: fn(T) -> F64, reach: F64) -> T? {
  best = try places.min_by(place => distance(place).to_int_clamped(0, 10_000))
  if distance(best) <= reach { best } else { none }
}

pub fn changes_nothing(order: Order) -> Bool {
  match order {
    :move_cone(from, to) => from == to
    :move_volunteer(from, to) => from == to
    else => false
  }
}
