// The piece that's being dragged.
import widgets/toasts
import ../console
import ../sim/morning { Order, Problem }
import ./geometry { Point, map_top, map_width }
import ./targets { Piece, changes_nothing, order_for }

data Grip { piece: Piece, pointer: Int, has_moved: Bool = false }

var grip: Grip? = none
pub var at = Point { x: 0.0, y: 0.0 }

// A piece is only lifted once the pointer has moved, so that a click leaves it where it is.
pub live piece: Piece? = if @grip is some(grip) and grip.has_moved { grip.piece } else { none }

// What letting go now would do, and why that would be refused.
pub live order: Order? = @piece.map(held => order_for(held, @at))

pub live problem: Problem? = if @order is some(order) {
  console.morning.problem_with(order)
} else {
  none
}

pub fn pick_up(chosen: Piece, event: PointerEvent) {
  if event.button != 0 or @grip is not none or console.morning.is_over() { return }
  event.stop_propagation()
  @grip = Grip { piece: chosen, pointer: event.id }
}

// The event has to be the map's own, since it's measured from the corner of the handler's element.
pub fn follow(event: PointerEvent) {
  if edit @grip is some(grip) and grip.pointer == event.id {
    scale = map_width / event.width
    @at = Point { x: event.x * scale, y: event.y * scale + map_top }
    grip.has_moved = true
  }
}

pub fn let_go(event: PointerEvent) {
  if @grip?.pointer != event.id { return }
  if @order is some(order) and not changes_nothing(order) {
    console.give(order)
  } else if @grip?.piece is some(:cones(none)) {
    toasts.show("Drag the cones onto a lane.")
  } else if @grip?.piece is some(:volunteer(none)) {
    toasts.show("Drag a volunteer to a crosswalk or a gate.")
  }

  cancel()
}

pub fn cancel() { @grip = none }

// A dialog can open in the middle of a drag, and the map would never hear the pointer being let go.
task cancel_for_dialog {
  restart on console.dialog

  cancel()
}

// A step can take away the very piece that's held, and the pointer goes with it.
live is_piece_gone = match @grip?.piece {
  some(:cones(some(gap))) => not console.plan.cones.has(gap)
  some(:volunteer(some(post))) => not console.morning.is_staffed(post)
  else => false
}

task cancel_for_step {
  run while @is_piece_gone

  cancel()
}
