// The piece that's being dragged.
import browser
import widgets/toasts
import ../console
import ../dialogs/modal
import ../sim/morning { Order, Problem }
import ./geometry { Point, map_top, map_width }
import ./targets { Piece, changes_nothing, order_for }

// How far a press has to go to be a drag, in the screen's pixels.
const slack = 6.0

// `pressed_at` is in the window's pixels.
data Grip { piece: Piece, pointer: Int, pressed_at: Point, is_dragged: Bool = false }

var grip: Grip? = none
pub var at = Point { x: 0.0, y: 0.0 }

// A piece is only lifted once it's dragged, so that a click or a slip leaves it where it is.
pub live piece: Piece? = if @grip is some(grip) and grip.is_dragged { grip.piece } else { none }

// What letting go now would do, and why that would be refused.
pub live order: Order? = @piece.map(held => order_for(held, @at))

pub live problem: Problem? = if @order is some(order) {
  console.morning.problem_with(order)
} else {
  none
}

// A press that picks nothing up goes on to the map's frame, which cancels any drag.
pub fn pick_up(chosen: Piece, event: PointerEvent) {
  if event.button != 0 or @grip is not none or console.morning.is_over() { return }
  if is_second_finger(event) { return }
  event.stop_propagation()
  @grip = Grip { piece: chosen, pointer: event.id, pressed_at: on_screen(event) }
}

fn is_second_finger(event: PointerEvent) -> Bool {
  event.touch and browser.event_of(event.handle)?.as<browser.PointerEvent>()?.is_primary == false
}

fn on_screen(event: PointerEvent) -> Point { Point { x: event.client_x, y: event.client_y } }

// The event has to be the map's own, since it's measured from the corner of the handler's element.
pub fn follow(event: PointerEvent) {
  if edit @grip is some(grip) and grip.pointer == event.id {
    scale = map_width / event.width
    @at = Point { x: event.x * scale, y: event.y * scale + map_top }
    if grip.pressed_at.distance_to(on_screen(event)) >= slack { grip.is_dragged = true }
  }
}

pub fn let_go(event: PointerEvent) {
  if @grip?.pointer != event.id { return }
  if @order is some(order) and not changes_nothing(order) {
    console.give(order)
  } else if @grip?.piece is some(:cones(none)) {
    toasts.show("Drag the cones onto a lane.")
  } else if @grip?.piece is some(:volunteer(none)) {
    toasts.show("Drag a volunteer to a crosswalk or a gate.")
  }

  cancel()
}

pub fn cancel() { @grip = none }

// A dialog can open in the middle of a drag, and the map would never hear the pointer being let go.
task cancel_for_dialog {
  restart on modal.shown

  cancel()
}

// A step can take away the very piece that's held, and the pointer goes with it.
live is_piece_gone = match @grip?.piece {
  some(:cones(some(gap))) => not console.pattern.cones.has(gap)
  some(:volunteer(some(post))) => not console.morning.is_staffed(post)
  else => false
}

task cancel_for_step {
  run while @is_piece_gone

  cancel()
}
