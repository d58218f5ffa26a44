// What a mouse, a pen or a finger does on the large canvas.
import ../game
import ../paint/layout
import ./friday
import ./painting

var was_pressed_by_finger = false

pub fn aim(event: PointerEvent) {
  if layout.column_at(place_under(event).0) is some(column) { game.aim_at(column) }
}

// A finger can't hover, so it aims as it comes down.
pub fn press(event: PointerEvent) {
  @was_pressed_by_finger = event.touch
  if event.touch and game.week.seat() is none { aim(event) }
}

// A column is narrower than a fingertip on a phone, so a finger never chooses one.
pub fn click(event: PointerEvent) {
  (x, y) = place_under(event)
  if game.week.is_over {
    friday.toggle_zoom(layout.room_at(x, y))
  } else if not is_by_finger(event) and layout.column_at(x) is some(column) {
    game.play(:drop(column))
  }
}

// Not every browser's click says that a finger made it, so the press is remembered. That isn't
// enough by itself, since a mouse may have been pressed while the finger was down.
fn is_by_finger(click: PointerEvent) -> Bool { click.touch or @was_pressed_by_finger }

fn place_under(event: PointerEvent) -> (F64, F64) {
  view = painting.area_in_view(event.width / event.height)
  (view.x + view.width * event.x / event.width, view.y + view.height * event.y / event.height)
}
