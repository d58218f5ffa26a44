// The large canvas, and the loop that paints it.
import browser
import ../comic/shot { Shot, shot_at, shot_of }
import ../game
import ../paint/evening { draw_evening }
import ../paint/layout { Camera }
import ../paint/motion { Motion, settled }
import ../paint/pen { Area, Pen }
import ../paint/workday { draw_workday }
import ../rules/drama { panels_per_scene }
import ../rules/stories { week_in_room }
import ./friday

var motion = Motion { camera: layout.whole_tower(1.0) }

// This is noted as a press begins, since not every browser's click says that a finger made it.
var is_finger = false

live description = match closest_shot() {
  some(near) => "Window {near.room.label()}. {near.description()}"
  none => "The whole tower"
}

// Clicking the picture is a shortcut. The columns and the zoom have controls of their own.
pub view Stage() {
  <div class="picture" role="presentation" on.pointermove={hover(event)} on.click={click(event)}>
    <canvas
      id="tower"
      role="img"
      aria-label={@description}
      class.choosing={game.week.seat() is none}
      on.pointerdown={press(event)}
      on.mount={await animate(element)}
    ></canvas>
  </div>
}

fn closest_shot() -> Shot? {
  if game.week.seat() is some(seat) { return shot_at(game.week, seat) }
  room = try friday.attention.zoomed
  sight = week_in_room(game.week, game.stories, room) else return Shot { room }
  shot_of(game.week, room, sight, panels_per_scene)
}

fn point_under(event: PointerEvent) -> (F64, F64) {
  view = @motion.camera.sees(event.width / event.height)
  (view.x + view.width * event.x / event.width, view.y + view.height * event.y / event.height)
}

fn hover(event: PointerEvent) {
  if layout.column_at(point_under(event).0) is some(column) { game.aim_at(column) }
}

// A column is narrower than a fingertip on a phone, so a finger only aims.
fn press(event: PointerEvent) {
  @is_finger = event.touch
  if event.touch and game.week.seat() is none { hover(event) }
}

fn click(event: PointerEvent) {
  (x, y) = point_under(event)
  if game.week.is_over {
    friday.toggle_zoom(layout.room_at(x, y))
  } else if not event.touch and not @is_finger and layout.column_at(x) is some(column) {
    game.play(:drop(column))
  }
}

fn animate(canvas: HTMLCanvasElement) {
  var last_frame: F64? = none
  loop {
    now = (await Window.next_frame()) / 1000.0
    if last_frame is some(before) and not Window.matches_media("(prefers-reduced-motion: reduce)") {
      @motion.time = now
      paint(canvas, now - before)
    } else {
      paint(canvas, settled)
    }

    last_frame = now
  }
}

fn paint(canvas: HTMLCanvasElement, seconds: F64) {
  (width, height) = (F64(canvas.client_width), F64(canvas.client_height))
  if width == 0.0 or height == 0.0 { return }
  pen = Pen.start(canvas) else return

  camera = wanted_camera(width / height)
  @motion.advance(seconds, camera, game.week.seat(), game.aimed_column)
  view = @motion.camera.sees(width / height)
  scale = height / view.height
  pen.at(-view.x * scale, -view.y * scale, () => draw(pen, view), scale: scale)
}

fn draw(pen: Pen, view: Area) {
  if game.week.is_over {
    draw_evening(pen, view, game.week, game.stories, friday.attention, @motion.time)
  } else {
    draw_workday(pen, view, game.week, game.leads, @motion)
  }
}

fn wanted_camera(aspect: F64) -> Camera {
  if friday.attention.zoomed is some(room) { return layout.neighborhood(room, aspect) }
  seat = game.week.seat() else return layout.whole_tower(aspect)

  // On a large screen, style.css lays the comic strip over the left quarter of the canvas.
  covered = if Window.matches_media("(width >= 64rem) and (height >= 35rem)") { 0.25 } else { 0.0 }
  layout.close_up(seat.room, aspect, covered)
}
