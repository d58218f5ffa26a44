// The large canvas, and the loop that paints it.
import browser
import ../comic/shot { shot_at }
import ../game
import ../paint/layout { Camera }
import ../paint/motion { Motion, settled }
import ../paint/pen { Pen }
import ../paint/picture { draw_picture }
import ../rules/tower { Column }

var motion = Motion { camera: layout.whole_tower(1.0) }

live description = match game.week.seat() {
  some(seat) => "Window {seat.room.label()}. {shot_at(game.week, seat).description()}"
  none => "The whole tower"
}

pub view Stage() {
  <canvas
    id="tower"
    role="img"
    aria-label={@description}
    class.choosing={game.week.seat() is none}
    on.mount={await animate(element)}
    on.pointermove={if column_under(event) is some(column) { game.aim_at(column) }}
    on.click={if column_under(event) is some(column) { game.play(:drop(column)) }}
  ></canvas>
}

fn column_under(event: PointerEvent) -> Column? {
  view = @motion.camera.sees(event.width / event.height)
  layout.column_at(view.x + view.width * event.x / event.width)
}

fn animate(canvas: HTMLCanvasElement) {
  var last_frame: F64? = none
  loop {
    now = (await Window.next_frame()) / 1000.0
    if last_frame is some(before) and not Window.matches_media("(prefers-reduced-motion: reduce)") {
      @motion.time = now
      paint(canvas, now - before)
    } else {
      paint(canvas, settled)
    }

    last_frame = now
  }
}

fn paint(canvas: HTMLCanvasElement, seconds: F64) {
  (width, height) = (F64(canvas.client_width), F64(canvas.client_height))
  if width == 0.0 or height == 0.0 { return }
  pen = Pen.start(canvas) else return

  camera = wanted_camera(width / height)
  @motion.advance(seconds, camera, game.week.seat(), game.aimed_column)
  view = @motion.camera.sees(width / height)
  scale = height / view.height
  pen.at(
    -view.x * scale,
    -view.y * scale,
    () => draw_picture(pen, view, game.week, game.leads, @motion),
    scale: scale,
  )
}

fn wanted_camera(aspect: F64) -> Camera {
  seat = game.week.seat() else return layout.whole_tower(aspect)

  // On a wide screen, style.css lays the comic strip over the left quarter of the canvas.
  covered = if Window.matches_media("(width >= 60rem)") { 0.25 } else { 0.0 }
  layout.close_up(seat.room, aspect, covered)
}
