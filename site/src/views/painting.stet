// The loop that paints the large canvas, and the camera that it paints through.
import browser
import ../game
import ../paint/evening { draw_evening }
import ../paint/layout { Camera }
import ../paint/motion { Motion, settled }
import ../paint/pen { Area, Pen }
import ../paint/workday { draw_workday }
import ./friday

var motion = Motion { camera: layout.whole_tower(1.0) }

// Gives the part of the drawing that a canvas of this shape is showing now.
pub fn area_in_view(aspect: F64) -> Area { @motion.camera.sees(aspect) }

pub fn animate(canvas: HTMLCanvasElement) {
  var last_frame: F64? = none
  loop {
    now = (await Window.next_frame()) / 1000.0
    if last_frame is some(before) and not Window.matches_media("(prefers-reduced-motion: reduce)") {
      @motion.time = now
      paint(canvas, now - before)
    } else {
      paint(canvas, settled)
    }

    last_frame = now
  }
}

fn paint(canvas: HTMLCanvasElement, seconds: F64) {
  (width, height) = (F64(canvas.client_width), F64(canvas.client_height))
  if width == 0.0 or height == 0.0 { return }
  pen = Pen.start(canvas) else return

  camera = wanted_camera(canvas, width / height)
  @motion.advance(seconds, camera, game.week.seat(), game.aimed_column)
  view = area_in_view(width / height)
  scale = height / view.height
  pen.at(-view.x * scale, -view.y * scale, () => draw(pen, view), scale: scale)
}

fn draw(pen: Pen, view: Area) {
  if game.week.is_over {
    draw_evening(pen, view, game.week, game.stories, friday.attention, @motion.time)
  } else {
    draw_workday(pen, view, game.week, game.leads, @motion)
  }
}

fn wanted_camera(canvas: HTMLCanvasElement, aspect: F64) -> Camera {
  if friday.attention.zoomed is some(room) { return layout.neighborhood(room, aspect) }
  seat = game.week.seat() else return layout.whole_tower(aspect)
  layout.close_up(seat.room, aspect, strip_share(canvas))
}

// Says how much of the canvas's width, on the left, is under the comic strip in this layout.
fn strip_share(canvas: HTMLCanvasElement) -> F64 {
  share = window.get_computed_style(canvas).get_property_value("--strip-share")
  share.trim().to_float() else panic("style.css gives the stage a --strip-share")
}
