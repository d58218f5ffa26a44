// The large canvas, and the loop that paints it.
import browser
import ../paint/layout
import ../paint/pen { Pen }
import ../paint/picture { draw_picture }

pub view Stage() {
  <canvas id="tower" role="img" aria-label="The tower" on.mount={await animate(element)}></canvas>
}

fn animate(canvas: HTMLCanvasElement) {
  loop {
    now = await Window.next_frame()
    pen = Pen.start(canvas) else return
    (width, height) = (F64(canvas.client_width), F64(canvas.client_height))
    if width == 0.0 or height == 0.0 { continue }
    view = layout.whole_tower(width / height).sees(width / height)
    scale = height / view.height
    pen.at(
      -view.x * scale,
      -view.y * scale,
      () => draw_picture(pen, view, now / 1000.0),
      scale: scale,
    )
  }
}
