// A small, still copy of one panel.
import browser
import ../comic/shot { Shot }
import ../paint/interior { draw_shot }
import ../paint/layout { pane }
import ../paint/pen { Pen }

pub view Vignette(shot: Shot) {
  var canvas: HTMLCanvasElement? = none
  var width = 0

  task paint {
    restart on shot, @width

    element = @canvas else return
    pen = Pen.start(element) else return
    pen.at(0.0, 0.0, () => draw_shot(pen, shot, 0.0), scale: F64(@width) / pane.width)
  }

  fn follow_size(element: HTMLCanvasElement) {
    @canvas = element
    @width = element.client_width
    ResizeObserver(_ => @width = element.client_width).observe(element)
  }

  <canvas
    class="vignette"
    role="img"
    aria-label={shot.description()}
    on.mount={follow_size(element)}
  ></canvas>
}
