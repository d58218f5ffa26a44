// A small, still copy of one panel.
import browser
import ../comic/shot { Shot }
import ../paint/interior { draw_shot }
import ../paint/layout { pane }
import ../paint/pen { Pen }

pub view Vignette(shot: Shot) {
  var canvas: HTMLCanvasElement? = none
  var width = 0

  // A browser that has restarted its graphics gives each canvas back blank.
  var times_restored = 0

  task paint {
    restart on shot, @width, @times_restored

    element = @canvas else return
    pen = Pen.start(element) else return
    pen.at(0.0, 0.0, () => draw_shot(pen, shot, 0.0), scale: F64(@width) / pane.width)
  }

  fn follow(element: HTMLCanvasElement) {
    @canvas = element
    @width = element.client_width
    ResizeObserver(_ => @width = element.client_width).observe(element)
    element.on_contextrestored(_ => @times_restored += 1)
  }

  <canvas
    class="vignette"
    role="img"
    aria-label={shot.description()}
    on.mount={follow(element)}
  ></canvas>
}
