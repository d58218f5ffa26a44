// The washer's notes, stuck on the windows where someone can be found.
import ./faces { Look, draw_portrait }
import ./pen { Pen, gold, paper }

// Draws around the middle of the window's lower edge.
pub fn draw_pin(pen: Pen, look: Size, when: Str) {
  pen.ball(0.0, -112.0, 76.0, gold)
  pen.at(0.0, -112.0, () => draw_portrait(pen, Look(look)), scale: 1.6)
  pen.box(-178.0, -42.0, 356.0, 70.0, paper, corner: 20.0)
  pen.label(when, 0.0, -5.0, 50.0)
}
