// The messages in the suds along the bottom of a window, and the sparkle when one hits home.
import math { tau }
import ../comic/panel { Prop }
import ./layout { pane }
import ./pen { Area, Pen, scatter }
import ./props { draw_prop }

pub data Line { words: Text, emblem: Prop }

const line_height = 24.0

// The newest line comes last, and `written` is how far it has got, from 0 to 1.
pub fn draw_soap(pen: Pen, lines: [Line], written: F64) {
  for i, line in lines {
    lines_below = lines.size - 1 - i
    top = 168.0 - line_height * F64(lines_below)
    share = if lines_below == 0 { written } else { 1.0 }
    pen.within(Area { ..pane, width: pane.width * share }, () => {
      if i == 0 { draw_suds(pen, top) }
      pen.at(0.0, top, () => draw_line(pen, line))
    })
  }
}

fn draw_line(pen: Pen, line: Line) {
  pen.at(44.0, 13.0, () => draw_prop(pen, line.emblem), scale: 0.45, turn: -0.12)
  pen.at(180.0, 14.0, () => pen.label(line.words, 0.0, 0.0, 14.0, color: "#2f7fb5"), turn: -0.015)
}

fn draw_suds(pen: Pen, top: F64) {
  pen.flat(0.0, top, pane.width, pane.height - top, "white")
  for i in 0..26 {
    x = F64(i) * 12.8
    pen.dot(x, top + 1.0, 5.0 + 6.0 * scatter(i + 3), "white")
    pen.dot(x, top - 10.0 - 22.0 * scatter(i + 50), 3.5 * scatter(i + 90), "#ffffffcc")
  }
}

// `spread` runs from 0 to 1 as the stars fly out and fade.
pub fn draw_sparkle(pen: Pen, spread: F64) {
  if not 0.0 < spread < 1.0 { return }
  for i in 0..18 {
    angle = tau * F64(i) / 18.0
    distance = 40.0 + (110.0 + 120.0 * scatter(i + 1)) * spread.sqrt()
    (x, y) = (130.0 + distance * angle.cos(), 90.0 + distance * angle.sin())
    prop: Prop = if i % 3 == 0 { :heart } else { :star }
    pen.at(
      x,
      y,
      () => draw_prop(pen, prop),
      scale: 0.7 * (1.0 - spread),
      turn: spread * (F64(i % 5) - 2.0),
    )
  }
}
