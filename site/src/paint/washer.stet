// The washer, seen from behind, with the seat and its rope.
import ./layout { pane }
import ./motion { Motion }
import ./pen { Pen, gold, paper }

const overalls = "#1f6f6b"
const skin = "#c98f66"
const steel = "#b9c2cc"
const pulley_y = -275.0

pub fn draw_washer(pen: Pen, motion: Motion) {
  x = motion.seat_x - 22.0
  y = motion.seat_y + 40.0
  pen.tube("M{x - 90.0} -12V{pulley_y}H{x}M{x - 90.0} {pulley_y + 60.0}l60-60", gold, 12.0)
  pen.tube("M{x} {pulley_y}V{y}", paper, 2.0)
  pen.ball(x, pulley_y, 16.0, steel)

  swing =
    0.012 * (motion.time * 1.3).sin() + 0.05 * (motion.age * 6.0).sin() * (-2.5 * motion.age).exp()
  pen.at(x, y, () => {
    draw_tool_arm(pen, motion)
    draw_body(pen, motion.time)
    draw_seat(pen, motion.time)
  }, turn: swing)
}

// From here on, the origin is the ring that the seat hangs from.
fn draw_tool_arm(pen: Pen, motion: Motion) {
  is_tapping = motion.stop?.deed == :tap and motion.age < 0.6
  reach = min(motion.wiped(), motion.written())
  hand_x = if is_tapping { 50.0 + 6.0 * (motion.age * 32.0).sin() } else { 42.0 }
  hand_y = if is_tapping or reach < 1.0 { 78.0 } else { 116.0 }
  if is_tapping {
    pen.tube("M68 62l9-10M74 77h13M68 92l9 10", paper, 2.0)
  } else if reach < 1.0 {
    blade = 22.0 + pane.width * reach
    top = if motion.written() < 1.0 { 124.0 } else { -34.0 }
    pen.tube("M{hand_x} {hand_y}L{blade} {(top + 154.0) / 2.0}", steel, 3.0)
    pen.tube("M{blade} {top}V154", gold, 4.0)
  } else {
    pen.tube("M40 124l8-30", steel, 3.0)
    pen.tube("M35 89l27 7", gold, 3.0)
  }

  pen.tube("M14 98Q28 118 {hand_x} {hand_y}", gold, 9.0)
  pen.ball(hand_x, hand_y, 6.0, skin)
}

fn draw_body(pen: Pen, time: F64) {
  for side in [-1.0, 1.0] {
    foot = side * 10.0 + 5.0 + 3.0 * (time * 2.0 + side).sin()
    pen.tube("M{side * 9.0} 140L{foot} 178", overalls, 12.0)
    pen.box(foot - 8.0, 177.0, 21.0, 10.0, "#6b4535", corner: 5.0)
  }

  pen.tube("M-14 98Q-36 104 -26 80", gold, 9.0)
  pen.box(-20.0, 86.0, 40.0, 54.0, gold, corner: 14.0)
  pen.shape("M-21 143v-22h8l-2-32h7l8 20l8-20h7l-2 32h8v22z", overalls)
  pen.ball(17.0, 74.0, 4.0, skin)
  pen.ball(1.0, 71.0, 17.0, skin)
  pen.shape("M-16 68h17v8l-7 2l-3 7q-8-5-7-17z", "#6b4535")
  pen.line("M10 71v2M8 81q3 1 5-1")
  pen.shape("M-16 69a17 17 0 0 1 33-6l13 4z", "#d9453b")
}

fn draw_seat(pen: Pen, time: F64) {
  pen.tube("M-30 146L-25 44L0 0L27 44L30 146", paper, 1.0)
  pen.ball(0.0, 0.0, 5.0, steel)
  pen.ball(-26.0, 79.0, 6.0, skin)
  pen.box(-35.0, 142.0, 70.0, 9.0, "#c58f52")
  pen.line("M-41 168l12-17l12 17")
  for i in 0..3 {
    pen.ball(-37.0 + 8.0 * F64(i), 167.0 - 3.0 * F64(i % 2), 5.0, "white")
  }

  pen.shape("M-42 168h26l-3 24h-20z", "#6fa8dc")
  for i in 0..3 {
    rise = (time * 0.25 + F64(i) / 3.0).floor_mod(1.0)
    x = -40.0 + 5.0 * (rise * 9.0 + F64(i)).sin()
    pen.faded(1.0 - rise, () => pen.dot(x, 160.0 - 80.0 * rise, 2.5 + F64(i), "#ffffffcc"))
  }
}
