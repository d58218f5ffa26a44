// A whole person, standing on the origin and facing right.
import ../comic/panel { Panel, Pose }
import ./faces { Look, draw_head }
import ./pen { Pen, ink }
import ./props { draw_prop }

// The hands are measured from the hips. `lean` and `nod` are in radians, and `energy` is how much
// the figure fidgets.
type Stance {
  back_hand: (F64, F64),
  front_hand: (F64, F64),
  hips: F64 = 36.0,
  stride: F64 = 10.0,
  lean: F64 = 0.0,
  nod: F64 = 0.0,
  energy: F64 = 1.0,
}

table stance_of(pose: Pose) -> Stance {
  :stand   => Stance { back_hand: (-28.0, -2.0), front_hand: (28.0, -2.0) }
  :hold    => Stance { back_hand: (20.0, -14.0), front_hand: (46.0, -18.0), nod: 0.1 }
  :reach   => Stance { back_hand: (-26.0, -6.0), front_hand: (58.0, -42.0), lean: 0.16, energy: 2.0 }
  :ponder  => Stance { back_hand: (14.0, -16.0), front_hand: (18.0, -50.0), nod: -0.12 }
  :clutch  => Stance { back_hand: (-29.0, -72.0), front_hand: (30.0, -72.0), lean: -0.07, energy: 1.6 }
  :slump   => Stance { back_hand: (-6.0, 10.0), front_hand: (34.0, 2.0), hips: 30.0, lean: 0.22, nod: 0.25, energy: 0.6 }
  :search  => Stance { back_hand: (26.0, -12.0), front_hand: (46.0, -44.0), hips: 22.0, stride: 22.0, lean: 0.75, nod: -0.4, energy: 2.2 }
  :cheer   => Stance { back_hand: (-46.0, -84.0), front_hand: (47.0, -84.0), stride: 15.0, nod: -0.1, energy: 3.2 }
  :shrug   => Stance { back_hand: (-50.0, -42.0), front_hand: (50.0, -42.0), nod: -0.16, energy: 1.5 }
  :wave    => Stance { back_hand: (-28.0, -2.0), front_hand: (52.0, -62.0), energy: 2.8 }
  :run     => Stance { back_hand: (-42.0, -22.0), front_hand: (46.0, -30.0), hips: 32.0, stride: 27.0, lean: 0.2, energy: 3.6 }
  :whisper => Stance { back_hand: (-26.0, -6.0), front_hand: (27.0, -60.0), lean: 0.12, nod: 0.08, energy: 0.8 }
}

pub fn draw_figure(pen: Pen, look: Look, panel: Panel, time: F64) {
  stance = stance_of(panel.pose)
  fidget = stance.energy * (time * 2.2 * stance.energy).sin()
  hips = -stance.hips + 0.6 * fidget
  for side in [-1.0, 1.0] {
    foot = side * stance.stride
    pen.tube("M{side * 9.0} {hips}Q{foot + 4.0} {hips / 2.0} {foot} -5", "#4a4a6a", 11.0)
    pen.box(foot - 7.0, -6.0, 19.0, 7.0, ink, corner: 3.5)
  }

  pen.at(0.0, hips, () => draw_torso(pen, look, panel, stance, fidget), turn: stance.lean)
}

fn draw_torso(pen: Pen, look: Look, panel: Panel, stance: Stance, fidget: F64) {
  pen.shape("M-21 3v-36q0-18 21-18t21 18v36z", look.shirt)
  pen.at(0.0, -73.0, () => draw_head(pen, look, panel.mood), turn: stance.nod + 0.012 * fidget)
  (x, y) = stance.front_hand
  draw_arm(pen, look, -17.0, stance.back_hand.0, stance.back_hand.1 - fidget)
  draw_arm(pen, look, 17.0, x, y + fidget)
  if panel.holds is some(prop) {
    pen.at(x + 6.0, y + fidget - 18.0, () => draw_prop(pen, prop))
    pen.ball(x, y + fidget, 6.0, look.skin)
  }
}

fn draw_arm(pen: Pen, look: Look, shoulder: F64, x: F64, y: F64) {
  elbow = "{(shoulder + x) / 2.0 + shoulder * 0.9} {y / 2.0 - 8.0}"
  pen.tube("M{shoulder} -38Q{elbow} {x} {y}", look.shirt, 8.0)
  pen.ball(x, y, 6.0, look.skin)
}
