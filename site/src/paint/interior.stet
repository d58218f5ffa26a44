// One comic panel: a room as it's seen through its window.
import ../comic/panel { Prop }
import ../comic/shot { Acting, Shot }
import ../rules/tower { Room }
import ./faces { Look, draw_portrait }
import ./figure { draw_figure }
import ./layout { pane }
import ./pen { Pen, paper }
import ./props { draw_prop }

const wallpapers = ["#fbe7b8", "#d4ecd9", "#fad9cf", "#dbe5f7", "#eadcf3", "#f6efd9", "#cfeaea"]
const floor_line = 191.0

pub fn draw_shot(pen: Pen, shot: Shot, time: F64) {
  pen.within(pane, () => {
    draw_room(pen, shot.room)
    if shot.acting is some(acting) {
      draw_acting(pen, acting, time + F64(acting.look))
    } else {
      draw_vacancy(pen, shot.owner)
    }
  })
}

fn draw_room(pen: Pen, room: Room) {
  style = room.floor * 3 + Int(room.column) * 5
  pen.flat(0.0, 0.0, pane.width, pane.height, wallpapers[style % wallpapers.size])
  pen.flat(0.0, 172.0, pane.width, 28.0, "#8a6a5545")
  pen.patch("M118 12h24l70 188h-164z", "#ffffff59")

  // The furniture is pale, so that the eye goes to the story.
  pen.faded(0.3, () => {
    pen.shape("M112 13q2-13 18-13t18 13z", paper)
    draw_furniture(pen, style % 4)
  })

  pen.line("M206 150v40M296 150v40", width: 5.0)
  pen.box(196.0, 144.0, 110.0, 9.0, "#c9a075")
}

fn draw_furniture(pen: Pen, style: Int) {
  match style {
    0 => {
      pen.box(30.0, 82.0, 44.0, 94.0, "#9fb0bd")
      pen.line("M30 113h44M30 144h44M46 96h12M46 127h12M46 158h12")
    }
    1 => {
      pen.box(24.0, 46.0, 56.0, 126.0, "#c9a075")
      pen.box(34.0, 58.0, 36.0, 40.0, paper)
    }
    2 => for y in [66.0, 112.0] {
      pen.shape("M26 {y}v-26h9v26h2v-20h10v20h2v-28h8v28h10l-8-22l8-2l8 24z", "#d98f7a")
      pen.line("M18 {y}h66", width: 4.0)
    }
    else => {
      pen.box(38.0, 78.0, 30.0, 40.0, "#8fd0f0", corner: 9.0)
      pen.box(35.0, 116.0, 36.0, 60.0, paper)
    }
  }
}

// A portrait over the desk shows whose chair is empty.
fn draw_vacancy(pen: Pen, owner: Size?) {
  pen.line("M165 160v24M148 190l17-6l17 6", width: 4.0)
  pen.shape("M140 110h10l4 42h32v9h-41z", "#8d93a8")
  look = owner else return
  pen.box(218.0, 44.0, 66.0, 74.0, "#c9a075")
  pen.box(224.0, 50.0, 54.0, 62.0, paper)
  pen.at(251.0, 83.0, () => draw_portrait(pen, Look(look)), scale: 0.58)
  pen.at(226.0, 129.0, () => draw_prop(pen, :cup), scale: 0.65)
}

fn draw_acting(pen: Pen, acting: Acting, time: F64) {
  panel = acting.panel
  if panel.beside is some(prop) {
    x = if acting.is_together { 272.0 } else { 238.0 }
    pen.at(x, 116.0, () => draw_prop(pen, prop), scale: 1.25)
  }

  if acting.is_together { return draw_pair(pen, acting, time) }
  pen.at(124.0, floor_line, () => draw_figure(pen, Look(acting.look), panel, time))
  if not panel.thinks.is_empty() {
    pen.at(250.0, 41.0 + 1.5 * (time * 1.7).sin(), () => draw_bubble(pen, acting))
  }
}

fn draw_pair(pen: Pen, acting: Acting, time: F64) {
  pen.at(88.0, floor_line, () => draw_figure(pen, Look(acting.look), acting.panel, time))
  pen.at(192.0, floor_line, () => {
    pen.mirrored(() => draw_figure(pen, Look(acting.partner_look), acting.panel, time + 0.4))
  })

  pen.at(140.0, 30.0, () => draw_prop(pen, :star), scale: 0.8 + 0.08 * (time * 4.0).sin())
}

fn draw_bubble(pen: Pen, acting: Acting) {
  width = 14.0 + 54.0 * F64(acting.panel.thinks.size)
  pen.box(-61.0, -32.0, width, 64.0, "white", corner: 26.0)

  // A whisper has a tail, where a thought has a trail of dots.
  if acting.panel.pose == :whisper {
    pen.patch("M-59 15L-76 41L-46 29.5L-40 15z", "white")
    pen.line("M-59 15L-76 41L-46 29.5")
  } else {
    pen.ball(-80.0, 20.0, 3.0, "white")
    pen.ball(-70.0, 11.0, 5.0, "white")
  }

  for i, prop in acting.panel.thinks {
    x = -27.0 + 54.0 * F64(i)
    if prop == Prop.partner {
      pen.at(x + 3.0, -1.0, () => draw_portrait(pen, Look(acting.partner_look)), scale: 0.56)
    } else {
      pen.at(x, 0.0, () => draw_prop(pen, prop))
    }
  }
}
