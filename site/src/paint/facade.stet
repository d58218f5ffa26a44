// The tower's masonry, and the glass of a window that hasn't been washed.
import ../rules/tower { Column, Room, rooms_down, top_floor }
import ./city { Light }
import ./layout { is_in_view, pane, street_level, tower_width, window_left, window_top }
import ./pen { Area, Pen, ink, scatter }

// `draw_glass` fills one window, with the origin at its top left corner.
pub fn draw_tower(pen: Pen, view: Area, light: Light, time: F64, draw_glass: fn(Room)) {
  city.draw_sky(pen, view, light, time)
  draw_walls(pen, light)
  city.draw_street(pen, view, light, time)
  for room in Column.all.flat_map(rooms_down) {
    if not is_in_view(room, view) { continue }
    pen.at(window_left(room.column), window_top(room.floor), () => {
      draw_glass(room)
      draw_frame(pen, room, light, time)
    })
  }
}

fn draw_walls(pen: Pen, light: Light) {
  draw_roof(pen, light)
  pen.box(0.0, 0.0, tower_width, street_level, light.wall)
  for column in Column.all {
    x = window_left(column)
    pen.flat(x - 14.0, 30.0, pane.width + 28.0, street_level - 30.0, light.pier)
    pen.label(column.letter, x + pane.width / 2.0, 90.0, 92.0, color: light.stone)
  }

  for floor in 1..=top_floor {
    y = window_top(floor) + pane.height / 2.0
    for x in [58.0, tower_width - 58.0] { pen.label("{floor}", x, y, 66.0, color: light.stone) }
  }

  pen.box(-30.0, -10.0, tower_width + 60.0, 42.0, light.stone)
  draw_lobby(pen, light)
}

fn draw_roof(pen: Pen, light: Light) {
  pen.at(tower_width - 70.0, -10.0, () => {
    pen.line("M-22 0l4-30M22 0l-4-30M-20-4l38-24M20-4l-38-24")
    pen.box(-26.0, -78.0, 52.0, 48.0, light.pier)
    pen.shape("M-31-78l31-20l31 20z", light.stone)
    pen.line("M-26-62h52M-26-46h52")
  }, scale: 2.4)

  pen.line("M50-10v-260M14-220h72M26-185h48", width: 7.0)
}

fn draw_lobby(pen: Pen, light: Light) {
  top = street_level - 205.0
  pen.box(-16.0, top, tower_width + 32.0, 205.0, light.stone)
  for column in Column.all {
    pen.at(window_left(column), top, () => {
      is_door = column == :c
      pen.box(30.0, 56.0, 260.0, if is_door { 149.0 } else { 115.0 }, light.lamp)
      if is_door { pen.line("M160 60v145M146 130v26M174 130v26", width: 5.0) }
      pen.shape("M30 30h260l22 46h-304z", if is_door { "#c8443c" } else { "#2f7f7a" })
    })
  }
}

fn draw_frame(pen: Pen, room: Room, light: Light, time: F64) {
  pen.line("M0 0h{pane.width}v{pane.height}h-{pane.width}z", width: 6.0)
  pen.flat(-12.0, pane.height + 19.0, pane.width + 24.0, 7.0, "{ink}26")
  pen.box(-12.0, pane.height + 2.0, pane.width + 24.0, 17.0, light.stone)
  pen.label(room.label(), pane.width / 2.0, pane.height + 11.5, 12.0)
  seed = seed_of(room)
  draw_bricks(pen, light, seed)
  if scatter(seed + 5) < 0.2 {
    pen.at(318.0, pane.height + 2.0, () => draw_pigeon(pen, time + F64(seed)))
  }
}

fn draw_bricks(pen: Pen, light: Light, seed: Int) {
  for i in 0..4 {
    stagger = 9.0 * F64(i % 2)
    pen.flat(80.0 * F64(i) + 40.0 * scatter(seed + i), 229.0 + stagger, 24.0, 6.0, light.wall)
    pen.flat(stagger - 42.0, 52.0 * F64(i) + 30.0 * scatter(seed - i), 16.0, 6.0, light.pier)
  }
}

fn draw_pigeon(pen: Pen, time: F64) {
  peck = 30.0 * max((time * 1.5).sin() - 0.8, 0.0)
  pen.line("M-2 0v-6M3 0v-6")
  pen.shape("M-11-17q0 13 13 12l19-6l-10-3q-8-10-22-3z", "#9aa3b8")
  pen.at(-9.0 - peck, peck - 21.0, () => {
    pen.shape("M-5-1l-6 2l6 2z", "#f09a3e")
    pen.ball(0.0, 0.0, 6.0, "#7f8aa6")
    pen.dot(-2.0, -1.0, 1.2, ink)
  })
}

fn seed_of(room: Room) -> Int { room.floor * 50 + Int(room.column) * 10 }

// Dirty glass shows only whether someone is in.
pub fn draw_grime(pen: Pen, room: Room, is_occupied: Bool, time: F64) {
  pen.gradient(pane, if is_occupied { "#d5d5bc" } else { "#8fb0c2" }, "#7c96ab")
  seed = seed_of(room)
  if is_occupied {
    sway = 170.0 + 70.0 * (time * 0.25 + F64(seed)).sin()
    pen.patch("M{sway - 34.0} 200v-56q0-30 22-36a28 28 0 1 1 24 0q22 6 22 36v56z", "#3d4a6b59")
  }

  x = 90.0 + 110.0 * scatter(seed)
  pen.patch("M{x} 0h56l-90 200h-56zM{x + 72.0} 0h16l-90 200h-16z", "#ffffff24")
  for i in 1..7 {
    pen.line(
      "M{12.0 + 296.0 * scatter(seed + i)} 6v{20.0 + 90.0 * scatter(seed - i)}",
      color: "#5b50401c",
      width: 7.0,
    )
  }
}
