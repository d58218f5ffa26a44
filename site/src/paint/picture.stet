// Puts the whole picture together, from the sky to the glass.
import ../rules/tower { Column, rooms_down }
import ./city
import ./facade
import ./layout { is_in_view, window_left, window_top }
import ./motion { Motion }
import ./pen { Area, Pen }
import ./washer { draw_washer }

// `view` is the part of the drawing to show.
pub fn draw_picture(pen: Pen, view: Area, motion: Motion) {
  light = city.Light.morning
  city.draw_sky(pen, view, light, motion.time)
  facade.draw_walls(pen, light)
  city.draw_street(pen, view, light, motion.time)
  for room in Column.all.flat_map(rooms_down) {
    if not is_in_view(room, view) { continue }
    pen.at(window_left(room.column), window_top(room.floor), () => {
      facade.draw_grime(pen, room)
      facade.draw_frame(pen, room, light)
    })
  }

  draw_washer(pen, motion)
}
