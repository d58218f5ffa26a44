// Where things are in the drawing, whose origin is the top left corner of the tower, and which part
// of it the camera sees.
import ../rules/tower { Column, Floor, Room, rooms_down, top_floor }
import ./pen { Area }

pub const pane = Area { x: 0.0, y: 0.0, width: 320.0, height: 200.0 }
pub const column_width = 380.0
pub const floor_height = 250.0
pub const tower_width = 2100.0
pub const street_level = 3360.0

const side_wall = 130.0
const parapet = 150.0

pub fn window_left(column: Column) -> F64 { side_wall + column_width * F64(Int(column)) }

pub fn window_top(floor: Floor) -> F64 { parapet + floor_height * F64(top_floor - floor) }

// x and y are the point in the middle of the picture, and `span` is how much height it takes in.
pub data Camera { x: F64, y: F64, span: F64 }

// Here and below, `aspect` is the canvas's width divided by its height.
pub fn whole_tower(aspect: F64) -> Camera {
  Camera { x: tower_width / 2.0, y: 1560.0, span: max(3800.0, 2250.0 / aspect) }
}

pub fn Camera.sees(self, aspect: F64) -> Area {
  width = @span * aspect
  Area { x: @x - width / 2.0, y: @y - @span / 2.0, width, height: @span }
}

pub fn is_in_view(room: Room, view: Area) -> Bool {
  view.x - column_width < window_left(room.column) < view.x + view.width + 40.0
    and view.y - floor_height < window_top(room.floor) < view.y + view.height + 40.0
}

// Frames one window and the washer, clear of the share of the canvas that's `covered` on the left.
pub fn close_up(room: Room, aspect: F64, covered: F64) -> Camera {
  span = max(270.0 + 940.0 * covered, 420.0 / (1.0 - covered) / aspect)
  x = window_left(room.column) + 132.0 - span * aspect * covered / 2.0
  Camera { x, y: window_top(room.floor) + 112.0, span }
}

// Frames a window with a little of those around it.
pub fn neighborhood(room: Room, aspect: F64) -> Camera {
  x = window_left(room.column) + pane.width / 2.0
  Camera { x, y: window_top(room.floor) + pane.height / 2.0, span: max(760.0, 520.0 / aspect) }
}

pub fn ease(from: F64, to: F64, share: F64) -> F64 { from + (to - from) * share }

pub fn Camera.toward(self, goal: Camera, share: F64) -> Camera {
  Camera {
    x: ease(@x, goal.x, share),
    y: ease(@y, goal.y, share),
    span: ease(@span, goal.span, share),
  }
}

// Each column takes in half of the wall on either side of it.
pub fn column_at(x: F64) -> Column? {
  Column.all.first_where(
    column => (window_left(column) + pane.width / 2.0 - x).abs() <= column_width / 2.0
  )
}

pub fn room_at(x: F64, y: F64) -> Room? {
  rooms_down(try column_at(x)).first_where(room => 0.0 <= y - window_top(room.floor) < floor_height)
}
