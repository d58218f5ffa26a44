import ../rules/samples { week_with_news }

test "the seat glides down to a window, but is never seen on its way back up" {
  camera = Camera { x: 0.0, y: 0.0, span: 100.0 }
  seat = week_with_news().seat()
  var moving = Motion { camera }
  moving.advance(0.1, camera, seat, :e)
  expect roof_perch < moving.seat_y < window_top(12)
  moving.advance(settled, camera, seat, :e)
  expect moving.seat_y.is_near(window_top(12), 0.01)
    and moving.seat_x.is_near(window_left(:a), 0.01)
  moving.advance(0.01, camera, none, :e)
  expect moving.seat_y == roof_perch
}
