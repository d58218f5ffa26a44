// The rules change in an instant. This is the part of the picture that takes a moment to catch up.
import ../rules/logbook { Stop }
import ../rules/tower { Column }
import ./layout { Camera, ease, window_left, window_top }

const roof_perch = -250.0

// `seat_x` and `seat_y` are the corner of the window that the washer would be facing. `time` is in
// seconds, and `age` counts those since the washer made `stop`.
pub data Motion {
  camera: Camera,
  seat_x: F64 = 0.0,
  seat_y: F64 = roof_perch,
  stop: Stop? = none,
  time: F64 = 0.0,
  age: F64 = 0.0,
}

// Passing this many seconds to `advance` brings everything to rest at once.
pub const settled = 60.0

pub fn Motion.advance(edit self, seconds: F64, camera: Camera, stop: Stop?, aimed: Column) {
  share = 1.0 - (-6.0 * seconds).exp()
  @age = if stop == @stop { @age + seconds } else { seconds }
  @stop = stop
  @camera = @camera.toward(camera, share)
  @seat_x = ease(@seat_x, window_left(stop?.room.column else aimed), share)

  // The seat is never seen to rise. It's simply on the roof the next morning.
  goal = if stop is some(at) { window_top(at.room.floor) } else { roof_perch }
  @seat_y = min(ease(@seat_y, goal, share), goal)
}

// Runs from 0 to 1 between two moments after the latest stop.
pub fn Motion.between(self, start: F64, end: F64) -> F64 {
  ((@age - start) / (end - start)).clamp(0.0, 1.0)
}

// Says how much of the washer's window has been wiped, from the left.
pub fn Motion.wiped(self) -> F64 {
  if @stop?.deed == :lower { @between(0.3, 0.8) } else { 1.0 }
}

pub fn Motion.written(self) -> F64 {
  if @stop?.deed is some(:write(_)) { @between(0.0, 0.7) } else { 1.0 }
}
