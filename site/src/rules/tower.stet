// The places and times that everything else is measured in.

pub const top_floor = 12
pub const shift_minutes = 60

pub type Floor = Int where 1 <= it <= top_floor

// A time of day, in whole minutes since the shift began at nine.
pub type Minute = Int where 0 <= it <= shift_minutes

pub table Column | letter: Str {
  a              | "A"
  b              | "B"
  c              | "C"
  d              | "D"
  e              | "E"
}

pub table Day | title: Str {
  monday      | "Monday"
  tuesday     | "Tuesday"
  wednesday   | "Wednesday"
  thursday    | "Thursday"
  friday      | "Friday"
}

pub table day_after(day: Day) -> Day? {
  :monday    => :tuesday
  :tuesday   => :wednesday
  :wednesday => :thursday
  :thursday  => :friday
  :friday    => none
}

// Each room has one window.
pub data Room { column: Column, floor: Floor }

pub fn Room.label(self) -> Text { "{@floor}{@column.letter}" }

// Lists a column's rooms in the order that the seat passes them.
pub fn rooms_down(column: Column) -> List<Room> {
  var rooms = List<Room>()
  for floor in reverse 1..=top_floor { rooms.push(Room { column, floor }) }
  rooms
}

pub fn clock_time(minute: Minute) -> Text { "{9 + minute / 60}:{(minute % 60).zero_pad(2)}" }

expect clock_time(5) == "9:05" and clock_time(60) == "10:00"
expect rooms_down(:c).map(room => room.label())[..2] == ["12C", "11C"]
