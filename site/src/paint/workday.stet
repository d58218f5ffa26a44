// The picture on a working day, when the washer knows only the windows that have been washed.
import ../comic/plots { emblem }
import ../comic/shot { shot_at }
import ../rules/logbook { Stop }
import ../rules/notebook { Lead }
import ../rules/tower { Room, top_floor }
import ../rules/week { Week }
import ../rules/windows { sight_in }
import ../words/messages { message }
import ./facade
import ./interior { draw_shot }
import ./layout { pane, window_left, window_top }
import ./motion { Motion }
import ./pen { Area, Pen, gold }
import ./pins { draw_pin, pins_of }
import ./soap
import ./washer { draw_washer }

// `view` is the part of the drawing to show.
pub fn draw_workday(pen: Pen, view: Area, week: Week, leads: [Lead], motion: Motion) {
  facade.draw_tower(pen, view, :morning, motion.time, room => {
    draw_window(pen, room, week, motion)
    draw_notes(pen, room, week, motion)
  })

  if week.seat() is none {
    draw_aim(pen, motion.seat_x)
    for lead in leads { draw_pins(pen, lead) }
  }

  draw_washer(pen, motion)
  if week.seat() is some(seat) and seat.sight?.scene is some(:realization(_)) {
    (x, y) = (window_left(seat.room.column), window_top(seat.room.floor))
    pen.at(x, y, () => soap.draw_sparkle(pen, motion.between(0.5, 2.0)))
  }
}

// Outlines the column that the seat is poised over.
fn draw_aim(pen: Pen, left: F64) {
  (top, bottom) = (window_top(top_floor) - 112.0, window_top(1) + pane.height + 40.0)
  outline = "M{left - 26.0} {top}h{pane.width + 52.0}V{bottom}H{left - 26.0}z"
  pen.line(outline, color: gold, width: 14.0)
}

// Only the washer's own window shows the present. The rest show what was last seen there.
fn draw_window(pen: Pen, room: Room, week: Week, motion: Motion) {
  last_stop = week.log.stops.last_where(stop => stop.room == room)
  if last_stop is some(seat) and seat == week.seat() {
    draw_shot(pen, shot_at(week, seat), motion.time)
    draw_unwiped_part(pen, room, week, motion)
  } else {
    draw_memory(pen, room, week, last_stop, motion.time)
  }
}

fn draw_unwiped_part(pen: Pen, room: Room, week: Week, motion: Motion) {
  if motion.wiped() == 1.0 { return }
  earlier = week.log.stops.last_where(stop => stop.room == room and stop.day != week.day)
  area = Area { ..pane, x: pane.width * motion.wiped() }
  pen.within(area, () => draw_memory(pen, room, week, earlier, motion.time))
}

fn draw_memory(pen: Pen, room: Room, week: Week, last_stop: Stop?, time: F64) {
  stop = last_stop else {
    is_occupied = sight_in(week.occupants, room, week.day, week.minute()) is not none
    return facade.draw_grime(pen, room, is_occupied, time)
  }

  draw_shot(pen, shot_at(week, stop), 0.0)
  is_stale = stop.day != week.day and week.seat() is not none
  pen.flat(0.0, 0.0, pane.width, pane.height, if is_stale { "#8fb0c2b8" } else { "#bfe0f040" })
}

fn draw_notes(pen: Pen, room: Room, week: Week, motion: Motion) {
  seat = week.seat() else return
  lines = week.notes
    .filter(note => note.room == room and note.is_wet(seat.day, seat.minute))
    .map(note => soap.Line { words: message(week, note.news), emblem: emblem(note.news) })
  soap.draw_soap(pen, lines, if room == seat.room { motion.written() } else { 1.0 })
}

fn draw_pins(pen: Pen, lead: Lead) {
  for pin in pins_of(lead) {
    x = window_left(pin.place.room.column) + pane.width / 2.0
    y = window_top(pin.place.room.floor) + pane.height
    pen.at(x, y, () => draw_pin(pen, lead.person, pin))
  }
}
