// Friday at dusk, when the lights are on and every window can be seen at once.
import ../comic/shot { empty_shot, shot_of }
import ../rules/drama { Plot, panels_per_scene }
import ../rules/stories { Story, Thread, week_in_room }
import ../rules/tower { Room }
import ../rules/week { Week }
import ./facade { draw_tower }
import ./interior { draw_shot }
import ./layout { ease, pane, window_left, window_top }
import ./pen { Area, Pen, gold }
import ./props { draw_prop }

// `spotlight` is the story that the player is pointing to, and `zoomed` the window they're close
// to.
pub data Attention { spotlight: Plot? = none, zoomed: Room? = none }

const seconds_per_panel = 2.2
const regret = "#ff7d8c"

pub fn draw_evening(
  pen: Pen,
  view: Area,
  week: Week,
  stories: [Story],
  attention: Attention,
  time: F64,
) {
  draw_tower(
    pen,
    view,
    :dusk,
    time,
    room => draw_lit_room(pen, room, week, stories, attention, time),
  )
  if attention.zoomed is not none { return }
  for story in stories {
    if not attention.includes(story.plot) { continue }
    for thread in story.threads { draw_thread(pen, thread, time) }
  }
}

fn Attention.includes(self, plot: Plot) -> Bool { @spotlight is none or @spotlight == plot }

fn draw_lit_room(
  pen: Pen,
  room: Room,
  week: Week,
  stories: [Story],
  attention: Attention,
  time: F64,
) {
  sight = week_in_room(week, stories, room) else {
    draw_shot(pen, empty_shot(week, room), time)
    return shade(pen, "#1d1b3ee0")
  }

  turns = (time / seconds_per_panel).to_int_clamped()
  beat = (turns - 1).floor_mod(panels_per_scene) + 1
  draw_shot(pen, shot_of(week, room, sight, beat), time)
  is_featured =
    week.occupants[sight.who].person.part.plot() is some(plot) and attention.includes(plot)
  shade(pen, if is_featured or attention.zoomed == room { "#ffc83d1f" } else { "#2a245099" })
}

fn shade(pen: Pen, color: Str) { pen.flat(0.0, 0.0, pane.width, pane.height, color) }

// A thread hangs from sill to sill like a string of lights, which run the way the news should go.
fn draw_thread(pen: Pen, thread: Thread, time: F64) {
  (x1, y1) = sill_of(thread.from)
  (x2, y2) = sill_of(thread.to)
  bow = if x1 == x2 { 230.0 } else { 0.0 }
  color = if thread.is_delivered { gold } else { regret }
  spacing = if thread.is_delivered { 34.0 } else { 60.0 }
  count = (((x2 - x1).hypot(y2 - y1) + bow) / spacing).to_int_clamped(4, 200)
  for i in 0..count {
    along = (F64(i) + time.floor_mod(1.0)) / F64(count)
    slack = 4.0 * along * (1.0 - along)
    pen.ball(ease(x1, x2, along) + bow * slack, ease(y1, y2, along) + 110.0 * slack, 12.0, color)
  }

  pen.ball(x1, y1, 26.0, color)
  pen.at(
    x2,
    y2,
    () => draw_prop(pen, if thread.is_delivered { :star } else { :heartbreak }),
    scale: 2.4,
  )
}

fn sill_of(room: Room) -> (F64, F64) {
  (window_left(room.column) + pane.width / 2.0, window_top(room.floor) + pane.height + 16.0)
}
