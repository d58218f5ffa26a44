// The record of every stop that the washer has made. The seat is wherever the last stop was, and
// the washer knows only what the stops showed, so the claims here bind the whole game.
import ./drama { News, Plot, Scene, panels_per_scene }
import ./people { Errand }
import ./tower { Column, Day, Minute, Room }

pub type Deed = lower | linger | tap | write(News) | gossip

pub fn Deed.minutes(self) -> Int {
  match self {
    :tap | :gossip => 1
    :lower | :linger => 2
    :write(_) => 3
  }
}

// `who` is a position in the week's list of occupants.
pub data Sight { who: Size, scene: Scene }

// What a bystander, the `teller`, said at their `window`. It's about someone in a story, `who`, and
// they're troubled if they haven't a secret.
pub data Rumor {
  teller: Size,
  window: Room,
  who: Size,
  plot: Plot,
  has_secret: Bool,
  errand: Errand,
}

// `minute` is when the deed was finished, `sight` is what the window showed then, and `rumor` is
// what the washer was told.
pub data Stop {
  day: Day,
  minute: Minute,
  room: Room,
  deed: Deed,
  sight: Sight?,
  rumor: Rumor? = none,
}

// A washer who is tapping, writing or gossiping isn't following the scene.
pub fn Stop.is_watching(self) -> Bool { @deed is :lower | :linger }

fn Stop.reveals(self, news: News) -> Bool { @is_watching() and @sight?.scene == :reveal(news) }

// The claims' own account of witnessing. It shares nothing with `Stop.reveals`, so that a slip in
// one can't change both.
spec fn shows_a_panel_of(stop: Stop, news: News) -> Bool {
  (stop.deed == :lower or stop.deed == :linger)
    and stop.sight is some(sight)
    and sight.scene == :reveal(news)
}

spec fn can_follow(earlier: Stop, later: Stop) -> Bool {
  if later.day == earlier.day {
    later.room.column == earlier.room.column
      and later.room.floor <= earlier.room.floor
      and later.minute >= earlier.minute + 1
  } else {
    Int(later.day) > Int(earlier.day)
  }
}

pub type Logbook { pub readonly stops: List<Stop> }
  // Within a day the seat keeps to one column and never rises, and no stop is free.
  claim every later in 0..@stops.size {
    every earlier in 0..later { can_follow(@stops[earlier], @stops[later]) }
  }
  // Whatever was written, all three panels of it had been watched first.
  claim every i in 0..@stops.size {
    if @stops[i].deed is :write(news) {
      @stops[..i].count(stop => shows_a_panel_of(stop, news)) >= 3
    }
  }

pub fn Logbook.new() -> Logbook { Logbook { stops: [] } }

pub fn Logbook.add(edit self, stop: Stop) {
  proved require if @stops.last() is some(last) { can_follow(last, stop) }
  proved require if stop.deed is :write(news) { @has_witnessed(news) }
  claim @stops == old @stops + [stop]

  @stops.push(stop)
}

pub fn Logbook.has_witnessed(self, news: News) -> Bool {
  claim result == (@stops.count(stop => shows_a_panel_of(stop, news)) >= 3)

  @stops.count(stop => stop.reveals(news)) >= panels_per_scene
}

// A strip that's left half read can be picked up again, on any day.
pub fn Logbook.panels_read(self, sight: Sight) -> Int {
  min(@stops.count(stop => stop.is_watching() and stop.sight == sight), panels_per_scene)
}

pub fn Logbook.has_tapped_for(self, who: Int) -> Bool {
  @stops.any(stop => stop.deed == :tap and stop.sight is some(sight) and sight.who == who)
}

pub fn Logbook.has_gossiped(self, who: Size, day: Day) -> Bool {
  @stops.any(stop => stop.deed == :gossip and stop.day == day and stop.sight?.who == who)
}

pub fn Logbook.has_heard_of(self, who: Size) -> Bool { @stops.any(stop => stop.rumor?.who == who) }

pub fn Logbook.column_on(self, day: Day) -> Column? {
  @stops.first_where(stop => stop.day == day)?.room.column
}
