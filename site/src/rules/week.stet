// A week of descents: which moves are allowed, and what each one does.
import ./drama { News, Part, Plot }
import ./gossip { describes, is_the_right_rumor, rumor_at, will_gossip }
import ./logbook { Deed, Logbook, Sight, Stop }
import ./people { Note, Occupant, Person }
import ./reading { all_read_on_time, has_read_only, nobody_forgot, pass_time }
import ./tower { Column, Day, Minute, Room, day_after, shift_minutes, top_floor }
import ./windows { sight_in }

part week_questions

pub type Move = drop(Column) | work(Deed) | go_home

pub type Week {
  pub readonly occupants: List<Occupant>,
  pub readonly log: Logbook = Logbook(),
  pub readonly notes: List<Note> = [],
  pub readonly day: Day = :monday,
  pub readonly is_over: Bool = false,
}
  // The soap holds only news that the washer has witnessed, on windows where the seat stopped.
  claim every note in @notes { @log.has_witnessed(note.news) }
  claim every note in @notes {
    any stop in @log.stops { was_written_at(note, stop) }
  }
  // Everything that was written is in the soap.
  claim every stop in @log.stops {
    if stop.deed is :write(_) {
      any note in @notes { was_written_at(note, stop) }
    }
  }
  // Nobody acts on a note that was never written.
  claim every occupant in @occupants { has_read_only(occupant, @notes) }
  // A rumor gives its person's own part, and the errand that they have until they read something.
  claim every stop in @log.stops {
    if stop.rumor is some(rumor) {
      rumor.who < @occupants.size and describes(rumor, @occupants[rumor.who].person)
    }
  }
  claim if @log.stops.last() is some(stop) { Int(stop.day) <= Int(@day) }
  // This binds any method that's added later, such as an undo, as well as `play`.
  claim every method { keeps_the_past(old self, self) }

// No day comes again, the log is never rewritten, nobody is swapped for someone with other plans,
// and what's been read is never forgotten or replaced.
spec fn keeps_the_past(before: Week, after: Week) -> Bool {
  Int(after.day) >= Int(before.day)
    and (after.is_over or not before.is_over)
    and after.log.stops.size >= before.log.stops.size
    and after.log.stops[..before.log.stops.size] == before.log.stops
    and nobody_forgot(before.occupants, after.occupants)
    and every i, occupant in after.occupants { occupant.person == before.occupants[i].person }
}

spec fn was_written_at(note: Note, stop: Stop) -> Bool {
  stop.deed == :write(note.news)
    and stop.room == note.room
    and stop.day == note.day
    and stop.minute == note.minute
}

pub fn Week.new(people: [Person]) -> Week {
  // A week begins on Monday's roof, with nothing seen and nothing read.
  claim result.day == :monday and not result.is_over and result.log.stops.is_empty()
  claim result.occupants.size == people.size
  claim every i, occupant in result.occupants {
    occupant.person == people[i] and occupant.reading is none
  }

  Week { occupants: people.map(person => Occupant(person)) }
}

// Gives the stop where the seat hangs. It's none on the roof, and once the week is over.
pub fn Week.seat(self) -> Stop? {
  claim result
    == if not @is_over and @log.stops.last()?.day == @day { @log.stops.last() } else { none }

  stop = try @log.stops.last()
  if stop.day == @day and not @is_over { stop } else { none }
}

pub fn Week.minute(self) -> Minute {
  claim if @seat() is some(seat) { result == seat.minute } else { result == 0 }

  @seat()?.minute else 0
}

pub fn Week.allows(self, move: Move) -> Bool {
  // Without this, a week that refused every move would meet the claims of `play`.
  claim match move {
    :drop(_) => result == (@seat() is none and not @is_over)
    :go_home => result == (@seat() is not none)
    :work(deed) => result == (@seat() is some(stop) and can_be_done(deed, stop, @log))
  }

  seat = @seat() else return move is :drop(_) and not @is_over
  :work(deed) = move else return move == :go_home
  if seat.minute + deed.minutes() > shift_minutes { return false }

  match deed {
    :lower => seat.room.floor > 1
    :linger | :tap => true
    :write(news) => @log.has_witnessed(news)
    :gossip => will_gossip(@log, seat)
  }
}

spec fn can_be_done(deed: Deed, seat: Stop, log: Logbook) -> Bool {
  minutes_left = 60 - seat.minute
  match deed {
    :lower => minutes_left >= 2 and seat.room.floor != 1
    :linger => minutes_left >= 2
    :tap => minutes_left >= 1
    :write(news) => minutes_left >= 3 and log.has_witnessed(news)
    :gossip => minutes_left >= 1
      and seat.sight is some(sight)
      and sight.scene is :idle(_)
      and log.stops.count(stop => stop.deed is :lower | :linger and stop.sight == sight) >= 3
      and every stop in log.stops {
        if stop.deed == :gossip and stop.day == seat.day { stop.sight?.who != sight.who }
      }
  }
}

// Like every method, this also has to keep the past.
pub fn Week.play(edit self, move: Move) {
  spec is_allowed = old @allows(move)
  spec makes_stop = is_allowed and move != :go_home
  claim if not is_allowed { identical(self, old self) }

  // A save is replayed at each visit, so a move that panicked would do so every time.
  claim never panics

  claim @log.stops.size == (old @log).stops.size + (if makes_stop { 1 } else { 0 })
  claim if makes_stop {
    @day == old @day
      and @seat() is some(stop)
      and carries_out(move, old @seat(), stop)
      and records_the_truth(stop, old self, self)
  }

  claim if move == :work(:gossip) { is_only_hearsay(old self, self) }
  claim if is_allowed and move == :go_home { ends_the_day(old self, self) }
  claim if is_allowed { soap_was_read_on_time(old self, self) }

  // This follows from keeping the past. It stays because it's the promise that a player relies on,
  // and it would catch a change to `ends_well` that let a story come undone.
  claim every plot: Plot {
    if old @ends_well(plot) { @ends_well(plot) }
  }

  if not @allows(move) { return }
  match move {
    :drop(column) => @stop_at(Room { column, floor: top_floor }, :lower)
    :work(deed) => {
      seat = @seat() else panic("work is allowed only in the seat")
      floor = if deed == :lower { seat.room.floor - 1 } else { seat.room.floor }
      @stop_at(Room { ..seat.room, floor }, deed)
    }
    :go_home => @go_home()
  }
}

// The stop is the one that was asked for, at the price that README.md lists.
spec fn carries_out(move: Move, from: Stop?, stop: Stop) -> Bool {
  seat = from
    else return move == :drop(stop.room.column)
      and stop.deed == :lower
      and stop.room.floor == 12
      and stop.minute == 2

  (floors_down, minutes) = (seat.room.floor - stop.room.floor, stop.minute - seat.minute)
  move == :work(stop.deed) and stop.room.column == seat.room.column and match stop.deed {
    :lower => floors_down == 1 and minutes == 2
    :linger => floors_down == 0 and minutes == 2
    :tap | :gossip => floors_down == 0 and minutes == 1
    :write(_) => floors_down == 0 and minutes == 3
  }
}

// A stop has what is really behind its window at that minute. Only gossip has a rumor, which is
// chosen by how things stand as its minute ends.
spec fn records_the_truth(stop: Stop, before: Week, after: Week) -> Bool {
  stop.sight == sight_in(after.occupants, stop.room, after.day, stop.minute)
    and if stop.deed == :gossip {
      before.seat()?.sight is some(teller)
        and is_the_right_rumor(stop.rumor, stop.room, teller.who, after.occupants, before.log)
    } else {
      stop.rumor is none
    }
}

// Hearsay isn't witnessing, and it leaves nothing for anyone to read.
spec fn is_only_hearsay(before: Week, after: Week) -> Bool {
  after.notes == before.notes
    and (every news: News {
      after.log.has_witnessed(news) == before.log.has_witnessed(news)
    })
    and every sight: Sight {
      after.log.panels_read(sight) == before.log.panels_read(sight)
    }
}

// Going home leads to the next morning's roof, or on Friday to the end.
spec fn ends_the_day(before: Week, after: Week) -> Bool {
  after.seat() is none
    and after.is_over == (before.day == :friday)
    and Int(after.day) == min(Int(before.day) + 1, 4)
}

// A reader who is in a room with wet soap reads it at once, wherever the washer is by then. Nobody
// reads anything outside the minutes that the move took.
spec fn soap_was_read_on_time(before: Week, after: Week) -> Bool {
  (day, since) = (before.day, before.minute())
  all_read_on_time(before.occupants, after.occupants, after.notes, day, since, time_on(day, after))
}

// Says how far a day has got. Once the washer has gone home, it has run on until ten.
spec fn time_on(day: Day, week: Week) -> Minute {
  if week.day == day and not week.is_over { week.minute() } else { 60 }
}

fn Week.stop_at(edit self, room: Room, deed: Deed) {
  proved require not @is_over
  proved require if @seat() is some(seat) {
    room.column == seat.room.column and room.floor <= seat.room.floor
  }

  proved require if deed is :write(news) { @log.has_witnessed(news) }

  since = @minute()
  minute: Minute = since + deed.minutes()
  if deed is :write(news) { @notes.push(Note { news, room, day: @day, minute }) }
  pass_time(edit @occupants, @notes, @day, since, minute)

  // These come last, since someone may have just read the soap and changed their plans.
  sight = sight_in(@occupants, room, @day, minute)
  rumor = if deed == :gossip and @seat()?.sight is some(teller) {
    rumor_at(room, teller.who, @occupants, @log)
  } else {
    none
  }

  @log.add(Stop { day: @day, minute, room, deed, sight, rumor })
}

// The office works on until ten, so soap that's still wet can be read after the washer has gone.
fn Week.go_home(edit self) {
  since = @minute()
  pass_time(edit @occupants, @notes, @day, since, shift_minutes)
  if day_after(@day) is some(tomorrow) { @day = tomorrow } else { @is_over = true }
}
