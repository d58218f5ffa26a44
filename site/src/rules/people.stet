// The people behind the glass, their timetables, and the one thing that can change their plans.
import ./drama { News, Part, Scene }
import ./tower { Day, Minute, Room }

pub const soap_minutes = 15

// A reader stays at the glass for as long as the washer's slowest move, so that a washer who is at
// that window can't miss the moment.
const reading_minutes = 3

// A daily trip away from one's desk. It's over at `until`.
pub data Errand { room: Room, from: Minute, until: Minute }

pub data Plan { desk: Room, errand: Errand? = none }

pub fn Plan.room_at(self, minute: Minute) -> Room {
  // The other claims look rooms up here, so this one says just what the answer is.
  claim match @errand {
    some(errand) if minute < errand.from or minute >= errand.until => result == @desk
    some(errand) => result == errand.room
    none => result == @desk
  }

  if @errand is some(errand) and errand.from <= minute < errand.until { errand.room } else { @desk }
}

// `look` numbers a face and an outfit. `new_plan` is what they'll do if their news reaches them.
pub data Person { name: Text, look: Size, part: Part, plan: Plan, new_plan: Plan }

// A message in the soap on a window.
pub data Note { news: News, room: Room, day: Day, minute: Minute }

pub fn Note.is_wet(self, day: Day, minute: Minute) -> Bool {
  // Soap lasts a quarter of an hour, and never overnight.
  claim if day == @day { result == (0 <= minute - @minute < 15) } else { not result }

  day == @day and @minute <= minute < @minute + soap_minutes
}

pub data Reading { note: Note, minute: Minute }

pub type Occupant { pub readonly person: Person, pub readonly reading: Reading? }
  // Whatever they've acted on concerned them, and they were in its room before it dried.
  claim if @reading is some(reading) {
    reading.note.news.concerns(@person.part)
      and @person.plan.room_at(reading.minute) == reading.note.room
      and reading.note.minute <= reading.minute < reading.note.minute + 15
  }

pub fn Occupant.new(take person: Person) -> Occupant { Occupant { person, reading: none } }

// Gives them the chance to read a note at one moment.
pub fn Occupant.notice(edit self, note: Note, day: Day, minute: Minute) {
  spec can_read = note.is_wet(day, minute) and (old @person).plan.room_at(minute) == note.room
  claim @person == old @person
  claim if old @reading is none and can_read and note.news.concerns(@person.part) {
    @reading == Reading { note, minute }
  } else {
    @reading == old @reading
  }

  if @reading is not none or not note.news.concerns(@person.part) { return }
  if note.is_wet(day, minute) and @room_at(day, minute) == note.room {
    @reading = Reading { note, minute }
  }
}

pub fn Occupant.plan(self) -> Plan {
  if @reading is none { @person.plan } else { @person.new_plan }
}

// Says where they are now. It can't be asked about the time before their plans changed.
pub fn Occupant.room_at(self, day: Day, minute: Minute) -> Room {
  // Someone who has read nothing keeps to their own timetable.
  claim if @reading is none { result == @person.plan.room_at(minute) }

  // A reader stays at the glass for three minutes, and keeps to the new plan from then on.
  claim if @reading is some(reading) {
    result
      == if is_at_the_glass(self, day, minute) {
        reading.note.room
      } else {
        @person.new_plan.room_at(minute)
      }
  }

  if @note_being_read(day, minute) is some(note) { note.room } else { @plan().room_at(minute) }
}

spec fn is_at_the_glass(occupant: Occupant, day: Day, minute: Minute) -> Bool {
  occupant.reading is some(reading) and reading.note.day == day and minute - reading.minute < 3
}

fn Occupant.note_being_read(self, day: Day, minute: Minute) -> Note? {
  reading = try @reading
  if reading.note.day == day and minute < reading.minute + reading_minutes {
    reading.note
  } else {
    none
  }
}

// A keeper gives away the secret on their usual errand, until they're answered. The seeker of a
// long plot gives away the answer on their new errand, once they've read the secret.
pub spec fn gives_away(occupant: Occupant, news: News, day: Day, minute: Minute) -> Bool {
  person = occupant.person
  match news {
    :secret(plot) =>
      person.part == :keeper(plot) and occupant.reading is none and is_out(person.plan, minute)
    :answer(plot) => person.part == :seeker(plot)
      and plot.is_long
      and occupant.reading is not none
      and is_out(person.new_plan, minute)
      and not is_at_the_glass(occupant, day, minute)
  }
}

spec fn is_out(plan: Plan, minute: Minute) -> Bool { plan.room_at(minute) != plan.desk }

// Says what they're doing now, if they have the room to themselves.
pub fn Occupant.scene_alone(self, day: Day, minute: Minute) -> Scene {
  // Only someone in a story can give away its news, and never at their own desk.
  claim if result is :reveal(news) {
    @person.part.plot() == news.plot() and @room_at(day, minute) != @plan().desk
  }

  claim every news: News {
    (result == :reveal(news)) == gives_away(self, news, day, minute)
  }

  if @note_being_read(day, minute) is some(note) { return :realization(note.news) }

  is_at_desk = @room_at(day, minute) == @plan().desk
  has_read = @reading is not none
  match @person.part {
    :bystander(pastime) => :idle(pastime)
    :keeper(plot) if not has_read => keeping(:secret(plot), is_at_desk)
    :seeker(plot) if not has_read => :worry(plot)
    :seeker(plot) if plot.is_long => keeping(:answer(plot), is_at_desk)
    :keeper(plot) | :seeker(plot) => :relief(plot)
  }
}

// Nobody gives a secret away at their own desk.
fn keeping(news: News, is_at_desk: Bool) -> Scene {
  if is_at_desk { :hint(news) } else { :reveal(news) }
}
