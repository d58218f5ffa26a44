// Who reads the soap, and when.
import ./people { Note, Occupant, Person }
import ./tower { Day, Minute }

// Gives everyone the chance to read the soap, in each minute after `since` and up to `now`.
pub fn pass_time(edit occupants: [Occupant], notes: [Note], day: Day, since: Minute, now: Minute) {
  claim nobody_forgot(old occupants, occupants)
  claim all_read_on_time(old occupants, occupants, notes, day, since, now)

  for edit occupant in occupants { read_soap(edit occupant, notes, day, since, now) }
}

fn read_soap(edit occupant: Occupant, notes: [Note], day: Day, since: Minute, now: Minute) {
  claim occupant.person == (old occupant).person
  claim if has_read_only(old occupant, notes) { has_read_only(occupant, notes) }
  claim if (old occupant).reading is some(reading) { occupant.reading == reading }
  claim if (old occupant).reading is none { read_only_between(occupant, day, since, now) }

  claim if since < now {
    every note in notes { not overlooks(occupant, note, day, now) }
  }

  claim if (old occupant).reading is none { took_first_chance(occupant, notes, day, since, now) }

  for minute in since + 1..=now {
    invariant if (old occupant).reading is none {
      took_first_chance(occupant, notes, day, since, minute - 1)
    }

    spec earlier = occupant.reading
    for at, note in notes {
      invariant if earlier is not none { occupant.reading == earlier }
      invariant if earlier is none and occupant.reading is some(reading) {
        reading.minute == minute
      }

      invariant every seen in notes[..at] { not overlooks(occupant, seen, day, minute) }

      occupant.notice(note, day, minute)
    }
  }
}

pub spec fn has_read_only(occupant: Occupant, notes: [Note]) -> Bool {
  if occupant.reading is some(reading) { notes.has(reading.note) } else { true }
}

spec fn overlooks(occupant: Occupant, note: Note, day: Day, minute: Minute) -> Bool {
  occupant.reading is none
    and note.news.concerns(occupant.person.part)
    and note.is_wet(day, minute)
    and occupant.person.plan.room_at(minute) == note.room
}

pub spec fn nobody_forgot(before: [Occupant], after: [Occupant]) -> Bool {
  after.size == before.size and every i in 0..after.size {
    before[i].reading is none or after[i].reading == before[i].reading
  }
}

pub spec fn all_read_on_time(
  before: [Occupant],
  after: [Occupant],
  notes: [Note],
  day: Day,
  since: Minute,
  now: Minute,
) -> Bool {
  opaque
  after.size == before.size and every i in 0..after.size {
    if before[i].reading is none {
      read_only_between(after[i], day, since, now)
        and took_first_chance(after[i], notes, day, since, now)
    }
  }
}

spec fn read_only_between(occupant: Occupant, day: Day, since: Minute, now: Minute) -> Bool {
  reading = occupant.reading else return true
  reading.note.day == day and since < reading.minute <= now
}

// Says that by each minute when they could have read a note, they had its news.
spec fn took_first_chance(
  occupant: Occupant,
  notes: [Note],
  day: Day,
  since: Int,
  now: Int,
) -> Bool {
  every note in notes {
    every minute: Minute {
      if note.day == day
          and since < minute <= now
          and is_there_to_read(occupant.person, note, minute) {
        occupant.reading is some(reading)
          and reading.note.news == note.news
          and reading.minute <= minute
      }
    }
  }
}

spec fn is_there_to_read(person: Person, note: Note, minute: Minute) -> Bool {
  note.news.concerns(person.part)
    and person.plan.room_at(minute) == note.room
    and note.minute <= minute < note.minute + 15
}
