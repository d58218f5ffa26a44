// What the washer has found out so far. All of it comes from the logbook, or from a note that was
// read.
import ./drama { News, Part, panels_per_scene }
import ./gossip { describes }
import ./logbook { Deed, Rumor, Sight, Stop }
import ./people { Errand, Occupant, Person, Plan }
import ./tower { Day, Minute, Room, shift_minutes }
import ./week { Week }

pub data Witnessed { news: News, room: Room, sight: Sight }

// Lists the news that has yet to reach its reader, oldest first.
pub fn carried_news(week: Week) -> List<Witnessed> {
  claim every item in result {
    week.log.has_witnessed(item.news) and not week.is_delivered(item.news)
  }

  // This list is the player's only way to write, so it leaves nothing out.
  claim every news: News {
    if week.log.has_witnessed(news) and not week.is_delivered(news) {
      any item in result { item.news == news }
    }
  }

  var carried = List<Witnessed>()
  for stop in week.log.stops {
    sight = stop.sight else continue
    :reveal(news) = sight.scene else continue
    if not week.log.has_witnessed(news) or week.is_delivered(news) { continue }
    if not carried.any(item => item.news == news) {
      carried.push(Witnessed { news, room: stop.room, sight })
    }
  }

  carried
}

// A diary or a rumor gives an errand's hours, and only a diary gives a desk.
pub type Presence = during(Errand) | at_desk | seen_at(Minute)

pub data Whereabouts { room: Room, presence: Presence }

pub data Sighting { room: Room, sight: Sight }

// Someone who's worth finding. `first_hand` is from their diary, or without one from the washer's
// own sightings. `rumor` is what a bystander said of them, for as long as it's true.
pub data Lead {
  key who: Size,
  person: Person,
  last_seen: Sighting?,
  has_diary: Bool,
  first_hand: List<Whereabouts>,
  rumor: Rumor?,
}

// A diary takes the place of a rumor's errand, though the rumor's words stay.
pub fn Lead.rumored_place(self) -> Whereabouts? {
  if @has_diary { return none }
  errand = try @rumor?.errand
  Whereabouts { room: errand.room, presence: :during(errand) }
}

// Lists the places under their name.
pub fn Lead.whereabouts(self) -> List<Whereabouts> {
  if @rumored_place() is some(place) { [place] + @first_hand } else { @first_hand }
}

// Lists the leads by name, since the cast's own order would give away who belongs with whom.
pub fn leads(week: Week) -> List<Lead> {
  claim every lead in result { lead.last_seen is not none or lead.rumor is not none }
  claim every lead in result { is_found_where_rumored(lead, week.occupants) }
  claim every lead in result { rumor_was_told_and_still_holds(lead, week) }
  claim every lead in result { has_lost_no_rumor(lead, week) }
  claim every lead in result { marks_follow_the_rumor(lead, week) }

  var found = List<Lead>()
  for who in 0..week.occupants.size {
    if lead_on(week, who) is some(lead) { found.push(lead) }
  }

  found.sorted_by(lead => lead.person.name[..])
}

// Without a diary, an entry's hours are a rumor's. A washer who goes there within them, on any day,
// finds that person.
spec fn is_found_where_rumored(lead: Lead, occupants: [Occupant]) -> Bool {
  lead.who < occupants.size
    and lead.person == occupants[lead.who].person
    and every place in lead.whereabouts() {
      if not lead.has_diary and place.presence is :during(errand) {
        occupants[lead.who].reading is none and every day: Day {
          every minute: Minute {
            if errand.from <= minute < errand.until {
              occupants[lead.who].room_at(day, minute) == place.room
            }
          }
        }
      }
    }
}

// An entry's rumor was really told, was about its own person, and still gives their part and the
// errand that they keep to.
spec fn rumor_was_told_and_still_holds(lead: Lead, week: Week) -> Bool {
  rumor = lead.rumor else return true
  (any stop in week.log.stops { stop.rumor == rumor })
    and rumor.who == lead.who
    and describes(rumor, lead.person)
    and lead.who < week.occupants.size
    and week.occupants[lead.who].reading is none
    and week.occupants[lead.who].plan().errand == rumor.errand
}

// No sighting or tap takes a rumor out of an entry. Only a change of plans does.
spec fn has_lost_no_rumor(lead: Lead, week: Week) -> Bool {
  lead.who < week.occupants.size and every stop in week.log.stops {
    if stop.rumor is some(rumor) and rumor.who == lead.who {
      lead.rumor is not none or week.occupants[lead.who].reading is not none
    }
  }
}

// Until there's a diary, whatever an entry says of its rumor's room is marked just when the seat
// can get down there before the errand ends. So no mark sends the washer to a room that the rumor
// says has been left.
spec fn marks_follow_the_rumor(lead: Lead, week: Week) -> Bool {
  rumor = lead.rumor else return true
  lead.has_diary or every place in lead.whereabouts() {
    if place.room == rumor.errand.room {
      is_marked(week, lead, place) == can_get_to(place.room, rumor.errand.until, week)
    }
  }
}

spec fn can_get_to(room: Room, before: Minute, week: Week) -> Bool {
  week.seat() is some(seat)
    and seat.room.column == room.column
    and seat.room.floor > room.floor
    and seat.minute + 2 * (seat.room.floor - room.floor) < before
}

fn lead_on(week: Week, who: Size) -> Lead? {
  occupant = week.occupants[who]
  if not still_matters(week, occupant.person.part) { return none }

  stops = week.log.stops.filter(stop => stop.sight?.who == who)
  has_diary = occupant.reading is not none or week.log.has_tapped_for(who)
  has_strip = stops
    .filter_map(stop => stop.sight)
    .any(sight => week.log.panels_read(sight) == panels_per_scene)
  rumor = rumor_about(week, who)
  if not has_diary and not has_strip and rumor is none { return none }

  Lead {
    who,
    person: occupant.person,
    last_seen: last_seen(who, occupant, stops),
    has_diary,
    first_hand: if has_diary { from_diary(occupant.plan()) } else { from_sightings(stops) },
    rumor,
  }
}

// Reading the washer's news changes someone's plans, so what was said of them is no longer true.
fn rumor_about(week: Week, who: Size) -> Rumor? {
  if week.occupants[who].reading is not none { return none }
  week.log.stops.first_where(stop => stop.rumor?.who == who)?.rumor
}

fn still_matters(week: Week, part: Part) -> Bool {
  match part {
    :keeper(plot) if not plot.is_long => not week.log.has_witnessed(:secret(plot))
    :keeper(plot) | :seeker(plot) => not week.ends_well(plot)
    :bystander(_) => false
  }
}

// Someone can read a note without ever having been seen.
fn last_seen(who: Size, occupant: Occupant, stops: [Stop]) -> Sighting? {
  if stops.last() is some(stop) { return Sighting { room: stop.room, sight: try stop.sight } }
  note = (try occupant.reading).note
  Sighting { room: note.room, sight: Sight { who, scene: :realization(note.news) } }
}

fn from_diary(plan: Plan) -> List<Whereabouts> {
  desk = Whereabouts { room: plan.desk, presence: :at_desk }
  errand = plan.errand else return [desk]
  [Whereabouts { room: errand.room, presence: :during(errand) }, desk]
}

fn from_sightings(stops: [Stop]) -> List<Whereabouts> {
  latest = Map.of(stops, stop => (stop.room, stop.minute))
  latest.map((room, minute) => Whereabouts { room, presence: :seen_at(minute) })
}

// A place is marked "below" if the seat can still get down to it today, before its hours are over.
pub fn is_marked(week: Week, lead: Lead, place: Whereabouts) -> Bool {
  seat = week.seat() else return false
  floors = seat.room.floor - place.room.floor
  place.room.column == seat.room.column
    and floors > 0
    and seat.minute + floors * Deed.lower.minutes() < lead.end_of_hours(place)
}

// Says when a place's hours are over. A sighting doesn't say when its person leaves, but a rumor of
// the same room does.
fn Lead.end_of_hours(self, place: Whereabouts) -> Minute {
  match place.presence {
    :during(errand) => errand.until
    :seen_at(_) if @rumor is some(rumor) and rumor.errand.room == place.room => rumor.errand.until
    :seen_at(_) | :at_desk => shift_minutes
  }
}
