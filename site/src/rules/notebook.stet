// What the washer has found out so far. All of it comes from the logbook, or from a note that was
// read.
import ./drama { News, Part, panels_per_scene }
import ./gossip { describes }
import ./logbook { Deed, Sight, Stop }
import ./people { Errand, Occupant, Person, Plan }
import ./tower { Day, Minute, Room, shift_minutes }
import ./week { Week }

pub data Witnessed { news: News, room: Room, sight: Sight }

// Lists the news that has yet to reach its reader, oldest first.
pub fn carried_news(week: Week) -> List<Witnessed> {
  claim every item in result {
    week.log.has_witnessed(item.news) and not week.is_delivered(item.news)
  }

  // This list is the player's only way to write, so it leaves nothing out.
  claim every news: News {
    if week.log.has_witnessed(news) and not week.is_delivered(news) {
      any item in result { item.news == news }
    }
  }

  var carried = List<Witnessed>()
  for stop in week.log.stops {
    sight = stop.sight else continue
    :reveal(news) = sight.scene else continue
    if not week.log.has_witnessed(news) or week.is_delivered(news) { continue }
    if not carried.any(item => item.news == news) {
      carried.push(Witnessed { news, room: stop.room, sight })
    }
  }

  carried
}

// A diary gives an errand's hours and a desk. Without it, the washer knows only of sightings, and
// of an errand that a bystander has told of.
pub type Presence = during(Errand) | otherwise | seen_at(Minute) | rumored(Errand)

pub data Whereabouts { room: Room, presence: Presence }

// The latest sight that the washer had of someone, or else the stop where they were gossiped about.
pub type Picture = seen(room: Room, sight: Sight) | heard(Stop)

// Someone who's worth finding. `gossip` is the stop where a bystander told of them.
pub data Lead {
  key who: Size,
  person: Person,
  picture: Picture,
  whereabouts: List<Whereabouts>,
  gossip: Stop?,
}

// Lists the leads by name, since the cast's own order would give away who belongs with whom.
pub fn leads(week: Week) -> List<Lead> {
  claim every lead in result { has_no_false_rumor(lead, week.occupants) }
  claim every lead in result { has_only_true_gossip(lead, week) }
  claim every lead in result { has_lost_no_gossip(lead, week) }
  claim every lead in result { marks_follow_the_rumor(lead, week) }

  var found = List<Lead>()
  for who in 0..week.occupants.size {
    if lead_on(week, who) is some(lead) { found.push(lead) }
  }

  found.sorted_by(lead => lead.person.name[..])
}

// A washer who goes where a rumor says, on any day and within its hours, finds that person there.
spec fn has_no_false_rumor(lead: Lead, occupants: [Occupant]) -> Bool {
  lead.who < occupants.size
    and lead.person == occupants[lead.who].person
    and every place in lead.whereabouts {
      if place.presence is :rumored(errand) {
        occupants[lead.who].reading is none and every day: Day {
          every minute: Minute {
            if errand.from <= minute < errand.until {
              occupants[lead.who].room_at(day, minute) == place.room
            }
          }
        }
      }
    }
}

// An entry's gossip was really told, was about its own person, and still gives their part and the
// errand that they keep to.
spec fn has_only_true_gossip(lead: Lead, week: Week) -> Bool {
  stop = lead.gossip else return true
  week.log.stops.has(stop)
    and stop.rumor is some(rumor)
    and rumor.who == lead.who
    and describes(rumor, lead.person)
    and lead.who < week.occupants.size
    and week.occupants[lead.who].reading is none
    and week.occupants[lead.who].plan().errand == rumor.errand
}

// No sighting or tap takes gossip out of an entry. Only a change of plans does.
spec fn has_lost_no_gossip(lead: Lead, week: Week) -> Bool {
  lead.who < week.occupants.size and every stop in week.log.stops {
    if stop.rumor is some(rumor) and rumor.who == lead.who {
      lead.gossip is not none or week.occupants[lead.who].reading is not none
    }
  }
}

// Whatever an entry says of its rumor's room is marked just when the seat can get down there before
// the errand ends. So no mark sends the washer to a room that the rumor says has been left.
spec fn marks_follow_the_rumor(lead: Lead, week: Week) -> Bool {
  every rumor in lead.whereabouts {
    every place in lead.whereabouts {
      if rumor.presence is :rumored(errand) and place.room == rumor.room {
        is_marked(week, lead, place) == can_get_to(place.room, errand.until, week)
      }
    }
  }
}

spec fn can_get_to(room: Room, before: Minute, week: Week) -> Bool {
  week.seat() is some(seat)
    and seat.room.column == room.column
    and seat.room.floor > room.floor
    and seat.minute + 2 * (seat.room.floor - room.floor) < before
}

fn lead_on(week: Week, who: Size) -> Lead? {
  occupant = week.occupants[who]
  if not still_matters(week, occupant.person.part) { return none }

  stops = week.log.stops.filter(stop => stop.sight?.who == who)
  has_diary = occupant.reading is not none or week.log.has_tapped_for(who)
  has_strip = stops
    .filter_map(stop => stop.sight)
    .any(sight => week.log.panels_read(sight) == panels_per_scene)
  gossip = gossip_about(week, who)
  if not has_diary and not has_strip and gossip is none { return none }

  picture = last_seen(who, occupant, stops) else Picture.heard(try gossip)
  whereabouts = if has_diary {
    from_diary(occupant.plan())
  } else {
    from_gossip(gossip) + from_sightings(stops)
  }

  Lead { who, person: occupant.person, picture, whereabouts, gossip }
}

// Reading the washer's news changes someone's plans, so what was said of them is no longer true.
fn gossip_about(week: Week, who: Size) -> Stop? {
  if week.occupants[who].reading is not none { return none }
  week.log.stops.first_where(stop => stop.rumor?.who == who)
}

fn still_matters(week: Week, part: Part) -> Bool {
  match part {
    :keeper(plot) if not plot.is_long => not week.log.has_witnessed(:secret(plot))
    :keeper(plot) | :seeker(plot) => not week.ends_well(plot)
    :bystander(_) => false
  }
}

// Someone can read a note without ever having been seen.
fn last_seen(who: Size, occupant: Occupant, stops: [Stop]) -> Picture? {
  if stops.last() is some(stop) { return :seen(stop.room, try stop.sight) }
  note = (try occupant.reading).note
  :seen(note.room, Sight { who, scene: :realization(note.news) })
}

fn from_diary(plan: Plan) -> List<Whereabouts> {
  desk = Whereabouts { room: plan.desk, presence: :otherwise }
  errand = plan.errand else return [desk]
  [Whereabouts { room: errand.room, presence: :during(errand) }, desk]
}

fn from_gossip(gossip: Stop?) -> List<Whereabouts> {
  errand = gossip?.rumor?.errand else return []
  [Whereabouts { room: errand.room, presence: :rumored(errand) }]
}

fn from_sightings(stops: [Stop]) -> List<Whereabouts> {
  latest = Map.of(stops, stop => (stop.room, stop.minute))
  latest.map((room, minute) => Whereabouts { room, presence: :seen_at(minute) })
}

// Says whether one of an entry's places is marked "below". A sighting doesn't say when its person
// leaves, but a rumor of the same room does.
pub fn is_marked(week: Week, lead: Lead, place: Whereabouts) -> Bool {
  rumor = lead.whereabouts.first_where(
    other => other.presence is :rumored(_) and other.room == place.room
  )
  is_ahead(week, rumor else place)
}

// Says whether the seat can still get down to a place today, before the errand or the shift is
// over.
fn is_ahead(week: Week, place: Whereabouts) -> Bool {
  seat = week.seat() else return false
  floors = seat.room.floor - place.room.floor
  if place.room.column != seat.room.column or floors <= 0 { return false }
  until = if place.presence is :during(errand) | :rumored(errand) {
    errand.until
  } else {
    shift_minutes
  }

  seat.minute + floors * Deed.lower.minutes() < until
}
