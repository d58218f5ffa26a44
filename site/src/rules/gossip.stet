// When a bystander will gossip, and about whom.
import ./drama { panels_per_scene }
import ./logbook { Logbook, Rumor, Stop }
import ./people { Occupant, Person }
import ./tower { Room }

// Says whether the person at this window is willing, however late it is.
pub fn will_gossip(log: Logbook, seat: Stop) -> Bool {
  sight = seat.sight else return false
  sight.scene is :idle(_)
    and log.panels_read(sight) == panels_per_scene
    and not log.has_gossiped(sight.who, seat.day)
}

// Chooses the rumor that's told at a window. It's none if there's nobody left to tell of.
pub fn rumor_at(window: Room, teller: Size, occupants: [Occupant], log: Logbook) -> Rumor? {
  claim is_the_right_rumor(result, window, teller, occupants, log)

  var nearest: Rumor? = none
  for who, occupant in occupants {
    rumor = fresh_rumor(window, teller, who, occupant, log) else continue
    if nearest is some(best) and rank(best.errand.room, window) <= rank(rumor.errand.room, window) {
      continue
    }

    nearest = rumor
  }

  nearest
}

fn fresh_rumor(window: Room, teller: Size, who: Size, occupant: Occupant, log: Logbook) -> Rumor? {
  if occupant.reading is not none or log.has_tapped_for(who) or log.has_heard_of(who) {
    return none
  }

  errand = try occupant.person.plan.errand
  match occupant.person.part {
    :keeper(plot) if log.has_witnessed(:secret(plot)) => none
    :keeper(plot) => Rumor { teller, window, who, plot, has_secret: true, errand }
    :seeker(plot) => Rumor { teller, window, who, plot, has_secret: false, errand }
    :bystander(_) => none
  }
}

fn rank(room: Room, window: Room) -> (Int, Int, Int) {
  distance = (room.floor - window.floor).abs() + (Int(room.column) - Int(window.column)).abs()
  (distance, room.floor, Int(room.column))
}

pub spec fn is_the_right_rumor(
  told: Rumor?,
  window: Room,
  teller: Size,
  occupants: [Occupant],
  log: Logbook,
) -> Bool {
  rumor = told else return every who, occupant in occupants { not is_unknown(who, occupant, log) }
  rumor.teller == teller
    and rumor.window == window
    and rumor.who < occupants.size
    and describes(rumor, occupants[rumor.who].person)
    and is_unknown(rumor.who, occupants[rumor.who], log)
    and every who, other in occupants {
      if is_unknown(who, other, log) and other.person.plan.errand is some(errand) {
        not is_nearer(errand.room, rumor.errand.room, window)
      }
    }
}

pub spec fn describes(rumor: Rumor, person: Person) -> Bool {
  person.plan.errand == rumor.errand
    and if rumor.has_secret {
      person.part == :keeper(rumor.plot)
    } else {
      person.part == :seeker(rumor.plot)
    }
}

spec fn is_unknown(who: Int, occupant: Occupant, log: Logbook) -> Bool {
  occupant.person.part is not :bystander(_)
    and occupant.person.plan.errand is not none
    and occupant.reading is none
    and not (occupant.person.part is :keeper(plot) and log.has_witnessed(:secret(plot)))
    and every stop in log.stops {
      not (stop.rumor is some(rumor) and rumor.who == who)
        and not (stop.deed == :tap and stop.sight is some(sight) and sight.who == who)
    }
}

spec fn is_nearer(room: Room, other: Room, window: Room) -> Bool {
  if steps(window, room) != steps(window, other) {
    return steps(window, room) < steps(window, other)
  }

  if room.floor != other.floor { return room.floor < other.floor }
  Int(room.column) < Int(other.column)
}

spec fn steps(from: Room, to: Room) -> Int {
  (down, across) = (from.floor - to.floor, Int(from.column) - Int(to.column))
  max(down, -down) + max(across, -across)
}
