// When a bystander will gossip, and about whom.
import ./drama { panels_per_scene }
import ./logbook { Logbook, Rumor, Stop }
import ./people { Occupant }
import ./tower { Room }

// Says whether the person at this window is willing, however late it is.
pub fn will_gossip(log: Logbook, seat: Stop) -> Bool {
  sight = seat.sight else return false
  sight.scene is :idle(_)
    and log.panels_read(sight) == panels_per_scene
    and not log.has_gossiped(sight.who, seat.day)
}

// Chooses the rumor that's told at a window. It's none if there's nobody left to tell of.
pub fn rumor_at(window: Room, occupants: [Occupant], log: Logbook) -> Rumor? {
  var nearest: Rumor? = none
  for who, occupant in occupants {
    rumor = fresh_rumor(who, occupant, log) else continue
    if nearest is some(best) and rank(best.errand.room, window) <= rank(rumor.errand.room, window) {
      continue
    }

    nearest = rumor
  }

  nearest
}

fn fresh_rumor(who: Size, occupant: Occupant, log: Logbook) -> Rumor? {
  if occupant.reading is not none or log.has_tapped_for(who) or log.has_heard_of(who) {
    return none
  }

  errand = try occupant.person.plan.errand
  match occupant.person.part {
    :keeper(plot) if log.has_witnessed(:secret(plot)) => none
    :keeper(plot) => Rumor { who, plot, has_secret: true, errand }
    :seeker(plot) => Rumor { who, plot, has_secret: false, errand }
    :bystander(_) => none
  }
}

fn rank(room: Room, window: Room) -> (Int, Int, Int) {
  distance = (room.floor - window.floor).abs() + (Int(room.column) - Int(window.column)).abs()
  (distance, room.floor, Int(room.column))
}
