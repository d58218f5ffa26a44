// What a window shows at one minute.
import ./drama { News }
import ./logbook { Sight }
import ./people { Occupant, gives_away }
import ./tower { Day, Minute, Room }

// It's none for an empty room. Only the two people of one story ever share a room.
pub fn sight_in(occupants: [Occupant], room: Room, day: Day, minute: Minute) -> Sight? {
  claim match result {
    some(sight) => sight.who < occupants.size and occupants[sight.who].room_at(day, minute) == room
    none => every occupant in occupants { occupant.room_at(day, minute) != room }
  }

  // A window shows news just when the one person behind it is giving that news away.
  spec is_alone = occupants.count(occupant => occupant.room_at(day, minute) == room) == 1
  claim if result is some(sight) {
    every news: News {
      (sight.scene == :reveal(news))
        == (is_alone and gives_away(occupants[sight.who], news, day, minute))
    }
  }

  // A bystander's strip is how gossip tells them from the people in stories.
  claim if result is some(sight) {
    (sight.scene is :idle(_)) == (occupants[sight.who].person.part is :bystander(_))
  }

  who = try occupants.find_where(occupant => occupant.room_at(day, minute) == room)
  has_company = occupants.count(occupant => occupant.room_at(day, minute) == room) > 1
  if has_company and occupants[who].person.part.plot() is some(plot) {
    return Sight { who, scene: :reunion(plot) }
  }

  Sight { who, scene: occupants[who].scene_alone(day, minute) }
}
