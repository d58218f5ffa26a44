// Works out what a window shows: which people, in which panel of which strip.
import ../rules/drama { panels_per_scene }
import ../rules/logbook { Rumor, Sight, Stop }
import ../rules/notebook { Lead }
import ../rules/people { Person }
import ../rules/tower { Room }
import ../rules/week { Week }
import ./panel { Beat, Panel }
import ./script { panel_of, rumor_panel }

// The partner is drawn in the bubble, and in the room too if the two are together.
pub data Acting { names: Text, look: Size, partner_look: Size, is_together: Bool, panel: Panel }

// `owner` is the look of whoever has their desk in the room.
pub data Shot { room: Room, owner: Size? = none, acting: Acting? = none }

pub fn Shot.description(self) -> Text {
  if @acting is some(acting) { "{acting.names} {acting.panel.caption}." } else { "Nobody is in." }
}

pub fn shot_of(week: Week, room: Room, sight: Sight, beat: Beat) -> Shot {
  staged(week, room, sight, panel_of(sight.scene, beat))
}

// Gives the picture that a stop left on its window.
pub fn shot_at(week: Week, stop: Stop) -> Shot {
  sight = stop.sight else return empty_shot(week, stop.room)
  if stop.is_watching() or sight.scene is :realization(_) {
    return shot_of(week, stop.room, sight, beats_shown(week, sight))
  }

  if stop.rumor is some(rumor) { return shot_of_whisper(week, rumor) }

  reaction = match stop.deed {
    :tap => Panel("can spare you a look at the diary", :wave, :calm, holds: :diary)
    :gossip => Panel("has nothing to whisper", :shrug, :calm)
    else => Panel("can only shrug at the soap", :shrug, :shifty, thinks: [:question])
  }

  staged(week, stop.room, sight, reaction)
}

// The teller has the face of whoever the rumor is about in their bubble.
pub fn shot_of_whisper(week: Week, rumor: Rumor) -> Shot {
  (teller, subject) = (week.occupants[rumor.teller].person, week.occupants[rumor.who].person)
  acting = Acting {
    names: teller.name,
    look: teller.look,
    partner_look: subject.look,
    is_together: false,
    panel: rumor_panel(subject.name, rumor.plot),
  }

  Shot { room: rumor.window, acting }
}

pub fn shot_of_lead(week: Week, lead: Lead) -> Shot {
  if lead.last_seen is some(seen) { return shot_of_sighting(week, seen.room, seen.sight) }
  shot_of_whisper(week, lead.rumor else panic("a lead has been seen or heard of"))
}

// Someone who came in while the washer was tapping or writing has shown no panel, only a reaction.
fn shot_of_sighting(week: Week, room: Room, sight: Sight) -> Shot {
  beats = beats_shown(week, sight)
  if beats > 0 { return shot_of(week, room, sight, beats) }
  meeting = week.log.stops.last_where(stop => stop.sight == sight)
  shot_at(week, meeting else panic("only a reader can be a lead without being seen"))
}

// A realization is the washer's reward, so all of it shows at once.
pub fn beats_shown(week: Week, sight: Sight) -> Int {
  if sight.scene is :realization(_) { panels_per_scene } else { week.log.panels_read(sight) }
}

pub fn empty_shot(week: Week, room: Room) -> Shot {
  Shot { room, owner: week.owner_of(room)?.person.look }
}

fn staged(week: Week, room: Room, sight: Sight, take panel: Panel) -> Shot {
  person = week.occupants[sight.who].person
  partner = partner_of(week, person)
  is_together = sight.scene is :reunion(_)
  names = if is_together { "{person.name} and {partner.name}" } else { person.name }
  Shot {
    room,
    acting: Acting { names, look: person.look, partner_look: partner.look, is_together, panel },
  }
}

fn partner_of(week: Week, person: Person) -> Person {
  match person.part {
    :keeper(plot) => week.who_plays(:seeker(plot)).person
    :seeker(plot) => week.who_plays(:keeper(plot)).person
    :bystander(_) => person
  }
}
