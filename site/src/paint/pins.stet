// The washer's notes, stuck on the windows where someone can be found.
import ../rules/notebook { Lead, Whereabouts }
import ../rules/people { Person }
import ../words/narration { when_there }
import ./faces { Look, draw_portrait }
import ./pen { Pen, gold, ink, paper }

const purple = "#5b3a9b"
const lilac = "#dccbf7"
const speech_bubble = "M-70-216h140q30 0 30 30v100h-200v-46l-56 14l56-52v-16q0-30 30-30z"

pub data Pin { place: Whereabouts, is_rumor: Bool = false }

// A window has room for one pin, and a rumor's hours say more than a sighting in the same room.
pub fn pins_of(lead: Lead) -> List<Pin> {
  pins = lead.first_hand.map(place => Pin { place })
  place = lead.rumored_place() else return pins
  [Pin { place, is_rumor: true }] + pins.filter(pin => pin.place.room != place.room)
}

// Draws around the middle of the window's lower edge.
pub fn draw_pin(pen: Pen, person: Person, pin: Pin) {
  (card, lettering) = if pin.is_rumor { (purple, paper) } else { (paper, ink) }
  if pin.is_rumor { pen.shape(speech_bubble, lilac) } else { pen.ball(0.0, -142.0, 76.0, gold) }
  pen.at(0.0, -154.0, () => draw_portrait(pen, Look(person.look)), scale: 1.3)
  pen.box(-178.0, -92.0, 356.0, 120.0, card, corner: 20.0)
  pen.label(person.name, 0.0, -58.0, 62.0, color: lettering)
  pen.label(when_there(pin.place.presence), 0.0, 0.0, 50.0, color: lettering)
}
