// The washer's notes, stuck on the windows where someone can be found.
import ../rules/people { Person }
import ./faces { Look, draw_portrait }
import ./pen { Pen, gold, paper }

// Draws around the middle of the window's lower edge.
pub fn draw_pin(pen: Pen, person: Person, when: Str) {
  pen.ball(0.0, -142.0, 76.0, gold)
  pen.at(0.0, -154.0, () => draw_portrait(pen, Look(person.look)), scale: 1.3)
  pen.box(-178.0, -92.0, 356.0, 120.0, paper, corner: 20.0)
  pen.label(person.name, 0.0, -58.0, 62.0)
  pen.label(when, 0.0, 0.0, 50.0)
}
