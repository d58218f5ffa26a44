// The three panels of the scene at the washer's window, as far as they've been read.
import icons { Icon }
import ../comic/shot { beats_shown, shot_of }
import ../game
import ../rules/drama { panels_per_scene }
import ../rules/logbook { Stop }
import ./vignette { Vignette }

pub view Strip(seat: Stop) {
  <section class="strip" aria-label="This window's strip">
    if seat.sight is some(sight) {
      <h3>"{game.week.occupants[sight.who].person.name} in {seat.room.label()}"</h3>
    } else {
      <h3>"Nobody in {seat.room.label()}"</h3>
    }
    for beat in 1..=panels_per_scene {
      if seat.sight is some(sight) and beat <= beats_shown(game.week, sight) {
        <Vignette shot={shot_of(game.week, seat.room, sight, beat)}/>
      } else {
        <div class="unread">
          if seat.sight is not none { <Icon name={icons.eye}/> }
        </div>
      }
    }
  </section>
}
