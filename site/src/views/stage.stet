// The large canvas.
import browser
import ../comic/shot { Shot, shot_at, shot_of }
import ../game
import ../rules/drama { panels_per_scene }
import ../rules/stories { week_in_room }
import ./friday
import ./painting
import ./pointing

live description = match closest_shot() {
  some(near) => "Window {near.room.label()}. {near.description()}"
  none => "The whole tower"
}

// Clicking the picture is a shortcut. The columns and the zoom have controls of their own.
pub view Stage() {
  <div
    class="picture"
    role="presentation"
    on.pointermove={pointing.aim(event)}
    on.click={pointing.click(event)}
  >
    <canvas
      id="tower"
      role="img"
      aria-label={@description}
      class.choosing={game.week.seat() is none}
      on.pointerdown={pointing.press(event)}
      on.mount={await painting.animate(element)}
    ></canvas>
  </div>
}

fn closest_shot() -> Shot? {
  if game.week.seat() is some(seat) { return shot_at(game.week, seat) }
  room = try friday.attention.zoomed
  sight = week_in_room(game.week, game.stories, room) else return Shot { room }
  shot_of(game.week, room, sight, panels_per_scene)
}
