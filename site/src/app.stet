// One Drop a Day: a window washer's week on the side of an office tower.
import icons { Icon }
import widgets/dialog
import widgets/tooltips
import ./game
import ./sound
import ./views/controls { Controls, ShiftClock }
import ./views/friday { Friday }
import ./views/help { Help }
import ./views/keys
import ./views/morning { Morning }
import ./views/new_week { NewWeek }
import ./views/notebook { Notebook }
import ./views/stage { Stage }
import ./views/strip { Strip }
import ./words/narration { narrate }

// On a phone, the button that made a move can be a screen below the window where it plays out.
task keep_stage_in_view {
  restart on game.week.seat()

  if game.week.seat() is not none { Window.scroll("html", 0, 0) }
}

view Page() {
  var is_starting_over = false
  var shows_help = false

  <main
    class="game light"
    class.descent={game.week.seat() is not none}
    on.keydown={keys.press(event)}
  >
    <header>
      <h1>"One Drop a Day"</h1>
      <ToolButton label={if sound.is_muted { "Unmute" } else { "Mute" }} on.press={sound.toggle()}>
        <Icon name={if sound.is_muted { icons.volume_x } else { icons.volume_2 }}/>
      </ToolButton>
      <ToolButton label="New week" on.press={@is_starting_over = true}>
        <Icon name={icons.rotate_ccw}/>
      </ToolButton>
      <ToolButton label="How to play" on.press={@shows_help = true}>
        <Icon name={icons.circle_question_mark}/>
      </ToolButton>
    </header>
    <div class="stage" id="stage" tabindex="-1">
      <Stage/>
      if game.week.seat() is some(seat) {
        <ShiftClock seat={seat}/>
        <Strip seat={seat}/>
        <div class="dock">
          <p role="status">{narrate(game.week, seat)}</p>
          <Controls/>
        </div>
      }
    </div>
    <aside>
      if game.week.is_over {
        <Friday/>
        <button class="inked next" on.click={@is_starting_over = true}>"Wash another week"</button>
      } else {
        if game.week.seat() is none { <Morning/> }
        <Notebook on.leave={Window.focus("stage")}/>
      }
    </aside>
    if @is_starting_over { <NewWeek on.close={@is_starting_over = false}/> }
    if @shows_help { <Help on.close={@shows_help = false}/> }
    <dialog.ConfirmDialog/>
    <tooltips.Tooltips/>
  </main>
}

view ToolButton(label: Str, children: view(), on.press) {
  <button class="ghost icon" aria-label={label} data-tip={label} on.click={on.press()}>
    children()
  </button>
}
