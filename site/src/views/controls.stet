// The clock, and the buttons for what the washer can do from the seat.
import icons { Icon }
import widgets/dialog
import ../game
import ../rules/logbook { Deed, Stop }
import ../rules/tower { clock_time, shift_minutes }

pub view ShiftClock(seat: Stop) {
  live minutes_left = shift_minutes - seat.minute
  live floors_below = seat.room.floor - 1
  live minutes_needed = @floors_below * Deed.lower.minutes()

  <div class="clock" class.late={@minutes_left < @minutes_needed + 2}>
    <h2>"{seat.day.title} {clock_time(seat.minute)}"</h2>
    <progress aria-label="Minutes used" max={shift_minutes} value={seat.minute}></progress>
    <p>
      "{@minutes_left} min left"
      if @floors_below > 0 { " · {@minutes_needed} to reach floor 1" }
    </p>
  </div>
}

pub view Controls() {
  <div class="controls" role="group" aria-label="At the window">
    <DeedButton deed={:linger} label="Linger"><Icon name={icons.eye}/></DeedButton>
    <DeedButton deed={:tap} label="Tap"><Icon name={icons.pointer}/></DeedButton>
    <DeedButton deed={:gossip} label="Gossip"><Icon name={icons.ear}/></DeedButton>
    <DeedButton deed={:lower} label="Lower"><Icon name={icons.arrow_down}/></DeedButton>
    <button
      aria-label="Go home"
      class.next={not game.week.allows(:work(:lower))}
      on.click={go_home()}
    >
      <span><Icon name={icons.house}/>"Go home"</span>
      <small>"ends the day"</small>
    </button>
  </div>
}

view DeedButton(deed: Deed, label: Str, children: view()) {
  <button
    aria-label={label}
    class.next={deed == :lower}
    disabled={not game.week.allows(:work(deed))}
    on.click={game.play(:work(deed))}
  >
    <span>children() {label}</span>
    <small>"{deed.minutes()} min"</small>
  </button>
}

// There's no going back up, so this asks first if there are windows that could still be reached.
pub action go_home() {
  skip if running

  seat = game.week.seat() else return
  if game.week.allows(:work(:lower)) {
    detail =
      "You'd slide past {(seat.room.floor - 1).with_noun("window", "windows")} without looking in."
    if not await dialog.confirm("End the day here?", detail: detail, accept: "End the day") {
      return
    }
  }

  // Another tab may have played on while the question was open.
  if game.week.seat() == seat { game.play(:go_home) }
}
