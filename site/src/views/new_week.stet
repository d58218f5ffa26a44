// The form that starts another week, in the same tower or a different one.
import widgets/dialog
import ../game
import ../rules/casting { TowerNumber, tower_count }

pub view NewWeek(on.close) {
  var number: TowerNumber? = Random.below(tower_count) + 1

  fn start(tower: TowerNumber) {
    if game.start_week(tower) { on.close() }
  }

  <dialog.Dialog aria-label="New week" on.close={on.close()}>
    <form on.submit={start(@number else return)}>
      <h2>"Start a new week"</h2>
      if not game.week.is_over and not game.week.log.stops.is_empty() {
        <p class="alert warning">"The week that you're in the middle of will be lost."</p>
      }
      <label>
        "Tower number"
        <input inputmode="numeric" value={edit @number}/>
        <small>
          "There are {tower_count} towers. A friend who picks the same one gets the same stories."
        </small>
      </label>
      <footer>
        // If the field had the focus, a second Enter would send the form and erase the week.
        <button type="button" class="ghost" autofocus on.click={on.close()}>"Cancel"</button>
        <button type="button" on.click={start(game.tower_number)}>
          "Retry {game.tower_number}"
        </button>
        <button class="primary" disabled={@number is none}>"Start"</button>
      </footer>
    </form>
  </dialog.Dialog>
}
