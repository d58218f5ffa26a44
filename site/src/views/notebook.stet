// The washer's notebook, beside the canvas.
import ../comic/shot { shot_of, shot_of_lead, shot_of_whisper }
import ../game
import ../rules/drama { panels_per_scene }
import ../rules/logbook { Deed }
import ../rules/notebook { Lead, Witnessed, carried_news, is_marked }
import ../words/messages { message }
import ../words/narration { about_rumor, when_there }
import ./vignette { Vignette }

// While this has the focus, the arrow keys scroll it. `on.leave` asks for the focus to be taken
// away.
pub view Notebook(on.leave) {
  task leave_after_move {
    restart on game.week.seat()

    if not Window.find(".notebook:focus-within", "class").is_empty() { on.leave() }
  }

  <section
    class="notebook"
    aria-label="Notebook"
    tabindex="0"
    on.keydown.down={event.stop_propagation()}
    on.keydown.escape={on.leave()}
  >
    <NewsList/>
    <LeadList/>
  </section>
}

view NewsList() {
  live carried = carried_news(game.week)

  <section class="news">
    <h3>"News you carry"</h3>
    if @carried.is_empty() {
      <p class="hint">
        "None just now. Linger to the end of a strip, and you may learn something."
      </p>
    }
    <ul class="entries">
      for item in @carried key item.sight.who { <NewsEntry item={item}/> }
    </ul>
  </section>
}

view NewsEntry(item: Witnessed) {
  live words = message(game.week, item.news)
  live deed = Deed.write(item.news)

  <li>
    <Vignette shot={shot_of(game.week, item.room, item.sight, panels_per_scene)}/>
    <q>{@words}</q>
    if game.week.seat() is not none {
      <button
        class="inked"
        aria-label="Write: {@words}"
        disabled={not game.week.allows(:work(@deed))}
        on.click={game.play(:work(@deed))}
      >
        <span>"Write"</span>
        <small>"{@deed.minutes()} min"</small>
      </button>
    }
  </li>
}

view LeadList() {
  // Those who can still be reached today come first.
  live listed = game.leads.sorted_by(
    lead => not lead.whereabouts().any(place => is_marked(game.week, lead, place))
  )

  <section class="leads">
    <h3>"People to watch"</h3>
    if @listed.is_empty() {
      <p class="hint">
        "Anyone worth finding is noted here once you've read their strip, tapped for their diary or heard a rumor of them."
      </p>
    }
    <ul class="entries">
      for lead in @listed { <LeadEntry lead={lead}/> }
    </ul>
  </section>
}

view LeadEntry(lead: Lead) {
  <li>
    <Vignette shot={shot_of_lead(game.week, lead)}/>
    <div>
      <strong>{lead.person.name}</strong>
      for i, place in lead.whereabouts() key i {
        <p>
          <b>{place.room.label()}</b>
          " {when_there(place.presence)}"
          if is_marked(game.week, lead, place) { " " <mark>"below"</mark> }
        </p>
      }
    </div>
    if lead.rumor is some(rumor) {
      <footer class="hearsay">
        if lead.last_seen is not none { <Vignette shot={shot_of_whisper(game.week, rumor)}/> }
        <p>{about_rumor(game.week, rumor)}</p>
      </footer>
    }
  </li>
}
