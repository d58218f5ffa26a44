// The washer's notebook, beside the canvas.
import ../comic/shot { shot_of }
import ../game
import ../rules/drama { panels_per_scene }
import ../rules/logbook { Deed }
import ../rules/notebook { Witnessed, carried_news }
import ../words/messages { message }
import ./vignette { Vignette }

pub view NewsList() {
  live carried = carried_news(game.week)

  <section class="news" tabindex="-1">
    <h3>"News you carry"</h3>
    if @carried.is_empty() {
      <p class="hint">
        "None just now. Linger to the end of a strip, and you may learn something."
      </p>
    }
    <ul class="entries">
      for item in @carried key item.sight.who { <NewsEntry item={item}/> }
    </ul>
  </section>
}

view NewsEntry(item: Witnessed) {
  live words = message(game.week, item.news)
  live deed = Deed.write(item.news)

  <li>
    <Vignette shot={shot_of(game.week, item.room, item.sight, panels_per_scene)}/>
    <q>{@words}</q>
    if game.week.seat() is not none {
      <button
        class="inked"
        aria-label="Write: {@words}"
        disabled={not game.week.allows(:work(@deed))}
        on.click={game.play(:work(@deed))}
      >
        <span>"Write"</span>
        <small>"{@deed.minutes()} min"</small>
      </button>
    }
  </li>
}
