// The roof, where each day's column is chosen.
import ../game
import ../rules/tower { Column, Day, day_after }
import ../words/narration { recap, tally }

pub view Morning() {
  live yesterday = Day.all.first_where(day => day_after(day) == game.week.day)

  <section class="morning">
    <h2>"{game.week.day.title} morning"</h2>
    if game.is_week_lost {
      <p class="alert warning" role="alert">
        "Your saved week couldn't be read. Choosing a column starts a new one."
      </p>
    }
    if @yesterday is some(day) {
      <p>{recap(game.week, day)}</p>
      <p class="tally">{tally(game.week)}</p>
    } else {
      <p>
        "You wash the windows of Tower {game.tower_number}, one column a day, from the roof down. Behind the glass, six stories are quietly going wrong."
      </p>
      <p>
        "Watch them. When you see something that somebody else needs to know, write it in the soap on their window. But the seat only goes down, so news for upstairs must wait until tomorrow."
      </p>
    }
    <p><strong>"Which column will you wash today?"</strong></p>
    <div class="choices">
      for column in Column.all {
        <button
          aria-label="Column {column.letter}"
          class.next={column == game.aimed_column}
          on.pointerenter={game.aim_at(column)}
          on.focus={game.aim_at(column)}
          on.click={game.play(:drop(column))}
        >
          <span>{column.letter}</span>
          <small>{last_washed(column)}</small>
        </button>
      }
    </div>
  </section>
}

fn last_washed(column: Column) -> Text {
  day = Day.all.last_where(day => game.week.log.column_on(day) == column) else return "new"
  day.title.first_bytes(3)
}
