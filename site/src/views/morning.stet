// The roof, where each day's column is chosen.
import ../game
import ../rules/tower { Column, Day }

pub view Morning() {
  <section class="morning">
    <h2>"{game.week.day.title} morning"</h2>
    <p><strong>"Which column will you wash today?"</strong></p>
    <div class="choices">
      for column in Column.all {
        <button
          aria-label="Column {column.letter}"
          class.next={column == game.aimed_column}
          on.pointerenter={game.aim_at(column)}
          on.focus={game.aim_at(column)}
          on.click={game.play(:drop(column))}
        >
          <span>{column.letter}</span>
          <small>{last_washed(column)}</small>
        </button>
      }
    </div>
  </section>
}

fn last_washed(column: Column) -> Text {
  day = Day.all.last_where(day => game.week.log.column_on(day) == column) else return "new"
  day.title.first_bytes(3)
}
