// The end of the week, where the stories are told in full.
import widgets/dialog
import ../comic/shot { shot_of }
import ../game
import ../paint/evening { Attention }
import ../rules/drama { panels_per_scene }
import ../rules/stories { Chapter, Story }
import ../rules/tower { Column, Room, rooms_down }
import ../words/endings { chapter_title, epilogue, title, verdict }
import ../words/narration { hours, recap, tally }
import ./vignette { Vignette }

const rooms = Column.all.flat_map(rooms_down)

pub var attention = Attention {}

// A click moves in on a window, and the next one steps back.
pub fn toggle_zoom(room: Room?) {
  @attention.zoomed = if @attention.zoomed is none { room } else { none }
}

// A label that names no window steps back.
fn zoom_to(label: Str) {
  @attention.zoomed = rooms.first_where(room => room.label() == label)
  Window.scroll_into_view("stage")
}

task forget_last_week {
  restart on game.week.is_over

  @attention = Attention {}
}

pub view Friday() {
  <section class="friday">
    <h2>"Friday evening"</h2>
    <p>{recap(game.week, :friday)}</p>
    <p class="tally">{tally(game.week)}</p>
    <p class="hint">
      "Gold lights trace the news that you carried, and pink ones the news that never arrived. Open a story to read all of it, or choose a window to zoom in and out."
    </p>
    <label class="zoom">
      "Zoom in on"
      <select value={@attention.zoomed?.label() else "all"} on.change={zoom_to(value)}>
        <option value="all">"The whole tower"</option>
        for room in rooms key room.label() {
          <option value={room.label()}>{room.label()}</option>
        }
      </select>
    </label>
    <ul class="entries">
      for story in game.stories { <StoryEntry story={story}/> }
    </ul>
  </section>
}

view StoryEntry(story: Story) {
  var is_open = false
  live last = story.chapters.last() else panic("a story has at least two chapters")

  <li>
    <button
      class="plain story"
      class.mended={story.outcome == :mended}
      on.click={@is_open = true}
      on.pointerenter={@attention.spotlight = story.plot}
      on.pointerleave={@attention.spotlight = none}
      on.focus={@attention.spotlight = story.plot}
      on.blur={@attention.spotlight = none}
    >
      <Vignette shot={shot_of(game.week, @last.errand.room, @last.sight, panels_per_scene)}/>
      <span><strong>{title(story.plot)}</strong><small>{verdict(story.outcome)}</small></span>
    </button>
    if @is_open { <StoryPage story={story} on.close={@is_open = false}/> }
  </li>
}

view StoryPage(story: Story, on.close) {
  <dialog.Dialog class="story-page" aria-label={title(story.plot)} on.close={on.close()}>
    <header>
      <h2>{title(story.plot)}</h2>
      <button on.click={on.close()}>"Close"</button>
    </header>
    <p class="epilogue">{epilogue(game.week, story)}</p>
    <div class="chapters">
      for i, chapter in story.chapters key i { <ChapterStrip chapter={chapter}/> }
    </div>
  </dialog.Dialog>
}

view ChapterStrip(chapter: Chapter) {
  // An ending is the washer's reward, and may not come until after the last shift.
  live is_ending = chapter.sight.scene is :reunion(_)
  live panels_caught = if @is_ending {
    panels_per_scene
  } else {
    game.week.log.panels_read(chapter.sight)
  }

  <section>
    <h3>{chapter_title(chapter.sight.scene)}</h3>
    <p class="hint">"{chapter.errand.room.label()}, {hours(chapter.errand)}"</p>
    for beat in 1..=panels_per_scene {
      <figure>
        <Vignette shot={shot_of(game.week, chapter.errand.room, chapter.sight, beat)}/>
        if beat > @panels_caught { <figcaption>"missed"</figcaption> }
      </figure>
    }
  </section>
}
