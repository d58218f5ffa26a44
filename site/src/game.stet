// The game in progress. Only the moves are saved, and the week is replayed from them, so even a
// save that was edited by hand goes through the rules.
import json { Json }
import storage
import ./rules/casting { TowerNumber, cast }
import ./rules/notebook
import ./rules/stories { stories_of }
import ./rules/tower { Column }
import ./rules/week { Move, Week }
import ./sound

// In this tower, most columns have some news that can be delivered on the day that it's seen.
const default_tower = 566

pub data Saved { tower: TowerNumber = default_tower, moves: List<Move> = [] }
Saved is Json

live saved = storage.slot("week", Saved {})
live people = cast(@tower_number).people

pub live is_week_lost = @saved.is_unreadable and @saved.found is none
pub live tower_number = @saved.value.tower
pub live week = replay(@saved.value.moves)
pub live leads = notebook.leads(@week)
pub live stories = stories_of(@week)

// This is where the washer waits on the roof, while the player makes up their mind.
pub var aimed_column = Column.d

fn replay(moves: [Move]) -> Week {
  var replayed = Week(@people)
  for move in moves { replayed.play(move) }
  replayed
}

pub fn play(move: Move) {
  if not @week.allows(move) { return }
  before = copy @week
  if save(Saved { ..@saved.value, moves: @saved.value.moves + [move] }) {
    sound.play(sound.cue_for(move, before, @week))
  }
}

pub fn start_week(tower: TowerNumber) -> Bool { save(Saved { tower }) }

// A tab that was frozen has missed the others' saves, so its player chose with an old week in front
// of them. Then this only brings the tab up to date, and returns false.
fn save(next: Saved) -> Bool {
  shown = copy @saved.value
  @saved.change(it => {
    if it != shown { return false }
    it = copy next
    true
  })
}

pub fn aim_at(column: Column) { @aimed_column = column }
