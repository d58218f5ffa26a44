// Helpers for the page tests.
import json
import test_tabs { BrowserTab, open_blank_tab }
import ./game { Saved }
import ./rules/week { Move }

// Opens tower 566 after these moves. A few frames a second are enough, and keep the tests quick.
pub fn open_game(moves: [Move], has_touch: Bool = false) -> BrowserTab {
  tab = open_blank_tab()
  if has_touch { tab.add_touch_screen() }
  tab.set_frame_rate(2)
  tab.visit("/")
  if not moves.is_empty() { store_save(tab, Saved { moves }) }
  tab
}

// Saves a week as another tab would. A tab that's frozen doesn't hear of it.
pub fn store_save(tab: BrowserTab, saved: Saved, is_heard: Bool = true) {
  store_save_text(tab, json.encode(saved), is_heard: is_heard)
}

pub fn store_save_text(tab: BrowserTab, text: Str, is_heard: Bool = true) {
  tab.store(:local, "week", text, is_heard: is_heard)
}

pub fn stored_save(tab: BrowserTab) -> Saved {
  json.decode<Saved>(tab.stored(:local, "week") else panic("nothing is saved"))
}

pub fn click_all(tab: BrowserTab, targets: [Str]) {
  for target in targets { tab.click(target) }
}

// `keys` has a space between one key and the next.
pub fn press_all(tab: BrowserTab, keys: Str) {
  for key in keys.words() { tab.press(key) }
}

// Ends a day that still has windows to reach, so the page asks first.
pub fn go_home(tab: BrowserTab) { click_all(tab, ["Go home", "End the day"]) }

pub fn lowers(floors: Size) -> List<Move> { List.filled(floors, Move.work(:lower)) }

pub fn lingers(times: Size) -> List<Move> { List.filled(times, Move.work(:linger)) }

pub fn taps(times: Size) -> List<Move> { List.filled(times, Move.work(:tap)) }

// Goes home, and then spends this many days glancing at nothing but the bystander in 12A.
pub fn rest_of_week(days: Size) -> List<Move> {
  var moves: List<Move> = [:go_home]
  for _ in 0..days { moves += [:drop(:a), :go_home] }
  moves
}

// Leaves the seat at 11D at 9:12 on Monday, with news of the ring and of the cat.
pub const two_secrets: List<Move> = [
  :drop(:d), :work(:linger), :work(:linger), :work(:lower), :work(:linger), :work(:linger),
]

// Mends the cat's story at 7D at 9:19 on Monday.
pub const cat_mended: List<Move> =
  [Move.drop(:d)] + lowers(1) + lingers(2) + lowers(4) + [Move.work(:write(:secret(:cat)))]

// Leaves the cat's news on Uri's desk, 1A, at 9:27. Uri is back at 9:35.
pub const note_for_uri: List<Move> =
  [Move.drop(:a)] + lowers(11) + [Move.work(:write(:secret(:cat)))]

// Leaves the seat at 9E at 9:11 on Tuesday, with two pieces of news and three people to watch.
pub const full_notebook: List<Move> = two_secrets
  + [Move.go_home, :drop(:e), :work(:tap)]
  + lowers(2)
  + [Move.work(:tap), :work(:lower), :work(:tap)]

// Leaves the seat at 9D at 9:12 on Monday, at the end of the strip of a bystander, Tam.
pub const at_tam: List<Move> = [Move.drop(:d)] + lowers(3) + lingers(2)

pub const rumor_of_uri: List<Move> = at_tam + [Move.work(:gossip)]

// Leaves the seat at 8E at 9:33 on Wednesday, where Lou will gossip. In two minutes, Mika will read
// the soap on 10E.
pub const at_lou: List<Move> = rumor_of_uri
  + lowers(6)
  + lingers(7)
  + [Move.go_home, :drop(:e)]
  + lowers(4)
  + lingers(2)
  + [Move.work(:gossip), :go_home, :drop(:e)]
  + lowers(2)
  + lingers(10)
  + [Move.work(:write(:secret(:friends)))]
  + lowers(2)

// Witnesses Casey's secret on Monday, and leaves it on 3A at 9:23 on Tuesday. Billie, who hasn't
// been seen, comes in at 9:35.
pub const note_for_billie: List<Move> = [Move.drop(:a)]
  + lowers(5)
  + lingers(6)
  + [Move.go_home, :drop(:a)]
  + lowers(9)
  + [Move.work(:write(:secret(:job)))]
