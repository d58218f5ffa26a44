// Helpers for the page tests.
import json
import test_tabs { BrowserTab, open_blank_tab }
import ./game { Saved }
import ./rules/week { Move }

// Opens the first tower after these moves. A few frames a second are enough, and keep the tests
// quick.
pub fn open_game(moves: [Move], has_touch: Bool = false) -> BrowserTab {
  tab = open_blank_tab()
  if has_touch { tab.add_touch_screen() }
  tab.set_frame_rate(2)
  tab.visit("/")
  if not moves.is_empty() { tab.store(:local, "week", json.encode(Saved { moves })) }
  tab
}

// Leaves the seat at 11D at 9:12 on Monday, with news of the ring and of the cat.
pub const two_secrets: List<Move> = [
  :drop(:d), :work(:linger), :work(:linger), :work(:lower), :work(:linger), :work(:linger),
]

pub fn lowers(floors: Size) -> List<Move> { List.filled(floors, Move.work(:lower)) }

// Goes home, and then spends this many days glancing at nothing but the bystander in 12A.
pub fn rest_of_week(days: Size) -> List<Move> {
  var moves: List<Move> = [:go_home]
  for _ in 0..days { moves += [:drop(:a), :go_home] }
  moves
}

// Leaves the cat's news on Uri's desk, 1A, at 9:27. Uri is back at 9:35.
pub const note_for_uri: List<Move> =
  [Move.drop(:a)] + lowers(11) + [Move.work(:write(:secret(:cat)))]

// Leaves the seat at 9E at 9:11 on Tuesday, with two pieces of news and three people to watch.
pub const full_notebook: List<Move> = two_secrets
  + [Move.go_home, :drop(:e), :work(:tap)]
  + lowers(2)
  + [Move.work(:tap), :work(:lower), :work(:tap)]

pub fn lingers(times: Size) -> List<Move> { List.filled(times, Move.work(:linger)) }

// Leaves the seat at 9D at 9:12 on Monday, at the end of the strip of a bystander, Tam.
pub const at_tam: List<Move> = [Move.drop(:d)] + lowers(3) + lingers(2)

pub const rumor_of_uri: List<Move> = at_tam + [Move.work(:gossip)]

// Leaves the seat at 8E at 9:33 on Wednesday, where Lou will gossip. In two minutes, Mika will read
// the soap on 10E.
pub const at_lou: List<Move> = rumor_of_uri
  + lowers(6)
  + lingers(7)
  + [Move.go_home, :drop(:e)]
  + lowers(4)
  + lingers(2)
  + [Move.work(:gossip), :go_home, :drop(:e)]
  + lowers(2)
  + lingers(10)
  + [Move.work(:write(:secret(:friends)))]
  + lowers(2)

pub fn click_all(tab: BrowserTab, targets: [Str]) {
  for target in targets { tab.click(target) }
}
