import test_tabs { css, role }
import ./playing {
  click_all, go_home, lowers, open_game, rest_of_week, store_save, store_save_text, stored_save,
  two_secrets,
}

with test_tabs

test "a reload neither loses the day nor gives any of it back" {
  tab = open_game([])
  click_all(tab, ["Column D", "Lower", "Tap"])
  tab.reload()
  expect tab.is_visible("Monday 9:05")
}

// This is written out as a browser holds it, since the other tests encode with today's code.
const save_without_gossip = """
  \{"tower": 999, "moves": [
    \{"drop": "a"}, \{"work": "lower"}, \{"work": "lower"}, \{"work": "lower"},
    \{"work": "linger"}, \{"work": "linger"}, \{"work": "linger"}, "go_home",
    \{"drop": "e"}, \{"work": "tap"}, \{"work": "lower"},
    \{"work": \{"write": \{"secret": "birthday"}}}
  ]}
  """

test "a save that's written out by hand opens at its window, among its own people" {
  tab = open_game([])
  store_save_text(tab, save_without_gossip)
  tab.reload()
  expect tab.is_visible("Tuesday 9:08") and tab.is_visible("Amal in 11E")
  expect tab.is_visible("Amal has read it, and this story will end well!")
}

test "a saved week that has no gossip can go on to have some" {
  tab = open_game([])
  store_save_text(tab, save_without_gossip)
  tab.reload()
  click_all(tab, ["Lower", "Linger", "Linger", "Gossip"])
  tab.reload()
  expect tab.texts(role(:status)) == ["Dana says Paz has a secret, and goes to 8E 9:15–9:30."]
}

const save_with_gossip = """
  \{"tower": 566, "moves": [
    \{"drop": "d"}, \{"work": "lower"}, \{"work": "lower"}, \{"work": "lower"},
    \{"work": "linger"}, \{"work": "linger"}, \{"work": "gossip"},
    \{"work": "lower"}, \{"work": "lower"}, \{"work": "tap"}, "go_home"
  ]}
  """

test "a saved week keeps its gossip, though its person was tapped afterward" {
  tab = open_game([])
  store_save_text(tab, save_with_gossip)
  tab.reload()
  expect tab.is_visible("Tuesday morning")
  expect tab.texts(css(".hearsay p")) == ["Tam says Uri is troubled, and goes to 7D 9:10–9:35."]
}

test "a saved move that breaks the rules is passed over" {
  tab = open_game([:drop(:a), :work(:lower), :drop(:b), :work(:write(:secret(:cat)))])
  expect tab.is_visible("Monday 9:04")
}

const lost_week = "Your saved week couldn't be read. Choosing a column starts a new one."

test "a save that can't be read gives a new week, and the player is told why" {
  tab = open_game([:drop(:a)])
  store_save_text(tab, `{"tower": 0, "moves": []}`)
  tab.reload()
  expect tab.is_visible("Monday morning")
  expect tab.texts(role(:alert)) == [lost_week]
}

test "the page says so just when it can't resume the saved week, and keeps a copy of that" {
  set_time_limit(120s)
  damaged = each(
    save_without_gossip.first_bytes(60),
    save_without_gossip.replace("999", "1000"),
    save_without_gossip.replace("tap", "wave"),
    save_without_gossip.replace("birthday", "wedding"),
  )
  tab = open_game([])
  expect tab.texts(role(:alert)).is_empty()
  store_save_text(tab, save_without_gossip)
  expect tab.texts(role(:alert)).is_empty()
  store_save_text(tab, damaged)
  tab.reload()
  expect tab.texts(role(:alert)) == [lost_week]

  tab.click("Column A")
  go_home(tab)
  expect tab.is_visible("Tuesday morning") and tab.texts(role(:alert)).is_empty()
  expect tab.stored(:local, "week.unread") == damaged
}

test "a tab that's open when its save is damaged plays on, and mends the save" {
  tab = open_game([:drop(:a), :go_home])
  store_save_text(tab, "soap")
  expect tab.is_visible("Tuesday morning") and tab.texts(role(:alert)).is_empty()
  tab.click("Column B")
  tab.reload()
  expect tab.is_visible("Tuesday 9:02")
}

test "the week can still be played when nothing can be saved" {
  tab = open_game([])
  tab.set_storage_full(true)
  click_all(tab, ["Column D", "Lower", "Tap"])
  expect tab.is_visible("Monday 9:05")
}

test "going home in a tab that slept through Monday's end doesn't throw away Tuesday" {
  monday = [Move.drop(:a)] + lowers(11)
  tab = open_game(monday)
  newer = Saved { moves: monday + [:go_home, :drop(:d)] }
  store_save(tab, newer, is_heard: false)
  tab.click("Go home")
  expect tab.is_visible("Tuesday 9:02")
}

// Each of these is a screen, and presses on it that change the save.
const ways_to_save: List<(List<Move>, List<Text>)> = [
  ([], ["Column A"]),
  (two_secrets, ["Lower"]),
  (two_secrets, ["Write: Zia has found a ring"]),
  (two_secrets, ["Go home", "End the day"]),
  ([], ["New week", "Start"]),
  (two_secrets + rest_of_week(4), ["Wash another week", "Retry 566"]),
]

test "no press changes a week that its tab hasn't shown, and the tab catches up instead" {
  set_time_limit(120s)
  (shown, presses) = each(ways_to_save)
  newer = each(Saved { moves: [:drop(:b)] }, Saved { tower: 1, moves: shown })
  tab = open_game(shown)
  store_save(tab, newer, is_heard: false)
  for press in presses { tab.click(press) }
  expect stored_save(tab) == newer

  caught_up = tab.texts(css(".stage, aside"))
  tab.reload()
  expect tab.texts(css(".stage, aside")) == caught_up
}
