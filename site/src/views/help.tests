import test_tabs { role }
import ../playing { open_game }

with test_tabs

fn help_says(words: Str) -> Bool {
  tab = open_game([])
  tab.click("How to play")
  tab.has_text(role(:dialog), words)
}

test "How to play says how to scroll the notebook, and how to leave it" {
  expect help_says("↓ and ↑ scroll it until you press Escape or make a move.")
}

test "How to play explains gossip, and says how long it's kept" {
  expect help_says("Each will tell you one rumor a day")
  expect help_says("the words for as long as that person is listed, unless")
}

test "keys spend no minutes while How to play is open" {
  tab = open_game([:drop(:d)])
  tab.click("How to play")
  tab.press("l")
  tab.press("escape")
  tab.press("t")
  expect tab.is_visible("Monday 9:03")
}
