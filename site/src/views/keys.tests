import test_tabs { role }
import ../playing { open_game }

with test_tabs

test "a story can be mended with the keyboard alone" {
  tab = open_game([])
  for key in ["1", "d", "down", "l", "l", "up", "a", "down", "down", "down", "down", "t", "1"] {
    tab.press(key)
  }

  expect tab.texts(role(:status)) == ["Uri has read it, and this story will end well!"]
  expect tab.is_visible("Monday 9:20")
  tab.press("h")
  expect tab.is_visible("End the day here?")
}

test "a held key makes one move" {
  tab = open_game([:drop(:d)])
  tab.key_down("down")
  for _ in 0..3 { tab.key_repeat("down") }
  tab.key_up("down")
  expect tab.is_visible("Monday 9:04")
}

test "keys spend no minutes while the help is open" {
  tab = open_game([:drop(:d)])
  tab.click("How to play")
  tab.press("l")
  tab.press("escape")
  tab.press("t")
  expect tab.is_visible("Monday 9:03")
}
