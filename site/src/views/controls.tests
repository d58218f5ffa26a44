import test_tabs { css }
import ../playing { at_tam, go_home, lingers, lowers, open_game, taps }
import ../rules/week { Move }

with test_tabs

test "each button takes the minutes that it says" {
  tab = open_game([])
  tab.click("Column B")
  expect tab.texts(css(".controls small")) == ["2 min", "1 min", "1 min", "2 min", "ends the day"]
  expect tab.is_visible("Monday 9:02") and tab.is_visible("58 min left · 22 to reach floor 1")
  tab.click("Linger")
  expect tab.is_visible("Monday 9:04")
  tab.click("Tap")
  expect tab.is_visible("Monday 9:05")
  tab.click("Lower")
  expect tab.is_visible("Monday 9:07") and tab.is_visible("53 min left · 20 to reach floor 1")
}

test "Gossip takes its minute and is then disabled, and the keys still work" {
  tab = open_game(at_tam)
  tab.click("Gossip")
  expect tab.is_visible("Monday 9:13") and tab.is_disabled("Gossip")
  tab.press("down")
  expect tab.is_visible("Monday 9:15")
}

test "going home early asks first, and can be called off" {
  tab = open_game([:drop(:b), :work(:lower)])
  tab.click("Go home")
  expect tab.is_visible("You'd slide past 10 windows without looking in.")
  tab.press("escape")
  expect tab.is_visible("Monday 9:04")
  go_home(tab)
  expect tab.is_visible("Tuesday morning")
  expect tab.texts(css(".choices small")) == ["new", "Mon", "new", "new", "new"]
}

test "going home from floor 2 would miss one window" {
  tab = open_game([Move.drop(:a), :work(:tap)] + lowers(10))
  tab.click("Go home")
  expect tab.is_visible("You'd slide past 1 window without looking in.")
}

test "an answer left waiting doesn't end a day that another tab began" {
  tab = open_game([:drop(:b)])
  tab.click("Go home")
  other = open_game([])
  go_home(other)
  other.click("Column A")
  tab.click("End the day")
  expect tab.is_visible("Tuesday 9:02") and other.is_visible("Tuesday 9:02")
}

test "the first floor is the last, and going home from it needs no question" {
  tab = open_game([Move.drop(:a)] + lowers(11))
  expect tab.is_disabled("Lower") and tab.is_visible("36 min left")
  tab.click("Go home")
  expect tab.is_visible("Tuesday morning")
}

test "with a minute left, there's time only to tap" {
  tab = open_game([Move.drop(:a)] + taps(57))
  expect tab.is_disabled("Lower") and tab.is_disabled("Linger")
  tab.click("Tap")
  expect tab.is_visible("Monday 10:00") and tab.is_disabled("Tap")
}

test "the clock warns when one more linger would put the first floor out of reach" {
  tab = open_game([Move.drop(:a)] + lingers(17))
  expect tab.is_visible("24 min left · 22 to reach floor 1") and tab.count(css(".late")) == 0
  tab.click("Tap")
  expect tab.count(css(".late")) == 1
}
