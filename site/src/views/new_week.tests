import test_tabs { css }
import ../playing { click_all, open_game, rest_of_week, two_secrets }

with test_tabs

const warning = "The week that you're in the middle of will be lost."

test "a tower that doesn't exist is refused, and canceling keeps the week" {
  tab = open_game(two_secrets)
  tab.click("New week")
  expect tab.is_visible(warning)
  for typed in ["", "0", "1000", "soap"] {
    tab.type(css("dialog input"), typed)
    expect tab.is_disabled("Start")
  }

  tab.click("Cancel")
  expect tab.is_visible("Monday 9:12")
}

test "another tower has other people, and no news comes along" {
  tab = open_game(two_secrets)
  tab.click("New week")
  tab.type(css("dialog input"), "1")
  click_all(tab, ["Start", "Column D"])
  expect tab.is_visible("Yuki in 12D") and tab.count(css(".news li")) == 0
}

test "after Friday, the same tower can be tried again" {
  tab = open_game(two_secrets + rest_of_week(4))
  tab.click("Wash another week")
  expect not tab.is_visible(warning)
  click_all(tab, ["Retry 566", "Column D"])
  expect tab.is_visible("Monday 9:02") and tab.is_visible("Zia in 12D")
}

test "a second Enter on New week doesn't erase the week" {
  tab = open_game(two_secrets)
  tab.press_in("New week", "enter")
  tab.press("enter")
  expect tab.is_visible("Monday 9:12")
}
