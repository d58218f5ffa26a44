import test_tabs { css, wait }
import ./playing { open_game, rest_of_week, two_secrets }

with test_tabs

test "every part of the week fits a phone" {
  tab = open_game(each(two_secrets, two_secrets + rest_of_week(4), []))
  tab.resize(360, 700)
  wait(1s)
  expect not tab.overflows_horizontally(css("html"))
}

test "on a phone, writing brings the window back into view" {
  tab = open_game(two_secrets)
  tab.resize(360, 560)
  tab.click("Write: The cat is safe in 11D")
  wait(1s)
  expect tab.bounding_box(css("#tower")).y >= 0.0
}

test "clicking at random never breaks the page" {
  set_time_limit(120s)
  open_game(each(two_secrets, two_secrets + rest_of_week(4))).run_random_steps(40)
}
