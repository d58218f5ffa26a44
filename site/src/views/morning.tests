import test_tabs
import ../playing { go_home, lowers, open_game, two_secrets }

with test_tabs

test "each morning reports the day before" {
  tab = open_game(two_secrets + lowers(4))
  tab.click("Write: The cat is safe in 11D")
  go_home(tab)
  expect tab.is_visible("On Monday, your news reached Uri.")
    and tab.is_visible("1 of 6 stories mended")
  tab.click("Column A")
  go_home(tab)
  expect tab.is_visible("Nobody changed their plans on Tuesday.")
    and tab.is_visible("1 of 6 stories mended")
}
