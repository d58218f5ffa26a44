import test_tabs
import ../playing { click_all, lowers, open_game, two_secrets }

with test_tabs

test "each morning reports the day before" {
  tab = open_game(two_secrets + lowers(4))
  click_all(tab, ["Write: The cat is safe in 11D", "Go home", "End the day"])
  expect tab.is_visible("On Monday, your news reached Uri.")
    and tab.is_visible("1 of 6 stories mended")
  click_all(tab, ["Column A", "Go home", "End the day"])
  expect tab.is_visible("Nobody changed their plans on Tuesday.")
    and tab.is_visible("1 of 6 stories mended")
}
