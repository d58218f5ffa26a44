import test_tabs { css }
import ../playing { cat_mended, go_home, lingers, lowers, open_game, two_secrets }
import ../rules/week { Move }

with test_tabs

test "each morning reports the day before" {
  tab = open_game(two_secrets + lowers(4))
  tab.click("Write: The cat is safe in 11D")
  go_home(tab)
  expect tab.is_visible("On Monday, your news reached Uri.")
    and tab.is_visible("1 of 6 stories mended")
  tab.click("Column A")
  go_home(tab)
  expect tab.is_visible("Nobody changed their plans on Tuesday.")
    and tab.is_visible("1 of 6 stories mended")
}

test "a column that was washed twice is labeled with the later day" {
  tab = open_game(cat_mended + [Move.go_home, :drop(:d)] + lowers(1) + lingers(2))
  go_home(tab)
  expect tab.is_visible("Wednesday morning")
  expect tab.texts(css(".choices small")) == ["new", "new", "new", "Tue", "new"]
}
