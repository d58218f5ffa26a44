import test_tabs { css, wait }
import ./rules/tower { Day }
import ./playing {
  note_for_uri, open_game, press_all, rest_of_week, store_save, stored_save, two_secrets,
}

with test_tabs

test "every part of the week fits a phone" {
  tab = open_game(each(two_secrets, two_secrets + rest_of_week(4), []))
  tab.resize(360, 700)
  wait(1s)
  expect not tab.overflows_horizontally(css("html"))
}

test "on a phone, writing brings the window back into view" {
  tab = open_game(two_secrets)
  tab.resize(360, 560)
  tab.click("Write: The cat is safe in 11D")
  wait(1s)
  expect tab.bounding_box(css("#tower")).y >= 0.0
}

test "clicking at random never breaks the page" {
  set_time_limit(120s)
  open_game(each(two_secrets, two_secrets + rest_of_week(4))).run_random_steps(40)
}

test "a doubled Enter, on any control, neither erases the week nor cuts a day short" {
  set_time_limit(120s)
  moves = each(two_secrets, two_secrets + rest_of_week(0), two_secrets + rest_of_week(4))
  tab = open_game(moves)
  for control in 1..=tab.count(css("button:enabled, select, .notebook")) {
    store_save(tab, game.Saved { moves })
    tab.reload()
    for _ in 0..control { tab.press("tab") }
    expect tab.count(css("button:focus, select:focus, .notebook:focus")) == 1
    press_all(tab, "enter enter")

    saved = stored_save(tab)
    expect saved.moves.size >= moves.size and saved.moves[..moves.size] == moves
    expect not saved.moves[moves.size..].has(:go_home)
  }
}

test "whichever day ends, the next screen says who read the soap after the washer had gone" {
  set_time_limit(120s)

  // Monday is spent finding the news.
  day = each(Day.all[1..])
  tab = open_game(two_secrets + rest_of_week(Int(day) - 1) + note_for_uri)
  expect tab.is_visible("{day.title} 9:27") and not tab.has_text(css("main"), "reached")
  tab.click("Go home")
  expect tab.is_visible("On {day.title}, your news reached Uri.")
}
