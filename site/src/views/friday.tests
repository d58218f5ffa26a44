import test_tabs { BrowserTab, css, role, wait }
import ../playing {
  click_all, go_home, lingers, lowers, note_for_billie, note_for_uri, open_game, rest_of_week,
  two_secrets,
}
import ../rules/casting { perfect_moves }
import ../rules/tower { Column, rooms_down }
import ../rules/week { Move }

with test_tabs

// This mends the cat's story on Monday, and then sees one panel of the chess player in 12B.
const one_good_deed = two_secrets
  + lowers(4)
  + [Move.work(:write(:secret(:cat))), :go_home, :drop(:b)]
  + rest_of_week(3)

test "Friday says how far each story got" {
  tab = open_game(one_good_deed)
  expect tab.is_visible("1 of 6 stories mended")
  expect tab.texts(css(".story strong")) == [
    "The Red Ledger",
    "The Torn Photograph",
    "The Stowaway",
    "Half a Duet",
    "Both Sides of the Board",
    "Something in the Coffee",
  ]
  expect tab.texts(css(".story small")) == [
    "Missed entirely",
    "Missed entirely",
    "Mended",
    "Missed entirely",
    "Only glimpsed",
    "You knew, but never told",
  ]
}

// This writes the cat on 7D at 9:37, two minutes after Uri has left.
const too_late = two_secrets + lowers(4) + lingers(7) + [Move.work(:write(:secret(:cat)))]

fn verdicts_on_cat_and_ring(tab: BrowserTab) -> List<Text> {
  verdicts = tab.texts(css(".story small"))
  [verdicts[2], verdicts[5]]
}

test "a secret that was written too late is said never to have arrived" {
  expect open_game(too_late).is_visible("Monday 9:37")
  tab = open_game(too_late + rest_of_week(4))
  expect verdicts_on_cat_and_ring(tab) == ["Written, but never arrived", "You knew, but never told"]
  expect tab.is_visible("0 of 6 stories mended")
  tab.click(css(".story", showing: "The Stowaway"))
  expect tab.is_visible("Emeka has named the cat Invoice. Uri still puts out the bowl.")
}

test "a secret counts as written on any window, and a second try can still mend its story" {
  notes = [Move.work(:write(:secret(:ring))), :work(:write(:secret(:cat)))]
  tab = open_game(too_late + [Move.go_home, :drop(:a)] + lowers(11) + notes + rest_of_week(3))
  expect verdicts_on_cat_and_ring(tab) == ["Mended", "Written, but never arrived"]
}

test "a note that's read after Friday's shift is reported" {
  tab = open_game(two_secrets + rest_of_week(3) + note_for_uri)
  tab.click("Go home")
  expect tab.is_visible("On Friday, your news reached Uri.")
}

test "a day's three readers are listed with a comma" {
  expect open_game(perfect_moves(566))
    .is_visible("On Friday, your news reached Casey, Sasha and Ren.")
}

test "a story's page has all its panels, and marks those that were missed" {
  tab = open_game(one_good_deed)
  tab.click(css(".story", showing: "Both Sides"))
  expect tab.is_visible("Amal is still unbeaten, and Chidi still eats alone.")
  expect tab.texts(css(".chapters .hint")) == ["12B, 9:00–9:20", "6B, 9:20–9:45"]
  expect tab.count(css(".chapters canvas")) == 6 and tab.count(css("figcaption")) == 5
  tab.press("escape")
  tab.click(css(".story.mended"))
  expect tab.is_visible("Uri has the cat back, and Emeka has visiting rights.")
}

test "a perfect week saves a job, by way of an answer" {
  tab = open_game(perfect_moves(566))
  expect tab.is_visible("6 of 6 stories mended")
  tab.click(css(".story", showing: "The Red Ledger"))
  expect tab.is_visible("Casey got the ledger, and tore up the pink slip. Billie still has a job.")
  expect tab.texts(css(".chapters .hint"))
    == ["7A, 9:20–9:35", "3A, 9:35–9:50", "3C, 9:35–9:55", "3C, 9:35–9:55"]
}

fn verdict_on_ledger(tab: BrowserTab) -> Text { tab.texts(css(".story small"))[0] }

test "a story whose answer was never seen is one message short, and its page has that answer" {
  tab = open_game(note_for_billie + rest_of_week(3))
  expect verdict_on_ledger(tab) == "One message short"
  tab.click(css(".story", showing: "The Red Ledger"))
  expect tab.is_visible("Billie read your news, and had an answer ready. Casey never heard it.")
  expect tab.texts(css(".chapters h3")) == ["The secret", "The trouble", "The answer"]
  missed = [1, 2, 3].map(strip => tab.texts(css(".chapters section:nth-child({strip}) figcaption")))
  expect missed == [[], ["missed", "missed", "missed"], ["missed", "missed", "missed"]]
}

test "an answer that's written for the person who gave it leaves its story one message short" {
  tab = open_game(note_for_billie + [Move.go_home, :drop(:c)] + lowers(9) + lingers(10))
  tab.click("Write: Billie has found the ledger")
  expect tab.is_visible("Wednesday 9:43")
  expect tab.texts(role(:status)) == ["That's no news to Billie."]
  go_home(tab)
  for _ in 0..2 {
    tab.click("Column A")
    go_home(tab)
  }

  expect verdict_on_ledger(tab) == "One message short"
}

test "a click moves in on a window that was never washed, and another steps back" {
  tab = open_game(one_good_deed)
  wait(2s)
  tab.point_at(css("#tower"), 607.0, 387.0)
  for expected in ["Window 7E. Ren needs a trumpet by Friday.", "The whole tower"] {
    tab.pointer_down()
    tab.pointer_up()
    wait(1s)
    expect tab.attribute(css("#tower"), "aria-label") == expected
    expect (tab.value("Zoom in on") == "7E") == expected.contains("7E")
  }
}

test "a window can be seen close up without a mouse" {
  tab = open_game(one_good_deed)
  tab.type("Zoom in on", "7E")
  expect tab.attribute(css("#tower"), "aria-label") == "Window 7E. Ren needs a trumpet by Friday."
}

test "a zoom shows an empty room or a desk, and doesn't last into the next week" {
  set_time_limit(120s)
  tab = open_game([Move.drop(:a)] + rest_of_week(4))
  tab.type("Zoom in on", "11A")
  expect tab.name_of(css("#tower")) == "Window 11A. Nobody is in."
  tab.type("Zoom in on", "10D")
  expect tab.name_of(css("#tower")) == "Window 10D. Zia is saving it for another room."
  click_all(tab, ["Wash another week", "Retry 566"])
  expect tab.is_visible("Monday morning") and tab.name_of(css("#tower")) == "The whole tower"
  for _ in 0..5 {
    tab.click("Column A")
    go_home(tab)
  }

  expect tab.is_visible("Friday evening") and tab.value("Zoom in on") == "all"
}

test "the keyboard reaches every window of the facade, and the whole tower again" {
  set_time_limit(120s)
  tab = open_game(one_good_deed)
  for _ in 0..=tab.count(css("header button")) { tab.press("tab") }
  for room in Column.all.flat_map(rooms_down) {
    tab.press("down")
    expect tab.name_of(css("#tower")).starts_with("Window {room.label()}. ")
  }

  tab.press("home")
  expect tab.name_of(css("#tower")) == "The whole tower"
}
