import test_tabs { BrowserTab, TestColor, css, wait }
import ../playing { click_all, open_game, two_secrets }
import ../rules/week { Move }

with test_tabs

test "the tower stands in the middle of the canvas" {
  tab = open_game([])
  wait(1s)
  canvas = tab.bounding_box(css("#tower"))
  awning = tab.color_at(css("#tower"), canvas.width / 2.0, canvas.height * 0.934)
  expect awning == TestColor { r: 0xc8, g: 0x44, b: 0x3c, a: 255 }
}

fn click_at(tab: BrowserTab, x: F64, y: F64) {
  tab.point_at(css("#tower"), x, y)
  tab.pointer_down()
  tab.pointer_up()
}

test "a click on a column drops down it, and a click on the sky does nothing" {
  tab = open_game([])
  wait(1s)
  canvas = tab.bounding_box(css("#tower"))
  click_at(tab, 20.0, 300.0)
  expect tab.is_visible("Monday morning")

  // A column is a tenth as wide as the picture is high.
  click_at(tab, canvas.width / 2.0 + canvas.height / 10.0, 300.0)
  click_all(tab, ["Go home", "End the day"])
  expect tab.texts(css(".choices small")) == ["new", "new", "new", "Mon", "new"]
}

test "a double click on Go home doesn't choose tomorrow's column too" {
  tab = open_game([Move.drop(:c)] + List.filled(11, Move.work(:lower)))
  wait(2s)
  tab.double_click("Go home")
  expect tab.is_visible("Tuesday morning")
}

// Samples the bottom right corner of the washer's window.
fn has_soap(tab: BrowserTab) -> Bool {
  wait(3s)
  tab.color_at(css("#tower"), 850.0, 528.0) == TestColor { r: 255, g: 255, b: 255, a: 255 }
}

test "soap shows on the glass for a quarter of an hour" {
  tab = open_game(two_secrets)
  expect not has_soap(tab)
  tab.click("Write: Zia has found a ring")
  for _ in 0..7 { tab.click("Linger") }
  expect has_soap(tab)
  tab.click("Tap")
  expect not has_soap(tab)
}
