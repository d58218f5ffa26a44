// What a descent shows on screens of several sizes.
import test_tabs { BoundingBox, BrowserTab, css, role }
import ./playing { click_all, open_game }

with test_tabs

type Screen = (Int, Int)

const screens: List<Screen> = [(667, 375), (844, 390), (940, 700), (390, 800), (1280, 800)]

fn holds(outer: BoundingBox, inner: BoundingBox) -> Bool {
  outer.x <= inner.x
    and outer.y <= inner.y
    and inner.x + inner.width <= outer.x + outer.width
    and inner.y + inner.height <= outer.y + outer.height
}

fn buttons(tab: BrowserTab) -> List<BoundingBox> { tab.bounding_boxes(css(".controls button")) }

fn expect_all_in_view(tab: BrowserTab, screen: Screen) {
  whole = BoundingBox { x: 0.0, y: 0.0, width: F64(screen.0), height: F64(screen.1) }
  parts = tab.bounding_boxes(css(".clock, #tower, .strip, .dock p, .controls button"))
  expect parts.size == 8
  for part in parts { expect holds(whole, part) }
}

test "the clock, the window, the strip, the line and the buttons stay in view on the way to Uri" {
  set_time_limit(120s)
  screen = each(screens)
  tab = open_game([])
  tab.resize(screen.0, screen.1)
  tab.click("Column D")
  expect_all_in_view(tab, screen)
  at_first = buttons(tab)
  cat = "Write: The cat is safe in 11D"
  for press in ["Lower", "Linger", "Linger", "Lower", "Lower", "Lower", "Lower", cat] {
    tab.click(press)
    expect_all_in_view(tab, screen)
    expect buttons(tab) == at_first
  }

  expect tab.texts(role(:status)) == ["Uri has read it, and this story will end well!"]
}

test "Wednesday's time keeps to one line, and the buttons keep still as someone comes in" {
  set_time_limit(120s)
  screen = each(screens)
  tab = open_game([:drop(:a)])
  tab.resize(screen.0, screen.1)
  one_line = tab.bounding_box(css(".clock h2")).height
  for column in ["a", "e"] {
    click_all(tab, ["Go home", "End the day"])
    tab.press(column)
  }

  tab.click("Lower")
  expect tab.is_visible("Wednesday 9:04") and tab.count(css(".strip canvas")) == 0
  expect tab.bounding_box(css(".clock h2")).height == one_line
  at_first = buttons(tab)
  tab.click("Linger")
  expect tab.is_visible("Robin in 11E")
  expect buttons(tab) == at_first
}
