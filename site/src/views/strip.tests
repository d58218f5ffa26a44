import test_tabs { BrowserTab, TestColor, css, role, wait }
import ../playing { cat_mended, click_all, open_game }
import ../rules/week { Move }

with test_tabs

fn caption(tab: BrowserTab, beat: Int) -> Text? {
  tab.attribute(css(".strip canvas:nth-of-type({beat})"), "aria-label")
}

test "the strip fills a panel at a time, and a tap adds none" {
  tab = open_game([:drop(:d)])
  expect tab.is_visible("Zia in 12D") and tab.count(css(".strip canvas")) == 1
  tab.click("Tap")
  expect tab.texts(role(:status)) == ["Zia's diary for every day: 12D 9:00–9:15, otherwise 10D."]
  expect tab.count(css(".strip canvas")) == 1
  click_all(tab, ["Linger", "Linger"])
  expect caption(tab, 2) == "Zia fishes out a ring." and tab.count(css(".unread")) == 0
  expect tab.attribute(css("#tower"), "aria-label") == "Window 12D. Zia can't tell whose it is."
}

// Samples the chest of whoever stands in the strip's first panel.
fn shirt(tab: BrowserTab) -> TestColor {
  wait(1s)
  panel = tab.bounding_box(css(".strip canvas"))
  tab.color_at(css(".strip canvas"), panel.width * 0.385, panel.height * 0.58)
}

test "the strip is repainted for each window" {
  tab = open_game([:drop(:d)])
  expect shirt(tab) == TestColor { r: 0x4f, g: 0x9b, b: 0xe0, a: 255 }
  tab.click("Lower")
  expect caption(tab, 1) == "Emeka hears a noise in a carton."
  expect shirt(tab) == TestColor { r: 0xe0, g: 0x46, b: 0x3c, a: 255 }
  tab.click("Lower")
  expect tab.count(css(".strip canvas")) == 0
  expect tab.texts(role(:status)) == ["Nobody is in. This is Zia's desk."]
}

test "the day after a story is mended, its two people are seen to meet" {
  tab = open_game(cat_mended + [Move.go_home, :drop(:d), :work(:lower)])
  expect tab.is_visible("Tuesday 9:04")
  expect tab.name_of(css("#tower")) == "Window 11D. Emeka and Uri meet at last."
  click_all(tab, ["Linger", "Linger"])
  expect tab.name_of(css("#tower")) == "Window 11D. Emeka and Uri celebrate."
  expect tab.texts(role(:status)) == ["You did that, with a little soap."]
}
