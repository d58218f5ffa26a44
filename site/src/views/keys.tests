import test_tabs { BrowserTab, becomes_true, css, role }
import ../playing {
  at_tam, full_notebook, lingers, lowers, open_game, press_all, stored_save, two_secrets,
}
import ../rules/week { Move }

with test_tabs

test "the keys in README.md mend a first story" {
  tab = open_game([])
  press_all(tab, "d down l l down down down down 1")
  expect tab.texts(role(:status)) == ["Uri has read it, and this story will end well!"]
  expect tab.is_visible("Monday 9:19")
}

test "a story can be mended with the keyboard alone" {
  tab = open_game([])
  press_all(tab, "1 d down l l up a down down down down t 1")
  expect tab.texts(role(:status)) == ["Uri has read it, and this story will end well!"]
  expect tab.is_visible("Monday 9:20")
  tab.press("h")
  expect tab.is_visible("End the day here?")
}

test "a held key makes one move" {
  tab = open_game([:drop(:d)])
  tab.key_down("down")
  for _ in 0..3 { tab.key_repeat("down") }
  tab.key_up("down")
  expect tab.is_visible("Monday 9:04")
}

fn is_at(tab: BrowserTab, time: Str, window: Str) -> Bool {
  picture = tab.attribute(css("#tower"), "aria-label") else return false
  tab.is_visible(time) and picture.starts_with("Window {window}.")
}

fn tab_to(tab: BrowserTab, selector: Str) {
  for _ in 0..15 {
    tab.press("tab")
    if tab.count(css("{selector}:focus")) == 1 { return }
  }

  panic("Tab never gets there")
}

test "the down arrow scrolls a notebook that was clicked, until Escape" {
  tab = open_game(full_notebook)
  tab.resize(1280, 500)
  sasha = css(".leads li", showing: "Sasha")
  before = tab.bounding_box(sasha)
  expect before.y + before.height > 500.0
  tab.click(css(".leads h3"))
  press_all(tab, "down down down")
  expect is_at(tab, "Tuesday 9:11", "9E")
  expect becomes_true(10s, () => tab.bounding_box(sasha).y < before.y)
  press_all(tab, "escape down")
  expect is_at(tab, "Tuesday 9:13", "8E")
}

test "after a click on Write, the down arrow lowers the seat" {
  tab = open_game(full_notebook)
  tab.resize(1280, 500)
  tab.click("Write: Zia has found a ring")
  expect is_at(tab, "Tuesday 9:14", "9E")
  tab.press("down")
  expect is_at(tab, "Tuesday 9:16", "8E")
}

test "Tab reaches a notebook that has no buttons, and a move leaves it" {
  tab = open_game([:drop(:e), :work(:tap)])
  expect tab.texts(css(".leads strong")) == ["Casey"] and tab.count(css(".news li")) == 0
  tab_to(tab, "aside *")
  tab.press("down")
  expect is_at(tab, "Monday 9:03", "12E")
  tab.press("l")
  expect is_at(tab, "Monday 9:05", "12E")
  tab.press("down")
  expect is_at(tab, "Monday 9:07", "11E")
}

test "Enter twice on Write writes once, and then the down arrow lowers the seat" {
  tab = open_game([Move.drop(:d), :work(:lower), :work(:linger), :work(:linger)] + lowers(4))
  tab_to(tab, ".news button")
  press_all(tab, "enter enter")
  expect tab.texts(role(:status)) == ["Uri has read it, and this story will end well!"]
  expect is_at(tab, "Monday 9:19", "7D")
  tab.press("down")
  expect is_at(tab, "Monday 9:21", "6D")
}

type WayIn = by_tab(selector: Text) | by_click(selector: Text) | by_margin

const ways_in: List<WayIn> = [
  :by_tab("aside *"),
  :by_tab(".news button"),
  :by_click(".news li:first-child q"),
  :by_click(".leads li:first-child canvas"),
  :by_margin,
]

fn enter_notebook(tab: BrowserTab, way: WayIn) {
  match way {
    :by_tab(selector) => tab_to(tab, selector)
    :by_click(selector) => tab.click(css(selector))
    :by_margin => {
      tab.point_at(css("aside"), 5.0, tab.bounding_box(css("aside")).height - 5.0)
      tab.click(css("aside"))
    }
  }
}

test "however the notebook is entered, no key that scrolls makes a move" {
  set_time_limit(120s)
  tab = open_game(full_notebook)
  enter_notebook(tab, each(ways_in))
  press_all(tab, "down up shift+down pagedown end down pageup home down")
  expect stored_save(tab).moves == full_notebook
  press_all(tab, "escape down")
  expect stored_save(tab).moves == full_notebook + lowers(1)
}

const keyed_moves: List<(Text, Move)> = [
  ("l", :work(:linger)), ("t", :work(:tap)), ("2", :work(:write(:secret(:cat)))),
]

test "each move's key works in the notebook, and gives the down arrow back to the seat" {
  set_time_limit(120s)
  way = each(ways_in[..3])
  tab = open_game(full_notebook)
  var moves = copy full_notebook
  for (key, move) in keyed_moves {
    enter_notebook(tab, way)
    press_all(tab, "down {key} down")
    moves += [move] + lowers(1)
    expect stored_save(tab).moves == moves
  }
}

test "G leaves the notebook, unless there's no gossip to be had" {
  tab = open_game(at_tam)
  for _ in 0..2 {
    enter_notebook(tab, :by_click(".news h3"))
    press_all(tab, "down g down")
    expect stored_save(tab).moves == at_tam + [Move.work(:gossip), :work(:lower)]
  }
}

test "a move that's refused or called off doesn't leave the notebook" {
  // At 9:58 there's time to lower the seat, but not to write.
  moves = two_secrets + lingers(23)
  tab = open_game(moves)

  // This clicks a disabled Write button, which a step can't name.
  entry = css(".news li:first-child")
  tab.point_at(entry, tab.bounding_box(entry).width - 20.0, 35.0)
  tab.pointer_down()
  tab.pointer_up()
  press_all(tab, "down 1 down h")
  expect tab.is_visible("End the day here?")
  press_all(tab, "escape down")
  expect stored_save(tab).moves == moves
}

test "going home leaves the notebook, and so does choosing a column" {
  tab = open_game(full_notebook)
  enter_notebook(tab, :by_click(".news h3"))
  tab.press("h")
  tab.click("End the day")
  expect tab.is_visible("Wednesday morning") and tab.count(css("aside :focus")) == 0
  enter_notebook(tab, :by_click(".news h3"))
  expect tab.count(css("aside :focus")) == 1
  press_all(tab, "b down")
  expect is_at(tab, "Wednesday 9:04", "11B")
}

test "a move leaves the focus alone if it's outside the notebook" {
  tab = open_game([:drop(:d)])
  tab.focus("Linger")
  press_all(tab, "enter enter")
  expect tab.is_focused("Linger") and is_at(tab, "Monday 9:06", "12D")
}
