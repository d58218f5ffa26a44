// What a descent shows on screens of several sizes.
import random
import test_tabs { BoundingBox, BrowserTab, TestColor, css, role, wait }
import ./game { Saved }
import ./paint/layout { close_up, pane, window_left, window_top }
import ./playing {
  at_lou, at_tam, full_notebook, go_home, lingers, lowers, note_for_billie, open_game, rest_of_week,
  store_save, taps, two_secrets,
}
import ./rules/drama { Plot }
import ./rules/tower { Room }
import ./rules/week { Move }

with test_tabs

type Screen = (Int, Int)

const screens: List<Screen> = [(667, 375), (844, 390), (940, 700), (390, 800), (1280, 800)]

fn holds(outer: BoundingBox, inner: BoundingBox) -> Bool {
  outer.x <= inner.x
    and outer.y <= inner.y
    and inner.x + inner.width <= outer.x + outer.width
    and inner.y + inner.height <= outer.y + outer.height
}

fn buttons(tab: BrowserTab) -> List<BoundingBox> { tab.bounding_boxes(css(".controls button")) }

fn whole(screen: Screen) -> BoundingBox {
  BoundingBox { x: 0.0, y: 0.0, width: F64(screen.0), height: F64(screen.1) }
}

fn expect_all_in_view(tab: BrowserTab, screen: Screen) {
  parts = tab.bounding_boxes(css(".clock, #tower, .strip, .dock p, .controls button"))
  expect parts.size == 9
  for part in parts { expect holds(whole(screen), part) }
}

test "the clock, the window, the strip, the line and the buttons stay in view on the way to Uri" {
  set_time_limit(120s)

  // On the extra screen the whole page scrolls, to reach both Column D and Write.
  screen = each(screens + [(375, 600)])
  tab = open_game([])
  tab.resize(screen.0, screen.1)
  tab.click("Column D")
  expect_all_in_view(tab, screen)
  at_first = buttons(tab)
  cat = "Write: The cat is safe in 11D"
  for press in ["Lower", "Linger", "Linger", "Lower", "Lower", "Lower", "Lower", cat] {
    tab.click(press)
    expect_all_in_view(tab, screen)
    expect buttons(tab) == at_first
  }

  expect tab.texts(role(:status)) == ["Uri has read it, and this story will end well!"]
}

test "everything stays in view, and the five buttons keep still, on the way to a rumor" {
  set_time_limit(120s)
  screen = each(screens)
  tab = open_game([])
  tab.resize(screen.0, screen.1)
  tab.click("Column D")
  expect_all_in_view(tab, screen)
  at_first = buttons(tab)
  for press in ["Lower", "Lower", "Lower", "Linger", "Linger", "Gossip"] {
    tab.click(press)
    expect_all_in_view(tab, screen)
    expect buttons(tab) == at_first
  }

  expect tab.texts(role(:status)) == ["Tam says Uri is troubled, and goes to 7D 9:10–9:35."]
  expect_all_readable(tab, screen)

  // A second line would make a button's name or price taller than this.
  for i, words in tab.bounding_boxes(css(".controls button > *")) {
    expect holds(at_first[i / 2], words) and words.height < 26.0
  }
}

test "five buttons fit across the narrowest phone" {
  tab = open_game([:drop(:d)])
  tab.resize(320, 640)
  expect_all_in_view(tab, (320, 640))
}

test "Wednesday's time keeps to one line, and the buttons keep still as someone comes in" {
  set_time_limit(120s)
  screen = each(screens)
  tab = open_game([:drop(:a)])
  tab.resize(screen.0, screen.1)
  one_line = tab.bounding_box(css(".clock h2")).height
  for column in ["a", "e"] {
    go_home(tab)
    tab.press(column)
  }

  tab.click("Lower")
  expect tab.is_visible("Wednesday 9:04") and tab.count(css(".strip canvas")) == 0
  expect tab.bounding_box(css(".clock h2")).height == one_line
  at_first = buttons(tab)
  tab.click("Linger")
  expect tab.is_visible("Robin in 11E")
  expect buttons(tab) == at_first
}

// The window is drawn on the canvas. So this asks the camera where it is, and checks that its frame
// is really there.
fn washers_window(tab: BrowserTab) -> BoundingBox {
  wait(2s)
  canvas = tab.bounding_box(css("#tower"))
  covered = if canvas.overlaps(tab.bounding_box(css(".strip"))) { 0.25 } else { 0.0 }
  (any_room, aspect) = (Room { column: :a, floor: 1 }, canvas.width / canvas.height)
  view = close_up(any_room, aspect, covered).sees(aspect)
  scale = canvas.height / view.height
  (x, y) = ((window_left(:a) - view.x) * scale, (window_top(1) - view.y) * scale)
  (width, height) = (pane.width * scale, pane.height * scale)
  for (across, down) in [(x, y), (x + width, y)] {
    expect tab.color_at(css("#tower"), across, down)
      == TestColor { r: 0x2a, g: 0x24, b: 0x38, a: 255 }
  }

  BoundingBox { x: canvas.x + x, y: canvas.y + y, width, height }
}

// Checks all that README.md promises of any screen, and returns where the washer's window is.
fn expect_fit(tab: BrowserTab, screen: Screen) -> BoundingBox {
  expect_all_in_view(tab, screen)
  glass = washers_window(tab)
  expect holds(tab.bounding_box(css("#tower")), glass) and glass.width >= 80.0
  parts = tab.bounding_boxes(css(".clock, .strip, .dock p, .controls button, aside")) + [glass]
  for i, part in parts { expect not parts[..i].any(other => other.overlaps(part)) }

  strip = tab.bounding_box(css(".strip"))
  for part in tab.bounding_boxes(css(".strip > *")) { expect holds(strip, part) }

  tools = tab.bounding_boxes(css("main > header button"))
  expect tools.size == 3 and tools.all(tool => holds(whole(screen), tool))

  // At any of the clock's sizes, a second line would make it taller than this.
  expect tab.bounding_box(css(".clock h2")).height < 35.0
  expect not tab.overflows_horizontally(css("html, .clock, .strip h3, .controls, .notebook"))
  glass
}

fn expect_all_readable(tab: BrowserTab, screen: Screen) {
  expect expect_fit(tab, screen).width >= 200.0
  for panel in tab.bounding_boxes(css(".strip :is(.vignette, .unread)")) {
    expect panel.width >= 110.0
  }
}

const small_screens: List<Screen> = [
  (533, 320), (568, 320), (540, 400), (667, 375), (740, 360), (320, 454), (375, 500),
]

test "a descent fits a small screen all the way to Uri, with a mouse or with touch" {
  set_time_limit(120s)
  (screen, has_touch) = (each(small_screens), each(false, true))
  tab = open_game([], has_touch: has_touch)
  tab.resize(screen.0, screen.1)
  var at_first = List<BoundingBox>()
  cat = "Write: The cat is safe in 11D"
  for press in ["Column D", "Lower", "Linger", "Linger", "Lower", "Lower", "Lower", "Lower", cat] {
    if has_touch { tab.tap(press) } else { tab.click(press) }
    _ = expect_fit(tab, screen)
    if at_first.is_empty() { at_first = buttons(tab) }
    expect buttons(tab) == at_first
  }

  expect tab.is_visible("Monday 9:19")
  expect tab.texts(role(:status)) == ["Uri has read it, and this story will end well!"]
}

const wednesday: List<Move> = two_secrets + rest_of_week(1) + [Move.drop(:e)]

const long_line: List<Move> = note_for_billie + lowers(2) + lingers(3) + taps(2)

// These have a whole strip, an empty room, the widest time, a full notebook and two lines of
// two reports.
const hard_moments: List<List<Move>> = [
  two_secrets,
  wednesday + lowers(1),
  wednesday + lingers(29),
  full_notebook,
  at_lou + [Move.work(:tap), :work(:gossip)],
  long_line,
]

const other_screens: List<Screen> = [
  (700, 720), (768, 1024), (960, 560), (1024, 560), (1280, 450), (1920, 1080),
]

test "on screens of many shapes, no part of a descent is cut off, covered, tiny or moved" {
  set_time_limit(120s)
  screen = each(screens + other_screens)
  tab = open_game([:drop(:d)])
  tab.resize(screen.0, screen.1)
  at_first = buttons(tab)
  for moves in hard_moments {
    store_save(tab, Saved { moves })
    expect_all_readable(tab, screen)
    expect buttons(tab) == at_first
  }

  expect tab.has_text(role(:status), "Above you, Billie has read the soap on 3A!")
}

// In tower 756, this has three people read the soap above the seat in one minute.
const longest_line: List<Move> = [Move.drop(:c)]
  + lingers(2)
  + lowers(4)
  + lingers(2)
  + lowers(6)
  + lingers(7)
  + [Move.go_home, :drop(:b)]
  + lowers(3)
  + lingers(2)
  + [Move.work(:tap)]
  + [Plot.flowers, :duet, :cat].flat_map(plot => [Move.work(:write(:secret(plot))), :work(:lower)])
  + [Move.work(:write(:secret(:cat)))]

// A layout is tightest at its edges, so these are the limits, and where style.css changes layout.
const edge_screens: List<Screen> = [
  (320, 454), (320, 704), (527, 454), (528, 454), (533, 320), (559, 479), (559, 480), (560, 559),
  (1023, 560), (1024, 559), (1024, 560), (1280, 560), (3440, 320),
]

// Most of these are near the smallest that README.md allows, sideways or upright.
fn draw_screen(edit rng: random.Rng) -> Screen {
  (width, height) = if rng.below(2) == 0 { (533, 320) } else { (320, 454) }
  (width + rng.below(1 + rng.below(900)), height + rng.below(1 + rng.below(500)))
}

test "a descent fits any screen from 533 by 320 or 320 by 454 up, with a mouse or with touch" {
  set_time_limit(240s)
  has_touch = each(false, true)
  var rng = random.new(if has_touch { 1 } else { 2 })
  tab = open_game([:drop(:d)], has_touch: has_touch)
  saves = [
    Saved { moves: wednesday + lowers(1) },
    Saved { moves: full_notebook },
    Saved { moves: at_lou + [Move.work(:tap), :work(:gossip)] },
    Saved { tower: 756, moves: longest_line },
  ]
  for screen in edge_screens + List.filled_by(12, _ => draw_screen(edit rng)) {
    tab.resize(screen.0, screen.1)
    at_first = buttons(tab)
    for saved in saves {
      store_save(tab, saved)
      _ = expect_fit(tab, screen)
      expect buttons(tab) == at_first
    }
  }

  expect tab.texts(role(:status))[0].split_text("Above you").list().size == 4
}

test "the end of the notebook can be read without losing sight of the descent" {
  set_time_limit(120s)
  screen = each(screens)
  tab = open_game(full_notebook)
  tab.resize(screen.0, screen.1)
  at_first = buttons(tab)
  tab.click(css(".leads li:last-child"))
  expect_all_in_view(tab, screen)
  tab.press("t")
  expect buttons(tab) == at_first
}

test "both pictures and all of Tam's words fit the notebook, and the buttons keep still" {
  set_time_limit(120s)
  screen = each(screens)
  tab = open_game(at_tam)
  tab.resize(screen.0, screen.1)
  at_first = buttons(tab)
  for press in ["Gossip", "Lower", "Lower", "Tap"] {
    tab.click(press)
    expect buttons(tab) == at_first and not tab.overflows_horizontally(css(".notebook"))
  }

  expect_all_readable(tab, screen)
  tab.scroll_by(css(".notebook"), 0.0, 1000.0)
  parts = tab.bounding_boxes(css(".leads canvas, .leads li > div, .hearsay p"))
  expect parts.size == 4 and not tab.overflows_horizontally(css(".hearsay p"))
  for i, part in parts {
    expect holds(tab.bounding_box(css("aside")), part)
    expect not parts[..i].any(other => other.overlaps(part))
  }

  expect_all_in_view(tab, screen)
  expect buttons(tab) == at_first
}
