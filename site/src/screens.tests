// What a descent shows on screens of many sizes. `expect_layout` has all that README.md promises,
// and `screens` says where each part of it is checked.
import random
import test_tabs { BoundingBox, BrowserTab, TestColor, css, role, wait }
import ./game { Saved }
import ./paint/layout { close_up, pane, window_left, window_top }
import ./playing {
  at_lou, at_tam, full_notebook, go_home, lingers, lowers, note_for_billie, open_game, rest_of_week,
  store_save, taps, two_secrets,
}
import ./rules/drama { Plot }
import ./rules/tower { Room }
import ./rules/week { Move }

with test_tabs

// Every screen has to fit every hard moment, with a mouse and with touch. One that `is_roomy` also
// has to have a large window and large panels. One that `is_played` also has a story played on it,
// by its buttons.
data Screen { width: Int, height: Int, is_roomy: Bool = false, is_played: Bool = false }

// A new size goes here.
const screens: List<Screen> = [
  // These are common phones, and a browser's window on a computer.
  Screen { width: 390, height: 800, is_roomy: true, is_played: true },
  Screen { width: 667, height: 375, is_roomy: true, is_played: true },
  Screen { width: 844, height: 390, is_roomy: true, is_played: true },
  Screen { width: 940, height: 700, is_roomy: true, is_played: true },
  Screen { width: 1280, height: 800, is_roomy: true, is_played: true },

  // These are small phones, from the two smallest that README.md allows.
  Screen { width: 320, height: 454, is_played: true },
  Screen { width: 533, height: 320, is_played: true },
  Screen { width: 320, height: 640 },
  Screen { width: 375, height: 500, is_played: true },
  Screen { width: 375, height: 600, is_played: true },
  Screen { width: 540, height: 400, is_played: true },
  Screen { width: 568, height: 320, is_played: true },
  Screen { width: 740, height: 360, is_played: true },

  // These are large screens of other shapes.
  Screen { width: 700, height: 720, is_roomy: true },
  Screen { width: 768, height: 1024, is_roomy: true },
  Screen { width: 1280, height: 450, is_roomy: true },
  Screen { width: 1920, height: 1080, is_roomy: true },
  Screen { width: 3440, height: 320 },

  // A layout is tightest at its edges, and these are where style.css changes layout.
  Screen { width: 320, height: 704 },
  Screen { width: 527, height: 454 },
  Screen { width: 528, height: 454 },
  Screen { width: 559, height: 479 },
  Screen { width: 559, height: 480 },
  Screen { width: 560, height: 559 },
  Screen { width: 960, height: 560, is_roomy: true },
  Screen { width: 1023, height: 560 },
  Screen { width: 1024, height: 559 },
  Screen { width: 1024, height: 560, is_roomy: true },
  Screen { width: 1280, height: 560 },
]

// Most of these are near the smallest that README.md allows, sideways or upright.
fn random_screens(seed: Int) -> List<Screen> {
  var rng = random.new(seed)
  List.filled_by(12, _ => {
    (width, height) = if rng.below(2) == 0 { (533, 320) } else { (320, 454) }
    Screen {
      width: width + rng.below(1 + rng.below(900)),
      height: height + rng.below(1 + rng.below(500)),
    }
  })
}

// A week that's hard to lay out, and some words that show that the page has got to it.
data HardMoment { saved: Saved, shows: Text }

const wednesday: List<Move> = two_secrets + rest_of_week(1) + [Move.drop(:e)]

// In tower 756, this has three people read the soap above the seat in one minute.
const three_readers: List<Move> = [Move.drop(:c)]
  + lingers(2)
  + lowers(4)
  + lingers(2)
  + lowers(6)
  + lingers(7)
  + [Move.go_home, :drop(:b)]
  + lowers(3)
  + lingers(2)
  + taps(1)
  + [Plot.flowers, :duet, :cat].flat_map(plot => [Move.work(:write(:secret(plot))), :work(:lower)])
  + [Move.work(:write(:secret(:cat)))]

// These have a whole strip, an empty room, the widest time, a full notebook, two lines of two
// reports and a line of four.
const hard_moments: List<HardMoment> = [
  HardMoment { saved: Saved { moves: two_secrets }, shows: "You have news" },
  HardMoment { saved: Saved { moves: wednesday + lowers(1) }, shows: "Nobody in 11E" },
  HardMoment { saved: Saved { moves: wednesday + lingers(29) }, shows: "Wednesday 10:00" },
  HardMoment { saved: Saved { moves: full_notebook }, shows: "Tuesday 9:11" },
  HardMoment {
    saved: Saved { moves: at_lou + taps(1) + [Move.work(:gossip)] },
    shows: "Above you, Mika has read the soap on 10E!",
  },
  HardMoment {
    saved: Saved { moves: note_for_billie + lowers(2) + lingers(3) + taps(2) },
    shows: "Above you, Billie has read the soap on 3A!",
  },
  HardMoment { saved: Saved { tower: 756, moves: three_readers }, shows: "Above you" },
]

// Only pictures that have come to rest are checked, so one frame a second is enough.
fn open_on(screen: Screen, moves: [Move], has_touch: Bool = false) -> BrowserTab {
  tab = open_game(moves, has_touch: has_touch)
  tab.set_frame_rate(1)
  tab.resize(screen.width, screen.height)
  tab
}

fn holds(outer: BoundingBox, inner: BoundingBox) -> Bool {
  outer.x <= inner.x
    and outer.y <= inner.y
    and inner.x + inner.width <= outer.x + outer.width
    and inner.y + inner.height <= outer.y + outer.height
}

fn are_apart(parts: [BoundingBox]) -> Bool {
  for i, part in parts {
    if parts[..i].any(other => other.overlaps(part)) { return false }
  }

  true
}

fn buttons(tab: BrowserTab) -> List<BoundingBox> { tab.bounding_boxes(css(".controls button")) }

// The window is drawn on the canvas. So this asks the camera where it is, and checks that its frame
// is really there.
fn washers_window(tab: BrowserTab) -> BoundingBox {
  wait(2s)
  canvas = tab.bounding_box(css("#tower"))
  covered = if canvas.overlaps(tab.bounding_box(css(".strip"))) { 0.25 } else { 0.0 }
  (any_room, aspect) = (Room { column: :a, floor: 1 }, canvas.width / canvas.height)
  view = close_up(any_room, aspect, covered).sees(aspect)
  scale = canvas.height / view.height
  (x, y) = ((window_left(:a) - view.x) * scale, (window_top(1) - view.y) * scale)
  (width, height) = (pane.width * scale, pane.height * scale)
  for (across, down) in [(x, y), (x + width, y)] {
    expect tab.color_at(css("#tower"), across, down)
      == TestColor { r: 0x2a, g: 0x24, b: 0x38, a: 255 }
  }

  BoundingBox { x: canvas.x + x, y: canvas.y + y, width, height }
}

// `at_first` is where the five buttons were before any of the test's moves.
fn expect_layout(tab: BrowserTab, screen: Screen, at_first: [BoundingBox]) {
  // These are four parts, the five buttons, and the three by the title.
  whole = BoundingBox { x: 0.0, y: 0.0, width: F64(screen.width), height: F64(screen.height) }
  parts = tab.bounding_boxes(
    css(".clock, #tower, .strip, .dock p, .controls button, main > header button")
  )
  expect parts.size == 12
  for part in parts { expect holds(whole, part) }

  glass = washers_window(tab)
  expect holds(tab.bounding_box(css("#tower")), glass) and glass.width >= 80.0
  expect are_apart(
    tab.bounding_boxes(css(".clock, .strip, .dock p, .controls button, aside")) + [glass]
  )

  expect buttons(tab) == at_first
  strip = tab.bounding_box(css(".strip"))
  for part in tab.bounding_boxes(css(".strip > *")) { expect holds(strip, part) }

  // At any of the clock's sizes, a second line would make it taller than this.
  expect tab.bounding_box(css(".clock h2")).height < 35.0
  expect not tab.overflows_horizontally(css("html, .clock, .strip h3, .controls, .notebook"))

  if screen.is_roomy {
    expect glass.width >= 200.0
    for panel in tab.bounding_boxes(css(".strip :is(.vignette, .unread)")) {
      expect panel.width >= 110.0
    }
  }
}

// Chooses column D and presses these buttons, and checks the layout after each.
fn play_down_column_d(screen: Screen, presses: [Str], has_touch: Bool = false) -> BrowserTab {
  tab = open_on(screen, [], has_touch: has_touch)
  var at_first = List<BoundingBox>()
  for press in ["Column D"] + presses {
    if has_touch { tab.tap(press) } else { tab.click(press) }
    if at_first.is_empty() { at_first = buttons(tab) }

    // `expect_layout` checks this too, but after a wait, since a tapped button stays down a while.
    if not has_touch { expect buttons(tab) == at_first }
    expect_layout(tab, screen, at_first)
  }

  tab
}

test "every hard moment fits every screen, with a mouse or with touch" {
  set_time_limit(240s)
  has_touch = each(false, true)
  screen = each(screens + random_screens(if has_touch { 1 } else { 2 }))
  tab = open_on(screen, [:drop(:d)], has_touch: has_touch)
  at_first = buttons(tab)
  expect_layout(tab, screen, at_first)
  for moment in hard_moments {
    store_save(tab, moment.saved)
    expect_layout(tab, screen, at_first)
    expect tab.has_text(css(".stage"), moment.shows)
  }

  expect tab.texts(role(:status))[0].split_text("Above you").list().size == 4
}

test "a descent fits all the way to Uri, with a mouse or with touch" {
  set_time_limit(120s)
  (screen, has_touch) = (each(screens.filter(screen => screen.is_played)), each(false, true))
  cat = "Write: The cat is safe in 11D"
  presses = ["Lower", "Linger", "Linger", "Lower", "Lower", "Lower", "Lower", cat]
  tab = play_down_column_d(screen, presses, has_touch: has_touch)
  expect tab.is_visible("Monday 9:19")
  expect tab.texts(role(:status)) == ["Uri has read it, and this story will end well!"]
}

// The rest is checked with a mouse, on the screens that are both roomy and played.
fn each_common_screen() -> Screen {
  each(screens.filter(screen => screen.is_roomy and screen.is_played))
}

test "a descent fits all the way to a rumor, and each button's words keep to their lines" {
  set_time_limit(120s)
  presses = ["Lower", "Lower", "Lower", "Linger", "Linger", "Gossip"]
  tab = play_down_column_d(each_common_screen(), presses)
  expect tab.texts(role(:status)) == ["Tam says Uri is troubled, and goes to 7D 9:10–9:35."]

  // A second line would make a button's name or price taller than this.
  boxes = buttons(tab)
  for i, words in tab.bounding_boxes(css(".controls button > *")) {
    expect holds(boxes[i / 2], words) and words.height < 26.0
  }
}

test "Wednesday's time keeps to one line, and the buttons keep still as someone comes in" {
  set_time_limit(120s)
  tab = open_on(each_common_screen(), [:drop(:a)])
  one_line = tab.bounding_box(css(".clock h2")).height
  for column in ["a", "e"] {
    go_home(tab)
    tab.press(column)
  }

  tab.click("Lower")
  expect tab.is_visible("Wednesday 9:04") and tab.count(css(".strip canvas")) == 0
  expect tab.bounding_box(css(".clock h2")).height == one_line
  at_first = buttons(tab)
  tab.click("Linger")
  expect tab.is_visible("Robin in 11E")
  expect buttons(tab) == at_first
}

test "the end of the notebook can be read without losing sight of the descent" {
  set_time_limit(120s)
  screen = each_common_screen()
  tab = open_on(screen, full_notebook)
  at_first = buttons(tab)
  tab.click(css(".leads li:last-child"))
  expect_layout(tab, screen, at_first)
  tab.press("t")
  expect buttons(tab) == at_first
}

test "both pictures and all of Tam's words fit the notebook, and the buttons keep still" {
  set_time_limit(120s)
  screen = each_common_screen()
  tab = open_on(screen, at_tam)
  at_first = buttons(tab)
  for press in ["Gossip", "Lower", "Lower", "Tap"] {
    tab.click(press)
    expect buttons(tab) == at_first and not tab.overflows_horizontally(css(".notebook"))
  }

  expect_layout(tab, screen, at_first)
  tab.scroll_by(css(".notebook"), 0.0, 1000.0)
  parts = tab.bounding_boxes(css(".leads canvas, .leads li > div, .hearsay p"))
  expect parts.size == 4 and are_apart(parts) and not tab.overflows_horizontally(css(".hearsay p"))
  for part in parts { expect holds(tab.bounding_box(css("aside")), part) }
  expect_layout(tab, screen, at_first)
}
