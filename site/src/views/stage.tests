import random
import test_tabs { BoundingBox, BrowserTab, TestColor, css, wait }
import ../game { Saved }
import ../paint/layout { pane, window_left, window_top }
import ../playing {
  click_all, full_notebook, go_home, lingers, lowers, open_game, rest_of_week, rumor_of_uri,
  store_save, stored_save, two_secrets,
}
import ../rules/casting { cast }
import ../rules/tower { Column, Day, Floor }
import ../rules/week { Move, Week }

with test_tabs

test "the tower stands in the middle of the canvas" {
  tab = open_game([])
  wait(1s)
  canvas = tab.bounding_box(css("#tower"))
  awning = tab.color_at(css("#tower"), canvas.width / 2.0, canvas.height * 0.934)
  expect awning == TestColor { r: 0xc8, g: 0x44, b: 0x3c, a: 255 }
}

fn click_at(tab: BrowserTab, x: F64, y: F64) {
  tab.point_at(css("#tower"), x, y)
  tab.pointer_down()
  tab.pointer_up()
}

test "a click on a column drops down it, and a click on the sky does nothing" {
  tab = open_game([])
  wait(1s)
  canvas = tab.bounding_box(css("#tower"))
  click_at(tab, 20.0, 300.0)
  expect tab.is_visible("Monday morning")

  // A column is a tenth as wide as the picture is high.
  click_at(tab, canvas.width / 2.0 + canvas.height / 10.0, 300.0)
  go_home(tab)
  expect tab.texts(css(".choices small")) == ["new", "new", "new", "Mon", "new"]
}

test "a double click on Go home doesn't choose tomorrow's column too" {
  tab = open_game([Move.drop(:c)] + lowers(11))
  wait(2s)
  tab.double_click("Go home")
  expect tab.is_visible("Tuesday morning")
}

// Samples the right edge of the washer's window, once for each line of soap that it could hold.
fn soap_lines(tab: BrowserTab) -> Int {
  wait(3s)
  colors = List.filled_by(5, line => tab.color_at(css("#tower"), 850.0, 499.0 - 38.0 * F64(line)))
  colors.count(color => color == TestColor { r: 255, g: 255, b: 255, a: 255 })
}

test "soap shows on the glass for a quarter of an hour" {
  tab = open_game(two_secrets)
  expect soap_lines(tab) == 0
  tab.click("Write: Zia has found a ring")
  for _ in 0..7 { tab.click("Linger") }
  expect soap_lines(tab) == 1
  tab.click("Tap")
  expect soap_lines(tab) == 0
}

test "a second note on a window doesn't hide the first" {
  tab = open_game(two_secrets)
  click_all(tab, ["Write: Zia has found a ring", "Write: The cat is safe in 11D"])
  expect soap_lines(tab) == 2
}

test "the glass has a line for each note that could be read there, and no other" {
  set_time_limit(120s)
  (ring, cat) = (Move.work(:write(:secret(:ring))), Move.work(:write(:secret(:cat))))
  (linger, tap) = (Move.work(:linger), Move.work(:tap))

  // This fills a window, lets some of it dry, moves on, and comes back at the same time next day.
  moves = two_secrets + [ring, cat, ring, cat, ring, cat, linger, tap, :work(:lower), cat]
  tuesday = moves + [Move.go_home] + two_secrets + [linger, linger]
  tab = open_game([])
  for played in List.filled_by(10, i => moves[..two_secrets.size + i + 1].list()) + [tuesday] {
    saved = Saved { moves: played }
    var week = Week(cast(saved.tower).people)
    for move in played { week.play(move) }
    seat = week.seat() else panic("on the roof")

    store_save(tab, saved)
    expect soap_lines(tab)
      == week.notes.count(note => note.room == seat.room and note.is_wet(seat.day, seat.minute))
  }
}

// Turns a place in the drawing into a place on the canvas, while the whole tower is in view. It
// doesn't ask the game's camera, so that a slip there would show.
fn on_canvas(canvas: BoundingBox, x: F64, y: F64) -> (F64, F64) {
  // The canvas is centered on this place, and takes in at least this much of the drawing.
  (middle_x, middle_y) = (1050.0, 1560.0)
  (least_width, least_height) = (2250.0, 3800.0)
  scale = min(canvas.width / least_width, canvas.height / least_height)
  (canvas.width / 2.0 + (x - middle_x) * scale, canvas.height / 2.0 + (y - middle_y) * scale)
}

// Samples places in the drawing.
fn colors_on_tower(tab: BrowserTab, places: [(F64, F64)]) -> List<TestColor> {
  wait(3s)
  canvas = tab.bounding_box(css("#tower"))
  places.map(((x, y)) => on_canvas(canvas, x, y)).map(((x, y)) => tab.color_at(css("#tower"), x, y))
}

fn color_on_tower(tab: BrowserTab, x: F64, y: F64) -> TestColor {
  colors_on_tower(tab, [(x, y)])[0]
}

const gold = TestColor { r: 0xff, g: 0xc8, b: 0x3d, a: 255 }

test "the next morning, a diary is pinned to the desk that it names" {
  // This is the rim of a pin on 1A, which is Uri's desk.
  is_tapped = each(true, false)
  tab = open_game(two_secrets + lowers(4))
  if is_tapped { tab.click("Tap") }
  go_home(tab)
  expect (color_on_tower(tab, 228.0, 2960.0) == gold) == is_tapped
}

// A test can't read a canvas's text, so this measures the name on a pin, in the drawing's units.
fn name_width(tab: BrowserTab, floor: Floor, column: Column) -> Int {
  y = window_top(floor) + pane.height - 55.0
  colors = colors_on_tower(tab, List.filled_by(64, i => (window_left(column) + 5.0 * F64(i), y)))
  inked = colors.map(color => (color.g - colors[0].g).abs() > 60)
  first = inked.find(true) else return 0
  5 * ((inked.find_last_where(is_inked => is_inked) else first) - first)
}

test "a pin has its person's name" {
  set_time_limit(120s)
  tab = open_game(full_notebook + [Move.go_home])
  (casey, mika) = (name_width(tab, 12, :e), name_width(tab, 10, :e))
  expect casey >= mika + 20 and mika >= 120
}

const lilac = TestColor { r: 0xdc, g: 0xcb, b: 0xf7, a: 255 }

// Samples what's behind the face on a window's pin.
fn pin_color(tab: BrowserTab, floor: Floor, column: Column) -> TestColor {
  color_on_tower(tab, window_left(column) + 98.0, window_top(floor) + 60.0)
}

test "a rumor has a pin of its own kind on its errand's room, until a diary replaces it" {
  set_time_limit(120s)
  at_teo = rumor_of_uri + lowers(1) + lingers(2)
  tab = open_game(at_teo + [Move.work(:gossip), :work(:lower), :work(:tap), :go_home])
  expect pin_color(tab, 8, :c) == lilac and not [gold, lilac].has(pin_color(tab, 10, :e))
  expect pin_color(tab, 7, :d) == gold and pin_color(tab, 1, :a) == gold

  // These are Mika, and Uri twice.
  expect name_width(tab, 8, :c) >= 120
  expect 60 < name_width(tab, 7, :d) < 110 and 60 < name_width(tab, 1, :a) < 110
}

test "a sighting doesn't cover a rumor's pin, but has its own in another room" {
  // Uri is seen on the errand in 7D, and next day at the desk in 1A.
  tuesday = [Move.go_home, :drop(:a)] + lowers(11) + lingers(6)
  tab = open_game(rumor_of_uri + lowers(2) + tuesday + [Move.go_home])
  expect pin_color(tab, 7, :d) == lilac and pin_color(tab, 1, :a) == gold
}

test "on Friday, news that arrived starts a gold thread, and news that didn't a pink one" {
  tab = open_game(two_secrets + lowers(4) + [:work(:write(:secret(:cat)))] + rest_of_week(4))

  // These are the sills of 11D, where the cat was, and 12D, where the ring was.
  expect color_on_tower(tab, 1430.0, 606.0) == gold
  expect color_on_tower(tab, 1434.0, 354.0) == TestColor { r: 0xff, g: 0x7d, b: 0x8c, a: 255 }
}

test "dirty glass is lit from behind when someone is in" {
  // At nine, Ari is in 12A and nobody is in 11A.
  tab = open_game([])
  expect color_on_tower(tab, 150.0, 170.0).r > color_on_tower(tab, 150.0, 420.0).r + 30
}

test "pointing to a story leaves only its own thread" {
  tab = open_game(two_secrets + lowers(4) + [:work(:write(:secret(:cat)))] + rest_of_week(4))
  tab.hover(css(".story", showing: "The Stowaway"))
  expect color_on_tower(tab, 1430.0, 606.0) == gold
  tab.hover(css(".story", showing: "Half a Duet"))
  expect color_on_tower(tab, 1430.0, 606.0) != gold
}

fn middle_of_window(tab: BrowserTab, floor: Floor, column: Column) -> (F64, F64) {
  (x, y) = (window_left(column) + pane.width / 2.0, window_top(floor) + pane.height / 2.0)
  on_canvas(tab.bounding_box(css("#tower")), x, y)
}

fn touch(tab: BrowserTab, floor: Floor, column: Column) {
  (x, y) = middle_of_window(tab, floor, column)
  tab.finger_down(css("#tower"), x, y)
  tab.finger_up()
}

// This looks for the foot of the outline, just below floor 1.
fn outlined(tab: BrowserTab) -> List<Column> {
  feet = Column.all.map(column => (window_left(column) + 160.0, window_top(1) + 240.0))
  colors = colors_on_tower(tab, feet)
  Column.all.filter(column => colors[Int(column)] == gold)
}

test "touching a pin or a column only aims at it, and the column's button still chooses" {
  set_time_limit(120s)
  tab = open_game(rumor_of_uri + [Move.go_home], has_touch: true)
  tab.resize(667, 375, pixel_ratio: 3.0)
  wait(3s)
  touch(tab, 7, :d)
  expect tab.is_visible("Tuesday morning")
  touch(tab, 7, :d)
  touch(tab, 7, :b)
  expect tab.is_visible("Tuesday morning") and outlined(tab) == [:b]
  expect tab.texts(css(".choices .next span")) == ["B"]
  tab.reload()
  expect tab.is_visible("Tuesday morning")
  tab.tap("Column B")
  expect tab.is_visible("Tuesday 9:02") and tab.name_of(css("#tower")).starts_with("Window 12B.")
}

type Gesture = tap | double_tap | hold | slide | two_fingers | interrupted

fn make_gesture(tab: BrowserTab, gesture: Gesture, x: F64, y: F64) {
  tower = css("#tower")
  tab.finger_down(tower, x, y)
  match gesture {
    :tap => {}
    :double_tap => {
      tab.finger_up()
      tab.finger_down(tower, x, y)
    }
    :hold => wait(1s)
    :slide => tab.finger_move(tower, x, y + 40.0)
    :two_fingers => {
      tab.finger_down(tower, x, y + 5.0, finger: 2)
      tab.finger_up(finger: 2)
    }
    :interrupted => return tab.cancel_touch()
  }

  tab.finger_up()
}

test "whatever a finger does on any morning's tower, it aims at that column and makes no move" {
  set_time_limit(120s)
  (width, height) = each((667, 375), (390, 800), (1280, 800))
  var rng = random.new(width), moves = List<Move>()
  tab = open_game([], has_touch: true)
  tab.resize(width, height)
  for day in Day.all {
    saved = Saved { moves }
    store_save(tab, saved)
    wait(3s)
    for gesture in rng.sample(Gesture.all, Gesture.all.size) {
      column = Column.all[rng.below(5)]
      (x, y) = middle_of_window(tab, 1 + rng.below(12), column)
      make_gesture(tab, gesture, x, y)
      expect stored_save(tab) == saved and tab.is_visible("{day.title} morning")
      expect tab.texts(css(".choices .next span")) == [column.letter]
    }

    moves += rumor_of_uri + [Move.go_home]
  }
}

test "one click of a mouse on a pin drops down its column, even just after a touch" {
  set_time_limit(120s)
  was_touched = each(false, true)
  tab = open_game(rumor_of_uri + [Move.go_home], has_touch: was_touched)
  tab.resize(667, 375)
  wait(3s)
  if was_touched { touch(tab, 7, :b) }
  (x, y) = middle_of_window(tab, 7, :d)
  click_at(tab, x, y)
  expect tab.is_visible("Tuesday 9:02") and tab.name_of(css("#tower")).starts_with("Window 12D.")
}

test "a finger still only aims if a mouse is pressed while it's down" {
  tab = open_game([], has_touch: true)
  wait(3s)
  (x, y) = middle_of_window(tab, 7, :b)
  tab.finger_down(css("#tower"), x, y)
  tab.point_at(css("#tower"), 20.0, 300.0)
  tab.pointer_down()
  tab.finger_up()
  expect tab.is_visible("Monday morning") and tab.texts(css(".choices .next span")) == ["B"]
}

test "on Friday a finger zooms in on a window, and out again" {
  tab = open_game(two_secrets + rest_of_week(4), has_touch: true)
  wait(3s)
  touch(tab, 7, :e)
  expect tab.value("Zoom in on") == "7E"
  wait(1s)
  touch(tab, 7, :e)
  expect tab.value("Zoom in on") == "all"
}
