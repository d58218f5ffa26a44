import test_tabs { TestColor, css, open_tab, wait }

with test_tabs

test "the tower stands in the middle of the canvas" {
  tab = open_tab("/")
  wait(100ms)
  canvas = tab.bounding_box(css("#tower"))
  awning = tab.color_at(css("#tower"), canvas.width / 2.0, canvas.height * 0.934)
  expect awning == TestColor { r: 0xc8, g: 0x44, b: 0x3c, a: 255 }
}
