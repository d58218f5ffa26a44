// The few strokes that every picture is made of: flat color inside a line of ink.
import browser
import math { tau }

pub const ink = "#2a2438"
pub const paper = "#fffaf0"
pub const gold = "#ffc83d"

pub data Pen { context: CanvasRenderingContext2D }

pub data Area { x: F64, y: F64, width: F64, height: F64 }

// Wipes a canvas and gives it one pixel for each of the screen's. The pen measures in CSS pixels.
pub fn Pen.start(canvas: HTMLCanvasElement) -> Pen? {
  context = try canvas.get_context("2d")
  ratio = window.device_pixel_ratio
  width = (F64(canvas.client_width) * ratio).to_int_clamped(1, 8192)
  height = (F64(canvas.client_height) * ratio).to_int_clamped(1, 8192)
  if canvas.width != width { canvas.width = width }
  if canvas.height != height { canvas.height = height }
  context.reset()
  context.scale(ratio, ratio)
  context.line_cap = :round
  context.line_join = :round
  Pen { context }
}

// Runs `draw` with its origin at x and y.
pub fn Pen.at(self, x: F64, y: F64, draw: fn(), scale: F64 = 1.0, turn: F64 = 0.0) {
  @context.save()
  @context.translate(x, y)
  @context.rotate(turn)
  @context.scale(scale, scale)
  draw()
  @context.restore()
}

pub fn Pen.mirrored(self, draw: fn()) {
  @context.save()
  @context.scale(-1, 1)
  draw()
  @context.restore()
}

pub fn Pen.within(self, area: Area, draw: fn()) {
  @context.save()
  @context.begin_path()
  @context.rect(area.x, area.y, area.width, area.height)
  @context.clip()
  draw()
  @context.restore()
}

pub fn Pen.faded(self, opacity: F64, draw: fn()) {
  @context.save()
  @context.global_alpha = @context.global_alpha * opacity.clamp(0.0, 1.0)
  draw()
  @context.restore()
}

pub fn Pen.flat(self, x: F64, y: F64, width: F64, height: F64, color: Str) {
  @context.fill_style = color
  @context.fill_rect(x, y, width, height)
}

pub fn Pen.gradient(self, area: Area, top: Str, bottom: Str) {
  blend = @context.create_linear_gradient(0, area.y, 0, area.y + area.height)
  blend.add_color_stop(0, top)
  blend.add_color_stop(1, bottom)
  @context.fill_style = blend
  @context.fill_rect(area.x, area.y, area.width, area.height)
}

pub fn Pen.box(self, x: F64, y: F64, width: F64, height: F64, color: Str, corner: F64 = 2.0) {
  @context.begin_path()
  @context.round_rect(x, y, width, height, [corner])
  @fill_and_ink(color)
}

pub fn Pen.ball(self, x: F64, y: F64, radius: F64, color: Str) {
  @context.begin_path()
  @context.arc(x, y, radius, 0, tau)
  @fill_and_ink(color)
}

// A dot has no outline.
pub fn Pen.dot(self, x: F64, y: F64, radius: F64, color: Str) {
  @context.begin_path()
  @context.arc(x, y, radius, 0, tau)
  @context.fill_style = color
  @context.fill()
}

// Here and below, `path` is written as in SVG. A patch has no outline.
pub fn Pen.patch(self, path: Str, color: Str) {
  @context.fill_style = color
  @context.fill(Path2D(path))
}

pub fn Pen.line(self, path: Str, color: Str = ink, width: F64 = 2.2) {
  @context.stroke_style = color
  @context.line_width = width
  @context.stroke(Path2D(path))
}

pub fn Pen.shape(self, path: Str, color: Str) {
  @patch(path, color)
  @line(path)
}

// Draws a thick line with ink along both sides, such as an arm or a rope.
pub fn Pen.tube(self, path: Str, color: Str, width: F64) {
  @line(path, width: width + 4.0)
  @line(path, color: color, width: width)
}

pub fn Pen.label(self, text: Str, x: F64, y: F64, size: F64, color: Str = ink) {
  @context.font = "bold {size}px 'Trebuchet MS', system-ui, sans-serif"
  @context.text_align = :center
  @context.text_baseline = :middle
  @context.fill_style = color
  @context.fill_text(text, x, y)
}

fn Pen.fill_and_ink(self, color: Str) {
  @context.fill_style = color
  @context.fill()
  @context.stroke_style = ink
  @context.line_width = 2.2
  @context.stroke()
}

// Gives a number from 0 to 1 that looks random, but is the same in every frame.
pub fn scatter(seed: Int) -> F64 { ((F64(seed) * 12.9898).sin() * 43758.5453).floor_mod(1.0) }
