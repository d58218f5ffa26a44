// Everything around the tower: the sky, the skyline and the street.
import ./layout { street_level, tower_width }
import ./pen { Area, Pen, ink, scatter }

pub table Light | zenith: Str | horizon: Str | cloud: Str | far: Str | near: Str | lamp: Str
    | wall: Str | pier: Str | stone: Str {
  morning | "#7fc0e4" | "#fdeccf" | "#ffffff" | "#c3d6e2" | "#a3bdd3" | "#c4d8e6" | "#d9795a" | "#c4664b" | "#f6e3c4"
  dusk    | "#232452" | "#f29a76" | "#9a6f9e" | "#755a8c" | "#473d6e" | "#ffd98a" | "#69405c" | "#583550" | "#a98896"
}

pub fn draw_sky(pen: Pen, view: Area, light: Light, time: F64) {
  pen.gradient(view, light.zenith, light.horizon)
  pen.dot(-620.0, 900.0, 330.0, "#fff3c433")
  pen.dot(-620.0, 900.0, 210.0, "#fff3c4")
  for i in 0..9 {
    drift = time * (10.0 + 14.0 * scatter(i + 40))
    x = (F64(i) * 1000.0 + drift).floor_mod(9000.0) - 3400.0
    pen.at(
      x,
      1700.0 * scatter(i + 7) - 100.0,
      () => draw_cloud(pen, light),
      scale: 2.5 + 3.0 * scatter(i + 21),
    )
  }

  draw_skyline(pen, view, light.far, none, 1750.0)
  draw_skyline(pen, view, light.near, light.lamp, 1150.0)
}

fn draw_cloud(pen: Pen, light: Light) {
  pen.faded(
    0.8,
    () => pen.patch(
      "M0 0a18 18 0 0 1 14-28a30 30 0 0 1 56-8a22 22 0 0 1 30 12a13 13 0 0 1 6 24z",
      light.cloud,
    ),
  )
}

fn draw_skyline(pen: Pen, view: Area, color: Str, lamp: Str?, tallest: F64) {
  for i in 0..30 {
    x = F64(i) * 340.0 - 5200.0 + tallest
    if x + 340.0 < view.x or x > view.x + view.width { continue }
    height = tallest * (0.45 + 0.55 * scatter(i + tallest.to_int_clamped()))
    top = street_level - height
    pen.flat(x, top, 315.0, height, color)
    pen.flat(x + 60.0 + 100.0 * scatter(i), top - 60.0, 110.0, 62.0, color)
    lit = lamp else continue
    for n in 0..20 {
      if scatter(i * 31 + n) < 0.45 { continue }
      pen.flat(x + 36.0 + F64(n % 4) * 66.0, top + 50.0 + F64(n / 4) * 90.0, 42.0, 48.0, lit)
    }
  }
}

pub fn draw_street(pen: Pen, view: Area, light: Light, time: F64) {
  pen.flat(view.x, street_level, view.width, view.height, "#4a4560")
  pen.flat(view.x, street_level, view.width, 26.0, light.stone)
  for x in [-900.0, -560.0, -220.0, tower_width + 220.0, tower_width + 560.0, tower_width + 900.0] {
    pen.at(x, street_level, () => draw_tree(pen), scale: 2.2)
  }

  x = (time * 190.0 + 3000.0).floor_mod(9000.0) - 3400.0
  pen.at(x, street_level + 80.0, () => draw_taxi(pen), scale: 2.4)
}

fn draw_tree(pen: Pen) {
  pen.tube("M0 0v-50", "#7a5240", 7.0)
  pen.shape("M-24-42a22 22 0 0 1-6-40a30 30 0 0 1 60 0a22 22 0 0 1-6 40z", "#4f9a68")
}

fn draw_taxi(pen: Pen) {
  pen.shape("M-50-8v-18l16-2l12-18h38l14 18l20 4v16z", "#ffc83d")
  pen.shape("M-26-28l8-13h31l10 13z", "#cfe8f3")
  for x in [-28.0, 28.0] { pen.ball(x, -7.0, 8.0, ink) }
}
