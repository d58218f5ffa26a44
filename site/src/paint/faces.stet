// Heads, which are drawn around the origin, facing a little to the right.
import ../comic/panel { Mood }
import ../rules/casting { outfit_count }
import ./pen { Pen, ink }

// `behind` and `in_front` are the hair on either side of the head.
table Haircut | has_glasses: Bool | behind: Str                          | in_front: Str {
  quiff       | false             | ""                                   | "M-27 0q-6-30 18-31q18-12 37-2q4 16-14 17q-16 3-32-1z"
  bob         | false             | "M-33 24v-24a33 33 0 0 1 66 0v24z"   | "M-28-2a28 28 0 1 1 56 0q-8-6-10-14q-24 8-46 14z"
  bun         | true              | "M-16-35a12 12 0 1 0 0-.1z"          | "M-27 0a27 29 0 1 1 54-4q-18-4-24-16q-8 14-30 20z"
  curls       | false             | "M-26 14a13 13 0 0 1-10-22a14 14 0 0 1 12-22a15 15 0 0 1 24-8a15 15 0 0 1 24 8a14 14 0 0 1 12 22a13 13 0 0 1-10 22z" | ""
  bald        | true              | "M-25 10q-14-12-2-26h54q12 14-2 26z" | ""
  pigtails    | false             | "M-24-14q-26 0-18 32q18-6 18-32zM24-14q26 0 18 32q-18-6-18-32z" | "M-27-4a27 26 0 0 1 54 0l-8-10l-8 3l-8-5l-9 5l-9-3z"
}

const shirts = [
  "#e0463c", "#f09a3e", "#f7d94c", "#46a758", "#4f9be0", "#8e62c9", "#f79ab8", "#f4f1ea",
]

const skins = ["#fbd9bd", "#f0bf97", "#d9a06f", "#b97c50", "#96603f"]
const hair_colors = ["#3a3040", "#5e3b28", "#b5532a", "#e2b657", "#c9c7cf", "#463229"]

expect Haircut.all.size * shirts.size == outfit_count

pub type Look { haircut: Haircut, hair: Str, pub shirt: Str, pub skin: Str }

pub fn Look.new(number: Size) -> Look {
  (outfit, complexion) = (number % outfit_count, number / outfit_count)
  Look {
    haircut: Haircut.all[outfit / shirts.size],
    shirt: shirts[outfit % shirts.size],
    skin: skins[complexion % skins.size],
    hair: hair_colors[complexion % hair_colors.size],
  }
}

pub fn draw_head(pen: Pen, look: Look, mood: Mood) {
  pen.shape(look.haircut.behind, look.hair)
  pen.ball(0.0, 0.0, 27.0, look.skin)
  pen.shape(look.haircut.in_front, look.hair)
  if look.haircut.has_glasses {
    for x in [-7.0, 14.0] { pen.ball(x, 1.0, 8.5, "#ffffff66") }
    pen.line("M2 0h3M-16 0l-10-2")
  }

  draw_eyes(pen, mood)
  pen.line(features(mood))
  match mood {
    :happy => pen.shape("M-5 12h18q-2 10-9 10t-9-10z", "white")
    :shocked => pen.ball(4.0, 17.0, 4.5, "#7a2f3a")
    :fond => for x in [-14.0, 20.0] { pen.dot(x, 11.0, 4.5, "#f0606080") }
    :sad => pen.patch("M-10 6q8 12 0 12t0-12z", "#6cc0f5")
    else => return
  }
}

fn draw_eyes(pen: Pen, mood: Mood) {
  if mood is :fond | :asleep { return }
  for x in [-7.0, 14.0] {
    if mood is :shocked | :shifty { pen.dot(x, 1.0, 5.5, "white") }
    pen.dot(if mood == :shifty { x + 2.5 } else { x }, 1.0, 2.8, ink)
  }
}

// These are the brows, the lids and the mouth.
table features(mood: Mood) -> Str {
  :calm    => "M-1 15q5 3 10 0"
  :happy   => "M-11-7q4-3 8 0M10-7q4-3 8 0"
  :fond    => "M-11 3q4-6 8 0M10 3q4-6 8 0M-3 13q7 8 14 0"
  :sad     => "M-12-4l9-4M19-4l-9-4M-2 19q6-7 12 0"
  :cross   => "M-12-8l10 5M19-8l-10 5M-2 17q6-3 12 0"
  :shocked => "M-11-9q4-3 8 0M10-9q4-3 8 0"
  :shifty  => "M-13-3h12M8-3h12M3 17l8-2"
  :asleep  => "M-11 1q4 5 8 0M10 1q4 5 8 0M2 16h4"
}

pub fn draw_portrait(pen: Pen, look: Look, mood: Mood = :calm) {
  pen.shape("M-28 48q0-25 28-25t28 25z", look.shirt)
  draw_head(pen, look, mood)
}
