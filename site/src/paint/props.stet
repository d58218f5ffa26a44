// Each prop is drawn around the origin, in a square of about 44 units, and stands on its lower
// edge.
import ../comic/panel { Prop }
import ./pen { Pen, gold, ink, paper }

const red = "#e0463c"
const pink = "#f79ab8"
const blue = "#4f9be0"
const green = "#46a758"
const brown = "#c58f52"
const ginger = "#f09a3e"
const steel = "#b9c2cc"
const clay = "#cf6b45"

const heart_path = "M0 19C-32-2-17-27 0-10C17-27 32-2 0 19z"
const pot_path = "M-11 7h22l-3 15h-16z"

// The layers are painted in order. A shape is filled and inked, and a tube is a thick inked line.
type Layer = shape(Str, Str) | tube(Str, Str) | line(Str)

pub fn draw_prop(pen: Pen, prop: Prop) {
  for layer in layers(prop) {
    match layer {
      :shape(color, path) => pen.shape(path, color)
      :tube(color, path) => pen.tube(path, color, 3.5)
      :line(path) => pen.line(path)
    }
  }
}

table layers(prop: Prop) -> List<Layer> {
  :partner      => []
  :question     => [:tube(blue, "M-9-9C-9-22 11-22 10-9C9-2 0-2 0 6M0 16v1")]
  :surprise     => [:shape(red, "M-6-20h12l-3 26h-6zM-4 15a4 4 0 1 0 0-.1z")]
  :heart        => [:shape(red, heart_path)]
  :heartbreak   => [:shape("#9a8fb0", heart_path), :line("M0-10l-5 8l9 5l-7 7l3 8")]
  :star         => [:shape(gold, "M0-20l6 13l15 2l-11 10l3 15l-13-8l-13 8l3-15l-11-10l15-2z")]
  :snore        => [:tube(blue, "M-18 4h11l-11 13h11M2-17h16l-16 19h16")]
  :music        => [:shape(ink, "M-7-13l22-5v5l-22 5zM-17 13a5 4 0 1 0 0-.1zM5 8a5 4 0 1 0 0-.1z"), :line("M-7 13v-24M15 8v-24")]
  :rain         => [:shape("#8d93a8", "M-13 4a8 8 0 0 1 0-16a12 12 0 0 1 23-1a8 8 0 0 1 3 17z"), :line("M-10 10l-3 8M1 10l-3 8M12 10l-3 8")]
  :island       => [:tube(brown, "M0 14q5-12 1-24"), :shape(gold, "M-21 21q21-17 42 0z"), :shape(green, "M1-11q-14-13-21 6q11-6 21-6q14-14 21 5q-11-5-21-5q-6-12 4-13z")]
  :door         => [:shape(brown, "M-13-20h26v41h-26z"), :line("M-7-14h14v12h-14zM5 5h3")]
  :clock        => [:shape(paper, "M-19 0a19 19 0 1 0 0-.1z"), :line("M0-12v12l8 5M-15 0h2M13 0h2M0 13v2")]
  :diary        => [:shape(paper, "M-18-13h36v35h-36z"), :shape(blue, "M-18-13h36v9h-36z"), :line("M-9-18v8M9-18v8M-12 3h8M-12 10h6M-12 16h8"), :shape(red, "M2 9a5 5 0 1 0 0-.1z")]
  :photo        => [:shape(paper, "M-16-18h30l-6 8l7 8l-7 8l6 8l-5 8h-25z"), :shape(blue, "M-11 17a8 10 0 0 1 17 0z"), :shape(gold, "M-10-3a7 7 0 1 0 0-.1z")]
  :letter       => [:shape(paper, "M-19-9h38v26h-38z"), :line("M-19-9l19 15l19-15")]
  :bin          => [:shape(paper, "M-13-2l-1-9l8-5l6 5l6-8l9 6l-2 11z"), :shape(steel, "M-16-3h32l-4 25h-24z"), :line("M-7 3l1 13M0 3v13M7 3l-1 13")]
  :phone        => [:shape("#3f8f8a", "M-10 1h20l8 21h-36z"), :shape("#3f8f8a", "M-21 3q0-13 21-13t21 13h-10l-2-5h-18l-2 5z"), :shape(paper, "M-6 12a6 6 0 1 0 0-.1z")]
  :cup          => [:line("M10 6c12-2 12 12 0 11M-4-4q-4-4 0-8M4-4q-4-5 0-11"), :shape(paper, "M-11 1h22v16q0 5-5 5h-12q-5 0-5-5z")]
  :cups         => [:line("M19 8c9 0 9 9 0 9M-19 8c-9 0-9 9 0 9M-11-2q-4-7 5-13M11-2q4-7-5-13"), :shape(red, "M-20 3h18v14q0 5-5 5h-8q-5 0-5-5z"), :shape(blue, "M2 3h18v14q0 5-5 5h-8q-5 0-5-5z")]
  :ledger       => [:shape(red, "M-16-19h32v41h-32z"), :shape(paper, "M-4-11h14v10h-14z"), :line("M-10-19v41")]
  :pink_slip    => [:shape(pink, "M-15-20h22l8 8v33h-30z"), :line("M-7-10l12 12M5-10l-12 12M-8 9h16M-8 15h9")]
  :carton       => [:shape(brown, "M-19-4h38v26h-38zM-19-4l-6-9h18l6 9zM19-4l6-9h-18l-6 9z"), :line("M-5 5h10")]
  :bouquet      => [:shape(green, "M-15-4h30l-12 26h-6z"), :shape(pink, "M-19-7a8 8 0 1 0 0-.1zM3-7a8 8 0 1 0 0-.1z"), :shape(red, "M-8-15a8 8 0 1 0 0-.1z"), :line("M-11-7h.1M11-7h.1M0-15h.1M-7 12h14")]
  :tickets      => [:shape(pink, "M-22-10l36-9l5 19l-36 9z"), :shape(gold, "M-18 1h40v6a4 4 0 0 0 0 8v6h-40v-6a4 4 0 0 0 0-8z"), :line("M10 4v3M10 10v2M10 15v3M-8 8h11M-8 14h8")]
  :cat          => [:tube(ginger, "M10 19q15 1 11-16"), :shape(ginger, "M-13 22q-3-22 11-22t13 22z"), :shape(ginger, "M-16-8v-15l9 6h10l9-6v15q0 13-14 13t-14-13z"), :line("M-8-9v2M4-9v2M-4-2l2 1l2-1M-14-3l-8-1M10-3l8-1M-5 13v9M2 13v9")]
  :bowl         => [:shape(brown, "M-13 7q13-13 26 0z"), :shape(blue, "M-16 6h32l5 16h-42z"), :line("M-8 14q6-6 14 3v-6q-8 9-14 3")]
  :ring         => [:tube(gold, "M-12 7a12 12 0 1 0 0-.1z"), :shape("#b8ecff", "M-6-20h12l5 6l-11 10l-11-10z"), :line("M-17-18l-4-3M17-18l4-3")]
  :magnifier    => [:tube(brown, "M0 2l-13 16"), :shape("#d5f1ff", "M-6-7a13 13 0 1 0 0-.1z"), :line("M1-9q1-5 6-5")]
  :cake         => [:line("M-9 0v-10M0 0v-10M9 0v-10"), :shape(gold, "M-9-20q6 9 0 9t0-9M0-20q6 9 0 9t0-9M9-20q6 9 0 9t0-9"), :shape(pink, "M-20-1h40v23h-40z"), :shape(paper, "M-20-1h40v7q-5 8-10 0q-5 8-10 0q-5 8-10 0q-5 8-10 0z")]
  :balloon      => [:line("M0 6q-5 6 0 9t0 7"), :shape(red, "M0 5C-24-6-12-26 0-26S24-6 0 5l3 4h-6z")]
  :trumpet      => [:line("M-7 4v-9M-1 4v-9M5 4v-9"), :tube(gold, "M-22 5h32M-8 6c-8 0-8 11 0 11h12c8 0 8-11 0-11"), :shape(gold, "M9 2q9 0 15-10v26q-6-10-15-10z")]
  :guitar       => [:tube("#7a5240", "M0 1l18-20"), :shape(clay, "M4-5q-9-7-14 3q-15 3-7 15t18-1q11-4 3-17z"), :shape(ink, "M-7 6a3 3 0 1 0 0-.1z")]
  :fern         => [:shape(green, "M0 8Q-22 6-23-11Q-6-10 0 8Q22 6 23-11Q6-10 0 8Q-14-10 0-25Q14-10 0 8z"), :shape(clay, pot_path)]
  :wilted_fern  => [:line("M0 8q-2-28-16-14M0 8q3-34 17-16"), :shape("#b3a04c", "M-16-7q-11 9-4 19q9-7 4-19zM17-9q10 9 3 20q-9-8-3-20z"), :shape(clay, pot_path)]
  :watering_can => [:tube(blue, "M6 10l15-14M-14-1c-11 0-11 14 0 14"), :shape(blue, "M-14-6h21v25h-21z"), :line("M27 0l2 4M29-6l4 2")]
  :pawn         => [:shape(paper, "M-21 15h42v7h-42z"), :shape(ink, "M-21 15h10v7h-10zM0 15h10v7h-10z"), :shape("#57506e", "M-12 14q8-6 8-17h8q0 11 8 17zM-9-6h18v4h-18zM-8-14a8 8 0 1 0 0-.1z")]
  :plane        => [:shape(paper, "M-21-1l43-14l-17 30l-9-7l-7 7v-11z"), :line("M-11 4l33-19l-26 23")]
  :sandwich     => [:shape("#f3d39a", "M-20 14h40v8h-40z"), :shape(red, "M-17 9h34v5h-34z"), :tube(green, "M-20 8q5-4 10 0t10 0t10 0t10 0"), :shape("#f3d39a", "M-20 4q0-13 20-13t20 13z")]
  :chart        => [:shape(paper, "M-20-14h40v36h-40z"), :line("M-14-8v24h28"), :tube(blue, "M-8-4l7 9l5-4l8 8")]
  :dumbbell     => [:tube(steel, "M-23 9h46"), :shape("#57506e", "M-19-4h9v26h-9zM10-4h9v26h-9z")]
  :cards        => [:shape(paper, "M-20 22l10-20l10 20l10-20l10 20zM-10 2l10-21l10 21z"), :shape(red, "M0-8l3 4l-3 4l-3-4z"), :line("M-15 2h30")]
  :yarn         => [:line("M-14-19l14 26M16-18l-16 25M8 20q10 3 15-3"), :shape("#a678d8", "M-15 7a15 15 0 1 0 0-.1z"), :line("M-12-1q14 2 21 19M-3-7q12 4 17 16M-14 9q8 2 12 13")]
  :fish         => [:shape("#bfe6f7", "M-13-15h26c14 12 10 30-2 37h-22c-12-7-16-25-2-37z"), :shape(ginger, "M-12 5q8-11 17-2l7-5v14l-7-5q-9 9-17-2z"), :line("M-6 4h.1")]
}
