// The shape of a story. Each has two people: a keeper, who does something in private, and a seeker,
// who would give a lot to know about it. Left alone, they never find each other out.

// A long plot needs an answer carried back to the keeper before it can end well.
pub table Plot | is_long: Bool {
  friends      | true
  job          | true
  flowers      | true
  cat          | false
  ring         | false
  birthday     | false
  duet         | false
  fern         | false
  chess        | false
}

// What the people who have no story do all morning.
pub type Pastime =
  | nap
  | planes
  | lunch
  | chart
  | weights
  | cards
  | knitting
  | holiday
  | coffee
  | goldfish
  | on_hold
  | dance

pub type Part = keeper(Plot) | seeker(Plot) | bystander(Pastime)

// The keeper gives away the secret. In a long plot, the seeker who learns it gives away the answer.
pub type News = secret(Plot) | answer(Plot)

// Each scene is one comic strip.
pub type Scene =
  | reveal(News)
  | hint(News)
  | worry(Plot)
  | realization(News)
  | relief(Plot)
  | reunion(Plot)
  | idle(Pastime)

pub const panels_per_scene = 3

pub fn Part.plot(self) -> Plot? {
  match self {
    :keeper(plot) | :seeker(plot) => plot
    :bystander(_) => none
  }
}

pub fn News.plot(self) -> Plot {
  match self {
    :secret(plot) | :answer(plot) => plot
  }
}

pub fn News.concerns(self, part: Part) -> Bool {
  // News never matters to someone outside its own story.
  claim if result { part.plot() == @plot() }

  // A seeker is waiting for the secret, and a keeper for the answer.
  claim if part is :seeker(plot) { result == (self == :secret(plot)) }
  claim if part is :keeper(plot) { result == (self == :answer(plot)) }

  match self {
    :secret(plot) => part == :seeker(plot)
    :answer(plot) => part == :keeper(plot)
  }
}

// Lists what has to be passed on for a plot to end well, in order.
pub fn Plot.news(self) -> List<News> {
  if @is_long { [:secret(self), :answer(self)] } else { [:secret(self)] }
}
