// What Friday evening reveals: each story in full, and how much of it the washer caught.
import ./drama { News, Part, Plot, Scene }
import ./logbook { Sight }
import ./people { Errand, Plan }
import ./tower { Room }
import ./week { Week }

// A secret that nobody has read is `written` if it was ever in the soap, and `never_written` if
// it was only witnessed.
pub type Outcome = mended | half_mended | written | never_written | glimpsed | heard_of | missed

pub data Chapter { errand: Errand, sight: Sight }

// The way that one piece of news went, or should have gone.
pub data Thread { from: Room, to: Room, is_delivered: Bool }

pub data Story { key plot: Plot, outcome: Outcome, chapters: List<Chapter>, threads: List<Thread> }

pub fn stories_of(week: Week) -> List<Story> {
  claim every story in result { (story.outcome == :mended) == week.ends_well(story.plot) }

  // "Never told" is said of a secret that was witnessed and never written, and of no other.
  claim every story in result {
    (story.outcome == :never_written)
      == (week.log.has_witnessed(:secret(story.plot)) and not wrote_secret(week, story.plot))
  }

  // "Written" is said of a secret that was written and never read, and of no other.
  claim every story in result {
    (story.outcome == :written)
      == (wrote_secret(week, story.plot) and not week.is_delivered(:secret(story.plot)))
  }

  // Friday leaves out no story, however little of it was seen, and makes none up.
  claim every occupant in week.occupants {
    if occupant.person.part is :keeper(plot) {
      any story in result { story.plot == plot }
    }
  }

  claim every story in result {
    any occupant in week.occupants { occupant.person.part == :keeper(story.plot) }
  }

  week.plots().map(plot => Story {
    plot,
    outcome: outcome_of(week, plot),
    chapters: chapters_of(week, plot),
    threads: plot.news().filter(news => has_come_up(week, news)).map(news => thread_of(week, news)),
  })
}

spec fn wrote_secret(week: Week, plot: Plot) -> Bool {
  any stop in week.log.stops { stop.deed == :write(:secret(plot)) }
}

fn outcome_of(week: Week, plot: Plot) -> Outcome {
  if week.ends_well(plot) { return :mended }
  if week.is_delivered(:secret(plot)) { return :half_mended }
  if week.notes.any(note => note.news == :secret(plot)) { return :written }
  if week.log.has_witnessed(:secret(plot)) { return :never_written }
  seen = week.log.stops.filter_map(stop => stop.sight)
  if seen.any(sight => week.occupants[sight.who].person.part.plot() == plot) {
    :glimpsed
  } else if week.log.stops.any(stop => stop.rumor?.plot == plot) {
    :heard_of
  } else {
    :missed
  }
}

// There's no answer until the secret has been read.
fn has_come_up(week: Week, news: News) -> Bool {
  news is :secret(_) or week.is_delivered(:secret(news.plot()))
}

// Leaves out the scenes that the washer's news never brought about.
fn chapters_of(week: Week, plot: Plot) -> List<Chapter> {
  var chapters: List<Chapter> = [
    chapter(week, :keeper(plot), :reveal(:secret(plot))),
    chapter(week, :seeker(plot), :worry(plot)),
  ]
  if plot.is_long and has_come_up(week, :answer(plot)) {
    chapters.push(chapter(week, :seeker(plot), :reveal(:answer(plot))))
  }

  if week.ends_well(plot) { chapters.push(chapter(week, :keeper(plot), :reunion(plot))) }
  chapters
}

fn chapter(week: Week, part: Part, scene: Scene) -> Chapter {
  person = week.who_plays(part).person
  plan = if scene is :reveal(:answer(_)) | :reunion(_) { person.new_plan } else { person.plan }
  Chapter { errand: errand_in(plan), sight: Sight { who: week.position_of(part), scene } }
}

fn errand_in(plan: Plan) -> Errand { plan.errand else panic("everyone in a story has an errand") }

// Says who gives a piece of news away, and on which errand.
pub fn source_of(week: Week, news: News) -> Chapter {
  teller: Part = if news is :secret(plot) { :keeper(plot) } else { :seeker(news.plot()) }
  chapter(week, teller, :reveal(news))
}

fn thread_of(week: Week, news: News) -> Thread {
  reader = week.occupants.first_where(occupant => news.concerns(occupant.person.part))
    else panic("all news has a reader")
  to = reader.reading?.note.room else errand_in(reader.person.plan).room
  Thread { from: source_of(week, news).errand.room, to, is_delivered: week.is_delivered(news) }
}

// Picks the scene that sums up a room's week.
pub fn week_in_room(week: Week, stories: [Story], room: Room) -> Sight? {
  for story in stories {
    if story.chapters.last_where(chapter => chapter.errand.room == room) is some(last) {
      return last.sight
    }
  }

  who = try week.occupants.find_where(occupant => occupant.person.plan.desk == room)
  scene: Scene = match week.occupants[who].person.part {
    :bystander(pastime) => :idle(pastime)
    :keeper(plot) | :seeker(plot) if week.ends_well(plot) => :relief(plot)
    :keeper(plot) => :hint(:secret(plot))
    :seeker(plot) if has_come_up(week, :answer(plot)) => :hint(:answer(plot))
    :seeker(plot) => :worry(plot)
  }

  Sight { who, scene }
}
