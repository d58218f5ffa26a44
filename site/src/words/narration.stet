// The line under the window. It says what a move achieved, and leaves the story to the pictures.
import ../rules/drama { panels_per_scene }
import ../rules/logbook { Rumor, Sight, Stop }
import ../rules/notebook { Presence }
import ../rules/people { Errand, Plan, soap_minutes }
import ../rules/tower { Day, clock_time, shift_minutes }
import ../rules/week { Week }
import ./messages { message }

pub fn hours(errand: Errand) -> Text { "{clock_time(errand.from)}–{clock_time(errand.until)}" }

pub fn when_there(presence: Presence) -> Text {
  match presence {
    :during(errand) => hours(errand)
    :at_desk => "desk"
    :seen_at(minute) => "seen {clock_time(minute)}"
  }
}

fn diary(plan: Plan) -> Text {
  errand = plan.errand else return "{plan.desk.label()} all morning"
  "{errand.room.label()} {hours(errand)}, otherwise {plan.desk.label()}"
}

pub fn narrate(week: Week, seat: Stop) -> Text {
  here = if seat.sight is some(sight) {
    about_sight(week, seat, sight)
  } else {
    about_empty_room(week, seat)
  }

  var lines: List<Text> = [here]
  for occupant in week.occupants {
    reading = occupant.reading else continue
    is_fresh = reading.note.day == seat.day and reading.minute > seat.minute - seat.deed.minutes()
    if is_fresh and reading.note.room != seat.room {
      lines.push(
        "Above you, {occupant.person.name} has read the soap on {reading.note.room.label()}!"
      )
    }
  }

  lines.join(" ")
}

// Sums up a day that's over, including notes that were read after the washer had gone.
pub fn recap(week: Week, day: Day) -> Text {
  readers = week.occupants.filter(occupant => occupant.reading?.note.day == day)
  if readers.is_empty() { return "Nobody changed their plans on {day.title}." }
  "On {day.title}, your news reached {in_a_list(readers.map(reader => reader.person.name))}."
}

fn in_a_list(names: [Text]) -> Text {
  if names.size <= 2 { return names.join(" and ") }
  "{names[..names.size - 1].join(", ")} and {names[names.size - 1]}"
}

pub fn tally(week: Week) -> Text {
  plots = week.plots()
  "{plots.count(plot => week.ends_well(plot))} of {plots.size} stories mended"
}

fn about_empty_room(week: Week, seat: Stop) -> Text {
  departure = just_left(week, seat)
  if seat.deed is :write(_) {
    last_wet_minute = min(seat.minute + soap_minutes - 1, shift_minutes)
    absence = departure else "Nobody is in"
    return "{absence}, but the soap can be read as late as {clock_time(last_wet_minute)}."
  }

  if departure is some(words) { return "{words}." }

  owner = week.owner_of(seat.room) else return "Nobody is in."
  "Nobody is in. This is {owner.person.name}'s desk."
}

// Names whoever was in this empty room when the deed began.
fn just_left(week: Week, seat: Stop) -> Text? {
  if seat.deed == :lower { return none }
  previous = try week.log.stops.get(week.log.stops.size - 2)
  sight = try previous.sight
  if sight.scene is :reunion(plot) {
    (keeper, seeker) = (week.who_plays(:keeper(plot)), week.who_plays(:seeker(plot)))
    return "{keeper.person.name} and {seeker.person.name} have just left the room"
  }

  "{week.occupants[sight.who].person.name} has just left the room"
}

fn about_sight(week: Week, seat: Stop, sight: Sight) -> Text {
  occupant = week.occupants[sight.who]
  name = occupant.person.name
  if sight.scene is :realization(news) {
    if week.ends_well(news.plot()) { return "{name} has read it, and this story will end well!" }
    return "{name} has read it, but there's more to come. New diary: {diary(occupant.plan())}."
  }

  match seat.deed {
    :tap => "{name}'s diary for every day: {diary(occupant.plan())}."
    :write(news) if occupant.person.part.plot() == news.plot() => "That's no news to {name}."
    :write(_) => "That doesn't concern {name}."
    :gossip if seat.rumor is some(rumor) => about_rumor(week, rumor)
    :gossip => "{name} has heard nothing new."
    _ if week.log.panels_read(sight) < panels_per_scene => about_half_read_strip(week, name)
    else => about_whole_strip(week, name, sight)
  }
}

// Gives what a bystander said, for both the line and the notebook.
pub fn about_rumor(week: Week, rumor: Rumor) -> Text {
  teller = week.occupants[rumor.teller].person.name
  name = week.occupants[rumor.who].person.name
  state = if rumor.has_secret { "has a secret" } else { "is troubled" }
  "{teller} says {name} {state}, and goes to {rumor.errand.room.label()} {hours(rumor.errand)}."
}

fn about_half_read_strip(week: Week, name: Str) -> Text {
  if not week.allows(:work(:linger)) {
    return "There's no time today to see what {name} does next."
  }

  "Linger to see what {name} does next, or move on."
}

fn about_whole_strip(week: Week, name: Str, sight: Sight) -> Text {
  match sight.scene {
    :reveal(news) | :hint(news) if week.is_delivered(news) => "You've already passed this on."
    :reveal(news) => "You have news: “{message(week, news)}.” Who needs to read that?"
    :hint(news) if week.log.has_witnessed(news) => "You already know {name}'s secret."
    :hint(_) => "{name} has a secret, but won't show it here. Tap to learn where and when."
    :worry(_) => "Something is troubling {name}. Someone in this tower has the answer."
    :idle(_) if week.allows(:work(:gossip)) =>
      "There's no news here, but you can gossip with {name}."
    :idle(_) if week.log.has_gossiped(sight.who, week.day) => "{name} has already gossiped today."
    :idle(_) => "There's no time today to gossip with {name}."
    :realization(_) | :relief(_) | :reunion(_) => "You did that, with a little soap."
  }
}
