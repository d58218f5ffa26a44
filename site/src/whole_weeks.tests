// Whole weeks in real towers, for what no claim reaches: the words and pictures that follow a move.
import codec
import random
import sha256
import ./comic/shot { Acting, Shot, beats_shown, shot_at, shot_of, shot_of_lead, shot_of_whisper }
import ./paint/pins { pins_of }
import ./rules/casting { TowerNumber, cast }
import ./rules/logbook { Deed }
import ./rules/notebook { Whereabouts, carried_news, is_marked, leads }
import ./rules/stories { Outcome, stories_of }
import ./rules/tower { Column }
import ./rules/week { Move, Week }
import ./words/narration { about_rumor, hours, narrate, recap, when_there }

// Moves that were wholly random would hardly ever deliver anything. So this washer tends to stay
// for a secret, and to write where its reader will be at some time of the day.
fn next_move(week: Week, edit rng: random.Rng, gossips: Bool) -> Move {
  seat = week.seat() else return :drop(Column.all[rng.below(5)])
  if seat.deed is :write(_) and seat.sight is none and rng.below(3) == 0 { return :go_home }

  var deeds: List<Deed> = [:lower, :lower, :linger, :tap]
  if seat.sight?.scene is some(:reveal(news)) and not week.log.has_witnessed(news) {
    deeds += List.filled(20, Deed.linger)
  }

  if gossips and seat.sight is some(sight) and sight.scene is :idle(_) {
    deeds += List.filled(4, if week.log.panels_read(sight) < 3 { Deed.linger } else { :gossip })
  }

  for item in carried_news(week) {
    for occupant in week.occupants {
      plan = occupant.person.plan
      comes_here = plan.desk == seat.room or plan.errand?.room == seat.room
      if comes_here and item.news.concerns(occupant.person.part) {
        deeds += List.filled(4, Deed.write(item.news))
      }
    }

    if rng.below(8) == 0 { deeds.push(:write(item.news)) }
  }

  deed = rng.choice(deeds.filter(choice => week.allows(:work(choice)))) else return :go_home
  :work(deed)
}

fn play_week(number: TowerNumber, after_move: fn(Week, Week), gossips: Bool = false) {
  var rng = random.new(number), week = Week(cast(number).people)
  while not week.is_over {
    before = copy week
    week.play(next_move(week, edit rng, gossips))
    after_move(before, week)
  }
}

test "the player is told of each reading by the move in which it happens, and of no other" {
  set_time_limit(120s)
  gossips = each(false, true)
  var at_the_window = 0, above = 0, after_hours = 0
  for number in 1..=300 {
    play_week(number, (before, week) => {
      line = if week.seat() is some(seat) { narrate(week, seat) } else { recap(week, before.day) }
      for i, occupant in week.occupants {
        name = occupant.person.name
        is_new = occupant.reading != before.occupants[i].reading
        is_above = is_new and week.seat() is some(seat) and occupant.reading?.note.room != seat.room
        expect line.contains("Above you, {name} has read") == is_above
        if occupant.reading is none { expect not line.contains("{name} has read") }
        if is_above {
          above += 1
        } else if is_new and week.seat() is none {
          after_hours += 1
          expect line.contains(name)
          story = stories_of(week).first_where(told => told.plot == occupant.person.part.plot())
          expect story?.outcome == :mended or story?.outcome == :half_mended
        } else if is_new {
          at_the_window += 1
          expect line.starts_with("{name} has read it")
        }
      }
    }, gossips: gossips)
  }

  expect at_the_window >= 10 and above >= 10 and after_hours >= 10
}

test "when a room empties in front of the washer, the line names just those who were in it" {
  set_time_limit(120s)
  var during_notes = 0, otherwise = 0
  for number in 801..=999 {
    play_week(number, (before, week) => {
      seat = week.seat() else return
      (subject, rest) = narrate(week, seat).cut_text(" just left the room")
      has_emptied = seat.sight is none and before.seat()?.room == seat.room
      for occupant in before.occupants {
        has_left = has_emptied and occupant.room_at(before.day, before.minute()) == seat.room
        is_named = rest is not none and subject.words().list().has(occupant.person.name)
        expect is_named == has_left
        if not has_left { continue }
        if seat.deed is :write(_) { during_notes += 1 } else { otherwise += 1 }
      }
    })
  }

  expect during_notes >= 10 and otherwise >= 10
}

test "the notebook has only news whose strip was shown whole, and people who were seen or have read" {
  set_time_limit(120s)
  for number in 301..=400 {
    play_week(number, (_, week) => {
      carried = carried_news(week)
      expect Set.of(carried.map(item => item.news)).size == carried.size
      expect carried.all(item => beats_shown(week, item.sight) == 3)
      for lead in leads(week) {
        has_read = week.occupants[lead.who].reading is not none
        stops = week.log.stops.filter(stop => stop.sight?.who == lead.who)
        for place in lead.whereabouts() {
          if place.presence is :seen_at(minute) {
            expect stops.any(stop => stop.room == place.room and stop.minute == minute)
          } else {
            expect has_read or stops.any(stop => stop.deed == :tap)
          }
        }
      }
    })
  }
}

test "each picture in the notebook was seen at a window, unless it's of someone reading your news" {
  set_time_limit(120s)
  gossips = each(false, true)
  var unwatched = 0
  for number in 701..=800 {
    var seen = List<Acting?>()
    play_week(number, (_, week) => {
      if week.seat() is some(seat) { seen.push(shot_at(week, seat).acting) }
      for item in carried_news(week) {
        expect seen.has(shot_of(week, item.room, item.sight, 3).acting)
      }

      for lead in leads(week) {
        if lead.last_seen?.sight is some(sight) and beats_shown(week, sight) == 0 { unwatched += 1 }
        is_reading = lead.last_seen?.sight is some(sight) and sight.scene is :realization(_)
        expect is_reading or seen.has(shot_of_lead(week, lead).acting)
      }
    }, gossips: gossips)
  }

  expect unwatched >= 10
}

test "nobody is shown relieved or reunited before their news has come, or worried after it" {
  set_time_limit(120s)
  for number in 401..=700 {
    play_week(number, (_, week) => {
      seat = week.seat() else return
      sight = seat.sight else return
      occupant = week.occupants[sight.who]
      expect shot_at(week, seat).description().starts_with("{occupant.person.name} ")
      match sight.scene {
        :reunion(plot) | :relief(plot) => expect week.ends_well(plot)
        :realization(news) => expect occupant.reading?.note.news == news
        :worry(plot) => expect not week.is_delivered(:secret(plot))
        :hint(news) | :reveal(news) =>
          expect news is :secret(_) or week.is_delivered(:secret(news.plot()))
        :idle(pastime) => expect occupant.person.part == :bystander(pastime)
      }
    })
  }
}

test "the line tells the truth about the person whose face is in the bubble" {
  set_time_limit(120s)
  var rumors = 0
  for number in 1..=200 {
    play_week(number, (_, week) => {
      seat = week.seat() else return
      (_, some(said)) = narrate(week, seat).cut_text(" says ") else return
      face = shot_at(week, seat).acting?.partner_look
      subject = week.occupants.first_where(occupant => occupant.person.look == face)
        else panic("nobody has that face")
      errand = subject.plan().errand else panic("a bystander is being gossiped about")
      state = match subject.scene_alone(seat.day, errand.from) {
        :reveal(:secret(_)) => "has a secret"
        :worry(_) => "is troubled"
        else => panic("their story has moved on")
      }

      expect said.starts_with(
        "{subject.person.name} {state}, and goes to {errand.room.label()} {hours(errand)}."
      )
      expect errand.room != subject.plan().desk
      rumors += 1
    }, gossips: true)
  }

  expect rumors >= 200
}

test "a rumor is pinned until there's a diary or no more to see, is true, and is never covered" {
  set_time_limit(120s)
  var shown = 0, outdated = 0
  for number in 201..=300 {
    play_week(number, (_, week) => {
      listed = leads(week)
      pins = listed.flat_map(pins_of)
      expect Set.of(pins.map(pin => pin.place.room)).size == pins.size

      var expected = 0
      for stop in week.log.stops {
        rumor = stop.rumor else continue
        subject = week.occupants[rumor.who]
        is_closed = rumor.has_secret
          and not rumor.plot.is_long
          and week.log.has_witnessed(:secret(rumor.plot))
        if is_closed or week.log.has_tapped_for(rumor.who) { continue }
        if subject.reading is not none {
          outdated += 1
          continue
        }

        errand = subject.plan().errand else panic("a bystander is being gossiped about")
        teller = week.owner_of(stop.room) else panic("a bystander is always at their desk")
        lead = listed.first_where(one => one.who == rumor.who) else panic("they aren't listed")
        expect pins_of(lead).any(
          pin => pin.is_rumor
            and pin.place == Whereabouts { room: errand.room, presence: :during(errand) }
        )
        expect lead.rumor == rumor and rumor.window == stop.room
        expect about_rumor(week, rumor).starts_with("{teller.person.name} says ")
        expected += 1
      }

      expect pins.count(pin => pin.is_rumor) == expected
      shown += expected
    }, gossips: true)
  }

  expect shown >= 10 and outdated >= 10
}

// Words a rumor from what someone really does on their errand now.
fn truth_about(week: Week, who: Size) -> Text? {
  subject = week.occupants[who]
  errand = try subject.plan().errand
  state = match subject.scene_alone(week.day, errand.from) {
    :reveal(:secret(_)) => "has a secret"
    :worry(_) => "is troubled"
    else => return none
  }

  "{subject.person.name} {state}, and goes to {errand.room.label()} {hours(errand)}."
}

test "an entry has the words and whisper that were told of its person, for as long as they're true" {
  set_time_limit(120s)
  var unseen = 0, seen = 0, tapped = 0, outdated = 0
  for number in 301..=400 {
    var told = Map<Text, (Text, Shot)>()
    play_week(number, (_, week) => {
      if week.seat() is some(seat) and narrate(week, seat).contains(" says ") {
        (sentence, _) = narrate(week, seat).cut('.')
        told[sentence.words().list()[2]] = ("{sentence}.", shot_at(week, seat))
      }

      for lead in leads(week) {
        kept = lead.rumor.map(rumor => (about_rumor(week, rumor), shot_of_whisper(week, rumor)))
        (words, whisper) = told.get(lead.person.name) else {
          expect kept is none
          continue
        }

        if truth_about(week, lead.who) is some(truth) and words.ends_with(" says {truth}") {
          expect kept == (words, whisper)
          if lead.last_seen is none { unseen += 1 } else { seen += 1 }
          if week.log.has_tapped_for(lead.who) { tapped += 1 }
        } else {
          expect kept is none
          outdated += 1
        }
      }
    }, gossips: true)
  }

  expect unseen >= 10 and seen >= 10 and tapped >= 10 and outdated >= 10
}

// The fingerprints have their own word for each outcome, so that renaming one leaves them alone.
table fingerprinted(outcome: Outcome) -> Str {
  :mended        => "mended"
  :half_mended   => "half_mended"
  :written       => "written"
  :never_written => "undelivered"
  :glimpsed      => "glimpsed"
  :heard_of      => "heard_of"
  :missed        => "missed"
}

// If this or the next fingerprint changes, then some week plays out or is shown differently. That
// may be only a word or a mark, and says nothing of whether saves still open. rules/casting.tests
// and game.tests check that.
test "weeks without gossip have the stops, readings, leads and outcomes that were recorded" {
  set_time_limit(120s)
  var hash = sha256.Sha256()
  for number in 1..=100 {
    play_week(number, (_, week) => {
      if week.seat() is some(seat) {
        hash.add("{seat.room.label()} {seat.minute} {shot_at(week, seat).description()}")
      }

      for occupant in week.occupants {
        if occupant.reading is some(reading) { hash.add("{occupant.person.name} {reading.minute}") }
      }

      for lead in leads(week) {
        hash.add(shot_of_lead(week, lead).description())
        for place in lead.whereabouts() {
          hash.add(place.room.label() + when_there(place.presence))
        }
      }

      if week.is_over {
        hash.add(stories_of(week).map(story => fingerprinted(story.outcome)).join(" "))
      }
    })
  }

  expect codec.hex(hash.digest()[..8]) == "8bcd079a6a22d01f"
}

test "weeks with gossip have the rumors, leads, pins and outcomes that were recorded" {
  set_time_limit(120s)
  var hash = sha256.Sha256()
  for number in 1..=100 {
    play_week(number, (_, week) => {
      if week.seat() is some(seat) {
        hash.add("{seat.room.label()} {seat.minute} {narrate(week, seat)}")
      }

      for lead in leads(week) {
        hash.add(lead.person.name + shot_of_lead(week, lead).description())
        for place in lead.whereabouts() {
          is_below = is_marked(week, lead, place)
          hash.add("{place.room.label()} {when_there(place.presence)} {is_below}")
        }

        for pin in pins_of(lead) { hash.add("{pin.place.room.label()} {pin.is_rumor}") }
      }

      if week.is_over {
        hash.add(stories_of(week).map(story => fingerprinted(story.outcome)).join(" "))
      }
    }, gossips: true)
  }

  expect codec.hex(hash.digest()[..8]) == "5818c5848880e5f2"
}
