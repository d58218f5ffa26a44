import ./samples { room, sample_week, week_at_edie, week_with_news, work }

fn names(week: Week) -> List<Text> { leads(week).map(lead => lead.person.name) }

test "a glance makes no lead, and nor does a bystander" {
  var week = sample_week()
  week.play(:drop(:a))
  work(edit week, [:linger, :lower, :lower, :linger, :linger, :tap])
  expect names(week).is_empty()
}

test "a tap trades a sighting for a diary" {
  var week = week_with_news()
  work(edit week, [:lower, :linger, :linger])
  expect leads(week)[0].whereabouts()
    == [Whereabouts { room: room(11, :a), presence: :seen_at(12) }]
  work(edit week, [:tap])
  expect leads(week)[0].whereabouts().map(place => place.room) == [room(5, :d), room(11, :a)]
}

test "a lead closes when there's nothing left to see or to tell" {
  var week = sample_week()
  week.play(:drop(:a))
  work(edit week, [:tap])
  expect names(week) == ["Ada"]
  work(edit week, [:linger, :linger, :lower, :tap])
  expect names(week) == ["Ben"]
  work(edit week, [:write(:secret(:cat))])
  expect names(week).is_empty()
}

test "halfway through a long story, both people are leads, and the reader's diary is the new one" {
  var week = sample_week()
  week.play(:drop(:b))
  work(edit week, [:linger, :linger, :lower, :write(:secret(:friends))])
  expect names(week) == ["Cleo", "Dev"] and leads(week)[1].whereabouts()[0].room == room(10, :b)
}

// Ada's entry, with these places and this errand in a rumor.
fn lead_with(first_hand: [Whereabouts], rumored: Errand? = none) -> Lead {
  person = sample_week().occupants[0].person
  rumor = rumored.map(errand => Rumor {
    teller: 4,
    window: room(10, :a),
    who: 0,
    plot: :cat,
    has_secret: true,
    errand,
  })

  has_diary = first_hand.any(place => place.presence is not :seen_at(_))
  Lead { who: 0, person, last_seen: none, has_diary, first_hand, rumor }
}

// The seat is at 12A at 9:06.
fn marks(lead: Lead) -> List<Bool> {
  lead.whereabouts().map(place => is_marked(week_with_news(), lead, place))
}

test "a place is marked if it's below the seat, and can be reached before the errand ends" {
  errand = Errand { room: room(10, :a), from: 0, until: 11 }
  lead = lead_with([
    Whereabouts { room: errand.room, presence: :during(errand) },
    Whereabouts { room: errand.room, presence: :during(Errand { ..errand, until: 10 }) },
    Whereabouts { room: room(12, :a), presence: :at_desk },
    Whereabouts { room: room(3, :b), presence: :at_desk },
  ])
  expect marks(lead) == [true, false, false, false]
}

test "a rumor makes a lead of someone who was only glanced at, and keeps that glance" {
  var week = week_at_edie()
  work(edit week, [:gossip])
  feeding = Errand { room: room(12, :a), from: 0, until: 20 }
  lead = leads(week)[0]
  expect names(week) == ["Ada"] and lead.last_seen is not none
  expect lead.whereabouts().map(place => place.presence) == [:during(feeding), :seen_at(2)]
  expect lead.rumored_place() == lead.whereabouts()[0]
  expect lead.rumor is some(rumor) and rumor == week.seat()?.rumor
}

test "a rumored errand is marked only if it can be reached before it ends" {
  errand = Errand { room: room(10, :a), from: 0, until: each(10, 11) }
  expect marks(lead_with([], rumored: errand)) == [errand.until == 11]
}

test "a rumor that's over takes the mark off a sighting in its own room, and in no other" {
  errand = Errand { room: room(10, :a), from: 0, until: 10 }
  sightings: List<Whereabouts> = [
    Whereabouts { room: errand.room, presence: :seen_at(5) },
    Whereabouts { room: room(3, :a), presence: :seen_at(30) },
  ]
  expect marks(lead_with(sightings, rumored: errand)) == [false, false, true]
}
