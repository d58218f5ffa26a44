import ./samples { room, sample_week, week_at_edie, week_with_news, work }

fn names(week: Week) -> List<Text> { leads(week).map(lead => lead.person.name) }

test "a glance makes no lead, and nor does a bystander" {
  var week = sample_week()
  week.play(:drop(:a))
  work(edit week, [:linger, :lower, :lower, :linger, :linger, :tap])
  expect names(week).is_empty()
}

test "a tap trades a sighting for a diary" {
  var week = week_with_news()
  work(edit week, [:lower, :linger, :linger])
  expect leads(week)[0].whereabouts == [Whereabouts { room: room(11, :a), presence: :seen_at(12) }]
  work(edit week, [:tap])
  expect leads(week)[0].whereabouts.map(place => place.room) == [room(5, :d), room(11, :a)]
}

test "a lead closes when there's nothing left to see or to tell" {
  var week = sample_week()
  week.play(:drop(:a))
  work(edit week, [:tap])
  expect names(week) == ["Ada"]
  work(edit week, [:linger, :linger, :lower, :tap])
  expect names(week) == ["Ben"]
  work(edit week, [:write(:secret(:cat))])
  expect names(week).is_empty()
}

test "halfway through a long story, both people are leads, and the reader's diary is the new one" {
  var week = sample_week()
  week.play(:drop(:b))
  work(edit week, [:linger, :linger, :lower, :write(:secret(:friends))])
  expect names(week) == ["Cleo", "Dev"] and leads(week)[1].whereabouts[0].room == room(10, :b)
}

test "a place is ahead if it's below the seat, and can be reached before the errand ends" {
  week = week_with_news()
  errand = Errand { room: room(10, :a), from: 0, until: 11 }
  expect is_ahead(week, Whereabouts { room: errand.room, presence: :during(errand) })
  expect not is_ahead(week, Whereabouts {
    room: errand.room,
    presence: :during(Errand { ..errand, until: 10 }),
  })

  expect not is_ahead(week, Whereabouts {
    room: each(room(12, :a), room(3, :b)),
    presence: :otherwise,
  })
}

test "a rumor makes a lead of someone who was only glanced at, and keeps that glance" {
  var week = week_at_edie()
  work(edit week, [:gossip])
  feeding = Errand { room: room(12, :a), from: 0, until: 20 }
  expect names(week) == ["Ada"] and leads(week)[0].picture is :seen(_, _)
  expect leads(week)[0].whereabouts.map(place => place.presence) == [:rumored(feeding), :seen_at(2)]
  expect leads(week)[0].gossip == week.seat()
}

test "a rumored errand is ahead only if it can be reached before it ends" {
  errand = Errand { room: room(10, :a), from: 0, until: each(10, 11) }
  place = Whereabouts { room: errand.room, presence: :rumored(errand) }
  expect is_ahead(week_with_news(), place) == (errand.until == 11)
}

test "a rumor that's over takes the mark off a sighting in its own room, and in no other" {
  errand = Errand { room: room(10, :a), from: 0, until: 10 }
  whereabouts: List<Whereabouts> = [
    Whereabouts { room: errand.room, presence: :rumored(errand) },
    Whereabouts { room: errand.room, presence: :seen_at(5) },
    Whereabouts { room: room(3, :a), presence: :seen_at(30) },
  ]
  var week = sample_week()
  week.play(:drop(:a))
  work(edit week, [:tap, :tap, :tap, :tap])
  lead = Lead { ..leads(week)[0], whereabouts }
  expect lead.whereabouts.map(place => is_marked(week, lead, place)) == [false, false, true]
}
