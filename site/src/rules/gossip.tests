import ./logbook { Deed }
import ./people { Errand }
import ./samples { room, sample_week, week_at_edie, week_with_news, work }
import ./week { Move, Week }

fn subject(week: Week) -> Text? { week.occupants[(try week.seat()?.rumor).who].person.name }

test "a bystander gossips only after their third panel, and it takes a minute at their window" {
  var week = sample_week()
  week.play(:drop(:a))
  for deed in [Deed.lower, :lower, :tap, :linger, :tap] {
    work(edit week, [deed])
    expect not week.allows(:work(:gossip))
  }

  work(edit week, [:linger, :gossip])
  expect week.minute() == 13 and week.seat()?.room == room(10, :a)
}

test "nobody in a story gossips, and nor does an empty room" {
  var week = week_with_news()
  for _ in 0..4 {
    expect week.allows(:work(:gossip)) == (week.seat()?.room == room(10, :a))
    work(edit week, [:lower, :linger, :linger])
  }
}

test "a bystander gossips once a day, of the nearest errand first, until there's nobody left" {
  var week = week_at_edie(), subjects = List<Text?>()
  for _ in 0..5 {
    work(edit week, [:gossip])
    subjects.push(subject(week))
    work(edit week, [:linger])
    expect not week.allows(:work(:gossip))
    for move in [Move.go_home, :drop(:a), :work(:lower), :work(:lower)] { week.play(move) }
  }

  expect subjects == ["Ada", "Cleo", "Ben", "Dev", none]
}

test "gossip has to be done by ten" {
  var week = week_at_edie()
  work(edit week, List.filled(49, Deed.tap))
  expect week.minute() == 59 and week.allows(:work(:gossip))
  work(edit week, [:tap])
  expect not week.allows(:work(:gossip))
}

// Ada's errand is the nearest to Edie, and Cleo's is next.
test subject_after_visiting_ada {
  [:linger]          => "Ada"
  [:tap]             => "Cleo"
  [:linger, :linger] => "Cleo"
}

fn subject_after_visiting_ada(deeds: [Deed]) -> Text? {
  var week = sample_week()
  week.play(:drop(:a))
  work(edit week, deeds)
  work(edit week, [:lower, :lower, :linger, :linger, :gossip])
  subject(week)
}

test "a tie goes to the lower floor, and then to the earlier column, whoever was cast first" {
  (winner, loser) = each((room(5, :e), room(7, :a)), (room(6, :b), room(6, :d)))
  var occupants = List<Occupant>()
  for who, place in each([winner, loser], [loser, winner]) {
    var person = sample_week().occupants[who].person
    person.plan.errand = Errand { room: place, from: 0, until: 5 }
    occupants.push(Occupant(person))
  }

  expect rumor_at(room(6, :c), 0, occupants, Logbook())?.errand.room == winner
}

test "a rumor isn't the missing third panel of a secret" {
  var week = sample_week()
  week.play(:drop(:a))
  work(edit week, [:linger, :lower, :lower, :linger, :linger, :gossip])
  expect subject(week) == "Ada" and not week.allows(:work(:write(:secret(:cat))))
}
