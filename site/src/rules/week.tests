import ./samples { room, sample_week, week_with_news, work }

const cat_news = Deed.write(:secret(:cat))

test "each deed takes its own number of minutes" {
  var week = week_with_news()
  work(edit week, [:tap, :lower, cat_news])
  expect week.log.stops.map(stop => Int(stop.minute)) == [2, 4, 6, 7, 9, 12]
  expect week.seat()?.room == room(11, :a)
}

test "there is one drop a day, and no work on the roof" {
  var week = sample_week()
  expect not week.allows(:work(:lower)) and not week.allows(:go_home)
  week.play(:drop(:c))
  expect not week.allows(:drop(:c))
  week.play(:go_home)
  expect week.day == :tuesday and week.allows(:drop(:c))
}

test "the seat stops at the first floor, and work stops at ten" {
  var week = sample_week()
  week.play(:drop(:c))
  work(edit week, List.filled(11, Deed.lower))
  expect not week.allows(:work(:lower))
  work(edit week, List.filled(35, Deed.tap))
  expect week.allows(:work(:tap)) and not week.allows(:work(:linger))
  work(edit week, [:tap])
  expect not week.allows(:work(:tap)) and week.allows(:go_home)
}

test "half a strip can't be passed on" {
  var week = sample_week()
  week.play(:drop(:a))
  work(edit week, [:linger, :lower])
  expect not week.allows(:work(cat_news))
}

test "watching a keeper at their desk, however long, gives nothing to pass on" {
  // Ada is back at 1E from 9:20, and the seat gets there at 9:24.
  var week = sample_week()
  week.play(:drop(:e))
  work(edit week, List.filled(11, Deed.lower) + List.filled(5, Deed.linger))
  expect week.seat()?.sight == Sight { who: 0, scene: :hint(:secret(:cat)) }
  expect not week.allows(:work(cat_news))
}

test "a strip that's half read on Monday can be finished on Tuesday" {
  var week = sample_week()
  week.play(:drop(:a))
  work(edit week, [:linger, :tap])
  expect not week.allows(:work(cat_news))
  week.play(:go_home)
  week.play(:drop(:a))
  expect week.allows(:work(cat_news))
}

test "news that reaches its reader leads to a reunion" {
  var week = week_with_news()
  work(edit week, [:lower, cat_news])
  expect week.seat()?.sight == Sight { who: 1, scene: :realization(:secret(:cat)) }
  expect week.ends_well(:cat) and not week.ends_well(:friends)
  week.play(:go_home)
  week.play(:drop(:a))
  expect week.seat()?.sight?.scene == :reunion(:cat)
}

test "news that's written twice is read once, and its story is still mended on Friday" {
  var week = week_with_news()
  work(edit week, [:lower, cat_news])
  for _ in 0..4 {
    for move in [Move.go_home, :drop(:a)] { week.play(move) }
    work(edit week, [cat_news, :lower, cat_news])
  }

  week.play(:go_home)
  reading = week.who_plays(:seeker(:cat)).reading
  expect reading?.note.day == :monday and reading?.minute == 11
  expect week.is_over and week.ends_well(:cat)
}

test "neither a tap nor news at the wrong window changes anyone's plans" {
  var week = week_with_news()
  work(edit week, [cat_news, :lower, :tap, :lower, cat_news])
  week.play(:go_home)
  expect week.occupants.all(occupant => occupant.reading is none)
}

test "soap waits for a reader who is back within a quarter of an hour" {
  // Ben is back at 9:30, and the note is finished at 9:15 or 9:16.
  taps = each(4, 5)
  var week = week_with_news()
  work(edit week, [Deed.lower] + List.filled(taps, Deed.tap) + [cat_news])
  expect week.seat()?.sight is none and not week.ends_well(:cat)
  week.play(:go_home)
  expect week.ends_well(:cat) == (taps == 5)
}

test "a reader walks in on wet soap, with the washer further down or gone home, even on Friday" {
  days_later = each(0, 4)
  var week = week_with_news()
  for _ in 0..days_later {
    for move in [Move.go_home, :drop(:a), :work(:linger), :work(:linger)] { week.play(move) }
  }

  // The note is finished at 9:25, and Ben is back at 9:30, in the middle of the third lowering.
  work(edit week, [Deed.lower] + List.filled(7, Deed.linger) + [cat_news, :lower, :lower])
  expect not week.ends_well(:cat)
  week.play(each(Move.work(:lower), Move.go_home))
  expect week.who_plays(:seeker(:cat)).reading?.minute == 30
}

test "soap that's missed on Monday isn't wet again on Tuesday" {
  // Ben is out from 9:15 until 9:30, which is all the time that this note lasts.
  var week = week_with_news()
  work(edit week, [Deed.lower] + List.filled(4, Deed.tap) + [cat_news])
  expect week.notes[0].is_wet(:monday, 20) and not week.notes[0].is_wet(:tuesday, 20)
  for move in [Move.go_home, :drop(:c), :go_home] { week.play(move) }
  expect week.day == :wednesday and not week.ends_well(:cat)
}

test "an answer seen below its reader has to wait for tomorrow" {
  var week = sample_week()
  week.play(:drop(:b))
  work(edit week, [:linger, :linger, :lower, :write(:secret(:friends))])
  work(edit week, [:linger, :lower, :linger, :linger, :write(:answer(:friends))])
  week.play(:go_home)
  expect not week.ends_well(:friends)
  week.play(:drop(:b))
  work(edit week, [:write(:answer(:friends))])
  expect week.ends_well(:friends)
}

test "nothing is allowed after Friday" (move: Move) {
  var week = sample_week()
  for _ in 0..5 {
    expect not week.is_over
    week.play(:drop(:a))
    week.play(:go_home)
  }

  expect week.is_over and not week.allows(move)
}
