import ./samples { room, sample_week, week_at_edie, week_with_news, work }

fn outcomes(week: Week) -> List<Outcome> { stories_of(week).map(story => story.outcome) }

test "a story's outcome follows how far its news got" {
  var week = sample_week()
  expect outcomes(week) == [:missed, :missed]
  week.play(:drop(:b))
  expect outcomes(week) == [:missed, :glimpsed]
  work(edit week, [:linger, :linger])
  expect outcomes(week) == [:missed, :never_written]
  work(edit week, [:lower, :write(:secret(:friends))])
  expect outcomes(week) == [:missed, :half_mended]

  friends = stories_of(week)[1]
  expect friends.chapters.map(chapter => chapter.errand.room.label()) == ["12B", "3C", "10B"]
  expect friends.threads == [
    Thread { from: room(12, :b), to: room(11, :b), is_delivered: true },
    Thread { from: room(10, :b), to: room(12, :b), is_delivered: false },
  ]
}

test "a rumor changes the outcome only of a story that would have been missed" {
  var week = week_at_edie()
  work(edit week, [:gossip])
  expect outcomes(week) == [:glimpsed, :missed]
  week.play(:go_home)
  week.play(:drop(:a))
  work(edit week, [:lower, :lower, :gossip])
  expect outcomes(week) == [:glimpsed, :heard_of]
}

test "only a mended story has a reunion, and an answer that never came up has no room" {
  var week = week_with_news()
  expect week_in_room(week, stories_of(week), room(12, :a))?.scene == :reveal(:secret(:cat))
  work(edit week, [:lower, :write(:secret(:cat))])
  stories = stories_of(week)
  expect stories[0].outcome == :mended
  expect week_in_room(week, stories, room(12, :a))?.scene == :reunion(:cat)
  expect week_in_room(week, stories, room(11, :a))?.scene == :relief(:cat)
  expect week_in_room(week, stories, room(10, :b)) is none and stories[1].threads.size == 1
}
