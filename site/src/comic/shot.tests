import ../rules/casting { cast }
import ../rules/samples { sample_week, week_at_edie, week_with_news, work }

fn shown(week: Week) -> Text {
  shot_at(week, week.seat() else panic("on the roof")).description()
}

test "lingering turns the panels, and stays on the last" {
  var week = sample_week()
  week.play(:drop(:a))
  expect shown(week) == "Ada hears a noise in a carton."
  work(edit week, [:linger])
  expect shown(week) == "Ada finds a cat in it."
  work(edit week, [:linger, :linger])
  expect shown(week) == "Ada strokes the stowaway."
}

test "the right reader cheers, and the wrong one shrugs" {
  var week = week_with_news()
  work(edit week, [:lower, :write(:secret(:cat))])
  expect shown(week) == "Ben has a new plan."
  work(edit week, [:lower, :write(:secret(:cat))])
  expect shown(week) == "Edie can only shrug at the soap."
  work(edit week, [:lower])
  expect shown(week) == "Nobody is in."
}

test "the face in a thought is that of the other person in the story" {
  people = cast(566).people
  var week = Week(people)
  week.play(:drop(:b))
  acting = shot_at(week, week.seat() else panic("on the roof")).acting else panic("nobody is in")
  expect people.first_where(person => person.look == acting.look)?.name == "Amal"
  expect people.first_where(person => person.look == acting.partner_look)?.name == "Chidi"
}

test "a whisper has the face of the person it's about, and their story's picture" {
  people = cast(566).people
  var week = Week(people)
  week.play(:drop(:d))
  work(edit week, [:lower, :lower, :lower, :linger, :linger, :gossip])
  expect shown(week) == "Tam whispers about Uri and a cat."
  acting = shot_at(week, week.seat() else panic("on the roof")).acting else panic("nobody is in")
  expect people.first_where(person => person.look == acting.partner_look)?.name == "Uri"
  expect acting.panel.thinks == [:partner, :cat] and not acting.is_together
}

test "a bystander who has heard nothing new doesn't whisper" {
  var week = week_at_edie()
  for _ in 0..4 {
    work(edit week, [:gossip])
    week.play(:go_home)
    week.play(:drop(:a))
    work(edit week, [:lower, :lower])
  }

  work(edit week, [:gossip])
  expect shown(week) == "Edie has nothing to whisper."
}
