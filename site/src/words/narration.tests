import ../rules/logbook { Deed }
import ../rules/samples { room, sample_week, week_at_edie, week_with_news, work }

fn line_after(edit week: Week, deeds: [Deed]) -> Text {
  work(edit week, deeds)
  narrate(week, week.seat() else panic("on the roof"))
}

test "a note that's read after the seat has moved on is reported once" {
  var week = week_with_news()
  expect line_after(edit week, [:lower, :tap])
    == "Ben's diary for every day: 5D 9:15–9:30, otherwise 11A."
  expect line_after(edit week, List.filled(7, Deed.linger)) == "Nobody is in. This is Ben's desk."
  expect line_after(edit week, [:write(:secret(:cat))])
    == "Nobody is in, but the soap can be read as late as 9:40."
  expect line_after(edit week, [:lower, :lower])
    == "Nobody is in. Above you, Ben has read the soap on 11A!"
  expect line_after(edit week, [:tap]) == "Nobody is in."
  expect recap(week, :monday) == "On Monday, your news reached Ben."
  expect recap(week, :tuesday) == "Nobody changed their plans on Tuesday."
}

test "the first half of a long story says where to look for the second" {
  var week = sample_week()
  week.play(:drop(:b))
  apology = Deed.write(:secret(:friends))
  expect line_after(edit week, [:linger, :linger])
    == "You have news: “Cleo is sorry.” Who needs to read that?"
  expect line_after(edit week, [apology]) == "That's no news to Cleo."
  expect line_after(edit week, [:lower, apology])
    == "Dev has read it, but there's more to come. New diary: 10B 9:10–9:40, otherwise 11B."
  expect message(week, :answer(:friends)) == "Dev is waiting in 10B"
}

test "someone who walks out in the middle of a strip is said to have left" {
  var week = week_with_news()
  expect line_after(edit week, [Deed.lower] + List.filled(7, Deed.tap))
    == "Ben has just left the room."
}

test "a reader who leaves in the minute that their note is finished is named, and hasn't read it" {
  var week = week_with_news()
  expect line_after(edit week, [:lower, :linger, :linger, :write(:secret(:cat))])
    == "Ben has just left the room, but the soap can be read as late as 9:29."
  expect not week.ends_well(:cat)
}

test "two who leave a reunion together are both named" {
  var week = sample_week()
  apology = Deed.write(:secret(:friends))
  week.play(:drop(:b))
  work(edit week, [:linger, :linger, :lower, apology, :lower, :linger, :linger, :linger])
  week.play(:go_home)
  week.play(:drop(:b))

  // This ends at 10B at 9:39, a minute before they part.
  work(edit week, [Deed.write(:answer(:friends)), :lower, :lower] + List.filled(15, Deed.linger))
  (deed, ending) = each((apology, ", but the soap can be read as late as 9:56."), (Deed.tap, "."))
  expect line_after(edit week, [deed]) == "Cleo and Dev have just left the room{ending}"
}

test "lingering isn't suggested when there's no time for it" {
  var week = week_with_news()
  expect line_after(edit week, List.filled(26, Deed.linger) + [Deed.lower])
    == "There's no time today to see what Ben does next."
}

test "soap isn't promised for the minute in which it dries" {
  // Ben is back at 9:30, which is just too late for a note that's finished at 9:15.
  var week = week_with_news()
  line = line_after(edit week, [:lower, :linger, :linger, :write(:secret(:cat))])
  week.play(:go_home)
  expect not week.ends_well(:cat)
  expect line.ends_with(" 9:29.")
}

test "a reader gets the news just when they're back by the time that the player was given" {
  for finished in 11..60 {
    for back in finished + 1..=60 {
      var people = sample_week().occupants.map(occupant => occupant.person)
      people[1].plan.errand = Errand { room: room(5, :d), from: 0, until: back }
      var week = Week(people)
      week.play(:drop(:a))
      work(edit week, [Deed.linger, :linger, :lower] + List.filled(finished - 11, Deed.tap))
      line = line_after(edit week, [:write(:secret(:cat))])
      week.play(:go_home)

      in_time = List.filled_by(61 - back, later => " {clock_time(back + later)}.")
      expect week.ends_well(:cat) == in_time.any(time => line.ends_with(time))
    }
  }
}

test "the end of a bystander's strip invites gossip, or says why there can't be any" {
  var week = week_at_edie()
  expect line_after(edit week, []) == "There's no news here, but you can gossip with Edie."
  expect line_after(edit week, [:gossip, :linger]) == "Edie has already gossiped today."
  week.play(:go_home)
  week.play(:drop(:a))
  expect line_after(edit week, [Deed.lower, :lower] + List.filled(26, Deed.linger))
    == "There's no news here, but you can gossip with Edie."
  expect line_after(edit week, [:linger]) == "There's no time today to gossip with Edie."
}

test "a rumor gives a name, a secret or a trouble, and an errand" {
  var week = week_at_edie()
  for line in [
    "Edie says Ada has a secret, and goes to 12A 9:00–9:20.",
    "Edie says Cleo has a secret, and goes to 12B 9:00–9:30.",
    "Edie says Ben is troubled, and goes to 5D 9:15–9:30.",
    "Edie says Dev is troubled, and goes to 3C 9:45–10:00.",
  ] {
    expect line_after(edit week, [:gossip]) == line
    week.play(:go_home)
    week.play(:drop(:a))
    work(edit week, [:lower, :lower])
  }

  expect line_after(edit week, [:gossip]) == "Edie has heard nothing new."
}

test in_a_list {
  ["Casey"]                       => "Casey"
  ["Casey", "Mika"]               => "Casey and Mika"
  ["Casey", "Mika", "Sol"]        => "Casey, Mika and Sol"
  ["Casey", "Mika", "Uri", "Sol"] => "Casey, Mika, Uri and Sol"
}
