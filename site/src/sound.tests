import test_tabs
import ./playing { open_game }
import ./rules/samples { sample_week, week_at_edie, work }

test "only finding news and delivering it get a chime" {
  cat_news = Move.work(:write(:secret(:cat)))
  var week = sample_week(), cues = List<Cue>()
  for move in [Move.drop(:a), :work(:linger), :work(:linger), cat_news, :work(:lower), cat_news] {
    before = copy week
    week.play(move)
    cues.push(cue_for(move, before, week))
  }

  expect cues == [:squeak, :tick, :discovery, :scribble, :squeak, :delivery]
}

test "a rumor is whispered, and gets no chime" {
  var week = week_at_edie()
  work(edit week, [:gossip])
  expect cue_for(:work(:gossip), week_at_edie(), week) == :whisper
}

test "muting is remembered" with test_tabs {
  tab = open_game([])
  tab.click("Mute")
  tab.reload()
  tab.click("Unmute")
  expect tab.is_visible("Mute")
}
