import test_tabs { css, role }
import ../playing { go_home, lingers, lowers, note_for_billie, open_game, taps, two_secrets }
import ../rules/week { Move }

with test_tabs

const cat_news = "Write: The cat is safe in 11D"

test "news is offered only once its whole strip has been read" {
  tab = open_game([:drop(:d), :work(:linger)])
  expect tab.count(css(".news li")) == 0
  tab.click("Linger")
  expect tab.texts(css(".news q")) == ["Zia has found a ring"]
}

test "the wrong news costs three minutes, and the right news leaves the notebook" {
  tab = open_game(two_secrets + lowers(4))
  expect tab.is_visible("Uri in 7D") and tab.is_visible("Monday 9:20")
  tab.click("Write: Zia has found a ring")
  expect tab.texts(role(:status)) == ["That doesn't concern Uri."] and tab.is_visible("Monday 9:23")
  expect tab.texts(css(".news q")) == ["Zia has found a ring", "The cat is safe in 11D"]
  tab.click(cat_news)
  expect tab.texts(role(:status)) == ["Uri has read it, and this story will end well!"]
  expect tab.texts(css(".news q")) == ["Zia has found a ring"]
}

test "news keeps overnight, but can't be written from the roof or too late in the day" {
  tab = open_game(two_secrets + lingers(23))
  expect tab.is_visible("Monday 9:58") and tab.is_disabled(cat_news)
  go_home(tab)
  expect tab.count(css(".news li")) == 2 and not tab.is_visible(cat_news)
  tab.click("Column A")
  expect not tab.is_disabled(cat_news)
}

test "leads say where people are, and those below the seat come first" {
  tab = open_game(two_secrets + lowers(4) + [:work(:tap)] + lowers(4))
  for _ in 0..5 { tab.click("Linger") }
  go_home(tab)
  expect tab.texts(css(".leads strong")) == ["Sasha", "Uri"]
  expect tab.texts(css(".leads p")) == ["3D seen 9:39", "7D 9:10–9:35", "1A desk"]
  tab.click("Column A")
  expect tab.texts(css(".leads strong")) == ["Uri", "Sasha"]
  expect tab.texts(css(".leads p:has(mark)")) == ["1A desk below"]
}

test "a tap as someone walks in puts no panel of their strip in the notebook" {
  // Zia is back at 10D at 9:15.
  tab = open_game([Move.drop(:d)] + lowers(2) + taps(9))
  expect tab.is_visible("Zia in 10D") and tab.count(css(".strip canvas")) == 0
  expect tab.attribute(css(".leads canvas"), "aria-label")
    == "Zia can spare you a look at the diary."
}

test "someone who leaves while a note is being written is named, once" {
  tuesday = [Move.go_home, :drop(:e)] + lowers(2) + lingers(3)
  tab = open_game(two_secrets + tuesday)
  expect tab.is_visible("Mika in 10E")
  tab.click("Write: Zia has found a ring")
  expect tab.is_visible("Tuesday 9:15")
  expect tab.texts(role(:status))
    == ["Mika has just left the room, but the soap can be read as late as 9:29."]
  tab.click(cat_news)
  expect tab.is_visible("Tuesday 9:18")
  expect tab.texts(role(:status)) == ["Nobody is in, but the soap can be read as late as 9:32."]
}

test "a keeper who is watched at their desk is listed, with each room where they were seen" {
  tab = open_game([Move.drop(:d)] + lowers(2) + lingers(7))
  expect tab.is_visible("Monday 9:20")
  expect tab.texts(role(:status))
    == ["Zia has a secret, but won't show it here. Tap to learn where and when."]
  expect tab.texts(css(".leads strong")) == ["Zia"]
  expect tab.texts(css(".leads p")) == ["12D seen 9:02", "10D seen 9:20"]
}

test "a keeper whose secret is known isn't listed for being watched at their desk" {
  tab = open_game([Move.drop(:d)] + lingers(2) + lowers(2) + lingers(5))
  expect tab.is_visible("Monday 9:20")
  expect tab.texts(role(:status)) == ["You already know Zia's secret."]
  expect tab.count(css(".leads li")) == 0
}

test "a bystander's diary has no errand, and doesn't get them listed" {
  tab = open_game([:drop(:a)])
  tab.click("Tap")
  expect tab.texts(role(:status)) == ["Ari's diary for every day: 12A all morning."]
  expect tab.count(css(".leads li")) == 0
}

test "a reader who was never seen is listed with a picture and their new diary" {
  tab = open_game(note_for_billie)
  go_home(tab)
  expect tab.is_visible("Wednesday morning")
  expect tab.texts(css(".leads strong")) == ["Billie", "Casey"]
  expect tab.texts(css(".leads li:first-child p")) == ["3C 9:35–9:55", "5E desk"]
  expect tab.name_of(css(".leads li:first-child canvas")) == "Billie has a new plan."
}

test "news that has been read isn't offered again when its strip is seen again" {
  tab = open_game(note_for_billie + [Move.go_home, :drop(:a)] + lowers(5) + lingers(4))
  expect tab.is_visible("Wednesday 9:20")
  expect tab.texts(role(:status)) == ["You've already passed this on."]
  expect tab.count(css(".news li")) == 0
}
