// Weeks of gossip in tower 566, as the page shows them.
import test_tabs { BrowserTab, css, role }
import ./playing { at_lou, go_home, lingers, lowers, open_game, press_all, rumor_of_uri }
import ./rules/week { Move }

with test_tabs

fn time_and_line(tab: BrowserTab) -> Text { tab.texts(css(".clock h2, .dock p")).join(": ") }

// A rumor's line begins as in "Tam says Uri".
fn subject(tab: BrowserTab) -> Text { tab.texts(role(:status))[0].words().list()[2] }

fn row_of(tab: BrowserTab, name: Str) -> Text? {
  position = try tab.texts(css(".leads strong")).find(name)
  ".leads li:nth-child({position + 1})"
}

// Gives what the notebook says under someone's name.
fn entry(tab: BrowserTab, name: Str) -> List<Text> {
  row = row_of(tab, name) else return []
  tab.texts(css("{row} p"))
}

// Describes the pictures in someone's entry, from the top.
fn pictures(tab: BrowserTab, name: Str) -> List<Text> {
  row = row_of(tab, name) else return []
  canvases = [css("{row} > canvas"), css("{row} .hearsay canvas")]
  canvases.filter(canvas => tab.count(canvas) > 0).map(canvas => tab.name_of(canvas))
}

const tam_says = "Tam says Uri is troubled, and goes to 7D 9:10–9:35."
const tam_whispers = "Tam whispers about Uri and a cat."

test "Tam tells of Uri after three panels, just once, and a reload keeps the rumor" {
  tab = open_game([])
  press_all(tab, "d down down down g")
  expect tab.is_visible("Tam in 9D") and tab.is_visible("Monday 9:08") and tab.is_disabled("Gossip")
  press_all(tab, "l l g")
  for _ in 0..2 {
    tab.press("g")
    expect time_and_line(tab) == "Monday 9:13: Tam says Uri is troubled, and goes to 7D 9:10–9:35."
    expect tab.name_of(css("#tower")) == "Window 9D. Tam whispers about Uri and a cat."
    expect pictures(tab, "Uri") == [tam_whispers] and tab.count(css(".leads canvas")) == 1
    expect entry(tab, "Uri") == ["7D 9:10–9:35 below", tam_says]
    tab.reload()
  }
}

test "Teo's strip isn't Tam's, a rumor turns no panel of Uri's, and a tap adds the diary" {
  tab = open_game(rumor_of_uri + lowers(1))
  expect tab.is_visible("Teo in 8D") and tab.is_disabled("Gossip")
  press_all(tab, "l l g")
  expect time_and_line(tab) == "Monday 9:20: Teo says Mika is troubled, and goes to 8C 9:15–9:35."
  expect entry(tab, "Mika")
    == ["8C 9:15–9:35", "Teo says Mika is troubled, and goes to 8C 9:15–9:35."]

  tab.press("down")
  expect tab.is_visible("Uri in 7D") and tab.count(css(".strip canvas")) == 1
  expect entry(tab, "Uri") == ["7D 9:10–9:35", "7D seen 9:22", tam_says]
  expect pictures(tab, "Uri") == ["Uri rattles a food bowl.", tam_whispers]
  tab.press("t")
  expect tab.is_visible("Monday 9:23")
    and entry(tab, "Uri") == ["7D 9:10–9:35", "1A desk", tam_says]
}

test "Tam's whisper and words outlast a sighting, a diary, the night and a reload" {
  both: List<Text> = ["Uri rattles a food bowl.", tam_whispers]
  with_diary: List<Text> = ["7D 9:10–9:35", "1A desk", tam_says]
  tab = open_game(rumor_of_uri)
  press_all(tab, "down down")
  expect tab.is_visible("Monday 9:17") and pictures(tab, "Uri") == both
  expect entry(tab, "Uri") == ["7D 9:10–9:35", "7D seen 9:17", tam_says]
  tab.press("t")
  expect tab.is_visible("Monday 9:18") and pictures(tab, "Uri") == both
  expect entry(tab, "Uri") == with_diary
  go_home(tab)
  tab.reload()
  expect tab.is_visible("Tuesday morning") and pictures(tab, "Uri") == both
  expect entry(tab, "Uri") == with_diary
}

test "two rumors from one bystander each go in their own person's entry" {
  tab = open_game([])
  press_all(tab, "c down down down down down l l g")
  go_home(tab)
  press_all(tab, "c down down down down down g")
  expect tab.is_visible("Tuesday 9:13")
  expect pictures(tab, "Mika") == ["Lee whispers about Mika and a torn photo."]
  expect entry(tab, "Mika")
    == ["8C 9:15–9:35", "Lee says Mika is troubled, and goes to 8C 9:15–9:35."]
  expect pictures(tab, "Uri") == ["Lee whispers about Uri and a cat."]
  expect entry(tab, "Uri")
    == ["7D 9:10–9:35", "Lee says Uri is troubled, and goes to 7D 9:10–9:35."]
}

test "an entry has no gossip if none was told" {
  tab = open_game([])
  press_all(tab, "e t")
  expect tab.is_visible("Monday 9:03") and entry(tab, "Casey") == ["7A 9:20–9:35", "12E desk"]
  expect tab.count(css(".leads canvas")) == 1 and tab.count(css(".hearsay")) == 0
}

test "a secret that's been heard of still takes three panels to witness" {
  tab = open_game([])
  press_all(tab, "a l l g 1")
  expect time_and_line(tab) == "Monday 9:07: Ari says Amal has a secret, and goes to 12B 9:00–9:20."
  expect tab.count(css(".news li")) == 0
  go_home(tab)
  expect entry(tab, "Amal")
    == ["12B 9:00–9:20", "Ari says Amal has a secret, and goes to 12B 9:00–9:20."]
  press_all(tab, "b l")
  expect tab.count(css(".news li")) == 0 and tab.texts(css(".leads strong")) == ["Amal"]
  tab.press("l")
  expect tab.is_visible("Tuesday 9:06") and tab.count(css(".leads li")) == 0
  expect not tab.has_text(css("main"), "Ari says")
  expect tab.texts(css(".news q")) == ["Amal wants a game of chess"]
}

test "five days with Lee leave five stories only heard of, and one missed" {
  set_time_limit(120s)
  tab = open_game([])
  for day, name in ["Uri", "Mika", "Chidi", "Casey", "Ren"] {
    press_all(tab, "c down down down down down")
    press_all(tab, if day == 0 { "l l g" } else { "g" })
    expect tab.is_visible("Lee in 7C") and subject(tab) == name
    go_home(tab)
  }

  expect tab.texts(css(".story strong")).last() == "Something in the Coffee"
  verdicts = tab.texts(css(".story small"))
  expect verdicts[..5].all(verdict => verdict == "Only heard of")
    and verdicts[5..] == ["Missed entirely"]
}

// Zia's and Emeka's secrets are witnessed, Casey is tapped, and it's 9:58 on Wednesday at 12A.
const late_at_ari: List<Move> = [Move.drop(:d)]
  + lingers(2)
  + lowers(1)
  + lingers(2)
  + [Move.go_home, :drop(:e), :work(:tap), :go_home, :drop(:a)]
  + lingers(28)

test "gossip can end at ten, and next day skips those who are known, with no need to linger" {
  tab = open_game(late_at_ari)
  press_all(tab, "t g")
  expect time_and_line(tab)
    == "Wednesday 10:00: Ari says Amal has a secret, and goes to 12B 9:00–9:20."
  press_all(tab, "h a g")
  expect time_and_line(tab)
    == "Thursday 9:03: Ari says Robin has a secret, and goes to 11E 9:05–9:25."
}

test "gossip can't begin at ten" {
  tab = open_game(late_at_ari)
  press_all(tab, "l g")
  expect time_and_line(tab) == "Wednesday 10:00: There's no time today to gossip with Ari."
  expect tab.is_disabled("Gossip")
}

test "a rumor leaves the notebook in the minute that its person changes their plans" {
  tab = open_game(at_lou)
  tab.press("g")
  expect time_and_line(tab)
    == "Wednesday 9:34: Lou says Mika is troubled, and goes to 8C 9:15–9:35."
  expect entry(tab, "Mika")
    == ["8C 9:15–9:35", "10E seen 9:14", "Lou says Mika is troubled, and goes to 8C 9:15–9:35."]
  expect pictures(tab, "Mika").size == 2
  of_ren: List<Text> = ["7E 9:15–9:35", "Lou says Ren is troubled, and goes to 7E 9:15–9:35."]
  expect entry(tab, "Ren") == of_ren
  tab.press("t")
  expect tab.is_visible("Wednesday 9:35") and tab.has_text(role(:status), "Mika has read the soap")
  expect entry(tab, "Mika") == ["4C 9:25–9:45", "10E desk"] and pictures(tab, "Mika").size == 1
  expect entry(tab, "Ren") == of_ren
}

test "someone who reads the soap in the minute of the gossip is skipped" {
  tab = open_game(at_lou)
  press_all(tab, "t g")
  expect time_and_line(tab)
    == "Wednesday 9:35: Lou says Robin has a secret, and goes to 11E 9:05–9:25."
      + " Above you, Mika has read the soap on 10E!"
}

// Column D has bystanders on floors 9, 8, 6, 5, 4, 2 and 1.
const floors_between_bystanders = [3, 1, 2, 1, 1, 2, 1]

fn gossip_down_column_d(tab: BrowserTab, bystanders: Size, keys: Str) -> List<Text> {
  var subjects = List<Text>()
  tab.press("d")
  for floors in floors_between_bystanders[..bystanders] {
    press_all(tab, "down ".repeat(floors) + keys)
    subjects.push(subject(tab))
  }

  subjects
}

test "two days down column D tell of all twelve people, and then there's nothing new" {
  set_time_limit(120s)
  tab = open_game([])
  expect gossip_down_column_d(tab, 7, "l l g")
    == ["Uri", "Mika", "Chidi", "Sasha", "Sol", "Billie", "Ren"]
  expect tab.is_visible("Monday 9:59")
  tab.press("h")
  expect gossip_down_column_d(tab, 5, "g") == ["Emeka", "Casey", "Robin", "Zia", "Amal"]
  press_all(tab, "down down g")
  expect time_and_line(tab) == "Tuesday 9:28: Nico has heard nothing new."
  expect tab.is_visible("Nico in 2D") and tab.is_disabled("Gossip")
  expect tab.count(css(".leads li")) == 12
}

test "a sighting in the room of a rumor loses its mark when the rumor does" {
  tab = open_game(rumor_of_uri + lowers(2) + [Move.go_home, :drop(:d)] + lingers(11))
  expect tab.is_visible("Tuesday 9:24")
  expect entry(tab, "Uri") == ["7D 9:10–9:35 below", "7D seen 9:17 below", tam_says]
  tab.click("Linger")
  expect tab.is_visible("Tuesday 9:26")
  expect entry(tab, "Uri") == ["7D 9:10–9:35", "7D seen 9:17", tam_says]
}

test "a sighting with no rumor keeps its mark for as long as its room can be reached" {
  tuesday = [Move.go_home, :drop(:d)] + lingers(16)
  tab = open_game([Move.drop(:d)] + lowers(5) + lingers(2) + tuesday)
  expect tab.is_visible("Tuesday 9:34") and entry(tab, "Uri") == ["7D seen 9:16 below"]
}

test "an entry whose marks have gone no longer comes first" {
  tab = open_game(rumor_of_uri + lowers(2) + [Move.go_home, :drop(:e), :work(:tap), :go_home])
  press_all(tab, "d l l l l l l l l l l l")
  expect tab.texts(css(".leads strong")) == ["Uri", "Casey"]
  tab.press("l")
  expect tab.texts(css(".leads strong")) == ["Casey", "Uri"]
}
