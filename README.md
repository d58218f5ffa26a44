# One Drop a Day

You wash the windows of a twelve-floor office tower, one column each morning. Behind the glass, six
small stories are going wrong, in wordless comic panels. Watch them, and write what you've seen in
the soap for whoever needs to know. On Friday evening the whole facade lights up, and shows what you
mended and what you missed.

It's a web page that draws on a 2D canvas, written in Stet. Stet's pages are experimental, and this
one has been tried only in Chromium.

    stet run --watch    # serves it, with Node 22.15 or later
    stet prove --thorough
    stet test --thorough --scripts

## How to play

Choose a column by its button, by a mouse click on the tower, or with the keys A to E. A finger on
the morning's tower never costs you a minute or a day. It only moves the washer and the outline to
that column, and lights its button. You have from 9:00 until 10:00.

| Move | Key | Minutes | What it does |
|-|-|-|-|
| Lower | ↓ | 2 | Washes the next window down, and shows a panel of its strip. |
| Linger | L | 2 | Shows the next of the strip's three panels. Some strips end in news. |
| Tap | T | 1 | Gets you a look at that person's diary, which is the same every day. |
| Gossip | G | 1 | Gets you a rumor from a bystander whose whole strip you've watched. |
| Write | 1, 2, … | 3 | Puts news in the soap, where it lasts for 15 minutes or until ten. |
| Go home | H | | Ends the day. News keeps until tomorrow, and so does a half-read strip. |

While the notebook has the focus, by a click or by Tab, it's outlined, and ↓ and ↑ scroll and make no
move. Escape leaves it, and so does any move. The other keys work there as they do elsewhere.

After every move of a descent, the clock, the window, the strip, the line under the window and the
five buttons are all on screen, and none covers another. The buttons keep their places, and the day
and time keep to one line. The notebook may need scrolling. On a phone it's below the buttons, or
beside them if the phone is held sideways.

That holds on any screen that's at least 533 by 320, or at least 320 by 454, with a mouse or with
touch. A descent never scrolls sideways there, and the three buttons by the title are whole. The
strip's panels may be under 110 pixels wide if the screen is under about 390 wide when it's upright,
or under about 630 wide or 360 high when it's sideways.

If the browser restarts its graphics, every picture comes back as it was, without a move or a reload.

A message never names its reader. Look for the same thing in two strips, or for a face in a thought.
Two of the six stories need an answer carried back. There are 999 towers, each cast from its number
out of nine plots, and the week is saved in your browser as you go. On Friday evening, click a window
or pick it from the list to see it close up.

If a story's secret was never read, Friday's verdict is "Written, but never arrived" if you wrote it
at least once, on any window. It's "You knew, but never told" if you witnessed it and never wrote it.

## Gossip

You can gossip when a bystander is at your window, you've watched all three panels of that person's
strip this week, they haven't gossiped today, and it will be done by ten. At the end of their strip,
the line invites you to, or says why you can't.

- **Whom it's about** is chosen as the minute ends, from the people in the stories. It skips anyone
  whom you've tapped or heard a rumor of, whose secret you've witnessed, or who has read your news.
  Of the rest, it's the one whose errand's room is nearest, in floors plus columns. Ties go to the
  lower floor, and then the earlier column. If nobody's left, the minute is still spent.
- **You learn** their name, whether they have a secret or are troubled, and their errand's room and
  hours, but never their desk. The bystander's bubble has their face and their story's picture.
- **Hearsay isn't witnessing.** It turns no panel, gives you nothing to write, and changes no plans.
- **In the notebook** they join People to watch. The errand is under their name, beside your own
  sightings, until their diary replaces both. The whisper is their picture until you've seen them.
- **"Below"** marks a place that you can still get down to today, before its hours are over. A
  sighting in the room of its entry's rumor is marked just when the rumor is. Marked entries come
  first.
- **At the foot of their entry** are the bystander's words, as the line gave them, and the whisper,
  unless it's still the entry's own picture. They stay after a sighting or a tap, and go when the
  entry does. They go sooner only if that person reads your news. That changes their plans, and
  the notebook never shows a rumor that's no longer true.
- **Each morning** a rumor is pinned to its room as a purple speech bubble, with the hours. The pins
  of diaries and sightings are round and gold. Every pin has its person's name.
- **On Friday** a story is "Only heard of" if you saw neither of its people, but heard of either.

## The rules it keeps

These are **proved**, for any moves in any tower, by the claims in site/src/rules. Each story has a
*keeper*, who has a secret, and a *seeker*, who is troubled and needs to read it. In some stories the
seeker then has an answer for the keeper. The proofs take the game's word for which stories those
are.

- **You never move upward within a day.** The seat also keeps to one column, and no day comes again.
- **Every stop costs whole minutes,** just as many as the table above says. Choosing a column costs
  two.
- **Each move does what was asked.** Choosing a column takes you to its floor 12, and Lower goes down
  one floor. Linger, Tap, Gossip and Write stay at the window, and Write writes the news that you
  chose. Only going home ends a day. It leads to the next morning, or on Friday ends the week.
- **A move is allowed just when it should be.** On the roof you can choose a column. In the seat you
  can go home, or make any other move that will be done by ten. Lower also needs a floor below, Write
  needs news that you've witnessed, and Gossip needs a bystander whose three panels you've watched
  and who hasn't gossiped today. A move that's refused changes nothing, and working out a move never
  crashes.
- **You can pass on only what you've witnessed.** That means seeing it given away at three stops, as
  you lowered or lingered. A keeper gives away the secret until they're answered, and a seeker gives
  away the answer once they've read the secret. They do so only when alone and out on their errand,
  so a hint at a desk never counts.
- **The news that you carry** is all that you've witnessed and nobody has read, and no more.
- **People change their plans only when a message concerns them and they're there to read it.** A
  secret concerns its story's seeker, and an answer its keeper. The note was really written, on the
  window of the room that they were in, on that same day and under 15 minutes before. Someone who
  has read nothing keeps to their timetable. A reader stays at the glass for three minutes, and then
  keeps to their new one.
- **News isn't lost on its reader.** They read it in the first minute that they're in a room with
  wet soap that concerns them, unless they already have. That holds until ten, whether you're at the
  window, have moved on or have gone home.
- **News stays read, so a mended story stays mended.** A story is mended just when its secret has
  been read, and its answer too if it has one.
- **Friday's account has every story in the tower,** however little you saw of it, and no other. It
  calls a story mended just when it is.
- **Friday doesn't mistake what you wrote.** A story gets the "never told" verdict just when you
  witnessed its secret and never wrote it, and the "Written" one just when you wrote it and it was
  never read. The wording of each verdict is only tested.
- **A rumor is about the right person, and is true as it's told.** The person is chosen as Gossip
  above says. The rumor gives their real errand, and rightly says whether they have a secret or are
  troubled. You hear nothing new only when there's nobody left to tell of.
- **Gossip turns no panel, witnesses nothing and puts nothing in the soap,** so it changes nobody's
  plans. Soap that's already wet can be read in its minute, as in any other.
- **Gossip in the notebook was really told, was about that person, and is still true.** They've read
  none of your news, and a rumored errand has them in that room for all of those hours, every day.
- **While someone is in People to watch, a sighting or a tap never takes their gossip away.** It
  stays unless they read your news. That they're listed at all, and stay listed after a sighting or
  a tap, is only tested.
- **"Below" never outlasts a rumor that's listed.** The rumor, and its entry's sighting in the same
  room, are marked just when you can get down there before the errand ends. The other marks and the
  order of the entries are only tested.

The proofs don't cover how a tower is filled with people, how the week is saved and loaded, or how
the page puts any of this into words and pictures. Nor do they rule out a crash in the notebook or in
Friday's account. These are **only tested**.

- That each button and key asks for the right move, and that a reload replays the same week.
- That a finger on the morning's tower only aims, whether it taps, holds or slides.
- That reading or scrolling the notebook makes no move, and that Escape or a move leaves it.
- That neither a doubled Enter nor a press in a tab that's out of date loses a day or a week.
- That a tower's number still means the same people. A test has a fingerprint of all 999 casts, and
  another opens a save that's written out by hand.
- That weeks without gossip play as they did before it, by a fingerprint of a hundred of them, and
  that an old save can go on to gossip. A second fingerprint has the rumors, lists and pins of a
  hundred weeks with gossip.
- That in all 999 towers, each of six stories has one keeper and one seeker, only those two ever
  share a room, and no two people share an outfit.
- That all six stories can be mended in one week. A test plays all 999 towers to a perfect end.
- Which scene plays when no news is being given away, that you're told of each reading, and that
  the notebook has only the pictures and whereabouts that you've earned. Tests play hundreds of
  whole weeks.
- That the line and the bubble give the rumor that was chosen, and no desk. That it's listed and
  pinned for just as long as it should be, and that no pin covers another.
- That an entry has the very words and whisper that you were given, with the whisper just once, after
  a reload and in an older save too. That they fit the notebook at the five sizes named below.
- That whoever leaves a room empty in front of you is named, and nobody else.
- That the glass shows every wet note, and that you're told the last minute when one can be read.
- That each secret has a picture in common with its reader's trouble.
- That a descent fits, with a mouse and with touch, at about thirty sizes from the smallest up. Some
  are where the layout changes, and some are drawn at random.
- That the strip's panels are at least 110 pixels wide at 667 by 375, 844 by 390, 940 by 700, 390 by
  800, 1280 by 800 and six other sizes, with a mouse.
- That every picture comes back after a restart of the graphics, in the morning, in a descent and on
  Friday. test/graphics_restart.py does that to a real Chromium, and needs Python 3.10 or later.
- The rest of the notebook and of Friday's account, such as which stories count as missed or only
  heard of, and their phone layout. Page tests read back the words and figures, and a few pixels of
  the drawing, such as a pin's color and the width of its name.

The rest of the drawing was checked by eye. Tests check when a chime is chosen, but nobody has
listened to the sounds.

## What the owner has decided

- A story is mended once its last message is read, even if its two people can't meet until after
  Friday's shift.
- Someone who leaves in the minute that a note is finished doesn't read it then.
- A killed browser may lose its last minute of moves.
- Gossip goes once its person reads your news, even if their entry stays.
- "Has read it" needn't say which note, since the strip shows it.
- The notice that nothing can be saved may cover the buttons until it's dismissed.
- The letter keys need a Latin keyboard.
- Small pictures needn't be redrawn when the pixel density changes.

## Where the brief was silent

- Friday has a descent like any other day, and the facade is shown after it.
- No story runs out before Friday.
- Soap that's still wet can be read after you've moved on, or gone home. You're told when it is.
  If that story has more to come, the notebook gets the reader's picture and new diary.
- An empty room has a blank strip, on a screen of any size.
- If a room empties while you linger, tap or write, the line names whoever was in it as you began.
- A window holds several notes at once, and each dries in its own time.
- "Nothing new" uses up a bystander's gossip for the day, as a rumor does.
- Once you've heard of someone, even a glance at them counts as a sighting, before or after.
- If you've seen someone in the room of their rumor, only the rumor is pinned there. The notebook
  lists both.
- A pen on the tower chooses a column, as a mouse does.
- If another tab has played on without this one hearing, a press here only brings it up to date.
- If the saved week can't be read, the page says so and offers a new one. The old text is kept in
  the browser, under "week.unread".

## The code

| In site/src | What's there |
|-|-|
| rules/ | The tower, its people, the logbook, gossip and the week, with no vars or views |
| comic/ | The scripts of the strips, and which panel a window shows |
| words/ | The messages, the line under the window, and the endings |
| paint/ | Everything that's drawn on a canvas |
| views/, app.stet | The page |
| game.stet | The state. It saves only a tower's number and the moves, and replays them |

A change to rules/casting.stet changes what each number means, and so any week that's been saved.
The fingerprints in rules/casting.tests then fail. Give a new casting new numbers, and leave those be.

The page uses Stet's look, icons, dialog, tooltips and shortcuts. It leaves toasts, since what a move
achieved should stay on screen until the next one. It also leaves extra/zoomable, which would
stretch the canvas's pixels on Friday, where the game's own camera redraws them sharp.
