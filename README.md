# One Drop a Day

This is a puzzle game about noticing who needs to hear what. You wash the windows of a twelve-floor
office tower, one column each morning. Behind the glass, six small stories are going wrong, in
wordless comic panels. You watch them, and write what you've seen in the soap for whoever needs to
know. On Friday evening the whole facade lights up, and shows what you mended and what you missed.

It's a web page that draws on a 2D canvas. It's written in Stet, whose pages are experimental.

## Running and building it

You need Stet, and Node 22.15 or later. Run these from the top of the project.

    stet run --watch    # serves the game at http://127.0.0.1:8080
    stet build          # builds the site quickly, in site/tmp/site
    stet release        # proves and tests it, and builds the site to publish in site/dist

A built site is plain files, which have to be served from the top of their address. To check a
change, run the two commands below. The tests also need Chromium, and Python 3.10 or later.

    stet prove --thorough
    stet test --thorough --scripts

## A first story

A first visit opens on Monday morning in tower 566. Press these keys:

    D ↓ L L ↓ ↓ ↓ ↓ 1

D takes you down column D, and ↓ lowers you to 11D. Lingering twice there shows that Emeka has found
a cat. Four floors down, Uri is looking for one, and 1 writes "The cat is safe in 11D" on the glass.
At 9:19 the line under the window says:

    Uri has read it, and this story will end well!

## How far it's been checked

Each rule below is in one of three states.

- **Proved.** A rule in a list headed "proved" holds for any moves in any tower, by the claims in
  site/src/rules. The proofs take the game's word for which stories need an answer. They don't cover
  how a tower is filled, how a week is saved, or how the page turns keys into moves and rules into
  words and pictures. Nor do they rule out a crash in the notebook or in Friday's account.
- **Only tested.** The other rules are only tested, unless they're named in the next item. Tests
  play hundreds of whole weeks, and keep fingerprints of a hundred with gossip and a hundred
  without. Page tests press each button and key, and read back the words, the figures and a few
  pixels.
- **Not tested.** The rest of the drawing and styling was checked by eye. Nobody has tried a real
  phone, a pen, or any browser but Chromium. Tests check when a chime is chosen, but nobody has
  listened to the sounds. The limits that the owner has accepted have no tests either.

## The rules

### Moves

Each day from Monday to Friday, you choose a column and have from 9:00 until 10:00 to descend it.

| Move | Key | Minutes | What it does |
|-|-|-|-|
| Choose a column | A to E | 2 | Takes you to that column's floor 12. |
| Lower | ↓ | 2 | Washes the next window down, and shows a panel of its strip. |
| Linger | L | 2 | Shows the next of the strip's three panels. Some strips end in news. |
| Tap | T | 1 | Gets you a look at that person's diary, which is the same every day. |
| Gossip | G | 1 | Gets you a rumor from a bystander. |
| Write | 1, 2, … | 3 | Puts a piece of your news in the soap. |
| Go home | H | | Ends the day. News keeps until tomorrow, and so does a half-read strip. |

These are proved:

- You never move upward within a day. The seat keeps to one column, and no day comes again.
- Every stop costs whole minutes, just as many as the table says.
- Each move does what was asked. Lower goes down one floor, the other work stays at the window, and
  Write writes the news that you chose. Only going home ends a day. It leads to the next morning, or
  on Friday ends the week.
- A move is allowed just when it should be. On the roof you can choose a column. In the seat you can
  go home, or make any other move that will be done by ten. Lower also needs a floor below, and
  Write needs news that you've witnessed. Gossip needs a bystander at your window, whose three
  panels you've watched this week and who hasn't gossiped today.
- A move that's refused changes nothing, and working out a move never crashes.

An empty room has a blank strip, on a screen of any size. If a room empties while you linger, tap or
write, the line names whoever was in it as you began, and nobody else.

Each move also has a button, and a mouse or a pen can choose a column on the tower itself. A finger
on the morning's tower never makes a move, whether it taps, holds or slides. It only moves the
washer and the outline to that column, and lights its button. A doubled Enter never loses a day or a
week. The letter keys need a Latin keyboard, which is a limit that the owner has accepted.

### Stories and news

There are 999 towers, each cast from its number out of nine plots. Each of a tower's six stories has
one *keeper*, who has a secret, and one *seeker*, who is troubled and needs to read it. In two
stories the seeker then has an answer for the keeper. Everyone else is a bystander. Only the two
people of one story ever share a room, and no two people share an outfit. No story runs out before
Friday, and a test mends all six in one week in every tower.

A message never names its reader. Look for a face in a thought, or for the picture that each secret
has in common with its reader's trouble.

These are proved:

- You can pass on only what you've witnessed. That means seeing it given away at three stops, as you
  lowered or lingered.
- A keeper gives away the secret until they're answered, and a seeker gives away the answer once
  they've read the secret. They do so only when alone and out on their errand, so a hint at a desk
  never counts. Which scene plays at other times is only tested.
- The news that you carry is all that you've witnessed and nobody has read, and no more.
- A story is mended just when its secret has been read, and its answer too if it has one. The owner
  decided that this is so even if its two people can't meet until after Friday's shift.
- News stays read, so a mended story stays mended.

### The soap

These are proved:

- People change their plans only when a message concerns them and they're there to read it. A secret
  concerns its story's seeker, and an answer its keeper. The note was really written, on the window
  of the room that they were in, on that same day and under 15 minutes before.
- News isn't lost on its reader. They read it in the first minute that they're in a room with wet
  soap that concerns them, unless they already have. That holds until ten, whether you're at the
  window, have moved on or have gone home.
- Someone who has read nothing keeps to their timetable. A reader stays at the glass for three
  minutes, and then keeps to their new one.

A window holds several notes at once. It shows all the wet ones, and each dries in its own time.
When you write on an empty room, you're told the last minute when the note can be read. You're also
told of each reading, wherever you are by then.

The owner decided that someone who leaves in the minute that a note is finished doesn't read it
then, and that "has read it" needn't say which note, since the strip shows it.

### Gossip

At the end of a bystander's strip, the line invites you to gossip, or says why you can't. A rumor
gives you someone's name, whether they have a secret or are troubled, and their errand's room and
hours, but never their desk. The bystander's bubble has that person's face and their story's
picture.

These are proved:

- Whom a rumor is about is chosen as the minute ends, from the people in the stories. It skips
  anyone whom you've tapped or heard a rumor of, whose secret you've witnessed, or who has read your
  news. Of the rest, it's the one whose errand's room is nearest, in floors plus columns. Ties go to
  the lower floor, and then the earlier column.
- A rumor is true as it's told. It gives their real errand, and rightly says whether they have a
  secret or are troubled.
- You hear nothing new only when there's nobody left to tell of. That still spends the minute, and
  the bystander's gossip for the day.
- Hearsay isn't witnessing. It turns no panel, gives you nothing to write and puts nothing in the
  soap, so it changes nobody's plans. Soap that's already wet can be read in its minute, as in any
  other.

### The notebook

The notebook lists the news that you carry, and People to watch. It has only the pictures and
whereabouts that you've earned. Someone in a story is listed once you've read their strip, tapped
for their diary or heard a rumor of them. They stay until their story is mended, though a keeper who
needs no answer goes once you've witnessed their secret. If someone reads your news and their story
has more to come, they're listed with their picture and new diary, even if you never saw them.

A rumor's errand is under its person's name, beside your own sightings, until their diary replaces
both. Once you've heard of someone, even a glance at them counts as a sighting, before or after. The
whisper is their picture until you've seen them. At the foot of their entry are the bystander's
words, as the line gave them, and the whisper, unless it's still the entry's own picture. These go
when the entry does. The owner decided that they also go once that person reads your news, even if
the entry stays.

"Below" marks a place that you can still get down to today, before its hours are over. Marked
entries come first.

These are proved:

- Gossip in the notebook was really told, was about that person, and is still true. They've read
  none of your news, and a rumored errand has them in that room for all of those hours, every day.
- While someone is listed, a sighting or a tap never takes their gossip away. That they stay listed
  is only tested.
- While a rumor's errand is listed, it and its entry's sighting in the same room are marked just
  when you can get down there before the errand ends.

Each morning, the places in the notebook are pinned to the tower, and every pin has its person's
name. A rumor's pin is a purple speech bubble, with the hours, and those of diaries and sightings
are round and gold. No pin covers another. If you've seen someone in the room of their rumor, the
notebook lists both, but only the rumor is pinned there.

While the notebook has the focus, by a click or by Tab, it's outlined, and ↓ and ↑ scroll it and
make no move. Escape leaves it, and so does any move. The other keys work there as they do
elsewhere.

### Friday evening

The facade is shown after Friday's descent. Click a window, or pick it from the list, to see it
close up. A story is "Only heard of" if you saw neither of its people, but heard of either.

These are proved, though the wording of each verdict is only tested:

- Friday's account has every story in the tower, however little you saw of it, and no other. It
  calls a story mended just when it is.
- The verdict is "Written, but never arrived" just when you wrote the secret at least once, on any
  window, and it was never read.
- It's "You knew, but never told" just when you witnessed the secret and never wrote it.

### The screen

A descent fits any screen that's at least 533 by 320, or at least 320 by 454, with a mouse or with
touch. After every move, the clock, the window, the strip, the line and the five buttons are all on
screen, and none covers another. The buttons keep their places, the day and time keep to one line,
the three buttons by the title are whole, and nothing scrolls sideways. The notebook may need
scrolling. On a phone it's below the buttons, or beside them if the phone is held sideways. The
morning and Friday evening fit a phone too.

The strip's panels are at least 110 pixels wide. They may be narrower if the screen is under about
390 wide when it's upright, or under about 630 wide or 360 high when it's sideways.

site/src/screens.tests lists the 29 sizes that are tested, and what is checked at each. The panels
are measured at eleven of them, and the fit of an entry's words and pictures at five. It also tries
24 sizes at random.

If the browser restarts its graphics, every picture comes back as it was, without a move or a
reload. test/graphics_restart.py does that to a real Chromium. Small pictures aren't redrawn when
the pixel density changes, which is a limit that the owner has accepted.

### Saving

The week is saved in your browser as you go, and a reload replays the same week. A save from an
earlier version still opens, and can go on to gossip. A tower's number always means the same people,
and a test keeps a fingerprint of all 999 casts.

If another tab has played on without this one hearing, a press here only brings it up to date. If
the saved week can't be read, the page says so and offers a new one. The old text is kept in the
browser, under "week.unread".

The owner has accepted two limits here. A killed browser may lose its last minute of moves, and the
notice that nothing can be saved may cover the buttons until it's dismissed.

## The code

| In site/src | What's there |
|-|-|
| rules/ | The tower, its people, the logbook, gossip and the week, with no vars or views |
| comic/ | The scripts of the strips, and which panel a window shows |
| words/ | The messages, the line under the window, and the endings |
| paint/ | Everything that's drawn on a canvas |
| views/, app.stet | The page |
| game.stet | The state. It saves only a tower's number and the moves, and replays them |
| playing.tests | The helpers that the page tests share |

A change to rules/casting.stet changes what each number means, and so any week that's been saved.
The fingerprints in rules/casting.tests then fail. Give a new casting new numbers, and leave those
be.

The page uses Stet's look, icons, dialog, tooltips and shortcuts. It leaves toasts, since what a
move achieved should stay on screen until the next one. It also leaves extra/zoomable, which would
stretch the canvas's pixels on Friday, where the game's own camera redraws them sharp.
