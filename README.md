# One Drop a Day

You wash the windows of a twelve-floor office tower, one column each morning. Behind the glass, six
small stories are going wrong, in wordless comic panels. Watch them, and write what you've seen in
the soap for whoever needs to know. On Friday evening the whole facade lights up, and shows what you
mended and what you missed.

It's a web page that draws on a 2D canvas, written in Stet. Stet's pages are experimental, and this
one has been tried only in Chromium.

    stet run --watch    # serves it, with Node 22.15 or later
    stet prove --thorough
    stet test --thorough --scripts

## How to play

Choose a column, by a click or with the keys A to E. You have from 9:00 until 10:00.

| Move | Key | Minutes | What it does |
|-|-|-|-|
| Lower | ↓ | 2 | Washes the next window down, and shows a panel of its strip. |
| Linger | L | 2 | Shows the next of the strip's three panels. Some strips end in news. |
| Tap | T | 1 | Gets you a look at that person's diary, which is the same every day. |
| Write | 1, 2, … | 3 | Puts news in the soap, where it lasts for 15 minutes or until ten. |
| Go home | H | | Ends the day. News keeps until tomorrow, and so does a half-read strip. |

A message never names its reader. Look for the same thing in two strips, or for a face in a thought.
Two of the six stories need an answer carried back. There are 999 towers, each cast from its number
out of nine plots, and the week is saved in your browser as you go.

## The rules it keeps

These are **proved**, for any cast and any moves, by the claims in site/src/rules. Looking up a room
in someone's timetable, which the claims share with the code, is only tested.

- **You never move upward within a day.** The seat also keeps to one column, and no day comes again.
- **Every stop costs whole minutes,** and at least one.
- **You can pass on only what you've witnessed.** Whatever is written had been shown at three
  earlier stops, and whoever a stop shows was in that room at that minute. Which scene they're shown
  in, and which stops count as watching it, are only tested.
- **People change their plans only when a message concerns them and they're there to read it.** The
  note was really written, on the window of the room that they were in, and hadn't dried. Someone
  who has read nothing keeps to their timetable.
- **News isn't lost on its reader.** If it's written while they're in the room, they read it,
  unless they already have. What they do next is only tested.
- A move that isn't allowed changes nothing.

These are **only tested**.

- That the moves above are allowed when they should be, at just those prices, and until ten.
- Which of a story's two people each piece of news concerns.
- That all six stories can be mended in one week. A test plays all 999 towers to a perfect end.
- That only the two people of a story ever share a room, and that no two people share an outfit.
- That each secret has a picture in common with its reader's trouble.
- The notebook, Friday's account of the week, saving, the keys and the phone layout. Page tests read
  back the words and figures, and a few pixels of the drawing.

The rest of the drawing was checked by eye. Tests check when a chime is chosen, but nobody has
listened to the sounds.

## Where the brief was silent

- Friday has a descent like any other day, and the facade is shown after it.
- A story is mended once its last message is read, even if the two can't meet until after Friday's
  shift. No story runs out before Friday.
- Soap that's still wet can be read after you've moved on, or gone home. You're told when it is.

## The code

| In site/src | What's there |
|-|-|
| rules/ | The tower, its people, the logbook and the week, with no vars or views |
| comic/ | The scripts of the strips, and which panel a window shows |
| words/ | The messages, the line under the window, and the endings |
| paint/ | Everything that's drawn on a canvas |
| views/, app.stet | The page |
| game.stet | The state. It saves only a tower's number and the moves, and replays them |

A change to rules/casting.stet changes what each number means, and so any week that's been saved.

The page uses Stet's look, icons, dialog, tooltips and shortcuts. It leaves toasts, since what a move
achieved should stay on screen until the next one. It also leaves extra/zoomable, which would
stretch the canvas's pixels on Friday, where the game's own camera redraws them sharp.
