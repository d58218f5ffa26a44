# Reviews

## 2027-01-08, at db2cbc8

No fault was found in the rules or the saved week. There are two bugs in the layout, on small screens.

### What was tried

All of it was in Chromium, on the page as `stet run` serves it. Touch screens were emulated.

- Thirty whole weeks in thirty towers, about 4,000 moves, by the keys, at eight sizes and with reloads
  at random. After each move the page was compared with a separate model of the rules: the clock,
  who's at the window, the panels, the buttons, rumors, readings, People to watch and the tally. They
  always agreed.
- Double clicks and double taps on Go home, End the day, a column, Write, Start, Retry and the
  dialogs. A held Enter, Caps Lock, keys with Ctrl or Alt, and fourteen odd tower numbers.
- Two tabs, a question left open while the other tab played, full storage, saves that were empty, cut
  short or edited, and a save of 100,000 moves.
- About thirty screen sizes, dark mode, Friday's zoom and a story's page, and a new week after Friday.

### Bugs

**1. On a small screen the buttons are out of sight, and every move scrolls them away again.**

- Input: at 533 by 320, as on a small phone held sideways, choose D. Scroll down and press Lower.
- Right: README.md says that after every move the clock, the window, the strip, the line and the five
  buttons are all on screen. It makes no exception for size.
- Seen: after each move the page is at its top, the strip is cut off, and the line and all five
  buttons are below the screen. Lower is 462 to 517 pixels down. So each move needs another scroll.
  It's the same at 540 by 400 and 559 by 375, while 560 by 375 fits. Upright, at 320 by 454, the
  lower 55 of the buttons' 92 pixels are cut off.

**2. On a touch screen at 667 by 375, a descent is wider than the screen.**

- Input: turn on touch, at 667 by 375, and choose D.
- Right: the page fits, as README.md says of this size, and as it does with a mouse.
- Seen: the page is 685 pixels wide, so it can be dragged sideways, and the right edge cuts through
  the How to play button's icon. It's also 18 pixels too wide at 640 by 360 and 568 by 320. The five
  buttons stay in view, and the other four named sizes are fine.

### For the owner to decide

Each case begins a new week in tower 566.

- **Gossip can go while its entry stays.** The ticket says that it goes when the entry does. README.md
  adds that it goes when its person reads your news, and that still awaits your answer. On Monday
  choose C, lower five times, linger twice and gossip. On Tuesday choose C, lower five times and
  gossip. On Wednesday choose D, lower nine times and linger ten times. On Thursday choose E, lower
  twice and write. Mika is still listed, but Lee's words and the whisper have gone. They're no longer
  true, and the entry has Mika's new diary.
- **"Has read it" doesn't say which note.** On Monday choose D, linger twice, lower and linger twice.
  On Tuesday choose A, lower eleven times, write the cat, linger three times and write the ring. The
  line is "Uri has read it, and this story will end well!", though the ring, just written, means
  nothing to Uri. Only the strip and the notebook show that it was the cat.
- **On a phone, touching a pin spends the day's choice.** At 667 by 375 a pin's name is under 4 pixels
  high, so it can't be read. Touching it drops down its column at once, with no way back. On Monday
  choose D, lower three times, linger twice, gossip and go home, and then touch Uri's pin.
