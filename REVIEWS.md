# Reviews

The three bugs below have since been fixed, and the owner has settled each of the questions. README.md
says what holds today.

## 2027-01-08, at db2cbc8

No fault was found in the rules or the saved week. There are two bugs in the layout, on small screens.

### What was tried

All of it was in Chromium, on the page as `stet run` serves it. Touch screens were emulated.

- Thirty whole weeks in thirty towers, about 4,000 moves, by the keys, at eight sizes and with reloads
  at random. After each move the page was compared with a separate model of the rules: the clock,
  who's at the window, the panels, the buttons, rumors, readings, People to watch and the tally. They
  always agreed.
- Double clicks and double taps on Go home, End the day, a column, Write, Start, Retry and the
  dialogs. A held Enter, Caps Lock, keys with Ctrl or Alt, and fourteen odd tower numbers.
- Two tabs, a question left open while the other tab played, full storage, saves that were empty, cut
  short or edited, and a save of 100,000 moves.
- About thirty screen sizes, dark mode, Friday's zoom and a story's page, and a new week after Friday.

### Bugs

**1. On a small screen the buttons are out of sight, and every move scrolls them away again.**

- Input: at 533 by 320, as on a small phone held sideways, choose D. Scroll down and press Lower.
- Right: README.md says that after every move the clock, the window, the strip, the line and the five
  buttons are all on screen. It makes no exception for size.
- Seen: after each move the page is at its top, the strip is cut off, and the line and all five
  buttons are below the screen. Lower is 462 to 517 pixels down. So each move needs another scroll.
  It's the same at 540 by 400 and 559 by 375, while 560 by 375 fits. Upright, at 320 by 454, the
  lower 55 of the buttons' 92 pixels are cut off.

**2. On a touch screen at 667 by 375, a descent is wider than the screen.**

- Input: turn on touch, at 667 by 375, and choose D.
- Right: the page fits, as README.md says of this size, and as it does with a mouse.
- Seen: the page is 685 pixels wide, so it can be dragged sideways, and the right edge cuts through
  the How to play button's icon. It's also 18 pixels too wide at 640 by 360 and 568 by 320. The five
  buttons stay in view, and the other four named sizes are fine.

### For the owner to decide

Each case begins a new week in tower 566.

- **Gossip can go while its entry stays.** The ticket says that it goes when the entry does. README.md
  adds that it goes when its person reads your news, and that still awaits your answer. On Monday
  choose C, lower five times, linger twice and gossip. On Tuesday choose C, lower five times and
  gossip. On Wednesday choose D, lower nine times and linger ten times. On Thursday choose E, lower
  twice and write. Mika is still listed, but Lee's words and the whisper have gone. They're no longer
  true, and the entry has Mika's new diary.
- **"Has read it" doesn't say which note.** On Monday choose D, linger twice, lower and linger twice.
  On Tuesday choose A, lower eleven times, write the cat, linger three times and write the ring. The
  line is "Uri has read it, and this story will end well!", though the ring, just written, means
  nothing to Uri. Only the strip and the notebook show that it was the cat.
- **On a phone, touching a pin spends the day's choice.** At 667 by 375 a pin's name is under 4 pixels
  high, so it can't be read. Touching it drops down its column at once, with no way back. On Monday
  choose D, lower three times, linger twice, gossip and go home, and then touch Uri's pin.

## 2027-01-08, a second look, at 850352f

One new bug was found, in the drawing. It loses no moves. The two bugs above are still open.

### What was tried

All of it was in Chromium, on the site that `stet build` makes. Touch and keyboard layouts were
emulated. Nobody has yet listened to the sounds, or tried a real phone or another browser.

- Twenty weeks in random towers, about 1,900 moves. The "below" marks and the order of People to
  watch were checked after each move. Friday's 120 verdicts, and which of 753 panels are "missed",
  were checked against what the week had shown, and Zoom was tried on every window. None was wrong.
- Six hard moments of a descent at 606 sizes, from 320 to 3440 wide, with a mouse and with touch.
  Friday and its three dialogs on four phone screens. Forced colors, and five notes on one window.
- Storage that's blocked, cleared in mid-week, or full and then freed. Back to a page that's out of
  date. Another tab changing towers under an open story or a zoom. Keys under an open dialog.
- The browser restarting its graphics, and a change of pixel density. The frame rate, and memory
  over five weeks without a reload.

### Bugs

**3. When the browser restarts its graphics, the strip and every picture in the notebook go blank.**

- Input: in tower 566 choose D, linger twice, lower, linger twice, lower twice, linger twice and
  gossip. Then restart the browser's graphics process, by the DevTools command
  `Browser.crashGpuProcess`. That stands in for a driver reset, or a phone taking back its memory.
- Right: the pictures come back when the browser restores the canvases, as the tower does. They're
  the puzzle's clues, and README.md says that the strip is on screen after every move and that an
  entry keeps its whisper.
- Seen: the tower is drawn again, but Tam's three panels, both pictures of news and Uri's whisper are
  empty frames, with no word of why. A tap leaves all six empty. The strip comes back at the next
  window, but the notebook's three are still empty during Tuesday's descent. A reload brings them back.

**More on bugs 1 and 2.** Bug 1 also cuts the buttons off at 500 high, at every width tried from 344
to 540. Bug 2 is at every sideways touch size tried from 600 to 740 wide, such as 740 by 360, and at
none from 768 up.

### For the owner to decide

- **The notice that nothing can be saved covers the buttons.** Block the site's data, and choose D at
  667 by 375. "Your changes couldn't be saved on this device" lies over Tap, Gossip, Lower and Go
  home. It covers three buttons at 844 by 390 and 940 by 700, and all five at 375 by 553. Dismiss
  clears it, and later moves don't bring it back.
- **"You knew, but never told" is also said of news that you wrote.** In tower 566 choose D, linger
  twice, lower, linger twice, lower four times, linger seven times and write the cat. Uri leaves as
  you write. Finish the week without writing again, and that's Friday's verdict on The Stowaway.
- **The letter keys need a Latin keyboard.** With a Russian layout, the D and L keys do nothing. On a
  French one, 1 needs Shift. The buttons still work.
- **Small pictures aren't redrawn for a sharper screen.** When the pixel density goes from 1 to 3, the
  tower is redrawn to match, but the strip and the notebook keep their old pixels, stretched.
