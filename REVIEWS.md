# Reviews

## 2027-01-09, at 6a33d6b

Three bugs, all small. Two lose time, and need full storage. None loses a digit, note or strike.
Each was seen in the built site, in Chromium. Tiles are numbered from 0, as in the tests. Storage
was filled by writing another key of the same site.

### Bugs, worst first

1. **A held game loses its time when another tab is merely looked at.**
   - Input: open Gentle patch 2 in one tab. In a second tab, open Steady patch 1 for a few seconds,
     and go on to Gentle patch 1 without a reload. Fill the storage, leaving 20 characters. At 0:05,
     write 2 on tile 8, and the warning shows. At 0:35, go to Steady patch 1, again without a reload.
     Look at the first tab for five seconds, making no move, and come back to the second.
   - Right: Gentle patch 1 is still at 0:35. README.md says "If the browser won't save, the page
     holds the time as it holds work", and the page was never reloaded or closed.
   - Seen: New puzzle listed it at 0:35 before the look at the other tab, and at 0:05 after it. It
     opened with its 2, and its clock ran on from 0:05. All the time since the last move was gone.
2. **A first move that can't be saved erases the time that was already saved.**
   - Input: open Gentle patch 1, and make no move for 20 seconds. Fill the storage. Write 2 on
     tile 8, and the warning shows. Reload.
   - Right: the 2 is lost, as the warning says, and the clock runs on from 0:15 or later. That much
     was saved before storage filled, and README.md says that a blank board keeps its time and that
     a reload loses five seconds at most. The same steps without the move do keep the time.
   - Seen: a blank board at 0:00.
3. **A nudge that has gone comes back unasked.**
   - Input: on Gentle patch 1, write 5 on tile 8, and press Nudge. Erase the 5 with Delete, and the
     nudge goes. Write 5 there again.
   - Right: no nudge. README.md says that one "goes when any digit changes", and it wasn't asked for
     again. A mended slip in notes does stay away.
   - Seen: "The 5 on tile A isn't part of the solution" is back at once. So is an explanation: on a
     blank board press Nudge twice, write 3 on tile 3 and erase it, and "A is 1" shows again.

### For the owner to decide

These follow the rules as they're written, or no rule covers them, but they could hurt a player.

- **A time that nobody solved it in.** Take a game that was solved before there was a clock. Start
  over, and then Undo. It says "Solved in 0:01", also after a reload, and never again shows no time.
- **Full storage loses time with no warning.** With storage full and no move made, a reload at 0:31
  gave 0:00, and nothing had warned of it. The ticket's five seconds has no such exception.
- **Abandoned games crowd out finished times.** With 49 unfinished games saved, solve a puzzle, and
  write one digit in another. The solved one is forgotten at once, with its time. Only Start over,
  a game at a time, clears the unfinished ones.
- **The two-second gap errs both ways.** Five freezes of 0.8 seconds were all counted. A visible
  page that was kept busy for 1.5 seconds at a time counted 21 seconds of 25. No nudge took over
  0.2 seconds here, so it would take a very slow device.
- **After a crash, the bare address can open the wrong game.** Play Gentle patch 1, then Steady
  patch 1 for 20 seconds, and kill the browser. The bare address opened Gentle patch 1, and its
  clock ran. Steady's digit and time were safe, under New puzzle.
- **Two limits in README.md are as it says.** A blank board's time went after 50 more were looked
  at. When two tabs changed one puzzle while storage was full, the held digits went at a reload,
  after the warning.

### Tried, with nothing wrong

- Twelve puzzles of each level, among them three patches of the day and patch 99999999. A separate
  model traced the stretches from the drawn corners, and solved each by deduction. It then checked
  the combinations, fading, repeats, Fill notes and nudges through up to 150 random moves, and
  nudges finished each board.
- The clock through hiding, opening in the background, a reload, leaving the site and coming back,
  solving, Undo and Redo, and two windows on one puzzle.
- Killing the browser after 100 idle seconds, five times running, with two windows, and after a
  solve, and crashing just the tab. No digit was lost, and at most three seconds.
- 1,040 moves in one window while two others ticked and a fourth kept reloading. None was lost, and
  the clocks kept true time.
- Storage that's blocked, damaged times, and games that the page from before the clock had saved.
- Knotty patch 20270109 at 1:02:03 in 28 windows, from 280 to 1280 pixels wide. In each, the patch is
  as large as it was before the clock.

No other browser was tried, nor a real phone, sleep or screen reader.

## 2027-01-09, a second review, at e9f4e59

The code is as it was for the first review, whose three bugs are still open. That one looked at the
clock, storage and the rules. This one looked at touch, keys, small windows, links and many more
patches. It found four bugs in what the page shows, each seen in the built site, in Chromium. None
loses work or gives a wrong digit.

### Bugs, worst first

1. **A small sideways window has no patch at all.**
   - Input: open Gentle patch 1 at 390×360, which is about half of a phone's split screen. Or use
     320×180, which is a 1280×720 window zoomed to 400%.
   - Right: a patch that can be played. README.md says that in a sideways window the panel is beside
     it. At 360×390 it's 227 pixels wide. An earlier ticket let sideways windows stay as they were,
     but that was about tablets.
   - Seen: only the title and the panel, which says "Touch a tile". No tile shows, and there's none
     to scroll to. The patch is 15 pixels wide at 412×380, and 75 at 480×270.
2. **On a phone, asking Nudge again can seem to do nothing.**
   - Input: open Knotty patch 1 at 390×664, and tap Nudge. Scroll the advice down to the gold 26's
     combinations, as you would to work the tile out. Tap Nudge again.
   - Right: the reasoning comes into sight, as a new nudge does. README.md says "Ask again, and it
     gives the reasoning".
   - Seen: the panel looks the same, however often you tap. "A is 7" is there, but scrolled out of
     sight. Likewise, if you zoom in and pan away from tile A, asking again doesn't bring it back.
3. **An explanation outlasts Start over in another tab, and then doesn't follow.**
   - Input: open Gentle patch 1 in two windows. In the first, make the notes 5, 8 and 9 on tile 9,
     strike 29 and 56 from the green 11, and press Nudge twice. Start over in the second.
   - Right: the first window's nudge goes with its notes and strikes. README.md says that one goes
     "when you start over", and that each step follows from your digits, notes and strikes.
   - Seen: a blank board that still says "11 in 2, green: A is 8", above all four of that stretch's
     combinations, none struck. Five Undos in the first window leave the same thing, though there
     README.md lets a nudge stay.
4. **In a high-contrast theme, the chosen level's name can't be read.**
   - Input: turn on forced colors, as Windows' contrast themes do, and press New puzzle. Chromium's
     emulation was used.
   - Right: all four names can be read.
   - Seen: the chosen one is black on nearly black in the dark theme, and white on cream in the light.

### For the owner to decide

- **A held key acts again, though a held digit doesn't.** Holding N goes past the pointer and gives
  the digit away. Holding Backspace or Delete erases a digit and then the notes under it, which Undo
  brings back. Holding P switches Pencil on and off.
- **Start over is final after a reload.** README.md says "Undo brings back a cleared board", but not
  that a reload, or leaving the puzzle, empties Undo.
- **A 51st game costs the oldest unfinished one, with no warning.** That's as README.md says. One
  press of F in a new puzzle is enough.
- **Two quick taps on neighboring tiles zoom the board.** Tiles 30 and 39 of Knotty patch 1 are 17
  pixels apart at 390×844, so correcting a missed tap counts as a double tap.
- **On a short upright screen the controls are below the fold.** At 360×560 that's Pencil, Fill notes
  and Nudge, and at 320×480 the digits too.
- **Shift with the number pad may move the selection, and make no note.** It does if the keyboard
  reports an arrow, as Windows is known to with Num Lock on. That event was sent by hand. README.md
  promises a note with no such exception.
- **A screen reader can't follow the puzzle.** A tile's name gives its number and what's on it, but
  not a nudge's letter. Nothing says which tiles are in a stretch.

### Tried, with nothing wrong

- 32,476 patches, run natively, with every level's patch of the day for 2027 and 2028. Each was set
  and passed its second check. No total covered another or a digit, and the arrows reached every open
  tile. The most that one gave away was 9 digits on 37 tiles, in Gentle patch 20280627.
- 1,000 random clicks and taps, with reloads, Back and leaving the site, against a model of Undo
  and Redo.
- Fifty Knotty games with full notes. All came back, and a move took 40 ms. With the processor six
  times slower it took 200 ms, and the clock kept true time.
- A tap on each of Knotty patch 1's tiles, pinching, dragging, arrows while zoomed, and double
  presses on Nudge's offers and the dialogs' buttons.
- The keys after some twenty ways of moving or losing the focus, behind dialogs, with Caps Lock, and
  on Russian and Swiss layouts.
- Fifteen odd or broken links, Copy link from other folders, Back while Start over is asking, and
  twelve quick changes of puzzle.
- Going offline, and a setter that fails to load and then can.
- The patch of the day in six locales and time zones, and the date changing during a game.

No other browser was tried, nor a real phone, Windows or screen reader.
