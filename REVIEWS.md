# Reviews

## 2027-01-09, at 6a33d6b

Three bugs, all small. Two lose time, and need full storage. None loses a digit, note or strike.
Each was seen in the built site, in Chromium. Tiles are numbered from 0, as in the tests. Storage
was filled by writing another key of the same site.

### Bugs, worst first

1. **A held game loses its time when another tab is merely looked at.**
   - Input: open Gentle patch 2 in one tab. In a second tab, open Steady patch 1 for a few seconds,
     and go on to Gentle patch 1 without a reload. Fill the storage, leaving 20 characters. At 0:05,
     write 2 on tile 8, and the warning shows. At 0:35, go to Steady patch 1, again without a reload.
     Look at the first tab for five seconds, making no move, and come back to the second.
   - Right: Gentle patch 1 is still at 0:35. README.md says "If the browser won't save, the page
     holds the time as it holds work", and the page was never reloaded or closed.
   - Seen: New puzzle listed it at 0:35 before the look at the other tab, and at 0:05 after it. It
     opened with its 2, and its clock ran on from 0:05. All the time since the last move was gone.
2. **A first move that can't be saved erases the time that was already saved.**
   - Input: open Gentle patch 1, and make no move for 20 seconds. Fill the storage. Write 2 on
     tile 8, and the warning shows. Reload.
   - Right: the 2 is lost, as the warning says, and the clock runs on from 0:15 or later. That much
     was saved before storage filled, and README.md says that a blank board keeps its time and that
     a reload loses five seconds at most. The same steps without the move do keep the time.
   - Seen: a blank board at 0:00.
3. **A nudge that has gone comes back unasked.**
   - Input: on Gentle patch 1, write 5 on tile 8, and press Nudge. Erase the 5 with Delete, and the
     nudge goes. Write 5 there again.
   - Right: no nudge. README.md says that one "goes when any digit changes", and it wasn't asked for
     again. A mended slip in notes does stay away.
   - Seen: "The 5 on tile A isn't part of the solution" is back at once. So is an explanation: on a
     blank board press Nudge twice, write 3 on tile 3 and erase it, and "A is 1" shows again.

### For the owner to decide

These follow the rules as they're written, or no rule covers them, but they could hurt a player.

- **A time that nobody solved it in.** Take a game that was solved before there was a clock. Start
  over, and then Undo. It says "Solved in 0:01", also after a reload, and never again shows no time.
- **Full storage loses time with no warning.** With storage full and no move made, a reload at 0:31
  gave 0:00, and nothing had warned of it. The ticket's five seconds has no such exception.
- **Abandoned games crowd out finished times.** With 49 unfinished games saved, solve a puzzle, and
  write one digit in another. The solved one is forgotten at once, with its time. Only Start over,
  a game at a time, clears the unfinished ones.
- **The two-second gap errs both ways.** Five freezes of 0.8 seconds were all counted. A visible
  page that was kept busy for 1.5 seconds at a time counted 21 seconds of 25. No nudge took over
  0.2 seconds here, so it would take a very slow device.
- **After a crash, the bare address can open the wrong game.** Play Gentle patch 1, then Steady
  patch 1 for 20 seconds, and kill the browser. The bare address opened Gentle patch 1, and its
  clock ran. Steady's digit and time were safe, under New puzzle.
- **Two limits in README.md are as it says.** A blank board's time went after 50 more were looked
  at. When two tabs changed one puzzle while storage was full, the held digits went at a reload,
  after the warning.

### Tried, with nothing wrong

- Twelve puzzles of each level, among them three patches of the day and patch 99999999. A separate
  model traced the stretches from the drawn corners, and solved each by deduction. It then checked
  the combinations, fading, repeats, Fill notes and nudges through up to 150 random moves, and
  nudges finished each board.
- The clock through hiding, opening in the background, a reload, leaving the site and coming back,
  solving, Undo and Redo, and two windows on one puzzle.
- Killing the browser after 100 idle seconds, five times running, with two windows, and after a
  solve, and crashing just the tab. No digit was lost, and at most three seconds.
- 1,040 moves in one window while two others ticked and a fourth kept reloading. None was lost, and
  the clocks kept true time.
- Storage that's blocked, damaged times, and games that the page from before the clock had saved.
- Knotty patch 20270109 at 1:02:03 in 28 windows, from 280 to 1280 pixels wide. In each, the patch is
  as large as it was before the clock.

No other browser was tried, nor a real phone, sleep or screen reader.
