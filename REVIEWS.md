# Reviews

## 2027-01-08, at 3512e31

Two small bugs were found. Nothing was wrong with the rules, the hints or "Single digits only".

### Bugs, worst first

**1. Double-clicking a picture in the gallery makes a move in that foam.**

- Input: with nothing saved, in a 1280x800 window, open `?foam=1`, press Foams, and double-click the
  middle of foam 13's picture. The clicks were 120 ms apart.
- Right: foam 13 opens unmarked, with "14 cells still need a number." The player only chose a foam,
  and hadn't yet seen its board.
- Seen: it opens with a wall popped, and says "The red 1 is crowded: it touches 2 different
  bubbles." The move is saved. That happened with 11 of the 36 pictures, and to half-played foams
  too. Most got no red, so the stray move is easy to miss, though Undo takes it back. A double tap
  on foam 3 at 390x780 does the same.

**2. The network can draw a contact as a broken line, or through another node.**

- Input: solve `?fresh=froth-471158` by hints.
- Right: one whole line joins the 6 to the 4 at the top right. SPEC.md has the side view draw the
  settled contacts, and README.md gives each one line.
- Seen: that line runs off the right edge of the picture, and leaves two loose ends.
- In `?fresh=froth-511505`, the line from the 9 to the 7 passes under the edge of a 3. That 3 then
  seems to have five lines, one of them to a 7 that it doesn't touch.
- Both are rare. Of 5,800 solved fresh foams, 3 had a line off the edge and 4 had one under a node.
  None of the 36 has either, at any step of its hints.

### For the owner to decide

- **The finale can seem to show a contact that isn't one.** In `?fresh=froth-326308`, the 1 inside
  the 5 rounds out until it presses on a 4. Outlines crossed in 14 of the 5,800 foams. README.md
  says that rounding is tested on only 47.
- **A search's link can open a foam that's already solved.** Solve `?fresh=spindrift-3`, and follow
  `?single-digits-from=spindrift-1`. README.md allows it, and says that a reload during a search
  does the same.
- **A killed browser loses its latest moves,** as README.md warns. It lost 5 of 8, which were made
  two seconds apart.
- **A saved fresh foam's numbers are trusted,** as README.md says. With one changed by hand, the
  page showed the wrong puzzle under the right name, and Hint did nothing. Only tampering led there.
- **Start over can't be undone once another foam has been opened.** It doesn't ask first, and it's
  between Redo and Hint.

### What was tried

The built site was driven in headless Chromium, by mouse, keys and a few touches.

- 2,080 random taps, drags, undos and hints, on the 36 and 16 fresh foams. The status and every
  bubble's count were compared with a separate model. Each foam was then reloaded, and finished by
  hints. A separate full search found just one answer to each of the 28 with up to 24 cells.
- 5,800 random fresh names, in a native build of the same code. Hints alone solved each, and every
  number stayed in its bubble as that rounded out.
- 40 Spindrifts with the box ticked. None had a number above 9, and the slowest took 6.9 s. Also
  "Next foam" from foam 35 on, a reload during a search, abandoning one, and the finale's colors,
  with and without reduced motion.
- 20 odd links, three tabs playing by turns, a frozen tab, and going Back after another tab's moves.
- Storage that's blocked, full or cut short, keys under a dialog, both mouse buttons at once, and
  every number's walls kept on the largest foams.

No other browser, real phone or screen reader was tried.

## 2027-01-08, second review, at da6f902

This looked where the review above didn't: browser settings, touch, failures, and whether hints tell
the truth. Three small bugs were found, and none loses progress. The code hasn't changed, so the two
bugs above are still open.

### Bugs, worst first

**1. In a high-contrast theme, kept walls and the Sound button can't be seen.**

- Input: turn on forced colors with a light theme, as a Windows contrast theme does. It was emulated
  here, at 1280x800. Open `?foam=13`, and right-click a few walls.
- Right: a kept wall is bolder than a faint one, since it stops a drag and the player has to know
  where it is. The numbers can be read, and all four buttons beside the heading show.
- Seen: each kept wall vanishes, white on white, while the faint ones still show. The numbers and
  their dots are white on pale pastel, and hard to read. The Sound button is blank space while the
  sound is on. A dark theme loses that button too, though its foam is fine.

**2. Without WebAssembly, a fresh foam waits for a connection that's already there.**

- Input: start Chromium with `--js-flags=--jitless`, which turns WebAssembly off, as some browsers'
  strict security settings do. Open `?fresh=suds-5`, with the server up.
- Right: the foam, or a status that says this browser can't make it. README.md has the message about
  a connection for code that can't be fetched, and doesn't say that a browser needs WebAssembly.
- Seen: "Blowing a fresh foam… It can’t start until there’s a connection.", and still that after a
  minute. Foam 1 could be solved in the same browser, so nothing hints at the real trouble.

**3. The foam and the network go blank when the browser's graphics restart.**

- Input: in Chromium with its GPU process on, open `?foam=13` at 390x780 with touch. Then end that
  process, as a driver reset does. DevTools' `Browser.crashGpuProcess` was used here.
- Right: both pictures come back, once the browser has given the canvases back.
- Seen: the browser gave the foam's canvas back within 6 seconds, but both were still empty after
  20, with "14 cells still need a number." under nothing. Hint brought back the foam, and only a
  move brought back the network.

### For the owner to decide

- **Pinching the foam makes a move, and doesn't zoom.** At 390x780, spreading two fingers from 40 to
  200 pixels apart in the middle of the foam popped and saved walls in 31 of the 36. The first finger
  counts as a drag, and a test has the second ignored on purpose. But someone who can't count the
  dots on a phone is likely to try it. Undo takes it back.
- **After foam 4, the toolbar lands where "Next foam" was,** at 390x664. A second tap 0.6 s later
  pressed Start over on a half-played foam 5. A quick double tap did no harm.
- **A wall that's gone still swallows taps.** Where a bubble has flowed round a faint wall, a tap on
  a blank cell near it doesn't let the cell go, and nothing says why. On foam 13 at 1280x800, that
  happened 19 pixels from the unseen wall. The middle of the cell works.
- **A visit's first pop is silent if it's made by a finger's drag,** which is what foam 1 asks for.
  The browser holds that note back, and starts it together with the next.
- **H gives no hint on a Russian keyboard layout,** though Ctrl+Z works there.

### What was tried

The built site was driven in headless Chromium, and its canvas calls were read back.

- 568 hints on the 36, from random correct marks that hints wouldn't have made. There was always
  one, and "Do it" gave the starred cell to the right bubble. For the 220 with up to nine loose
  cells, the words and rings were true of every way to fill the foam.
- 576 boards with random kept and popped walls, 327 of them with shut-off cells. The stripes and the
  lines between numbers matched a separate model, and every "?" was a provably distinct neighbor.
- 2,560 more half-played boards of foams 5 to 36, half of them with random pops. No line of the
  network left the picture, and just one grazed another node.
- Four foams in 22 windows, with touch and with a mouse, unmarked, hinted and solved. Everything
  stayed in view, and no button moved. Larger default fonts fit too, apart from 24 pixels at 360x640.
- The worker's files answering 404 or 503, or dropped, and then coming back. Also 60 searches
  abandoned in a row, and going Back after ticking the box. The page recovered from each.
- Enter held on Hint, a capital H, Ctrl+Z from a disabled button, a dialog opened during a touch,
  and a mouse release that never arrives.
- Kept walls chosen to slow the search for shut-off cells, and a hint and a full gallery with the
  processor slowed four times. Nothing held the page for more than a quarter of a second.

No other browser, real phone, real contrast theme or screen reader was tried.
