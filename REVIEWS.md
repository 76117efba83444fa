# Reviews

## 2027-01-08, at 3512e31

Two small bugs were found. Nothing was wrong with the rules, the hints or "Single digits only".

### Bugs, worst first

**1. Double-clicking a picture in the gallery makes a move in that foam.**

- Input: with nothing saved, in a 1280x800 window, open `?foam=1`, press Foams, and double-click the
  middle of foam 13's picture. The clicks were 120 ms apart.
- Right: foam 13 opens unmarked, with "14 cells still need a number." The player only chose a foam,
  and hadn't yet seen its board.
- Seen: it opens with a wall popped, and says "The red 1 is crowded: it touches 2 different
  bubbles." The move is saved. That happened with 11 of the 36 pictures, and to half-played foams
  too. Most got no red, so the stray move is easy to miss, though Undo takes it back. A double tap
  on foam 3 at 390x780 does the same.

**2. The network can draw a contact as a broken line, or through another node.**

- Input: solve `?fresh=froth-471158` by hints.
- Right: one whole line joins the 6 to the 4 at the top right. SPEC.md has the side view draw the
  settled contacts, and README.md gives each one line.
- Seen: that line runs off the right edge of the picture, and leaves two loose ends.
- In `?fresh=froth-511505`, the line from the 9 to the 7 passes under the edge of a 3. That 3 then
  seems to have five lines, one of them to a 7 that it doesn't touch.
- Both are rare. Of 5,800 solved fresh foams, 3 had a line off the edge and 4 had one under a node.
  None of the 36 has either, at any step of its hints.

### For the owner to decide

- **The finale can seem to show a contact that isn't one.** In `?fresh=froth-326308`, the 1 inside
  the 5 rounds out until it presses on a 4. Outlines crossed in 14 of the 5,800 foams. README.md
  says that rounding is tested on only 47.
- **A search's link can open a foam that's already solved.** Solve `?fresh=spindrift-3`, and follow
  `?single-digits-from=spindrift-1`. README.md allows it, and says that a reload during a search
  does the same.
- **A killed browser loses its latest moves,** as README.md warns. It lost 5 of 8, which were made
  two seconds apart.
- **A saved fresh foam's numbers are trusted,** as README.md says. With one changed by hand, the
  page showed the wrong puzzle under the right name, and Hint did nothing. Only tampering led there.
- **Start over can't be undone once another foam has been opened.** It doesn't ask first, and it's
  between Redo and Hint.

### What was tried

The built site was driven in headless Chromium, by mouse, keys and a few touches.

- 2,080 random taps, drags, undos and hints, on the 36 and 16 fresh foams. The status and every
  bubble's count were compared with a separate model. Each foam was then reloaded, and finished by
  hints. A separate full search found just one answer to each of the 28 with up to 24 cells.
- 5,800 random fresh names, in a native build of the same code. Hints alone solved each, and every
  number stayed in its bubble as that rounded out.
- 40 Spindrifts with the box ticked. None had a number above 9, and the slowest took 6.9 s. Also
  "Next foam" from foam 35 on, a reload during a search, abandoning one, and the finale's colors,
  with and without reduced motion.
- 20 odd links, three tabs playing by turns, a frozen tab, and going Back after another tab's moves.
- Storage that's blocked, full or cut short, keys under a dialog, both mouse buttons at once, and
  every number's walls kept on the largest foams.

No other browser, real phone or screen reader was tried.
