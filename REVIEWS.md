# Reviews

## 2027-01-08, at 151c488

**No bug was found.** I read the rules and the views, and drove the built site in Chromium. No other browser was tried, and nor was the sound.

- **Kept lines.** In 2,500 random clicks, drags, keys, Undos, Redos and hints, 494 reloads and changes of night each gave back the right line, tugs, hint and locks. A line also survived a crashed tab and a browser that quit. One of 92,400 steps came back in 170 ms, after 200 Undos and 200 Redos.
- **Stars** survived a reload at the moment of escape, and a second tab while the first was in the browser's cache.
- **The proved rules, against a separate model.** On 400 random roofs with up to 12 corners a side and 3 locks, the verdict, the lock that's named and the painted region all agreed. On 25 of them, following the owl escaped by safe steps, with every lock open.
- **Also tried:** 24 odd addresses, keys behind dialogs, Undo with a key held, Back in the middle of a drag or a run of keys, a finger that lifts outside the chart, and the workshop by touch.

### For the owner to decide

README.md names each of these gaps but the last. I saw each one, and they're listed worst first.

1. **A forgotten tab can wipe out a long line.** Open night 13 in two tabs. In the second, click (291, 291) and (174, 406), and close it. In the first, choose night 13 in the list: the pen stays at (0, 0), though the ticket has a night put back when it's opened "by any way". Tap Up, and the kept line is now that one step. The ticket does ask that the last change be kept. Should choosing the night that's showing open it again? After an escape, that choice also leaves the ending up.
2. **Full storage drops the whole line, and nothing says so.** On night 13, make the same two clicks, fill the site's storage, tap Down and reload. The pen is at (0, 0). The 408 steps that had been kept are removed, so that an older line can't win back a star. Is that the right trade?
3. **A browser that's killed loses the last strokes.** A stroke made 1 s before the kill was lost, and one made 10 s before was kept. The line from before the stroke came back.
4. **A link that's cut short opens an easier roof, with no warning.** `?roof=6_14x44.28x12_17x42.31x14&lo` is night 13 without its lock, and one click escapes. `&light=da` and `&light=dark.` both show the whole safe region.
5. **The finish can solve part of a maze.** On `?roof=2_2x60.4x0.6x60.8x0.10x60.12x0.14x60.16x0.18x60.20x0.48x60.49x54_1x60&light=dark`, reaching (471, 468) draws about 480 more steps for the player, for three stars.
6. **A reload straight after a long drag in the workshop loses the drag's end.** A corner that was dropped 7 ft in and 50 ft up came back at 20 and 38. The address lagged by at most 0.4 s.
7. **Back undoes only the last 49 edits in the workshop,** since Chromium keeps 50 entries. After 60 presses of Surprise me, the first draft was no longer in the history.

## 2027-01-08, at 81f8dac

**Two small bugs were found. Each costs a tug, which can't be undone.** I read the code, and drove the built site in Chromium alone, looking where the review above didn't. A point is (Pip's steps, Bruno's steps).

### Bugs, worst first

1. **Double-clicking a night in the list draws on its chart, and can wake the guard.**
   - Input: in a 1366×657 window, open night 12 and click (200, 0), (60, 65), (0, 300), (30, 33) and (0, 0), which leaves 168 steps and two tugs. Open night 1, press Nights, and double-click the middle of night 12's tile.
   - Right answer: the same 168 steps and two tugs, as a single click gives. The player only chose a night, and README.md says that opening one, by any way, puts its line back step for step.
   - What it did: the line grew to 191 steps, and the reading was "The guard is awake". After Undo and a reload, it still was. Only Start over gets that star back, and that loses the line.
   - With nothing kept, the same double click cost a tug on nights 4, 8 and 12 at that size, and on 4, 8, 12 and 16 at 1920×945. A double tap did on nights 5 to 8 at 390×800.
2. **Cutting a corner by 2 steps strands the knot, and costs a tug.**
   - Input: on night 13, click (240, 250). Drag the knot, a step at a time, straight to (258, 290) and then straight to (230, 320). The pointer is never more than 2 steps outside the pale path.
   - Right answer: no tug, and the pen slides along the edge. How to play says "Brushing an edge is free", and README.md has a tug for pulling more than 14 steps past an edge.
   - What it did: the pen stayed at (259, 290), and the reading became "Guard wakes in 2 tugs", by mouse and by finger. The same drag by (262, 292) to (232, 323) is free.

### For the owner to decide

- **High contrast hides the bubble,** which the dark nights' caption says to watch. With forced colors, light or dark, the gauge's tube is empty, though its words still give the gap. Chromium's automatic dark theme nearly hides the bubble too, and makes the unsafe region almost as pale as the path.
- **The workshop is 357 px wide on a narrower phone.** At 320×568, Bruno's + is nearly all off the screen.
- **A scribble makes the lantern very slow.** On night 5, with no GPU, a move took 0.2 s after 2,000 steps of random jitter, and 2 s after 10,000, which I put in as kept lines. A shaky drag along night 15's whole route stayed at about 40 ms a move or less.

### Tried, with nothing else wrong

- **The route check, against the roof itself and not its footholds.** It agreed on 1,500 roofs, each within a foot of slack of the other verdict.
- **Sound:** which notes start for a climb, a tug, Undo, Redo, Start over, an escape, a replay and the next night, and after muting in another tab. I didn't listen to them.
- **Layout:** the chart stayed put as the caption changed, in some 700 desktop window sizes. I also looked at short phones, a tablet and reduced motion.
- **Hosting and history:** the site in a folder, and as index.html. Climb it, +, another drag or a night straight after a long drag in the workshop lost nothing. Back and then Forward lost the drag's end, as the reload in gap 6 above does.
- **Input:** a stylus, two mouse buttons, the wheel in the middle of a drag, Undo on a Russian keyboard, and an escape behind a dialog.
- **Stars:** a worse escape keeps the best, and the page says so when full storage can't keep them.
