# Reviews

## 2027-01-08, at 151c488

**No bug was found.** I read the rules and the views, and drove the built site in Chromium. No other browser was tried, and nor was the sound.

- **Kept lines.** In 2,500 random clicks, drags, keys, Undos, Redos and hints, 494 reloads and changes of night each gave back the right line, tugs, hint and locks. A line also survived a crashed tab and a browser that quit. One of 92,400 steps came back in 170 ms, after 200 Undos and 200 Redos.
- **Stars** survived a reload at the moment of escape, and a second tab while the first was in the browser's cache.
- **The proved rules, against a separate model.** On 400 random roofs with up to 12 corners a side and 3 locks, the verdict, the lock that's named and the painted region all agreed. On 25 of them, following the owl escaped by safe steps, with every lock open.
- **Also tried:** 24 odd addresses, keys behind dialogs, Undo with a key held, Back in the middle of a drag or a run of keys, a finger that lifts outside the chart, and the workshop by touch.

### For the owner to decide

README.md names each of these gaps but the last. I saw each one, and they're listed worst first.

1. **A forgotten tab can wipe out a long line.** Open night 13 in two tabs. In the second, click (291, 291) and (174, 406), and close it. In the first, choose night 13 in the list: the pen stays at (0, 0), though the ticket has a night put back when it's opened "by any way". Tap Up, and the kept line is now that one step. The ticket does ask that the last change be kept. Should choosing the night that's showing open it again? After an escape, that choice also leaves the ending up.
2. **Full storage drops the whole line, and nothing says so.** On night 13, make the same two clicks, fill the site's storage, tap Down and reload. The pen is at (0, 0). The 408 steps that had been kept are removed, so that an older line can't win back a star. Is that the right trade?
3. **A browser that's killed loses the last strokes.** A stroke made 1 s before the kill was lost, and one made 10 s before was kept. The line from before the stroke came back.
4. **A link that's cut short opens an easier roof, with no warning.** `?roof=6_14x44.28x12_17x42.31x14&lo` is night 13 without its lock, and one click escapes. `&light=da` and `&light=dark.` both show the whole safe region.
5. **The finish can solve part of a maze.** On `?roof=2_2x60.4x0.6x60.8x0.10x60.12x0.14x60.16x0.18x60.20x0.48x60.49x54_1x60&light=dark`, reaching (471, 468) draws about 480 more steps for the player, for three stars.
6. **A reload straight after a long drag in the workshop loses the drag's end.** A corner that was dropped 7 ft in and 50 ft up came back at 20 and 38. The address lagged by at most 0.4 s.
7. **Back undoes only the last 49 edits in the workshop,** since Chromium keeps 50 entries. After 60 presses of Surprise me, the first draft was no longer in the history.
