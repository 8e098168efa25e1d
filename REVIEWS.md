# Reviews

## 2027-01-09, at a8d41c1
One small bug, in the gallery of paintings. None was found in the traffic, the stars or the rosette.

### The bug
**Forgetting one of two matching paintings deletes both.**
- *Input:* with nothing saved, click the spool of square beads in Two Bridges, and paint beads 1, 2 and 3 red. Choose Hearts, and paint the same three again. The gallery now has Painting 1 and Painting 2. Click Painting 2, and then Forget this painting.
- *Right answer:* Painting 1 is still there. README.md says that paintings are kept until you forget them, and the button names one. Someone who tidies away a spare copy means to keep the other.
- *What it did:* the gallery was empty, and still was after a reload. Nothing warned of that.

### For the owner to decide
Each of these was seen, and each could be what you want.
1. **Even shares isn't even beside tokens of more than twelve,** which is README.md's open question. It comes up with The Delta's own patterns, since Awning makes tokens of 22. Fold at 3, unfold at 18, and set the merge of three tracks to Even shares. Settled, square, hexagon and clover read 144, 96 and 94. With tokens of seven, in the ticket's case 7, each reads 99.
2. **A second tab overwrites a garden's saved presses and merges, with no warning.** Open The Delta in two tabs. In the first, place five presses and steer a merge. In the second, place one press and steer another merge. Reload the first and open The Delta: it has one press out, and its merge takes turns again.
3. **The advice for leaving free play costs the player their layout.** It says "Start over to play for stars", and that erases the garden's saved presses and merges, with no question and no undo. A reload also ends free play, and keeps them, but the page doesn't say so.
4. **The Island's rosette can take over five minutes by the hints,** where README.md said three and a half. Follow the hints to three stars, play for five minutes, and follow them to the rosette with five seconds between clicks. It came 307 seconds after the last click, and the worst of 30 randomly paced games took 431. It always came in the end.
5. **A phone on its side shows no advice and no ledger,** as at 844 by 390. So the line that says a spool is stopped, or counts down the seconds left, isn't there.
6. **A quick stroke on the easel leaves gaps.** A drag down one column, which the browser reported at three points, painted 3 of its 11 beads.

### What was tried
- **The proved rules, against counts kept outside the program.** There were 100 games of ten minutes, over all four gardens, with random presses, settings, stops and patterns, one of them a single color. The ledger always added up, no token was a pair, and one piece crossed a merge at a time. At most twelve got past a piece that waited. Once the tracks had drained, every cloth matched its ribbon and every tray had gone.
- **The hints,** 30 times in each garden, from fresh and from random layouts. They always led to three stars and then to the rosette.
- **The page, in Chromium:** pictures by day and night, the dialogs, the keyboard, 300 random steps, and windows from 320 by 568 to 1366 by 650. The middle of every spot, and the whole rim of every sign, picks the right thing.
- **Saving:** two tabs, full storage, saves that were cut short, and the same painting twice.
- **Not tried:** a real GPU, a real phone or the sound.
