# Reviews

## 2027-01-09, a second review, at 782d4f4
Three bugs, all in the page. None was found in the traffic, the stars or the rosette. This review ran the built site in Chromium with native mouse, touch and key events, and looked where the one below didn't.

### The bugs
**1. A folding press's card is wrong about what the press saves, for many minutes after the traffic changes.**
- *Input:* with nothing saved, fold at socket 11 in Two Bridges. Click the merge of square and hexagon once, so that it keeps runs, reload, and play for five minutes. The press's card says "What leaves it takes 37% of the track that loose beads would." Now click the merge round to Take turns, play for ten minutes, and point at the press.
- *Right answer:* "It's saving almost nothing, since hardly any runs reach it", which is what the same layout's card says after a reload. The card speaks of now, and a player reads it to learn whether a merge has ruined the saving, which is the point of SPEC.md.
- *What it did:* it said 42% after one minute, 58% after five and 69% after ten.
- *The other way round:* fold at 11, play for five minutes with the merge taking turns, and then have it keep runs. Thirty seconds later the card still said that hardly any runs reach it. After ten minutes it said 54%, and after a reload 38%.
- *The plainest case:* play a new Two Bridges for five minutes, and give the round spool Checks, which can't be folded. Five minutes later the press at socket 1 said 59%, and after fifty minutes 87%. The dialog's own figure for Checks is 100%.

**2. The + key doesn't zoom in if it's typed with Shift,** as it is on the main keys of a US or UK keyboard.
- *Input:* open the page, hold Shift, and press the key that has = and +.
- *Right answer:* the view zooms in. README.md says that + and - zoom, and the help lists "Zoom in +".
- *What it did:* nothing, whether the focus was on the page or on a spot. Nor does = zoom. The number pad's + works, and so do - and ?. So on such a laptop, the keys can zoom out and never in.

**3. Working on a new painting can change an older one's place in the gallery.** This is small, and is kin to the last review's bug, which also needs two paintings to match.
- *Input:* with nothing saved, click the spool of square beads in Two Bridges, and paint beads 1 and 2 red. Choose Hearts, and paint beads 1, 2, 3 and 4 red.
- *Right answer:* Painting 1 still has two red beads there, and Painting 2 is the new one, with four. Painting 1 was never chosen again.
- *What it did:* Painting 1 had the four and was shown as chosen, and Painting 2 had the two. Neither picture was lost.

### For the owner to decide
Each of these was seen, and each could be what you want.
1. **A slip in the ribbon dialog paints a bead, which ends the game for stars.** At 390 by 664, the easel fills the bottom of the dialog, and a swipe there to scroll down paints and doesn't scroll. At 1366 by 768, a double click on the diamond loom in Two Bridges opens the dialog and lands on the easel. Both started free play and saved a painting.
2. **On an upright phone, a newcomer's third hint is off the screen.** At 390 by 664, follow the first two. The ring for "Pick Unfold, then click here" is beyond the right edge, and only the first third of its label shows.
3. **A finger can't read a press's card without changing the press.** A tap takes it back, and so does a long hold, once it's lifted.
4. **After a click on a garden's tab, the arrow keys change the garden and don't look around,** even once the wheel has zoomed in. A test asks for this, but it ends the game in play, and README.md and the help say only that the arrows look around.
5. **A click on the line between two beads of the easel paints both.** That was 2 of 150 clicks at random places.

### What was tried
- **The proved figures, as the built page shows them:** fifteen minutes in each garden, with random presses and settings, read every second. The ledger always added up, the looms' rates added up to the gauge, and the gauge kept pace with the ledger's count of woven beads.
- **Eight hours of play,** on a quickened clock. The Delta's frames took no longer than at the start, without drawing. The Island's picture and cloth were still right, on a software GPU.
- **The sound,** by counting the notes that the page starts: on, off, paused, in fast forward and after starting over.
- **A browser that blocks storage.** The game plays, gives its stars, and says that it couldn't save.
- **Every spot's card in every garden,** in nine windows from 360 by 640 to 1366 by 650. None ran more than 12 pixels off the window or under a bar.
- **Input:** taps, a pinch, double clicks, strokes that end outside the easel or the dialog, keys inside dialogs, and a gallery of 100 paintings.
- **Not tried:** a real GPU, a real phone, a physical keyboard, another browser, or listening to the sound.

## 2027-01-09, at a8d41c1
One small bug, in the gallery of paintings. None was found in the traffic, the stars or the rosette.

### The bug
**Forgetting one of two matching paintings deletes both.**
- *Input:* with nothing saved, click the spool of square beads in Two Bridges, and paint beads 1, 2 and 3 red. Choose Hearts, and paint the same three again. The gallery now has Painting 1 and Painting 2. Click Painting 2, and then Forget this painting.
- *Right answer:* Painting 1 is still there. README.md says that paintings are kept until you forget them, and the button names one. Someone who tidies away a spare copy means to keep the other.
- *What it did:* the gallery was empty, and still was after a reload. Nothing warned of that.

### For the owner to decide
Each of these was seen, and each could be what you want.
1. **Even shares isn't even beside tokens of more than twelve,** which is README.md's open question. It comes up with The Delta's own patterns, since Awning makes tokens of 22. Fold at 3, unfold at 18, and set the merge of three tracks to Even shares. Settled, square, hexagon and clover read 144, 96 and 94. With tokens of seven, in the ticket's case 7, each reads 99.
2. **A second tab overwrites a garden's saved presses and merges, with no warning.** Open The Delta in two tabs. In the first, place five presses and steer a merge. In the second, place one press and steer another merge. Reload the first and open The Delta: it has one press out, and its merge takes turns again.
3. **The advice for leaving free play costs the player their layout.** It says "Start over to play for stars", and that erases the garden's saved presses and merges, with no question and no undo. A reload also ends free play, and keeps them, but the page doesn't say so.
4. **The Island's rosette can take over five minutes by the hints,** where README.md said three and a half. Follow the hints to three stars, play for five minutes, and follow them to the rosette with five seconds between clicks. It came 307 seconds after the last click, and the worst of 30 randomly paced games took 431. It always came in the end.
5. **A phone on its side shows no advice and no ledger,** as at 844 by 390. So the line that says a spool is stopped, or counts down the seconds left, isn't there.
6. **A quick stroke on the easel leaves gaps.** A drag down one column, which the browser reported at three points, painted 3 of its 11 beads.

### What was tried
- **The proved rules, against counts kept outside the program.** There were 100 games of ten minutes, over all four gardens, with random presses, settings, stops and patterns, one of them a single color. The ledger always added up, no token was a pair, and one piece crossed a merge at a time. At most twelve got past a piece that waited. Once the tracks had drained, every cloth matched its ribbon and every tray had gone.
- **The hints,** 30 times in each garden, from fresh and from random layouts. They always led to three stars and then to the rosette.
- **The page, in Chromium:** pictures by day and night, the dialogs, the keyboard, 300 random steps, and windows from 320 by 568 to 1366 by 650. The middle of every spot, and the whole rim of every sign, picks the right thing.
- **Saving:** two tabs, full storage, saves that were cut short, and the same painting twice.
- **Not tried:** a real GPU, a real phone or the sound.
