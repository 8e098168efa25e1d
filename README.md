# Seven Blue, Then Three Red

This is a puzzle game about packing things small. Spools send patterned ribbons of beads over narrow bridges to looms, which weave whatever arrives. A token saying seven blue takes less room than seven blue beads, so you have a few presses that fold runs into tokens and unfold them again. Merges interleave ribbons and break up their runs, so where you put a press matters. It has four gardens, is written in Stet, and is drawn in the browser by WebGPU.

## Running it
You need Stet, and a browser that has WebGPU. Run these in the project's folder.

    stet run      # serves the game at http://127.0.0.1:8080
    stet prove    # proves the claims
    stet test     # needs Chromium, and takes about ten minutes

## A first game
The game opens in Two Bridges, with three presses out and three in hand. The top bridge flows and the bottom one is jammed, so the gauge at the top reads about 800 beads a minute.

1. Click the flagstone in the ring marked "Fold here". A press appears, and folds the square beads into tokens.
2. The ring moves to the hexagon beads' track. Click there too.
3. Click Unfold, at the bottom left, and then the ring beyond the bottom bridge. You now have 0 in hand.
4. Press Q for fast forward. Within a minute the gauge passes 900, 1,000 and 1,120, and you have all three stars.

Now click the bulb for hints that lead to the rosette, or pick another garden from the tabs. Point at a spool, a flagstone, a merge or a loom to read its card, and press ? for the help and the keys. Turn the sound on to hear each token as a note. Night falls every four minutes.

## The rules
A *piece* is a loose bead or a token, a *stretch* is one section of track, and a *tick* is a sixtieth of a second of play. A *game* lasts until you reload, start over or open another garden. A garden runs for a while before it opens. That time counts as play, and paused time doesn't.

Each section ends by saying how its rules are checked. What's *proved* holds whatever the player does. What's *proved of one step* holds of, say, a press's work for one tick. That a tick takes each step once, and does nothing else to a press, a spool, a loom, a turn or a share, is only tested. So is that the page shows and saves what the game works out, and runs sixty ticks a second. The proofs say nothing of a call that panics or never ends.

### Beads and tracks
A loose bead takes one bead's length of track. A token takes 2.2, or 2.8 if its count has two digits, and counts up to 99, so a pair is never folded. A bridge is about a third as fast as other track. A loom can pick a token apart by itself, but slowly.

1. **No bead is made or lost.** The beads sent equal the loose beads, plus the counts on tokens, plus the beads already woven. A bead that's on its way is on a track, or inside a press, a tray or a loom.
2. **Each ribbon is rebuilt in its original order.** A loom's cloth is always the start of what its spool sent, and is all of it once the tracks are clear. The record of what was sent is never rewritten.
3. **No token takes more track than the beads that it replaces.**
4. **No piece overlaps the one in front,** except inside a press or its tray. Distances are along the track, so corners may touch on a bend.
5. The front piece on a stretch is held up only by a merge where it isn't its turn, by the end of its stretch, or by a piece that it has caught up with.
6. A loom takes the next bead as soon as it's free, which is within 26 ticks of the last.
7. The ledger gives the beads that are sent, loose, on tokens and already woven. One or two beads inside a press, a tray or a loom count as loose, and its window shows them so. Three or more count as on a token.

The lengths and rules 1 to 4 are proved, and rules 5 and 6 and the ledger's numbers are proved of one step. It's only tested that two pieces stay apart as they take different branches of a fork, and that tracks and looms go at their speeds. It's also only tested that traffic keeps moving and everything arrives in the end, in all four gardens with random presses, patterns and stops.

### Presses
Click a flagstone to place a press in its socket. Click the press to take it back, or to swap it if you've picked the other kind. No more presses can be out than the garden gives you. One that's taken back is in your hand at once. It leaves a gray tray, from which its beads roll on loose, and which goes as soon as it's empty and the pieces in it are apart.

**A folding press lets its run go when its wait is up, or when a piece arrives that can't join it.** That's never sooner, and it's only later if there's no room. Three or more beads leave as one token. An unfolding press lets out a bead whenever it has one and there's room.

The wait is 0.25 seconds, and 0.15 more for each piece that's held up beyond the press, up to 2.5. That's any piece that's slowed or standing, even at the door of a loom or a press. The press counts them along its run's own route, on every stretch that begins less than 30 beads away. While it's empty, it shows the longest queue that its next run could meet.

**A folding press's card gives what it holds, its wait, and its saving over the last 60 seconds of play.** The saving is the track which the pieces that left it in that time take, as a share of what their beads would take loose, and is brought up to date at each tick. At 90% or more, it's saving almost nothing. A press that's placed or swapped starts afresh, and has only just begun until it has passed 20 beads. After that, if the minute has fewer than 20, the card says that they're too few to tell.

It's proved that no more presses are out than you have, and that each is in a socket. It's proved of one step that a press counts its queue, waits and lets beads out just so, that it counts just the beads and track that left it in its last minute, and that a tray goes when it's clear. That its card and dial give that wait is only tested. So are the card's words for the saving, against a plain record of games played at random.

### Merges
Pieces wait at a line, with their noses 1.5 beads short of a merge, and cross one at a time, clear of those that wait. One track has its turn at a time. When a piece finishes crossing, the turn goes on if that track's next piece is already waiting at the line and the merge's setting allows another. Otherwise it ends, and the piece that has waited longest goes. Two that reach the line within a tick of each other may go in either order.

Click a merge, or the sign beside it, to step through its settings in this order, and round again. Only the player steers a merge. That costs or moves no press, changes no turn or share, and doesn't start free play. A new setting applies the next time a piece finishes crossing, and the turn's earlier pieces and beads still count.
- **Take turns** gives each track one piece a turn, and every merge starts so. Its sign is two unlike beads.
- **Keep runs** lets a turn go on while the next piece has the same ribbon and color as the one that just crossed, up to twelve pieces. Its sign is three beads alike.
- **Favor** lets one track's turn go on for up to three pieces, and the others get one. It comes once for each incoming track, in the order of their topmost spools. Its sign is an arrow, and the favored track has stripes beside it.
- **Even shares** lets a turn go on until it has carried its track's share or more, in any mix of tokens and loose beads, whatever their ribbon and color. The share is the beads in the largest piece that has crossed from any other track since this track's last turn, under any setting, or one if none has. Nothing over or short is carried to a later turn. Its sign is an equals sign.

**No track is shut out.** While a piece waits at the line, at most twelve from each other track go over it first, however the settings change. So a turn under Even shares also ends once twelve of its pieces have gone over while another track's piece waited. Those that went while nothing waited don't count toward the twelve. The rest of that share is lost, so beside tokens of more than twelve, loose beads can get less than an even share.

It's proved that pieces cross one at a time and stay clear, that at most twelve get past one that waits, and that steering is the player's alone and leaves the presses, turns, shares and free play as they were. It's proved of one step that the right piece goes, that a turn ends just when it should, and that a crossing raises the other tracks' shares and a turn's end resets its own. No other step ends a turn or changes a share. It's only tested that a waiting piece does go in the end, that busy tracks take strict turns, and that clicks step through the settings in order. Tests also compare shares with a plain record of all that has crossed, and check the rates and the order of pieces under Even shares in Two Bridges and The Delta.

### Spools and paintings
A spool sends only the next bead of its pattern, and only while it's running. It sends one as soon as it's threaded and there's room, and threading takes 11 to 51 ticks. Only the player stops a spool, and one that's waiting behind a queue is running. The shape in its middle stays upright as it turns, like the one on its loom, and goes dull while it's stopped.

Click a spool or its loom to stop it, choose another pattern or paint your own. **Once a pattern is changed, the rest of that game is free play,** which earns no stars or rosette. Stopping a spool doesn't start free play.

Paintings are kept below the ready-made patterns, for any spool in any garden, until you forget them. **A painting changes or goes only when it's the one that's chosen,** however alike two look. It's chosen for a spool by clicking it there, or by beginning it there, and nothing else is then shown as chosen. Painting on the easel changes that one, or begins a new one at the end if none is chosen. It stops being chosen when the game ends, when that spool is given another pattern, or when it's forgotten, or changed at another spool or in another tab. If it's forgotten or changed elsewhere, the spool goes on sending what it had.

It's proved that only the player stops a spool, and that free play lasts. What a spool sends, and when, is proved of one step. It's proved that painting or forgetting touches just the painting that's named, leaves the rest in order, and never gives two the same id. That the page names the one that you chose is only tested, at two spools in two tabs.

### Stars and the rosette
The gauge's number and bar are the beads woven in the last 60 seconds of play, brought up to date once a second. The smaller figure, marked as the rate just now, is the last 20 seconds' beads times three, and earns nothing. Each loom shows the beads that it wove in the gauge's minute, beside it and on its card. They add up to the gauge's number, and one that's short of the rosette's goal is marked.

**A star is earned when the gauge's number meets its goal. The rosette is earned when every loom meets the rosette's goal, with few presses out.** Meeting a goal exactly is enough, and a tray isn't a press. The rosette needs no stars first. It's announced the first time that it's earned, and is shown on the garden's tab. Neither is ever taken away.

| Garden | Presses | Goals for stars | Rosette's goal | Rosette's presses, at most |
|-|-|-|-|-|
| Two Bridges | 6 | 900, 1,000 and 1,120 | 165 | 4 |
| The Confluence | 5 | 400, 560 and 690 | 65 | 4 |
| The Island | 6 | 700, 900 and 1,000 | 140 | 3 |
| The Delta | 7 | 850, 1,100 and 1,250 | 165 | 6 |

**A stopped spool holds back both prizes, and too many presses hold back the rosette,** until the gauge's whole minute and the time since are clear of them. That takes 60 seconds of play, and up to one more until the gauge is next brought up to date. The gauge goes on measuring meanwhile. A spool that's stopped and started within one pause costs nothing, and nor does a press that's placed and taken back within one.

It's proved that the gauge's two figures and the looms' rates are what was really woven, that the five ribbons' rates add up to the gauge's number, and that each prize is earned just when these rules say. That needs a garden's three goals to rise, which is only tested. It's also only tested that a garden with four looms weaves nothing of a fifth ribbon, and that a worse game takes no saved star away.

### Hints and advice
The bulb turns hints on and off. They lead to a garden's stars, with every merge taking turns. Once its three stars are saved they lead to its rosette, with its merges set and spare presses taken back.

A hint's whole label is always in the window and clear of the bars, at any zoom. It stands on top of its ring, or under it if there's no room. While the ring's middle is out of view, the label is at the nearest edge, with an arrow that points to it. A hint never moves the view, and is drawn over the card of any other spot.

The line of advice is about the rosette between saving the third star and saving the rosette, and otherwise about stars. It gives the first of these that applies.
- For stars, that's free play, this game's having all three, a stopped spool, the seconds left, or what to try next.
- For the rosette, it's free play, a stopped spool, too many presses, the seconds left, or its terms and the slowest loom.

All of this is only tested, and a hint's label is tried in four sizes of window as the view is moved at random. The hints' answers earn each garden's three stars within 150 seconds, and its rosette within 150 seconds in a new garden. Following the hints from three stars earns the rosette too, but can take over five minutes in The Island, where a queue of tokens has to clear.

### What's saved
The browser keeps your stars, rosettes and paintings, and each garden's presses and merges. When you come back, a garden's presses and merges are as you left them, and have been while it ran before it opened. Its spools are running their usual patterns. So a reload ends free play, and keeps the presses and merges. Start over erases them, which puts the presses back as they first were, and has every merge take turns.

Of two tabs on one garden, the last to save its presses wins, and likewise its merges.

All of this is only tested, with reloads, other gardens and other patterns in between. So is that older saves still open, and that a gallery which was saved without ids opens whole and in order.

### Clicking and looking around
A click that's within reach of both a flagstone and a merge goes to the flagstone, unless it's within 0.8 beads of the merge's very middle. No sign is within a flagstone's reach.

A double click or double tap on a spool or a loom just opens its dialog. A second click or tap does nothing if it goes down within half a second and 20 pixels of where the one that opened the dialog was lifted, paused or not. Other clicks, and the keys, work at once.

Drag to look around, and scroll or pinch to zoom. The arrow keys, + and - do the same, and Tab brings each spot into view. But while a garden's tab has the focus, the left and right arrows change the garden. Both + and = zoom in however they're typed, except that with Ctrl or Command they're the browser's.

Once you've moved the view in any of those ways, resizing the window keeps your zoom and the place that's midway between the bars, as far as the limits on zooming and dragging allow. Until then it fits the garden. Opening a garden or starting over resets the view. The controls fit windows from 320 pixels wide, but a sideways window up to 880 pixels wide shows no advice or ledger.

All of this is only tested. Double clicks are tried on every spool and loom of Two Bridges, and each side of both limits on one loom.

## Other checks and limits
That the picture matches the rules is only tested. It shows every bead that's on its way, loose or on a token just as the ledger counts it. Tests open the page on a software GPU, and look for the beads, tokens and their numerals, presses, trays, dials, merges' signs by day and night, spools and their upright middles, cloth, tracks, scenery and nightfall. Others run the shaders on the CPU, for every count of token and many angles of spool.

Five minutes of each garden's traffic is tested against two recorded fingerprints. One has every merge taking turns, and the other has random presses and every setting but Even shares.

The proof about overlaps needs every stretch to be at least 2.9 beads long, no socket at a merge, and no spool that feeds the middle of another track. That's checked when a garden opens, and a layout that breaks it panics. No player can make one, and the tests open all four.

A game keeps the color of every bead that it has sent, so its memory grows by about 0.6 MB an hour until you start over. It hasn't been run on a real GPU or a real phone, and nobody has listened to the sound.

## The code
| In site/src | |
|-|-|
| rules/ | The simulation, in whole numbers. Start with network.stet, which has the main claims, and then mill.stet, which runs a tick. Spools, joints, merges, presses and trays each have a file. proofs/ has the lemmas, and the terms that the claims use. |
| garden/ | The four layouts, and the survey that finds their bridges, sockets and merges. |
| play/ | A game: the hand of presses, prizes, hints, the gallery and what the page says. proofs/ has the history that the gauge and the prizes are proved against. |
| draw/ | The shaders, from scene.stet down. There are no images or fonts in the picture. |
| page/ | The controls, the state that's on the screen, and what the browser keeps. |

Tests share their helpers. Those for a mill are in rules/running.tests, for a game in play/playing.tests, for the page in page/browsing.tests, and for the picture in looking.tests.

The page uses Stet's look, icons, tabs, dialog, toasts, tooltips, shortcuts and extra/gestures. It leaves extra/zoomable, which scales markup: here the GPU has to redraw the garden sharply at each zoom, and beyond its edges. A hint's label doesn't use widgets/floating, which keeps a box in the window but not clear of the bars. Double clicks don't use extra/gestures' Taps, whose limits can't be set, and which judges a tap only once it's lifted.
