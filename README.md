# Seven Blue, Then Three Red

A garden of bead tracks, written in Stet and drawn in the browser by WebGPU. Spools send patterned ribbons over narrow bridges to looms, which weave whatever arrives. A token saying seven blue takes less room than seven blue beads, so you have a few presses that fold runs into tokens and unfold them again. Merges interleave ribbons and break up their runs, so where you put a press matters.

- Click a flagstone to place a press, and click the press to take it back, or to swap it if you've picked the other kind. Point at one to see what it holds, how long it will wait and what it has saved in the last minute.
- Click a merge, or the sign beside it, to have it take turns, keep runs, favor one track or give even shares. The sign shows two unlike beads, three alike, an arrow or an equals sign, and a favored track has stripes beside it.
- Weave enough beads in a whole minute to earn three stars in each of four gardens. Keep every loom busy with few presses to earn its rosette. The bulb gives hints.
- Click a spool to stop it, choose another pattern or paint your own. Stopping it holds back stars and the rosette, and changing a pattern starts free play, which earns neither. Paintings are kept below the ready-made patterns, for any spool in any garden, until you forget them.
- The browser keeps your stars and rosettes, and each garden's presses and merges. When you come back, those are as you left them, and have been while the garden ran before it opened. The spools are running their usual patterns. Start over puts the presses back as they first were, and has every merge take turns.
- Drag to look around, and scroll or pinch to zoom. The arrow keys, + and - do the same, and Tab brings each spot into view. Once any of those has moved the view, resizing the window keeps your zoom and the place that's midway between the bars, as far as the limits on zooming and dragging allow. Until then it fits the garden. Opening a garden or starting over resets the view. Both + and = zoom in however they're typed, but with Ctrl or Command they're the browser's.
- Turn the sound on to hear each token as a note. Night falls every four minutes.

To run it, you need a browser that has WebGPU.

    stet run      # serves it at http://127.0.0.1:8080
    stet prove
    stet test     # needs Chromium, and takes a few minutes

## The rules
A loose bead takes one bead's length of track. A token takes 2.2, or 2.8 if its count has two digits, and counts up to 99. So a pair is never folded. A bridge is about a third as fast as other track. A loom can pick a token apart by itself, but slowly.

A folding press waits 0.25 seconds for a run to go on, and 0.15 more for each piece that's held up beyond it, up to 2.5. That's any piece that's slowed or standing, even at the door of a loom or a press. It counts them along its run's own route, on every stretch that begins less than 30 beads away. While it's empty, it shows the longest queue that its next run could meet. At a merge, pieces wait with their noses 1.5 beads short of it.

**A folding press's card gives its saving over the last 60 seconds of play,** brought up to date at each tick. That's the track which the pieces that left it in that time take, as a share of what their beads would take loose. At 90% or more, it's saving almost nothing. The time that a garden runs before it opens counts, and paused time doesn't. A press that's placed or swapped starts afresh, and has only just begun until it has passed 20 beads. After that, if the minute has fewer than 20, the card says that they're too few to tell.

**A merge has a setting,** which a click steps through in this order, and round again. That costs no press, and doesn't start free play.
- *Take turns* gives each track one piece a turn. Every merge starts so.
- *Keep runs* lets a turn go on while that track's next piece has the same ribbon and color as the one that just crossed, up to twelve pieces.
- *Favor* lets one track's turn go on for up to three pieces, and the others get one. It comes once for each incoming track, in the order of their topmost spools.
- *Even shares* lets a turn go on until it has carried its track's share or more, in any mix of tokens and loose beads, whatever their ribbon and color. The share is the beads in the largest piece that has crossed from any other track since this track's last turn, under any setting, or one if none has. Nothing over or short is carried to a later turn.

A token is one piece. A turn goes on only if the next piece is already waiting at the line when the last finishes crossing. Otherwise it ends, and the longest waiter goes. A new setting applies the next time a piece finishes crossing, and the turn's earlier pieces and beads still count. **No track is shut out:** while a piece waits at the line, at most twelve from each other track cross it first, however the settings change. So a turn under Even shares also ends once twelve of its pieces have gone over the line while another track's piece waited there. Those that went while nothing waited don't count toward the twelve. The rest of that share is lost, so beside tokens of more than twelve, loose beads can get less than an even share.

A click that's within reach of both a flagstone and a merge goes to the flagstone, unless it's within 0.8 beads of the merge's very middle. No sign is within a flagstone's reach.

**A double click or double tap on a spool or a loom just opens its dialog.** A second click or tap does nothing if it goes down within half a second and 20 pixels of where the one that opened the dialog was lifted, paused or not. Other clicks, and the keys, work at once.

The shape in the middle of a spool stays upright as the spool turns, like the one on its loom. It goes dull while the spool is stopped.

A press that's taken back is in your hand at once. It leaves a gray tray, from which its beads roll on loose, and which goes when it's clear.

**A star takes a whole minute.** The gauge's number and bar are the beads woven in the last 60 seconds of play, brought up to date once a second. A star is earned when that number meets its goal, even exactly. The time that a garden runs before it opens counts. The smaller figure, marked as the rate just now, is the last 20 seconds' beads times three, and earns nothing.

**Stopping a spool holds back stars,** but doesn't start free play. No star is earned while any spool is stopped, or until the gauge's whole minute has had every spool running. That's 60 seconds of play, and up to one more until the gauge is next brought up to date. Paused time counts neither way, so a spool that's stopped and started within one pause costs nothing. A spool that's waiting behind a queue is running. Meanwhile the gauge goes on measuring, and the line of advice says that a spool is stopped or how many seconds are left, unless it's free play, or this game has all three stars and the rosette is saved.

**Each loom shows the beads that it wove in the gauge's minute,** beside it and on its card. They add up to the gauge's number, and one that's short of the rosette's goal is marked.

**A rosette takes a minute in which every loom meets its goal,** even exactly, with few presses out. A tray isn't a press.

| Garden | Every loom | Presses at most |
|-|-|-|
| Two Bridges | 165 | 4 |
| The Confluence | 65 | 4 |
| The Island | 140 | 3 |
| The Delta | 165 | 6 |

Too many presses hold it back just as a stopped spool holds back stars, until the gauge's whole minute is clear of them. Stopped spools and free play bar it as they bar stars. It needs no stars first. It's announced the first time that it's earned, is shown on the garden's tab, and is never taken away.

**Once a garden's three stars are saved, the hints lead to its rosette,** with its merges, and with spare presses taken back. Before that they lead to the stars, with every merge taking turns. Between saving the third star and the rosette, the advice gives the first of these that applies: free play, a stopped spool, too many presses, the seconds left, or the rosette's terms and the slowest loom.

**A hint's whole label is always in the window and clear of the bars,** at any zoom. It stands on top of its ring, or under it if there's no room. While the ring's middle is out of view, the label is at the nearest edge, with an arrow that points to it. A hint never moves the view. It's drawn over the card of any other spot.

**A saved painting changes or goes only when it's the one that's chosen,** however alike two look. A painting is chosen for a spool by clicking it there, or by beginning it there, and nothing else is then shown as chosen. Painting on the easel changes that one, or begins a new one if none is chosen. It stops being chosen when the game ends, when that spool is given another pattern, or when it's forgotten, or changed at another spool or in another tab. If it's forgotten or changed elsewhere, the spool goes on sending what it had.

**A pair inside a machine is loose.** The window of a press, a tray or a loom shows it as two beads, and the ledger counts it so. Three or more count as on a token. The ledger's fourth number is the beads that are already woven.

Of two tabs on one garden, the last to save its presses wins, and likewise its merges.

A reload ends free play, and keeps the presses and merges. Start over erases them.

While a garden's tab has the focus, the left and right arrows change the garden.

A sideways window up to 880 pixels wide shows no advice or ledger.

The owner accepts that a game's memory grows, and that a layout which no player can make panics. Tests are enough for traffic that keeps moving, and for the branches of a fork.

### Proved of every game
A game lasts until you reload, start over or open another garden. A piece is a loose bead or a token, a stretch is one section of track, and a tick is a sixtieth of a second of play. These rules hold whatever the player does. That the page shows and saves what the game works out is only tested.
- **No bead is made or lost.** The beads sent equal the loose beads, plus the counts on tokens, plus the beads already woven. That includes what's inside a press, even one that's taken away.
- **Each ribbon is rebuilt in its original order.** A loom's cloth is always the start of what its spool sent, and is all of it once the tracks are clear. The record of what was sent is never rewritten.
- **No token takes more track than the beads that it replaces,** at the lengths given above.
- **No piece overlaps the one in front,** except inside a press or its tray. One piece crosses a merge at a time, clear of those that wait. Distances are along the track, so corners may touch on a bend. That two pieces stay apart as they take different branches of a fork is only tested.
- **A bead that's on its way is on a track, or inside a press, a tray or a loom.**
- **No more presses are out than the garden gives you,** and each is in a socket.
- **Once a pattern is changed, the rest of that game is free play.**
- **The gauge's two figures are what the looms really wove** in the last 60 and the last 20 seconds of play, up to the last whole second.
- **A star is earned just when the looms wove its goal in those 60 seconds,** outside free play, with every spool running from the start of that minute until now. That needs a garden's three goals to rise, which is tested.
- **Each loom's rate is what it really wove** in those 60 seconds, and the five ribbons' rates add up to the gauge's number. That a garden with four looms weaves nothing of a fifth ribbon is only tested.
- **The rosette is earned just when every loom wove its goal in those 60 seconds,** outside free play, with every spool running and no more presses out than its limit, from the start of that minute until now.
- **No track is shut out.** While a piece waits at a merge's line, at most twelve pieces from each other track go over that line, whatever the settings and whenever they change. That the waiting piece does go in the end is only tested.
- **Only the player stops a spool or steers a merge.** A queue never does. Steering moves no press, changes no turn or share, and doesn't start free play.

### Proved of one step
Each of these is proved of one step, such as a press's work for one tick. That a tick takes each step once, and does nothing else to a press, a spool, a loom, a turn or a share, is only tested.
- **A press counts the queue, and works out its wait, just as described above.**
- **A folding press lets its run go when that wait is up, or when a piece arrives that can't join it.** It's never sooner, and it's only later if there's no room. Three or more beads leave as one token. An unfolding press lets out a bead whenever it has one and there's room.
- **A press counts just the beads that left it in its last 60 seconds of work,** and the track that they took. A new press starts from nothing. How its card turns those two counts into words is only tested.
- **When a piece finishes crossing a merge, its turn goes on just if the next is waiting at the line and the setting allows another,** as described above. No other step ends a turn or starts its count again.
- **Under Even shares, a turn never goes on once it has carried its share.** It ends sooner only if its next piece isn't waiting, or twelve of its pieces have gone past one that waits.
- **A piece that finishes crossing raises each other track's share to its own count,** under any setting, and a track's share goes back to one when its turn ends. No other step changes a share.
- **At a merge, a piece goes only when no other track is having its turn.** Unless its own turn is going on, no other piece has waited longer. Two that reach the line within a tick of each other may go in either order.
- **The front piece on a stretch is never held up without a reason.** It's waiting for its turn at a merge, or it has reached the end of its stretch, or it has caught up with another piece.
- **A spool sends only the next bead of its pattern,** and only while it's running. It sends one as soon as it's threaded and there's room, and threading takes 11 to 51 ticks.
- **A loom takes the next bead as soon as it's free,** which is within 26 ticks of the last.
- **A tray goes as soon as it's empty and the pieces in it are apart.**
- **The ledger's four numbers are the real ones.** One or two beads inside a press, a tray or a loom are loose, and more are on a token.

### Proved of the gallery
- **Painting changes just the painting that's named, or adds one at the end. Forgetting removes just that one.** The rest stay as they were, in order, and no two paintings ever share an id. That the page names the one that you chose is only tested.

The proofs say nothing of a call that panics or never ends.

### Checked when a garden opens
The proof about overlaps needs every stretch to be at least 2.9 beads long, no socket at a merge, and no spool that feeds the middle of another track. A layout that breaks one of those panics, and the tests open all four.

### Only tested
- Traffic keeps moving from end to end, and everything that's sent arrives in the end. That's tried on all four gardens, with random presses, patterns and stops.
- A click steps the merge that it's on through its settings, in order. With every merge taking turns, five minutes of each garden's traffic is just what it was before there were settings. With random presses and every setting but Even shares, it's just what it was before there was that one.
- A share is the largest piece in a plain record of all that has crossed since the track's last turn. Even shares give the rates and the order of pieces that the owner worked out for Two Bridges and The Delta.
- Busy tracks take strict turns at a merge that's set so, and pieces don't overlap on the two branches of a fork.
- The speeds of tracks and looms, and the page's sixty ticks a second, with none during a pause.
- The page shows the gauge's figures and the looms' rates, and awards and saves just the stars and the rosette that the game has. Its advice names a stopped spool, too many presses or the slowest loom, and counts down the seconds left.
- A press's card and dial give the wait that it really keeps. The saving on its card is that of a plain record of its last minute, in games played at random.
- The hints' answer earns each garden's three stars within 150 seconds, and a worse game takes no saved star away.
- The rosette's answer earns it within 150 seconds in a new garden. Following the hints there from three stars earns it too, but can take over five minutes in The Island, where a queue of tokens has to clear.
- Presses and paintings outlast a reload, another garden and another pattern. Merges' settings outlast a reload and another garden, and older saves still open.
- Only the chosen painting is shown so, changed or forgotten, at two spools in two tabs. A gallery that was saved before paintings had ids opens whole and in order.
- A second click or tap on any spool or loom of Two Bridges does nothing within half a second and 20 pixels. Each side of both limits is tried on one loom.
- A hint's label is between the bars, and points to a ring that's out of view, in four sizes of window as the view is moved at random.
- A resize keeps a view that the player has moved, by any means, and fits one that they haven't.
- The keyboard can reach and see every spot, and the controls fit windows from 320 pixels wide.
- The picture matches the rules, and shows every bead that's on its way, loose or on a token just as the ledger counts it. Tests open the page on a software GPU, and look for the beads, tokens and their numerals, presses, trays, dials, merges' signs by day and night, spools and their upright middles, cloth, tracks, scenery and nightfall. Others run the shaders on the CPU for every count of token and many angles of spool, or read the page's text.

It hasn't been run on a real GPU or a real phone, and nobody has listened to the sound. A game keeps the color of every bead that it has sent, so its memory grows by about 0.6 MB an hour until you start over.

## The code
| In site/src | |
|-|-|
| rules/ | The simulation, in whole numbers. Start with network.stet, which has the claims. mill.stet, merge.stet and press.stet direct the traffic. proofs/ has the lemmas, and the terms that the claims use. |
| garden/ | The four layouts, and the survey that finds their bridges, sockets and merges. |
| play/ | A game: the hand of presses, goals, hints, the gallery and what the page says. proofs/ has the history that the gauge, the stars and the rosette are proved against. |
| draw/ | The shaders, from scene.stet down. There are no images or fonts in the picture. |
| page/ | The controls, the state that's on the screen, and what the browser keeps. |

The page uses Stet's look, icons, tabs, dialog, toasts, tooltips, shortcuts and extra/gestures. It leaves extra/zoomable, which scales markup: here the GPU has to redraw the garden sharply at each zoom, and beyond its edges. A hint's label doesn't use widgets/floating, which keeps a box in the window but not clear of the bars. Double clicks don't use extra/gestures' Taps, whose limits can't be set, and which judges a tap only once it's lifted.
