# Seven Blue, Then Three Red

A garden of bead tracks, written in Stet and drawn in the browser by WebGPU. Spools send patterned ribbons over narrow bridges to looms, which weave whatever arrives. A token saying seven blue takes less room than seven blue beads, so you have a few presses that fold runs into tokens and unfold them again. Merges interleave ribbons and break up their runs, so where you put a press matters.

- Click a flagstone to place a press, and click the press to take it back. Point at one to see what it holds and how long it will wait.
- Weave enough beads a minute to earn three stars in each of four gardens. The bulb gives hints.
- Click a spool to stop it, choose another pattern or paint your own. Changing a pattern starts free play, which earns no stars.
- Drag to look around, and scroll or pinch to zoom. Turn the sound on to hear each token as a note. Night falls every four minutes.

To run it, you need a browser that has WebGPU.

    stet run      # serves it at http://127.0.0.1:8080
    stet prove
    stet test     # needs Chromium, and takes a few minutes

## The rules
A loose bead takes one bead's length of track. A token takes 2.2, or 2.8 if its count has two digits, and counts up to 99. So a pair is never folded. A bridge is about a third as fast as other track. A loom can pick a token apart by itself, but slowly.

**These are proved,** for any network and any order of moves. They're claims on the types in site/src/rules, so no other code can break them.
- **No bead is made or lost.** The beads sent equal the loose beads, plus the counts on tokens, plus the beads already woven. That includes what's inside a press, even one that's taken away. The four numbers that are worked out for the page's ledger add up in the same way.
- **Each ribbon is rebuilt in its original order.** A loom's cloth is always the start of what its spool sent, and is all of it once the tracks are clear.
- **No token on a track takes more of it than the beads that it replaces.** Within a stretch of track, pieces of those lengths never overlap.

It's also proved that the wait which a folding press works out is from 0.25 to 2.5 seconds, and grows with the queue that it's given until it reaches that limit.

**These are only tested.**
- A press counts the queue beyond it, waits that long, and really does fold and unfold.
- Traffic keeps moving, and everything that's sent arrives in the end. The proofs would hold of a network that stood still.
- Merges take turns, and pieces don't overlap across a plain joint or a fork.
- The ledger splits the beads on the way correctly between loose and folded.
- You can't place more presses than you have, and each garden's three stars can be earned.
- The picture matches the rules. Tests open the page on a software GPU, and look for the beads, tokens and their numerals, presses, dials, spools, cloth, tracks, scenery and nightfall. Others read the page's text.

It hasn't been run on a real GPU or a real phone, and nobody has listened to the sound. A game keeps the color of every bead that it has sent, so its memory grows slowly until you start over.

## The code
| In site/src | |
|-|-|
| rules/ | The simulation, in whole numbers. Start with network.stet, which has the claims. mill.stet and press.stet direct the traffic. |
| garden/ | The four layouts, and the survey that finds their bridges and sockets. |
| play/ | A game: the hand of presses, goals, hints and what the page says. |
| draw/ | The shaders, from scene.stet down. There are no images or fonts in the picture. |
| page/ | The controls, and the state that's on the screen. |

The page uses Stet's look, icons, tabs, dialog, toasts, tooltips, shortcuts and extra/gestures. It leaves extra/zoomable, which scales markup: here the GPU has to redraw the garden sharply at each zoom, and beyond its edges.
