# Trust the Wheels

Drive a Mars rover to three outcrops before its battery runs out. You can see each cell's color, ripple and slope, but not how firm it is. Every move measures how much the wheels slip, and the map then tints all the ground that resembles what you've touched.

    stet build        # writes tmp/main
    tmp/main          # lands at a random site
    tmp/main 4217     # lands at site 4217, which is always the same

It's best on a terminal of at least 80 by 24, with 256 colors or more.

| Key | What it does |
|-|-|
| arrows, or `h` `j` `k` `l` | Drive. The panel states each move's cost before you make it. |
| `t`, then a direction | Test that ground with one wheel, without moving. |
| `b` | Back out, one step along your tracks. |
| `i` | Inspect any cell, and see the samples behind its prediction. |
| `v` | Switch between the hazard map and the camera. |
| `a` | Give up. Any ending reveals the true ground. |
| `r`, `n` | After an ending, retry the site or go to the next. |
| `?`, `q` | Read how to play, or quit. |

Green is firm, amber `+` is soft and red `!` is a trap. A strong tint was measured, a faint one is an estimate, and `?` is unknown.

## What's proved
- A prediction depends only on the scenery and the samples, and every sample is a true measurement of ground that a wheel touched.
- Ground is unknown exactly when no sample has its color and is within one step of its ripple and its slope.
- An estimate lists every such sample and no other, and lies between the lowest and the highest of them. Ground that's called measured slips exactly as predicted.
- Whether you land by a site's number, retry or go to the next site, you start with the smallest multiple of 5 that's at least one and a half times par plus 20. Finding par is only tested.
- No move changes the ground.
- Until the expedition ends, any move that the battery can pay for is attempted, and costs exactly its quoted price. A refused move changes nothing in the expedition.
- A spin leaves the rover where it was, and deeper. Backing out frees it, and takes it one step back along its tracks if it has any.
- You win exactly when the rover has stood on all three outcrops.

## What's checked at run time
Each site is played to a win on its battery before it's offered to you.

## What's only tested
The prices themselves, when wheels sink or spin, how samples are weighted, when the rover is stranded, and par. So are the keys and all that's drawn: that the screen shows the price that's charged, tints each cell by its prediction, says "Out of charge." only at 0, and gives nothing hidden away. Simple bots check that reading the map usually wins, and that a wheel test pays on some sites but not on others.
