# Trust the Wheels

This is a terminal game about deciding when strange ground is worth the risk. You drive a Mars rover, and have to reach three outcrops, in any order, before its battery runs out. You can see each cell's color, ripple and slope, but not how firm it is. Every move measures how much the wheels slip, and the map then rates all the ground that resembles what you've touched.

    stet build        # writes tmp/main
    tmp/main          # lands at a random site
    tmp/main 4217     # lands at site 4217, which is always the same

The game needs a window of at least 80 by 23.

## A first drive
Run `tmp/main 4217`. The rover is `o■o`, the outcrops are `[1]`, `[2]` and `[3]`, and the charge is 145. Then press these keys in turn.

| Keys | What you do | Charge | What the screen says |
|-|-|-|-|
| `t` `h` | You test the ground to the west. | 143 | Tested with one wheel, for 2 charge. Slip was 10%: firm. |
| `l` | You drive east without a test, and sink a little. | 141 | Drove on, for 2 charge. Slip was 37%: soft. |
| `l` `l` `l` | You press on until you're stuck. | 123 | The wheels spun and dug in, for 8 charge. Slip was 37%: soft. |
| `b` | You back out, which frees the wheels. | 113 | Backed out, for 10 charge. Slip was 37%: soft. |
| `p` `3` | You plan a route to the third outcrop. | 113 | 14 steps: 4 measured, 8 estimated, 2 unknown. |
| Enter | You drive its measured start. | 111 | Drove 1 step, for 2 charge. Slip was 37%: soft. |
| `a` `y` | You give up, and see the true ground. | 111 | The expedition was called off. |

## How to play
| Key | What it does |
|-|-|
| arrows, or `h` `j` `k` `l` | Drive. The panel states each move's cost before you make it. |
| `t`, then a direction | Test that ground with one wheel, without moving. |
| `b` | Back out, one step along your tracks. |
| `p` | Open PLAN, to compare routes to a goal. `p` or Esc closes it. |
| `i` | Inspect any cell, and see the samples behind its prediction. |
| `v` | Switch between the hazard map and the camera. |
| `a` | Give up. |
| `r`, `n` | After an ending, retry the site or go to the next. |
| `?`, `q` | Read how to play, or quit at once. |

### Sinking and spinning
Ground that slips under 30% is *firm*, from 30% it's *soft*, and from 60% it's a *trap*. Driving onto soft ground sinks the wheels by 1 level, a trap sinks them by 3, and firm ground frees them. A test is safer, since only a trap pulls the wheel in, and by just 1.

The deeper the wheels are, the more each drive costs, and the firmer the next ground has to be. If it isn't firm enough, they *spin*: you pay for the drive, stay where you were and sink further. Backing out always frees them, if you can pay for it.

### Reading the map
A cell's *look* is its color, ripple and slope, and ground that looks the same always slips the same. So one sample makes all the ground with that look *measured*. Ground of the same color that's within one step of a sample's ripple and slope is *estimated*, and an estimate can be wrong. The rest is *unknown*.

A cell's first two characters give its ripple and slope, as the legend under the map explains. The third is its mark, which is `?` for unknown ground and otherwise one of these.

| | firm | soft | trap |
|-|-|-|-|
| measured | a blank | `+` | `!` |
| estimated | `.` | `±` | `*` |

The tints say the same: green is firm, amber is soft and red is a trap.

### Planning a route
In PLAN, the directions move the goal, and `1`, `2` or `3` puts it on that outcrop. The panel gives the steps and the cost of the cheapest route of each kind, with `~` if any step is unmeasured. The one that you choose is dotted on the map with `••`.
- `s` chooses the *sure* route, which keeps to measured ground.
- `e` chooses the *estimated* route, which may also cross estimated ground.
- `g` chooses the *gamble*, which may go anywhere, and takes unknown ground to slip 0%.
- `d` chooses the *daring* route, which takes estimated ground to slip 0% as well. It shows where you could go if the estimates were wrong, and so what's worth a test.

Enter drives the chosen route. It stops before the first unmeasured step, on the first outcrop that you haven't reached, or at the goal.

Routes never back out. If the chosen kind has no route, but backing out once would open one, PLAN says so and gives the price. Close PLAN to do it.

### Endings and par
An expedition ends when you win, give up, or are *stranded* with too little charge to drive or back out. The map then shows the true ground, with the measured marks.

It also shows *par*, which is the cheapest way to win by driving alone for someone who knows all the ground. The panel gives its cost, and `•` marks its cells. Your battery is at least one and a half times par plus 20, and that margin is what you have to learn with.

Nothing is saved, but `q` and Ctrl-C leave a line such as "You were at site 4217.", so that you can land there again.

## Your terminal
If the window is too small, the game asks you to enlarge it, and waits just as it was.

The marks are the same on every terminal, but the game looks best with 256 colors or more, where an estimate's tint is fainter than a measurement's. The legend shows each tint as your terminal draws it. With 256 colors, measured firm ground is teal.

With 16 colors, which `TERM=xterm`, `screen` and `linux` get, only the mark is tinted: green for firm, yellow for soft, red for a trap and black for unknown. An estimate has the same tint as a measurement, so go by its mark. The ripple and the slope are on black, in the ground's color: bright red for rust, bright yellow for tan, gray, white, or bright magenta for mauve. The camera fills each cell with that color.

The mouse does nothing. The game takes it over so that scrolling can't drive the rover, and on most terminals you'll need to hold Shift to select text. There is one limit. If a link stalls within the first two bytes of a mouse report, the report can't be told from typed keys, and is read as keys.

## What's proved
The proofs cover how predictions, moves, routes and sites are worked out. They don't rule out a panic, or a search that never ends. NOTES.md has the exact prices, weights and ties.

**The map**
- A prediction depends only on the looks and the samples, and every sample is a true measurement of ground that a wheel touched.
- Ground is unknown exactly when no sample resembles it, and measured ground slips exactly as predicted. An estimate lists just the samples that resemble the ground, and is their weighted mean, rounded up. The seven marks all differ.
- Until the end, no price, prediction, mark, tint, route or offer to back out depends on the hidden soil, except through the samples.

**Moves**
- Ground that looks the same slips the same, for as long as you're at the site.
- Until the end, any move that has somewhere to go and can be paid for is attempted, at exactly its quoted price. A refused move changes nothing but the message, and inspecting, planning and reading the help are free.
- Prices, sinking, spinning and backing out follow their rules.
- You win exactly when the rover has stood on all three outcrops. Short of that or of giving up, it's stranded exactly when it can't pay for any drive or to back out. An ending is final.

**Routes**
- If there's a route of some kind, the cheapest is found, and ties follow their rule. It keeps to the ground that its kind allows, and never spins if the ground slips as its kind assumes.
- Daring has a route wherever the gamble has one, and wherever you could really get by driving alone, and it costs no more.
- Backing out is offered exactly when the map has no such route from here and has one from there. Until the end, you can then really back out for the price that's given.
- Enter stops where it should, costs exactly its steps' planned price and never spins. Until the end, it's refused exactly when it has no step or the charge can't pay for them all.

**Sites**
- The lander and the outcrops are on firm ground, at least 11 steps from one another. Each color is a different material, and par is at most 125.
- You always start at the lander, with no samples and the whole battery for that par.

Two things are checked in other ways. Each site is played to a win on its battery before it's offered to you, and the game panics if that fails. It isn't proved that this never happens. The build also refuses code that saves anything, and drawing code that makes a site from its number, tries a move on a copy of the expedition or predicts from samples of its own choosing.

## What's only tested
- Tests check that each key asks for the right thing, and that the screen shows the right answer. That includes the map, the prices, the messages, PLAN's goal, rows and dots, and the first drive above.
- They check that the screen as a whole gives nothing hidden away, by playing two games whose soil differs wherever the samples allow. The battery is the same in both, though in play its size does hint at par.
- They cover small windows, the mouse, quitting and the colors, including that the ground can be read with only 16.
- They compare par with a plain search, and check that a site has ground of every color.
- Simple bots check that reading the map usually wins, and that a wheel test pays on some sites but not on others.
