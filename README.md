# Trust the Wheels

Drive a Mars rover to three outcrops before its battery runs out. You can see each cell's color, ripple and slope, but not how firm it is. Every move measures how much the wheels slip, and the map then tints all the ground that resembles what you've touched.

    stet build        # writes tmp/main
    tmp/main          # lands at a random site
    tmp/main 4217     # lands at site 4217, which is always the same

It needs a window of at least 80 by 23, and is best with 256 colors or more. In a smaller window it asks you to enlarge it, and the game waits just as it was.

Nothing is saved, but `q` and Ctrl-C leave a line such as "You were at site 4217.", so that you can land there again.

| Key | What it does |
|-|-|
| arrows, or `h` `j` `k` `l` | Drive. The panel states each move's cost before you make it. |
| `t`, then a direction | Test that ground with one wheel, without moving. |
| `b` | Back out, one step along your tracks. |
| `p` | Open PLAN, to compare routes to a goal. `p` or Esc closes it. |
| in PLAN: directions, or `1` `2` `3` | Move the goal, or put it on that outcrop. |
| in PLAN: `s` `e` `g` `d` | Choose the sure route, the estimated one, the gamble or the daring one. |
| in PLAN: Enter | Drive the chosen route's measured start. |
| `i` | Inspect any cell, and see the samples behind its prediction. |
| `v` | Switch between the hazard map and the camera. |
| `a` | Give up. Any ending reveals the true ground. |
| `r`, `n` | After an ending, retry the site or go to the next. |
| `?`, `q` | Read how to play, or quit. |

The mouse does nothing. The game takes it over so that scrolling can't drive the rover, so on most terminals you'll need to hold Shift to select text.

Each cell ends with a mark, which is the same on every terminal. `?` is unknown, and the true ground at an ending has the measured marks.

| | firm | soft | trap |
|-|-|-|-|
| measured | a blank | `+` | `!` |
| estimated | `.` | `±` | `*` |

The tints say the same: green is firm, amber is soft and red is a trap, and with 256 colors or more an estimate's is fainter. The legend under the map shows each tint as your terminal draws it: with 256 colors, measured firm ground is teal.

With 16 colors, which `TERM=xterm`, `screen` and `linux` get, only the mark is tinted: green for firm, yellow for soft, red for a trap and black for unknown. An estimate has the same tint as a measurement, so go by its mark. The ripple and the slope are on black, in the ground's color: bright red for rust, bright yellow for tan, gray, white, or bright magenta for mauve. The camera fills each cell with that color.

PLAN gives the steps and the cost of the cheapest route of each kind, and dots the chosen one on the map with `••`. A sure route keeps to measured ground, an estimated one may also cross estimated ground, and a gamble may go anywhere, taking unknown ground to slip 0%. A daring route takes estimated ground to slip 0% as well, so it shows where you could go if the estimates were wrong, and what's worth a test. A cost has `~` if any step is unmeasured. Enter stops before the first unmeasured step, on the first outcrop that you haven't reached, or at the goal.

Routes never back out. If the chosen kind has no route, but the map as it is has one from where backing out once would leave you, PLAN says so, with the price of backing out. Close PLAN to do it.

## What's proved
The proofs cover how moves, predictions, routes and sites are worked out. That each key asks for the right thing, and that the screen shows the right answer, is only tested. The proofs also don't rule out a panic, or a search that never ends.

**The map**
- A prediction depends only on the scenery and the samples. Every sample is a true measurement of ground that a wheel touched, and the first of each look (a color, ripple and slope) is kept for the whole try.
- Ground is unknown exactly when no sample has its color and is within one step of its ripple and its slope, however many samples there are.
- An estimate lists every such sample once, and no other. It's their weighted mean, rounded up, and lies between the lowest and the highest of them. Ground that's called measured slips exactly as predicted.
- The seven marks all differ, so a mark alone says whether ground is measured, estimated or unknown. That the screen draws the right one is only tested.
- Until the end, the prices, the predictions and each cell's mark and tint don't depend on the hidden soil, except through the samples. A move gives away the slip of just the cell that it touches.

**Moves**
- Ground that looks the same slips the same, and nothing but going to the next site changes it.
- Until the expedition ends, any move that the battery can pay for is attempted, and costs exactly its quoted price. A refused move changes nothing but the message, so a wheel test stays a test. Any other move ends the test.
- Every attempt produces a true report, or the real reason for its refusal. That this becomes the message is only tested.
- The prices, and when and how far the wheels sink or spin, are as NOTES.md gives them.
- A spin leaves the rover where it was, and deeper. Backing out frees it, and takes it one step back along its tracks if it has any.
- Asking to drive, test or back out attempts that move just once. Inspecting, planning, changing the view, reading the help and calling something off leave the expedition as it was.
- You win exactly when the rover has stood on all three outcrops. Short of that or of giving up, it's stranded exactly when it can't pay for any drive or to back out. An ending is final.

**Routes**

These are proved for any goal and any kind of route. That PLAN uses the goal that you picked, and gives each row its own route, figures and `~`, is only tested.
- A route keeps to the ground that its kind allows, starts with the wheels as they are and ends on the goal. If the ground slips as its kind assumes, it costs and sinks as planned, and never spins.
- If there's a route of that kind, the cheapest is found, and ties go as NOTES.md says. Routes never back out, so backing out may be cheaper, or get you to a goal that has no route.
- Wherever you could really get by driving alone, even with spins on the way, daring has a route, and its cost is no more than that drive's.
- Whenever the gamble has a route, daring has one that costs no more.
- Backing out is offered exactly when the map has no route of that kind from here, and has one from where backing out would leave the rover. Until the expedition ends, you can then really back out to there, for just the price that's given. That this becomes the message is only tested.
- Wherever you could really get by backing out once and then driving, daring has a route or offers backing out.
- Neither a route nor the offer to back out depends on the soil, except through the samples.
- Enter drives the chosen route until the next step is unmeasured, or it reaches a new outcrop or the goal. It costs exactly those steps' planned price, never spins, ends with the wheels as planned, and leaves the expedition just as driving them one by one would.
- Until the expedition ends, Enter is refused exactly when it has no step or the charge can't pay for them all. A refusal changes nothing but the message.

**Sites**
- The lander and the outcrops are on firm ground, at least 11 steps from one another, and par is at most 125.
- Every site deals all five materials to the five colors, and each behaves as NOTES.md says. That every color is on the map is only tested.
- Whether you land by a site's number, retry or go to the next site, you start at the lander with no samples, and with the smallest multiple of 5 that's at least one and a half times par plus 20. Finding par is only tested.

## What's checked at run time
Each site is played to a win on its battery before it's offered to you, and the game panics if that fails. It isn't proved that this never happens.

## What the build refuses
The limits in package.stet keep the game from saving anything. They also keep the modules that draw the map and the panels from making a site out of its number, trying a move on a copy of the expedition, or predicting from samples of their own choosing.

## What's only tested
- **The keys:** that each makes the move that the screen offers and no other, in the right direction, that the help goes back to what it interrupted, that a refused test says why and asks again, and that `q` quits from anywhere.
- **Quitting:** that `q` and Ctrl-C leave the last site's number on the terminal, and that a signal doesn't.
- **The mouse:** that the terminal is told to report it, again after Ctrl-Z, and to stop whenever the game ends or is suspended, and that no report changes the game.
- **The window:** that every size shows the whole game or only the notice, that 23 rows show all that 24 do, and that no key changes the game while the window is too small.
- **The prices on the screen:** that the DRIVE and TEST panels and the report show what's charged, and that a priced move is dim exactly when it costs more than the charge left.
- **PLAN on the screen:** its keys, rows, dots and messages, that it keeps the goal and the choice for one try, that `d` and Enter do nothing outside it, and how long a refusal's reason stays.
- **The predictions on the screen:** every cell of the map, the KNOWN table, the panel and the inspector are read back at 80 by 24 and compared with a plain model, with up to all 60 samples.
- **That the ground's five colors stay apart** with 16 colors or 256, that each mark is visible on its tint, and that a site's whole number shows at 80 columns.
- **That the ground can be read with 16 colors:** every ripple, slope, mark and route's dot has a contrast of at least 3 to 1 in xterm's usual palette, for every look on every tint.
- **That the screen as a whole gives nothing hidden away.** Two games whose soil differs wherever the samples allow have to draw the same frames, in every view. The battery is the same in both, though in play its size does hint at par.
- **That the game says "Out of charge." only at 0.**
- **That par is the cheapest way to win by driving,** against a plain search.
- **The balance.** Simple bots check that reading the map usually wins, and that a wheel test pays on some sites but not on others.
