# Notes

## What must always hold

### The map
1. **The map never cheats.** A prediction comes only from measurements that my rover has made, and it can show me all of those behind it.
2. **The map admits what it doesn't know.** Ground that's unlike every sample is marked unknown, and no other ground is. A cell's mark alone tells me whether its ground is measured, estimated or unknown.
3. **The ground doesn't change under me.** Ground that looks the same slips the same for the whole expedition.

### Moves
4. **I pay what I was told.** Every attempted move costs exactly the whole units that the screen stated before I pressed the key, even if it gets nowhere. I never spend charge that I don't have.
5. **A refused move changes nothing but the message,** not the charge, and not even what my next key does.
6. **Spinning never helps, and backing out always does.** A spin leaves me where I was, and deeper. If I can pay to back out, I end up free, one step back along my tracks.

### The battery
7. **Every expedition can be won** on the battery that I start with, and I win only by reaching all three outcrops.
8. **I land with my whole battery.** At every site, however I get there, it's the smallest multiple of 5 that's at least one and a half times par plus 20.
9. **The game says that I'm out of charge only when my charge is 0.**

### PLAN
10. **Planning is free,** and all of it uses only what the map knows, never the hidden soil.
11. **No route of the same kind is cheaper than the one shown,** and I'm told that there's none only when there's none.
12. **Daring misses nothing.** If the gamble has a route, or I could really get to the goal by driving alone, daring has a route that costs no more.
13. **PLAN says that backing out would open a route exactly when the map has none of that kind from here and has one from there.** That goes by the map as it is now, from where backing out once leaves me, with my wheels free. Backing out on the spot or onto the goal counts, and so does a route that I couldn't then pay for.
14. **Enter costs exactly what its row showed, and never spins.** It leaves the expedition just as keying its steps one by one would.

### The terminal
15. **While the window is too small, no key changes the game.** Under 80 columns or 23 rows, every key but `q` and Ctrl-C is dropped, even Ctrl-Z. The screen has only "Enlarge the window to 80 by 23, or press q to quit.", wrapped, as far as it fits.
16. **The mouse never changes the game,** within the one limit that README.md gives.
17. **With 16 colors, I can read any ground, whatever its tint.** Every ripple, slope, mark and dot has a contrast of at least 3 to 1, by WCAG's ratio in xterm's usual palette. So there the help doesn't dim the screen behind it. The camera's initial needn't show.

## Other rules

### Sites
- Each site deals five materials to the five colors: bedrock is always firm, sand softens as its ripples grow, dust softens as they shrink, crust hides a trap where it's rippled, and scree gives way on slopes.

### Samples and the map
- The rover lands with no sample even of the ground under it. It keeps the first sample of each look until a retry or the next site.
- In an estimate, a sample that differs in both ripple and slope counts half as much as one that differs in just one.
- With no colors, only the camera and the inspector give a cell's color.

### Moves
- A drive costs 2, plus 1 onto tilted ground or 2 onto steep, plus 2 for each level that the wheels are sunk. Backing out costs 2, plus 2 for each level. A wheel test costs 2.
- Free wheels never spin. Sunk by 1 they spin at 60% slip, by 2 at 40%, by 3 at 20%, and any deeper on anything. A spin sinks them by 1 more, and still measures the ground ahead.
- Backing out erases that step of the tracks, so an ending doesn't underline it. With no tracks behind it, a sunken rover backs out on the spot.

### PLAN
- PLAN opens from the DRIVE panel only. In it `t`, `b`, `i` and `a` do nothing. Outside it, `d` and Enter do nothing.
- A try's first PLAN has the goal on the rover, and gamble chosen. Later ones keep the last goal and choice, even if the goal was never moved.
- A route is a series of drives that ends on the goal. It starts with the wheels as they are, goes by each cell's predicted slip or the 0% that its kind assumes, has no step that would spin, and may enter a cell twice. An outcrop's ground counts like any other. A goal on the rover takes 0 steps, however deep the wheels are.
- Ties between routes go to fewer unknown steps, then fewer estimated ones, then by the first step that differs: north, south, west, east. Daring's steps onto estimated ground count as estimated, in its ties and its messages.
- If the chosen kind has no route, the message is "No such route from here." Under rule 13 it has a second line, such as "Backing out, for 8 charge, would open one."
- The cells that the chosen route enters begin with its dots, in the camera too, and keep their last character and tint. The rover and the outcrops cover the dots, and the goal has the inspector's cursor.
- Enter's report gives the steps, their cost and the last one's slip, and then the outcrop or else the way that the route goes on.

### Refusals
- A refusal's reason becomes the message. A move's stands until the next move, though a prompt or PLAN covers it while that's open. Enter's is the whole message until the goal or the choice changes, or PLAN closes and brings back the message from before it.
- After a refusal during a wheel test, even of `b`, the message gives the reason and then "Test which way?". A test that's begun afresh has its usual prompt. Any move that isn't refused ends the test.

### Endings
- A rover can be stranded even if it could still pay for a test. Its last report ends with "Out of charge." at 0, and "Charge too low." with any more. That line and the caption under it show whole, so the one report that wouldn't fit, of a spin at a trap for 100 or more, drops its comma.
- Par's dots cover the marks of the cells that it crosses. Par never backs out, so a player who does can beat it.

### The screen
- A priced move or a row of PLAN is dim exactly when it costs more than the charge left. A row that has dashes is dim too.
- Closing the help goes back to whatever it interrupted, such as a wheel test, an inspection or PLAN.
- With 23 rows, the blank line under the top line is left out, and nothing else is, even around the help.
- The top line leaves out the game's title if that would cut the site's number short.
- The line with the site's number goes to standard output once the terminal is put back, even from a window that's too small. There's none when a signal ends the game, or when it can't start.
