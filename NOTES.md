# Notes

## Open questions
None.

## What must always hold
1. **The map never cheats.** A prediction comes only from measurements that my rover has made, and it can show me all of those behind it.
2. **The map admits what it doesn't know.** Ground that's unlike every sample is marked unknown, and no other ground is.
3. **The ground doesn't change under me.** Ground that looks the same slips the same for the whole expedition.
4. **I pay what I was told.** Every attempted move costs exactly its stated whole units, even if it gets nowhere. A move that's refused costs nothing, and I never spend charge that I don't have.
5. **Spinning never helps, and backing out always does.** A spin leaves me where I was, and deeper. If I can pay to back out, I end up free, one step back along my tracks.
6. **Every expedition can be won** on the battery that I start with, and I win only by reaching all three outcrops.
7. **I land with my whole battery.** At every site, however I get there, it's the smallest multiple of 5 that's at least one and a half times par plus 20.
8. **The game says that I'm out of charge only when my charge is 0.**
9. **While the window is too small, no key changes the game.**
10. **A refused move changes nothing but the message,** not even what my next key does.
11. **A cell's mark alone tells me whether its ground is measured, estimated or unknown.**
12. **Enter costs exactly what its row showed, and never spins.** It leaves the expedition just as keying its steps one by one would.
13. **Planning is free,** and uses only what the map knows, never the hidden soil.
14. **No route of the same kind is cheaper than the one shown,** and I'm told that there's none only when there's none.
15. **If I could really get to the goal by driving alone, daring has a route,** and its cost is no more than that drive's would be.
16. **Whenever the gamble has a route, daring has one that costs no more.**
17. **PLAN says that backing out would open a route exactly when the map has none of that kind from here and has one from there.** That's free, and gives away nothing of the hidden soil.
18. **The mouse never changes the game.**
19. **With 16 colors, I can read any ground's ripple, slope and mark, whatever its tint.**

## Other rules
- A move's stated cost is the price on the screen before the key is pressed.
- Slip depends on the look alone (color, ripple and slope), with no noise.
- Slip under 30% is firm, from 30% is soft, and from 60% is a trap.
- A drive costs 2, plus 1 onto tilted ground or 2 onto steep, plus 2 for each level that the wheels are sunk. Backing out costs 2, plus 2 for each level. A wheel test costs 2.
- The panel dims a priced move exactly when it costs more than the charge left.
- Driving onto firm ground frees the wheels. Soft ground sinks them by 1 level, and a trap by 3. Testing a trap sinks them by 1.
- Free wheels never spin. Sunk by 1 they spin at 60% slip, by 2 at 40%, by 3 at 20%, and any deeper on anything. A spin sinks them by 1 more, and still measures the ground ahead.
- Backing out erases that step of the tracks, so an ending doesn't underline it.
- With no tracks behind it, a sunken rover backs out on the spot.
- The rover lands with no samples, even of the ground under it. It keeps the first sample of each look.
- An estimate is a weighted mean, rounded up. A sample that differs in both ripple and slope counts half as much as one that differs in just one.
- With no colors, only the camera and the inspector give a cell's color.
- With 16 colors, every ripple, slope, mark and route's dot has a contrast of at least 3 to 1, by WCAG's ratio in xterm's usual palette. So there the help doesn't dim the screen behind it. The camera's initial needn't show.
- At an ending, par's route covers the marks of the cells that it crosses.
- Each site deals five materials to the five colors: bedrock is always firm, sand softens as its ripples grow, dust softens as they shrink, crust hides a trap where it's rippled, and scree gives way on slopes.
- The lander and the outcrops stand on firm ground, at least 11 steps from one another. Outcrops can be reached in any order.
- Par is the cheapest way to win by driving alone, with the ground known, so backing out can beat it. It's at most 125, and the battery's size may hint at it.
- The rover is stranded when it can't pay for any drive or to back out, even if it could still pay for a test.
- A stranded rover's last report ends with "Out of charge." at 0, and "Charge too low." with any more. That line and the caption under it show whole, so the one report that wouldn't fit, of a spin at a trap for 100 or more, drops its comma.
- After a refusal during a wheel test, even of `b`, the message gives the reason and then "Test which way?". A test that's begun afresh has its usual prompt. Any move that isn't refused ends the test.
- PLAN opens from the DRIVE panel only. In it `t`, `b`, `i` and `a` do nothing. Outside it, `d` and Enter do nothing.
- A try's first PLAN has the goal on the rover, and gamble chosen. Later ones keep the last goal and choice, even if the goal was never moved.
- A sure route steps only onto measured ground, an estimated one also onto estimated ground, and a gamble anywhere, taking unknown ground to slip 0%. A daring route also steps anywhere, and takes both estimated and unknown ground to slip 0%. An outcrop's ground counts like any other.
- A route is the cheapest series of drives that ends on the goal. It starts with the wheels as they are, goes by each cell's predicted slip or the 0% that its kind assumes, has no step that would spin, and may enter a cell twice. A goal on the rover takes 0 steps, however deep the wheels are.
- Routes never back out. If the chosen kind has none, the message is "No such route from here." A second line, such as "Backing out, for 8 charge, would open one.", goes by where backing out once leaves the rover, with its wheels free, on the map as it is now. Backing out on the spot or onto the goal counts, and so does a route that the charge couldn't then pay for.
- Ties between routes go to fewer unknown steps, then fewer estimated ones, then by the first step that differs: north, south, west, east.
- Daring's steps onto estimated ground still count as estimated, in its ties and its messages.
- A route's cost has `~` if any step is unmeasured. A row of PLAN is dim if its cost exceeds the charge, or if it has dashes, as in the DRIVE panel.
- The cells that the chosen route enters begin with `••`, in the camera too, and keep their last character and tint. The rover and the outcrops cover the dots, and the goal has the inspector's cursor.
- Enter drives the chosen route until the next step is unmeasured, or it's on an outcrop not yet reached, or at the goal. Its report gives the steps, their cost and the last one's slip, and then the outcrop or else the way that the route goes on.
- Enter is refused if it has no step, and refused whole if the charge can't pay for them all. The reason is the whole message until the goal or the choice changes, or PLAN closes. Closing PLAN brings back the message from before it.
- Closing the help goes back to whatever it interrupted, such as a wheel test, an inspection or PLAN.
- With 23 rows, the blank line under the top line is left out, and nothing else is, even around the help.
- Under 80 columns or 23 rows, the screen has only "Enlarge the window to 80 by 23, or press q to quit.", wrapped, as far as it fits. Every key but `q` and Ctrl-C is dropped there, even Ctrl-Z.
- The top line leaves out the game's title if that would cut the site's number short.
- A retry forgets every sample. Nothing is saved, and `q` quits at once.
- After `q` or Ctrl-C, even in a window that's too small, the terminal is put back and then standard output gets one line, such as "You were at site 4217." There's no such line when a signal ends the game, or when it can't start.
