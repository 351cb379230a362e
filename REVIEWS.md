# Reviews

## 2027-01-08, at f973a08
**No bug found.**

### What I tried
All of it was in the built program, on a terminal.
- 900 games at 300 sites, 158,000 keys in all, at 80 by 23, with and without colors. The map, the panels, the inspector, all four routes with their ties, Enter and the messages matched a separate model at each of 41,000 screens. So did each site's par and battery. The games had 425 wins, 443 strandings and 1,411 drives by Enter.
- Wheels sunk until the rover is stranded, a goal on the rover, Enter twice, a changed goal or choice, and retries.
- Keys in bursts, a paste, stray escape codes, invalid UTF-8, windows from 1 by 1 to 500 by 200 during PLAN, and Ctrl-Z and `fg` in tmux.
- Bad site numbers, the largest one, and 3,000 sites in a row by `n`. None panicked, and the slowest took 35 ms. A key in PLAN took about 13 ms.

### For the owner to decide
Both are as NOTES.md says, but could cost a player a game.
1. **Should PLAN say when backing out would open a route?** Routes never back out, so even daring can make a game that can be won look lost. At site 4217, after `l l l p d`, all three outcrops have dashes in every row, and "No such route from here." The wheels are sunk 3, and the panel says "back out" only from 4. Yet after one `b` there's a route, and the game can be won with 36 left. Free wheels can meet this too: after `t h t l p d l l l l` there's no route, but `p l l l b l l` reaches that goal for 26.
2. **Should `q` ask first, or print the site's number?** It's next to PLAN's `1` and `2`, and ends the game at once, though giving up asks. Nothing is saved or left on the terminal, so a player who hadn't noted a random site's number can't go back to it.

### What's called proved
README.md said that the proofs reach the reports and routes "that the screen is given". They stop a little earlier. In a scratch copy, all 157 claims were still proved with these four slips in it:
- `App.plan` gave the sure route for every row but the chosen one.
- `App.aim_at` ignored the new goal.
- `Plan.count`, which decides the `~` and the message's counts, counted the wrong steps.
- `App.back_out` threw its report away.

The committed code does all four correctly. README.md now calls them only tested. It also says that routes never back out, and that the proofs don't rule out a panic or a hang.
