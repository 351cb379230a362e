# Reviews

## 2027-01-08, at f973a08
**No bug found.**

### What I tried
All of it was in the built program, on a terminal.
- 900 games at 300 sites, 158,000 keys in all, at 80 by 23, with and without colors. The map, the panels, the inspector, all four routes with their ties, Enter and the messages matched a separate model at each of 41,000 screens. So did each site's par and battery. The games had 425 wins, 443 strandings and 1,411 drives by Enter.
- Wheels sunk until the rover is stranded, a goal on the rover, Enter twice, a changed goal or choice, and retries.
- Keys in bursts, a paste, stray escape codes, invalid UTF-8, windows from 1 by 1 to 500 by 200 during PLAN, and Ctrl-Z and `fg` in tmux.
- Bad site numbers, the largest one, and 3,000 sites in a row by `n`. None panicked, and the slowest took 35 ms. A key in PLAN took about 13 ms.

### For the owner to decide
Both are as NOTES.md says, but could cost a player a game.
1. **Should PLAN say when backing out would open a route?** Routes never back out, so even daring can make a game that can be won look lost. At site 4217, after `l l l p d`, all three outcrops have dashes in every row, and "No such route from here." The wheels are sunk 3, and the panel says "back out" only from 4. Yet after one `b` there's a route, and the game can be won with 36 left. Free wheels can meet this too: after `t h t l p d l l l l` there's no route, but `p l l l b l l` reaches that goal for 26.
2. **Should `q` ask first, or print the site's number?** It's next to PLAN's `1` and `2`, and ends the game at once, though giving up asks. Nothing is saved or left on the terminal, so a player who hadn't noted a random site's number can't go back to it.

### What's called proved
README.md said that the proofs reach the reports and routes "that the screen is given". They stop a little earlier. In a scratch copy, all 157 claims were still proved with these four slips in it:
- `App.plan` gave the sure route for every row but the chosen one.
- `App.aim_at` ignored the new goal.
- `Plan.count`, which decides the `~` and the message's counts, counted the wrong steps.
- `App.back_out` threw its report away.

The committed code does all four correctly. README.md now calls them only tested. It also says that routes never back out, and that the proofs don't rule out a panic or a hang.

## 2027-01-08, at f9b204e
**No bug found.**

### What I tried
The review above checked the rules and the screen's text, so I looked at the colors, the terminal and the process. All but the last line was in the built program.
- Pictures of the camera and PLAN with true color, 256 colors and 16, and of the help, the inspector and an ending. Six kinds of `TERM` and none, `COLORTERM` and `NO_COLOR`. At 300 points in random play, at three window sizes, the screen's text, colors and underlines were the same as after a full redraw.
- The rows, dimming, charge and messages of the ticket's seven cases.
- SIGTERM, SIGHUP, SIGINT and SIGQUIT, which each put the terminal back. A closed terminal, piped input or output, the game piped into itself, starting in the background, `bg`, and shrinking the window or killing the game while it's suspended.
- Keys typed before the first frame, modified arrows, function keys, and escape codes that arrive in two parts. A key sent in the very instant that the window shrinks can still be played, but none was after 1 ms, so I don't count that.
- 30,000 random keys in one run. Memory stayed under 8 MB, and the game uses no CPU while it waits.
- All 100,000 sites that a random start can give, and 10,000 at the top of the range, through a scratch caller of `mission.generate`. None panicked or hung, and each had all five colors, a par of at most 125 and the right battery.

### For the owner to decide
1. **Should scrolling be kept from driving the rover?** The game neither takes the mouse nor turns off the terminal's "alternate scroll", so many terminals will send it a turn of the wheel as several up or down arrows. Each is a paid drive. At site 30, 11 up arrows strand a rover that has just landed, and 6 leave it with 133 of 195. I sent the arrows myself, as there's no such terminal here.
2. **Is the map clear enough with 16 colors?** README.md only says that 256 are best, but `TERM=xterm`, `screen` and `linux` all get 16. At site 30, after `j h b k b`, rust on a trap is bright red on red, and tan on soft ground is bright yellow on yellow, so in xterm's usual palette their ripple and slope are hard to read. So are rust, tan and mauve in the camera. Estimated soft ground and traps also have the same tints as measured ones, where README.md says "an estimate's is fainter". The marks and the inspector's words still tell them apart.
