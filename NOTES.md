# Notes

## Open questions
SPEC.md is a short brief, so these were decided here.
- **What is a move's "stated" cost?** It's taken to be the price on the screen before the key is pressed. So a price depends only on what's visible, and bad ground drains the battery by sinking the rover, which raises the price of the next move.
- **What does the fixed relationship relate?** Slip is taken to depend on color, ripple and slope alone, with no noise. Two cells that look the same slip the same, so the risk is in ground that looks only similar.

## What must always hold
1. **The map never cheats.** A prediction comes only from measurements that my rover has made, and it can show me all of those behind it.
2. **The map admits what it doesn't know.** Ground that's unlike every sample is marked unknown, and no other ground is.
3. **The ground doesn't change under me.** Ground that looks the same slips the same for the whole expedition.
4. **I pay what I was told.** Every attempted move costs exactly its stated whole units, even if it gets nowhere. A move that's refused costs nothing, and I never spend charge that I don't have.
5. **Spinning never helps, and backing out always does.** A spin leaves me where I was, and deeper. If I can pay to back out, I end up free, one step back along my tracks.
6. **Every expedition can be won** on the battery that I start with, and I win only by reaching all three outcrops.
