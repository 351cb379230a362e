// The page that says how to play.
import extra/term_ui as ui
import extra/tui { Style }
import ./palette { faint }
import ./slip { soft_from, trap_from }
import ./wheels

pub fn draw() {
  ui.text("Drive onto all three outcrops before the charge runs out. Trust the wheels.")
  topic(
    "The map",
    "Ground with the same color, ripple and slope always slips the same. A measurement also estimates ground of that color within one step of ripple and slope. Estimates can be wrong.",
  )
  topic(
    "Sinking",
    "Slip under {soft_from}% is firm, and frees the wheels. Soft ground sinks them by 1, and from {trap_from}% a trap sinks them by 3. Sunken wheels cost more to drive, and may spin, which only digs them deeper.",
  )
  topic("← ↑ ↓ →", "Drive (or h, k, j and l). The cost is always the one shown.")
  topic(
    "t, ← ↑ ↓ →",
    "Test with one wheel, for {wheels.test_price}. A trap sinks the rover by just 1.",
  )
  topic("b", "Back out, one step along your tracks. It always frees you.")
  topic(
    "p",
    "Plan a route. Directions or 1, 2 and 3 move the goal, and s, e, g or d chooses sure, estimated, gamble or daring. Daring takes both estimated and unknown ground to slip 0%.",
  )
  topic("Enter", "In PLAN, drive the chosen route's measured start.")
  topic("i", "Inspect any cell, and see the samples behind its prediction.")
  topic("v", "Switch between the hazard map and the camera.")
  ui.label("Press ? or Esc to go back.", style: faint)
}

fn topic(title: Str, body: Str) {
  ui.row(() => {
    ui.label(title, style: Style { bold: true, color: :cyan }, width: :fixed(12))
    ui.text(body, width: :fill)
  })
}
