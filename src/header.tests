import ./expedition { Expedition }
import ./fixtures { site_of }
import ./player { Player }
import ./reader { style_of, top_line }

test "a long site number shows whole, and so does the next" {
  var player = Player.at_site(1_799_366_400)
  expect player.press().contains(" site 1799366400\n")
  expect player.press("ayn").contains(" site 1799366401\n")
}

test "the top line shows the charge, the outcrops and the site, for a number of any length" {
  digits = each(1..=20)
  number = "1".repeat(digits).to_u64() else panic("a u64 has up to 20 digits")
  var player = Player.new(App.new(number, Expedition.new(site_of([]), 210)), (each(80, 200), 24))
  top = copy top_line(player.press()).trim()
  expect top.starts_with("Charge 210 ") and top.contains("Outcrops [1][2][3]")
  expect top.ends_with(" site {number}")
  if digits <= 8 { expect top.contains("TRUST THE WHEELS") }
}

test "the charge's bar turns yellow at half full, and red at a quarter" {
  var player = Player.at_site(4217)
  stages: List<(Size, Int, Size, tui.Color)> = [
    (36, 73, 9, :green),
    (1, 71, 8, :yellow),
    (17, 37, 5, :yellow),
    (1, 35, 4, :red),
  ]
  for (test_count, charge, filled, color) in stages {
    frame = player.frame("th".repeat(test_count))
    expect frame.text()
      .starts_with("Charge  {charge} {"█".repeat(filled)}{"░".repeat(16 - filled)} ")
    expect style_of(frame, "█").color == color
  }
}
