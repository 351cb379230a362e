// The game in windows of every size.
import ./fixtures { under_way }
import ./player { Key, Player, escape, openings }
import ./reader { content, map_and_panel, without_blank_line }

const notice = "Enlarge the window to 80 by 23, or press q to quit."

test "at 80 by 23, the first screen loses only its blank line" {
  var usual = Player.at_site(4217), short = Player.at_site(4217, (80, 23))
  (whole, screen) = (usual.press(), short.press())
  expect screen.lines() == without_blank_line(whole.lines())
  expect map_and_panel(screen).join("\n").contains(each("[1]", "[2]", "[3]"))
}

test "a window that's a column or a row too small says so, and q quits" {
  var player = Player.at_site(4217, each((79, 24), (80, 22)))
  expect player.press().trim() == notice and not player.session.has_quit()
  _ = player.press("q")
  expect player.session.has_quit()
}

test "backing out isn't charged while the window is too small for its price" {
  var player = Player.at_site(4217)
  var screen = player.press("llllj")
  expect screen.starts_with("Charge 115") and screen.contains("Wheels sunk 5")

  _ = player.press("t")
  player.session.resize((80, 13))
  for key in ["b", "l", escape, "a", "y"] { _ = player.press(key) }
  player.session.resize((80, 24))
  screen = player.press()
  expect screen.starts_with("Charge 115") and screen.contains("Wheels sunk 5")
  expect screen.contains("TEST     COST")

  screen = player.press("b")
  expect screen.contains("Backed out, for 12 charge.") and screen.starts_with("Charge 103")
  expect screen.contains("DRIVE    COST")
}

test "a window of any size shows the whole game, or else only as much of the notice as fits" {
  trip = under_way(0, 10)
  var usual = Player.during(trip)
  whole = content(usual.press())
  for columns in 0..=84 {
    for rows in 0..=26 {
      var player = Player.during(trip, (columns, rows))
      screen = player.press()
      if columns >= 80 and rows >= 23 {
        expect content(screen) == whole
      } else if columns >= "Enlarge".size {
        expect content(screen) == wrapped_notice(columns).first_items(rows)
      } else {
        expect notice.replace(" ", "").starts_with(screen.words().list().join(""))
      }
    }
  }
}

fn wrapped_notice(columns: Int) -> List<Text> {
  var lines = List<Text>()
  for word in notice.words() {
    if edit lines.last() is some(line) and line.size + 1 + word.size <= columns {
      line.add(" {word}")
    } else {
      lines.push(word)
    }
  }

  lines
}

test "23 rows show all that 24 do, at any point in any game" (seed: u32, keys: List<Key>) {
  trip = under_way(seed, 40)
  for opening in openings {
    var usual = Player.during(trip), short = Player.during(trip, (80, 23))
    for typed in [opening] + keys.first_items(4).map(key => copy key.typed) {
      whole = usual.frame(typed).runs()
      expect short.frame(typed).runs() == without_blank_line(whole)
    }
  }
}

type TooNarrow = Int where 0 <= it < 80
type TooShort = Int where 0 <= it < 23

// The keys follow each resize at once, with no frame drawn in between.
test "no key changes the game while the window is too small, and then play goes on" (
  seed: u32,
  columns: TooNarrow,
  rows: TooShort,
  next: Key,
) {
  trip = under_way(seed, 10)
  size: (Int, Int) = each((columns, 24), (80, rows), (columns, rows))
  for opening in openings {
    var usual = Player.during(trip), player = Player.during(trip)
    _ = usual.frame(opening)
    _ = player.frame(opening)

    player.session.resize(size)
    for typed in [next.typed, "r", "n"] + Key.all.map(key => key.typed) {
      _ = player.frame(typed)
      expect player.app == usual.app and not player.session.has_quit()
    }

    player.session.resize((80, 24))
    expect player.frame(next.typed).runs() == usual.frame(next.typed).runs()
  }
}

test "the notice stands alone, and q quits from it, whatever the player was doing" {
  var player = Player.on([".TT"])
  _ = player.frame(each(openings))
  player.session.resize(each((79, 24), (80, 22)))
  expect player.press().trim() == notice
  _ = player.frame("q")
  expect player.session.has_quit()
}
