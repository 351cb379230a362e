// Puts what happened into words.
import ./app { App, News }
import ./expedition { Outcome }
import ./forecast { Forecast }
import ./leg { Leg, LegRefusal, Stop }
import ./planner { Route }
import ./rover { Refusal, Report }
import ./slip { Footing, Slip, footing }
import ./survey { Certainty, Step }
import ./window

// Each mode has its own message. It covers the news, which shows again when the mode ends.
pub fn current(app: App) -> Text {
  match app.mode {
    :testing(none) =>
      "Test which way? One wheel measures the ground, though a trap will pull it in a little."
    :testing(some(refusal)) => "{of_refusal(refusal)}\nTest which way?"
    :planning(none) => of_chosen_route(app)
    :planning(some(refusal)) => of_leg_refusal(refusal)
    :inspecting(_) =>
      "Looking is free. Letters mark where the samples behind a prediction were taken."
    :giving_up => "Give up, and see what the ground really was?"
    :driving | :reading_help(_) => match app.debrief {
      none => of_news(app.news)
      some(review) => last_words(app, review.outcome)
    }
  }
}

fn of_news(news: News) -> Text {
  match news {
    :landed => "Reach the three outcrops before the battery runs out.\nAll ground is unknown until the wheels touch some. Press ? for how to play."
    :moved(report, expected) => of_move(report) + hindsight(report.slip, expected)
    :reached_outcrop(report) => "{of_move(report)}\nOutcrop reached!"
    :drove(driven) => of_leg(driven) + of_stop(driven.stop)
    :refused(refusal) => of_refusal(refusal)
  }
}

fn of_chosen_route(app: App) -> Text {
  route = app.route(app.choice) else return of_no_route(app.way_out())
  counts = Certainty.all.map(certainty => "{route.count(certainty)} {certainty}")
  summary = "{step_count(route)}: {counts.join(", ")}."
  depth = last_step(app.leg() else return summary).to.depth
  "{summary}\nEnter stops with the wheels {if depth == 0 { "free" } else { "sunk {depth}" }}."
}

fn of_no_route(way_out: Int?) -> Text {
  line = "No such route from here."
  price = way_out else return line
  "{line}\nBacking out, for {price} charge, would open one."
}

fn of_leg(driven: Leg) -> Text {
  of_action("Drove {step_count(driven.route)}", driven.route.price(), last_step(driven).onto.slip)
}

fn of_stop(stop: Stop) -> Text {
  match stop {
    :outcrop => "\nOutcrop reached!"
    :goal => ""
    :unmeasured(next) => "\nThe route goes on {next.direction}, onto {next.onto.certainty} ground."
  }
}

fn last_step(driven: Leg) -> Step { driven.route.steps.last() else panic("a leg has a step") }

fn step_count(route: Route) -> Text { route.steps.size.with_noun("step", "steps") }

fn last_words(app: App, outcome: Outcome) -> Text {
  last_move = match app.news {
    :moved(report, _) | :reached_outcrop(report) => "{of_move(report)} "
    :drove(driven) => "{of_leg(driven)} "
    :landed | :refused(_) => Text()
  }

  ending = match outcome {
    :won => "{last_move}That's all three outcrops!"
    :stranded => stranding(last_move, app.trip.rover.charge)
    :abandoned => "The expedition was called off."
  }

  caption = match app.layer {
    :truth => "This is the ground as it really was. Your tracks are underlined."
    :hazards => "This is the ground as the rover knew it."
    :camera => "This is the ground as the camera saw it."
  }

  "{ending}\n{caption}"
}

fn stranding(last_move: Str, charge: Size) -> Text {
  line = if charge == 0 { "{last_move}Out of charge." } else { "{last_move}Charge too low." }

  // A spin at a trap for 100 or more is one column too long, and wrapping would hide the caption.
  if line.size > window.width { line.replace(",", "") } else { line }
}

table verdict(ground: Footing) -> Str {
  :firm => "firm"
  :soft => "soft"
  :trap => "a trap"
}

fn of_move(report: Report) -> Text {
  action = match report.effect {
    :rolled => "Drove on"
    :spun => "The wheels spun and dug in"
    :tested => "Tested with one wheel"
    :backed_out => "Backed out"
  }

  of_action(action, report.price, report.slip)
}

fn of_action(action: Str, price: Int, slip: Slip) -> Text {
  "{action}, for {price} charge. Slip was {slip}%: {verdict(footing(slip))}."
}

// Says how the map had done, unless it had already measured this ground.
fn hindsight(slip: Slip, expected: Forecast?) -> Text {
  guess = expected else return "\nThat was unknown ground. The map has learned from it."
  if guess.is_measured { return "" }
  if footing(guess.slip) == footing(slip) { return "\nThe map had estimated {guess.slip}%." }
  "\nSurprise! The map had estimated {guess.slip}%, and has changed its mind."
}

table of_refusal(refusal: Refusal) -> Str {
  :off_the_map       => "That's the edge of the map."
  :no_tracks         => "There are no tracks to back out along."
  :too_little_charge => "There isn't enough charge for that."
  :expedition_over   => "The expedition is over."
}

fn of_leg_refusal(refusal: LegRefusal) -> Str {
  match refusal {
    :no_measured_step => "There's no measured step to drive."
    :too_little_charge => of_refusal(:too_little_charge)
    :expedition_over => of_refusal(:expedition_over)
  }
}
