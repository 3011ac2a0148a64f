// Works out how long a lesson, or a part of one, can take.
import ./lesson { Card, Choice, Pick, Step }
import ./paths { Route, cards_on, is_offered, is_path }

part proofs/timing

// The minutes that the quickest and the slowest paths take.
pub data RunningTime { shortest: Int, longest: Int }

pub spec fn minutes_on(steps: [Step], picks: [Pick]) -> Int {
  cards_on(steps, picks).sum(card => Int(card.minutes))
}

spec fn some_path_takes(steps: [Step], minutes: Int) -> Bool {
  any route: Route {
    is_path(steps, route.picks) and minutes_on(steps, route.picks) == minutes
  }
}

spec fn all_paths_take(steps: [Step], least: Int, most: Int) -> Bool {
  every route: Route {
    if is_path(steps, route.picks) { least <= minutes_on(steps, route.picks) <= most }
  }
}

// No path is quicker than the shortest time or slower than the longest, and some path takes each.
spec fn is_exact(time: RunningTime, steps: [Step]) -> Bool {
  all_paths_take(steps, time.shortest, time.longest)
    and some_path_takes(steps, time.shortest)
    and some_path_takes(steps, time.longest)
}

pub fn of_steps(steps: [Step]) -> RunningTime {
  claim is_exact(result, steps)

  proof no_steps()
  var shortest = 0, longest = 0
  for at, step in steps {
    // Picks in different steps are independent, so the extremes add up.
    invariant is_exact(RunningTime { shortest, longest }, steps[..at])

    time = of_step(step)
    proof bounds_add(steps[..at], shortest, longest, [step], time.shortest, time.longest)
    proof times_add(steps[..at], shortest, [step], time.shortest)
    proof times_add(steps[..at], longest, [step], time.longest)
    shortest += time.shortest
    longest += time.longest
  }

  RunningTime { shortest, longest }
}

pub fn of_step(step: Step) -> RunningTime {
  claim is_exact(result, [step])

  proof if step is :card(card) { one_card(card) }
  match step {
    :card(card) if card.is_optional => RunningTime { shortest: 0, longest: card.minutes }
    :card(card) => RunningTime { shortest: card.minutes, longest: card.minutes }
    :choice(choice) => of_choice(choice)
  }
}

pub fn of_choice(choice: Choice) -> RunningTime {
  claim is_exact(result, [:choice(choice)])

  var time = of_steps(choice.options[0].steps)
  proof option_time(choice, 0, time.shortest)
  for index in 1..choice.options.size {
    other = of_steps(choice.options[index].steps)
    time.shortest = min(time.shortest, other.shortest)
    time.longest = max(time.longest, other.longest)
  }

  proof choice_bounds(choice, time.shortest, time.longest)
  time
}

// Some path takes this many minutes, and none is quicker.
pub spec fn is_shortest(steps: [Step], minutes: Int) -> Bool {
  some_path_takes(steps, minutes) and every route: Route {
    if is_path(steps, route.picks) { minutes <= minutes_on(steps, route.picks) }
  }
}

spec fn is_quickest(steps: [Step], picks: [Pick]) -> Bool {
  is_path(steps, picks) and is_shortest(steps, minutes_on(steps, picks))
}

// It skips every optional card, even one of no minutes. Where options tie, it takes the first.
pub fn quickest_picks(steps: [Step]) -> List<Pick> {
  claim is_quickest(steps, result)
  claim every pick in result { pick is not :do(_) }

  var picks = List<Pick>()
  for at, step in steps {
    // Picks in different steps are independent, so the quickest for each are the quickest for all.
    invariant is_quickest(steps[..at], picks)

    more: List<Pick> = match step {
      :card(card) => if card.is_optional { [:skip(card.heading)] } else { [] }
      :choice(choice) => quickest_picks_at(choice)
    }

    proof quickest_adds(steps[..at], picks, [step], more)
    picks.append(more)
  }

  picks
}

fn quickest_picks_at(choice: Choice) -> List<Pick> {
  claim is_quickest([:choice(choice)], result)
  claim every pick in result { pick is not :do(_) }

  times = choice.options.map(option => of_steps(option.steps).shortest)
  index = times.find_min_by(time => time) else panic("a choice has options")
  option = choice.options[index]
  var picks: List<Pick> = [:option(choice.heading, option.heading, index)]
  picks.append(quickest_picks(option.steps))
  proof paths.picked(:choice(choice), picks)
  picks
}
