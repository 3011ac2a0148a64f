// Fits a lesson into its period. It never lists the paths, since only the quickest ones matter.
import ./lesson { Heading, Option, Pick, Step }
import ./paths { Route, is_path }
import ./period { Length }
import ./timing { minutes_on }

// Some path through the steps takes at most this many minutes.
pub spec fn fits(steps: [Step], minutes: Int) -> Bool {
  any route: Route {
    is_path(steps, route.picks) and minutes_on(steps, route.picks) <= minutes
  }
}

// Even the quickest path, which makes these picks, takes longer than the period.
pub data Overrun { period: Length, shortest: Int, picks: List<Pick> }

pub fn find_overrun(steps: [Step], period: Length) -> Overrun? {
  claim (result is none) == fits(steps, period.minutes)

  // The picks are a whole path that takes the time given, and no path is quicker.
  claim if result is some(overrun) {
    overrun.period == period
      and is_path(steps, overrun.picks)
      and minutes_on(steps, overrun.picks) == overrun.shortest
      and not fits(steps, overrun.shortest - 1)
  }

  shortest = timing.of_steps(steps).shortest
  if shortest <= period.minutes { return none }
  Overrun { period, shortest, picks: timing.quickest_picks(steps) }
}

pub type Limit =
  | latest(Int)  // the last minute at which the card can end, or the option can be picked
  | over(Int)    // how far the quickest whole path through it runs past the period

// The limit of the card or the option that has this heading.
pub data Deadline { heading: Heading, limit: Limit }

// At some point in a lesson, the soonest that a class can get there, and the latest that it can be
// there and still finish.
type Window { earliest: Int, latest: Int }

fn Window.limit(self) -> Limit {
  if @earliest <= @latest { :latest(@latest) } else { :over(@earliest - @latest) }
}

// Lists a deadline for each card and each option, in the order of the file.
pub fn deadlines(steps: [Step], period: Length) -> List<Deadline> {
  var found = List<Deadline>()
  latest = period.minutes - timing.of_steps(steps).shortest
  add_steps(edit found, steps, Window { earliest: 0, latest })
  found
}

fn add_steps(edit found: List<Deadline>, steps: [Step], start: Window) {
  var window = start
  for step in steps {
    minutes = timing.of_step(step).shortest
    after = Window { earliest: window.earliest + minutes, latest: window.latest + minutes }
    match step {
      :card(card) => found.push(Deadline { heading: card.heading, limit: after.limit() })
      :choice(choice) => add_options(edit found, choice.options, window.earliest, after.latest)
    }

    window = after
  }
}

fn add_options(edit found: List<Deadline>, options: [Option], earliest: Int, latest_end: Int) {
  for option in options {
    start = Window { earliest, latest: latest_end - timing.of_steps(option.steps).shortest }
    found.push(Deadline { heading: option.heading, limit: start.limit() })
    add_steps(edit found, option.steps, start)
  }
}
