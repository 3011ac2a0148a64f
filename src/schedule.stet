// Fits a lesson into its period. It never lists the paths, since only the quickest ones matter.
import ./lesson { Pick, Step }
import ./paths { Route, is_path }
import ./period { Length }
import ./timing { minutes_on }

// Some path through the steps takes at most this many minutes.
pub spec fn fits(steps: [Step], minutes: Int) -> Bool {
  any route: Route {
    is_path(steps, route.picks) and minutes_on(steps, route.picks) <= minutes
  }
}

// Even the quickest path, which makes these picks, takes longer than the period.
pub data Overrun { period: Length, shortest: Int, picks: List<Pick> }

pub fn find_overrun(steps: [Step], period: Length) -> Overrun? {
  claim (result is none) == fits(steps, period.minutes)

  // The picks are a whole path that takes the time given, and no path is quicker.
  claim if result is some(overrun) {
    overrun.period == period
      and is_path(steps, overrun.picks)
      and minutes_on(steps, overrun.picks) == overrun.shortest
      and not fits(steps, overrun.shortest - 1)
  }

  shortest = timing.of_steps(steps).shortest
  if shortest <= period.minutes { return none }
  Overrun { period, shortest, picks: timing.quickest_picks(steps) }
}
