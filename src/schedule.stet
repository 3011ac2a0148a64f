// Fits a lesson into its period. It never lists the paths, since only the quickest ones matter.
import ./lesson { Card, Heading, Option, Pick, Step }
import ./paths { Route, is_path, required }
import ./period { Length }
import ./timing { is_shortest, minutes_on }

// Some path through the steps takes at most this many minutes.
pub spec fn fits(steps: [Step], minutes: Int) -> Bool {
  any route: Route {
    is_path(steps, route.picks) and minutes_on(steps, route.picks) <= minutes
  }
}

// Even the quickest path, which makes these picks, takes longer than the period.
pub data Overrun { period_length: Length, shortest: Int, picks: List<Pick> }

pub fn find_overrun(steps: [Step], period_length: Length) -> Overrun? {
  claim (result is none) == fits(steps, period_length.minutes)

  // The picks are a whole path that takes the time given, and no path is quicker.
  claim if result is some(overrun) {
    overrun.period_length == period_length
      and is_path(steps, overrun.picks)
      and minutes_on(steps, overrun.picks) == overrun.shortest
      and not fits(steps, overrun.shortest - 1)
  }

  // That path does no optional card.
  claim if result is some(overrun) {
    every pick in overrun.picks { pick is not :do(_) }
  }

  shortest = timing.of_steps(steps).shortest
  if shortest <= period_length.minutes { return none }
  Overrun { period_length, shortest, picks: timing.quickest_picks(steps) }
}

pub type Limit =
  | latest(Int)  // the last minute at which the card can end, or the option can be picked
  | over(Int)    // how far the quickest whole path through it runs past the period

// The limit of the card or the option that has this heading.
pub data Deadline { heading: Heading, limit: Limit }

// The end of a card, or the picking of an option. The paths through it are those through `done` and
// then `ahead`, where each choice that it's inside is replaced by the option that holds it. A path
// through an optional card is one that does it.
spec data Point { heading: Heading, done: List<Step>, ahead: List<Step> }

// Lists the points among some steps, which come between `done` and `ahead`.
spec fn points(done: [Step], steps: [Step], ahead: [Step]) -> [Point] {
  last = steps.last() else return []
  earlier = steps[..steps.size - 1]
  points(done, earlier, [last] + ahead) + match last {
    :card(card) => [Point { heading: card.heading, done: done + earlier + [required(card)], ahead }]
    :choice(choice) => option_points(done + earlier, choice.options, ahead)
  }
}

spec fn option_points(done: [Step], options: [Option], ahead: [Step]) -> [Point] {
  last = options.last() else return []
  option_points(done, options[..options.size - 1], ahead)
    + [Point { heading: last.heading, done, ahead: last.steps + ahead }]
    + points(done, last.steps, ahead)
}

spec fn is_right(limit: Limit, point: Point, period_minutes: Int) -> Bool {
  whole = point.done + point.ahead
  match limit {
    // From that minute, some way through the rest finishes in time. From the next, none does.
    :latest(minute) => fits(whole, period_minutes)
      and fits(point.ahead, period_minutes - minute)
      and not fits(point.ahead, period_minutes - (minute + 1))
    :over(excess) => not fits(whole, period_minutes)
      and fits(whole, period_minutes + excess)
      and not fits(whole, period_minutes + excess - 1)
  }
}

spec fn are_right(found: [Deadline], expected: [Point], period_minutes: Int) -> Bool {
  found.size == expected.size and every at, deadline in found {
    deadline.heading == expected[at].heading
      and is_right(deadline.limit, expected[at], period_minutes)
  }
}

// At some point in a lesson, the soonest that a class can get there, and the latest that it can be
// there and still finish.
type Window { earliest: Int, latest: Int }

spec fn is_window(window: Window, done: [Step], ahead: [Step], period_minutes: Int) -> Bool {
  is_shortest(done, window.earliest) and is_shortest(ahead, period_minutes - window.latest)
}

// Lists a deadline for each card and each option, in the order of the file.
pub fn deadlines(steps: [Step], period_length: Length) -> List<Deadline> {
  claim are_right(result, points([], steps, []), period_length.minutes)

  var schedule = Schedule { period_minutes: period_length.minutes }
  start = Window { earliest: 0, latest: period_length.minutes - timing.of_steps(steps).shortest }
  proof timing.no_steps()
  schedule.add_steps(steps, start, proof_only([]), proof_only([]))
  schedule.deadlines
}

// The steps before or after those at hand, which only the proof has to know.
type Others = ProofOnly<List<Step>>

type Schedule {
  period_minutes: Int,
  deadlines: List<Deadline> = [],
  covered: ProofOnly<List<Point>> = proof_only([]),
}
  claim are_right(@deadlines, @covered, @period_minutes)

fn Schedule.add(edit self, heading: Heading, window: Window, done: Others, ahead: Others) {
  proved require is_window(window, done, ahead, @period_minutes)
  claim @period_minutes == old @period_minutes
    and @covered == old @covered + [Point { heading, done, ahead }]

  proof timing.shortest_adds(done, window.earliest, ahead, @period_minutes - window.latest)
  excess = window.earliest - window.latest
  limit: Limit = if excess > 0 { :over(excess) } else { :latest(window.latest) }
  @deadlines.push(Deadline { heading, limit })
  @covered = proof_only(@covered + [Point { heading, done, ahead }])
}

fn Schedule.add_steps(edit self, steps: [Step], start: Window, done: Others, ahead: Others) {
  proved require is_window(start, done, steps + ahead, @period_minutes)
  claim @period_minutes == old @period_minutes
    and @covered == old @covered + points(done, steps, ahead)

  var window = start
  for at, step in steps {
    invariant @covered == old @covered + points(done, steps[..at], steps[at..] + ahead)

    // A step's quickest time moves from what's ahead to what's done, so both ends shift by it.
    invariant is_window(window, done + steps[..at], steps[at..] + ahead, @period_minutes)

    spec before = done + steps[..at]
    spec rest = steps[at + 1..] + ahead
    minutes = timing.of_step(step).shortest
    after = Window { earliest: window.earliest + minutes, latest: window.latest + minutes }
    proof timing.shortest_adds(before, window.earliest, [step], minutes)
    proof timing.shortest_subtracts([step], minutes, rest, @period_minutes - window.latest)
    match step {
      :card(card) => {
        // A class that ends a card has spent its minutes, even if the quickest path skips it.
        end = Window { earliest: window.earliest + card.minutes, latest: after.latest }
        proof timing.one_card(Card { ..card, is_optional: false })
        proof timing.shortest_adds(before, window.earliest, [required(card)], card.minutes)
        @add(card.heading, end, proof_only(before + [required(card)]), proof_only(rest))
      }
      :choice(choice) => {
        around = Window { earliest: window.earliest, latest: after.latest }
        @add_options(choice.options, around, proof_only(before), proof_only(rest))
      }
    }

    window = after
  }
}

// `around` has the soonest that the choice can start, and the latest that it can end.
fn Schedule.add_options(edit self, options: [Option], around: Window, done: Others, ahead: Others) {
  proved require is_window(around, done, ahead, @period_minutes)
  claim @period_minutes == old @period_minutes
    and @covered == old @covered + option_points(done, options, ahead)

  for option in options {
    minutes = timing.of_steps(option.steps).shortest
    start = Window { earliest: around.earliest, latest: around.latest - minutes }
    proof timing.shortest_adds(option.steps, minutes, ahead, @period_minutes - around.latest)
    @add(option.heading, start, done, proof_only(option.steps + ahead))
    @add_steps(option.steps, start, done, ahead)
  }
}
