import ./drawn
import ./model
import ./parser
import ./snippets { card, either, optional }

fn time_of(file: Str) -> RunningTime { of_steps(parser.parse(file).steps) }

test "one option can hold both the quickest path and the slowest" {
  file = card(5) + either("A", card(10), "B", card(1) + either("C", "", "D", card(30)))
  expect time_of(file) == RunningTime { shortest: 6, longest: 36 }
}

test "the shortest time leaves optional cards out, and the longest counts them" {
  expect time_of(optional(card(4))) == RunningTime { shortest: 0, longest: 4 }

  choice = either("A", card(20), "B", card(14) + optional(card(7)))
  expect time_of(card(5) + choice + optional(card(10))) == RunningTime { shortest: 19, longest: 36 }
}

test "the longest cards add up exactly" {
  expect time_of(card(4_294_967_295).repeat(3)).longest == 12_884_901_885
}

test "the times are those that trying every path finds" {
  set_time_limit(120s)
  for lesson in drawn.fixed_lessons() {
    totals = model.times_by_trying(lesson.steps)
    time = of_steps(lesson.steps)
    expect totals.min() == time.shortest and totals.max() == time.longest
  }
}

test "the quickest picks go through inner choices, and take the first of a tie" {
  tie = either("C", card(3), "D", card(3))
  file = either("A", card(4), "B", tie) + card(1) + either("E", "", "F", card(0))
  expect quickest_picks(parser.parse(file).steps)[..]
    is [:option(_, _, 1), :option(_, _, 0), :option(_, _, 0)]
}
