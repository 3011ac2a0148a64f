import ./drawn
import ./model
import ./parser

fn time_of(file: Str) -> RunningTime { of_steps(parser.parse(file).steps) }

fn card(minutes: Int) -> Text { "card: A\nminutes: {minutes}\n" }

fn either(first: Str, second: Str) -> Text {
  "choice: A\noption: B\n{first}option: C\n{second}end\n"
}

test "one option can hold both the quickest path and the slowest" {
  file = card(5) + either(card(10), card(1) + either("", card(30)))
  expect time_of(file) == RunningTime { shortest: 6, longest: 36 }
}

fn extra(minutes: Int) -> Text { "{card(minutes)}optional: yes\n" }

test "the shortest time leaves optional cards out, and the longest counts them" {
  expect time_of(extra(4)) == RunningTime { shortest: 0, longest: 4 }
  expect time_of(card(5) + either(card(20), card(14) + extra(7)) + extra(10))
    == RunningTime { shortest: 19, longest: 36 }
}

test "the longest cards add up exactly" {
  expect time_of(card(4_294_967_295).repeat(3)).longest == 12_884_901_885
}

test "the times are those that trying every path finds" {
  set_time_limit(120s)
  for seed in 0..400 {
    steps = drawn.draw(u64(seed)).lesson.steps
    totals = model.times_by_trying(steps)
    time = of_steps(steps)
    expect totals.min() == time.shortest and totals.max() == time.longest
  }
}

test "the quickest picks go through inner choices, and take the first of a tie" {
  file = either(card(4), either(card(3), card(3))) + card(1) + either("", card(0))
  expect quickest_picks(parser.parse(file).steps)[..]
    is [:option(_, _, 1), :option(_, _, 0), :option(_, _, 0)]
}
