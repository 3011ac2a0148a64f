// Runs the command on random lessons, and compares what it prints with what the models expect.
import shlex
import server/scenarios { CommandResult, run_command }
import /src/drawn
import /src/lesson { Concept, Lesson }
import /src/main { with_lesson }
import /src/model
import /src/period { Length }
import /src/printed

// Runs a drawn lesson for a class that also knows the concepts in `also_known`.
fn run_drawn(
  written: drawn.Drawn,
  also_known: [Concept],
  options: Str = "",
) -> (Lesson, CommandResult) {
  var lesson = Lesson { ..written.lesson, prior: copy also_known }
  for concept in written.lesson.prior { lesson.prior.push_unique(concept) }
  arguments = "-" + also_known.map(concept => " --prior {shlex.quote(concept)}").join("")
  (lesson, run_command(arguments + options, input: written.file))
}

test "a lesson's text leads to its whole plan, once its gaps are prior knowledge" (seed: u64)
    with scenarios {
  written = drawn.draw_walkable(seed)
  missing = Set.of(model.gaps_by_trying(written.lesson).map(gap => gap.need.concept)).keys()
  with_lesson("", () => {
    (lesson, outcome) = run_drawn(written, missing)
    expect outcome.exit_code == 0 and outcome.stderr == ""
    expect printed.read_plan(outcome.stdout) == printed.expected_plan(lesson)
  })
}

test "a lesson's text leads to a rejection with each of its gaps, if it has any" (seed: u64)
    with scenarios {
  with_lesson("", () => {
    (lesson, outcome) =
      run_drawn(drawn.draw_walkable(seed), if seed % 3 == 0 { ["mass"] } else { [] })
    if model.gaps_by_trying(lesson).is_empty() {
      expect outcome.exit_code == 0 and outcome.stderr == ""
      expect printed.read_plan(outcome.stdout) == printed.expected_plan(lesson)
      return
    }

    expect_rejection(lesson, outcome)
  })
}

fn expect_rejection(lesson: Lesson, outcome: CommandResult) {
  expect outcome.exit_code == 1 and outcome.stdout == ""
  paragraphs = outcome.stderr.split_text("\n\n")
  allowed = printed.allowed_rejection(lesson)
  expect paragraphs.size == allowed.size
  for index, paragraph in paragraphs { expect allowed[index].has(paragraph) }
}

type MinuteOfDay = Int where 0 <= it < 1440

test "with a period, a lesson's text leads to the times or the rejection that its paths give" (
  seed: u64,
  in_file: Length?,
  path: u16,
  start: MinuteOfDay?,
) with scenarios {
  set_time_limit(120s)
  written = drawn.draw_walkable(seed, in_file)
  missing = Set.of(model.gaps_by_trying(written.lesson).map(gap => gap.need.concept)).keys()
  also_known = if seed % 5 == 0 { missing[..0] } else { missing[..] }

  // --period is what one of the paths takes or a minute less, since that's where answers change.
  times = model.times_by_trying(written.lesson.steps)
  near = Length { minutes: (times[Int(path / 2) % times.size] - Int(path % 2)).clamp(1, 1440) }
  given = if in_file is none or seed % 3 > 0 { near } else { none }
  var options = if given is some(length) { " --period {length.minutes}" } else { "" }
  if start is some(minute) { options.add(" --start {printed.clock(minute)}") }

  with_lesson("", () => {
    (known, outcome) = run_drawn(written, also_known, options)
    lesson = Lesson { ..known, period_length: given else in_file }
    if also_known.size < missing.size or printed.overrun_text(lesson) is not none {
      return expect_rejection(lesson, outcome)
    }

    expect outcome.exit_code == 0 and outcome.stderr == ""
    expect printed.read_plan(outcome.stdout) == printed.expected_plan(lesson, start)
  })
}

table Garbled | text: Str     | message: Str {
  misspelled  | "teach: mass" | `"teach" isn't a keyword`
  no_colon    | "needs mass"  | "expected a keyword and a colon"
  hidden      | "# a\rend"    | "remove the control character U+000D"
}

test "each garbled line in a lesson is reported, wherever it is, and nothing else is" (
  seed: u64,
  first: (u16, Garbled),
  others: List<(u16, Garbled)>,
) with scenarios {
  var input = "", line = 0, expected = List<Text>()
  written = drawn.draw(each(seed, seed +% 1))  // One of them may have optional cards.
  rows = written.file.trim_prefix("\u{feff}").split('\n').list()
  for index, row in rows {
    input.add("{row}\n")
    line += 1
    for (position, garbled) in [first] + others {
      if Int(position) % rows.size != index { continue }
      input.add("{garbled.text}\n")
      line += 1
      expected.push("-:{line}: {garbled.message}")
    }
  }

  with_lesson("", () => {
    outcome = run_command("-", input: input)
    expect outcome.exit_code == 2 and outcome.stdout == ""
    reported = outcome.stderr.lines()
    expect reported.size == expected.size + 1
    for index, start in expected { expect reported[index].starts_with(start) }
  })
}
