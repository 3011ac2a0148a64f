// These tests run the real main on a simulated machine. So do those in command/, which has a file
// for each topic and shares the helpers here.
import server/scenarios { CommandResult, run_command, start_command }

pub const example: Str = embed "../examples/density.lesson"

// Runs a test's commands on a machine whose file `in` holds this lesson.
pub fn with_lesson(lesson: Str, scene: fn()) {
  scenarios.run(main, autostart: false, files: [("in", lesson)], scene)
}

// How the command refuses a file that has these mistakes.
pub fn syntax_errors(messages: [Text]) -> CommandResult {
  count = if messages.size == 1 { "1 syntax error" } else { "{messages.size} syntax errors" }
  stderr = messages.join("\n") + "\nNo plan was printed: the lesson has {count}.\n"
  CommandResult { exit_code: 2, stderr }
}

// How the command refuses a wrong command line.
pub fn usage_error(message: Str) -> CommandResult {
  CommandResult { exit_code: 2, stderr: "lessonplan: {message} (see --help)\n" }
}

test "a sound lesson's plan is printed, from a file or from standard input" with scenarios {
  with_lesson(example, () => {
    printed = run_command("in")
    expect printed.exit_code == 0 and printed.stderr == ""
    expect printed.stdout.contains("Shortest running time: 25 min\nLongest running time:  42 min\n")
    expect run_command("-", input: example) == printed
  })
}

test "a lesson from Windows is read from standard input" with scenarios {
  top = "\u{feff}LESSON: Ratios\r\n# From last year\r\nprior: fractions\r\n"
  card = "card: Recipes\r\n\tminutes: 12\r\n\tneeds: fractions\r\n"
  with_lesson("", () => {
    stdout = """
      Ratios
      ========================================================================
      Shortest running time: 12 min
      Longest running time:  12 min
      Prior knowledge:       fractions

      [ ] Recipes ..................................................... 12 min
          Needs:   fractions

      """
    expect run_command("-", input: top + card) == CommandResult { exit_code: 0, stdout }
  })
}

test "a misspelled keyword stops the plan, since it may hide a need" with scenarios {
  with_lesson("card: A\nminutes: 1\nneed: x\nend", () => {
    keywords =
      "lesson, prior, period, card, minutes, optional, needs, teaches, note, choice, option, end"
    expect run_command("in") == syntax_errors([
      "in:3: \"need\" isn't a keyword; use one of {keywords}",
      "in:4: there's no choice to end",
    ])
  })
}

test "a line that isn't UTF-8 is refused, with advice on saving the file" with scenarios {
  with_lesson("", () => {
    expect run_command("-", input: concat(["card: caf", [0xe9]]))
      == syntax_errors(["-:1: this line isn't UTF-8; save the file with that encoding"])
  })
}

test "a missing file or operand is refused, and --help gives the usage" with scenarios {
  with_lesson(example, () => {
    expect run_command("x")
      == CommandResult { exit_code: 2, stderr: "lessonplan: \"x\": no such file or folder\n" }
    expect run_command("").exit_code == 2
    expect run_command("--help").stdout.contains("usage")
  })
}

test "a plan that can't be written is reported" with scenarios {
  with_lesson(example, () => {
    process = start_command("in")
    process.close_output()
    expect process.wait_for_exit(1m) == 3
  })
}

test "a damaged file gets a plan or a reason, never both" (position: u16, new_byte: u8?)
    with scenarios {
  var input = copy example.bytes
  index = Int(position) % input.size
  if new_byte is some(byte) { input[index] = byte } else { input.truncate(index) }
  with_lesson("", () => {
    outcome = run_command("-", input: input)
    expect outcome.exit_code <= 2
    expect (outcome.exit_code == 0) == outcome.stderr.is_empty()
    expect (outcome.exit_code == 0) == not outcome.stdout.is_empty()
  })
}

test "names, titles and options that only resemble a slip are printed" with scenarios {
  lesson = """
    prior: basic needs, footnote: style, ratio 1:2
    choice: Extra (optional)
      option: Yes
    card: The (optional) comma
      minutes: 5
      needs: basic needs, footnote: style
      teaches: m²,3D shapes, point (१,२)
      note: Each pair needs: a ruler
    option: No
    end
    """
  with_lesson(lesson, () => {
    stdout = """
      Lesson plan
      ========================================================================
      Shortest running time: 0 min
      Longest running time:  5 min
      Prior knowledge:       basic needs, footnote: style, ratio 1:2

      CHOICE 1: Extra (optional) (pick one) .......................... 0-5 min
      |
      +-( ) Option 1A: Yes ............................................. 5 min
      |
      |   [ ] The (optional) comma ..................................... 5 min
      |       Needs:   basic needs, footnote: style
      |       Teaches: m², 3D shapes, point (१,२)
      |       Note:    Each pair needs: a ruler
      |
      +-( ) Option 1B: No .............................................. 0 min
      |
      END OF CHOICE 1

      """
    expect run_command("in") == CommandResult { exit_code: 0, stdout }
  })
}
