// These tests run the real main on a simulated machine.
import shlex
import server/scenarios { CommandResult, run_command, start_command }
import ./drawn
import ./lesson { Lesson }
import ./lists { Piece, Reading }
import ./model
import ./printed

const example: Str = embed "../examples/density.lesson"

// Runs a test's commands on a machine whose file `in` holds this lesson.
fn with_lesson(lesson: Str, scene: fn()) {
  scenarios.run(main, autostart: false, files: [("in", lesson)], scene)
}

// How the command refuses a file that has these mistakes.
fn syntax_errors(messages: [Text]) -> CommandResult {
  count = if messages.size == 1 { "1 syntax error" } else { "{messages.size} syntax errors" }
  stderr = messages.join("\n") + "\nNo plan was printed: the lesson has {count}.\n"
  CommandResult { exit_code: 2, stderr }
}

// How the command refuses a wrong command line.
fn usage_error(message: Str) -> CommandResult {
  CommandResult { exit_code: 2, stderr: "lessonplan: {message} (see --help)\n" }
}

test "a sound lesson's plan is printed, from a file or from standard input" with scenarios {
  with_lesson(example, () => {
    printed = run_command("in")
    expect printed.exit_code == 0 and printed.stderr == ""
    expect printed.stdout.contains("Shortest running time: 25 min\nLongest running time:  42 min\n")
    expect run_command("-", input: example) == printed
  })
}

test "a rejection names the card, its line, the concept and the choices" with scenarios {
  with_lesson(example + "card: Boats\nminutes: 5\nneeds: buoyancy, displacement", () => {
    stderr = """
      in:33: card "Boats" needs "displacement" before it's taught
        These choices expose the gap:
          1. At "How to explore density" (line 9), pick "Demonstration" (line 22).
        It's taught only by "Measure the blocks" (line 11).

      No plan was printed: the lesson has 1 gap.

      """
    expect run_command("in") == CommandResult { exit_code: 1, stderr }
  })
}

test "every gap is reported, even one that no choice leads to" with scenarios {
  lesson = """
    card: A
      minutes: 1
      needs: x
    choice: Outer
      option: Skip
      option: Go on
        choice: Inner
          option: Deep
            card: B
              minutes: 1
              needs: y
          option: Skip
        end
    end
    """
  with_lesson(lesson, () => {
    stderr = """
      in:1: card "A" needs "x" before it's taught
        No choice comes before this card, so every path has this gap.
        No card teaches it. If students already know it, list it under "prior:".

      in:9: card "B" needs "y" before it's taught
        These choices expose the gap:
          1. At "Outer" (line 4), pick "Go on" (line 6).
          2. At "Inner" (line 7), pick "Deep" (line 8).
        No card teaches it. If students already know it, list it under "prior:".

      No plan was printed: the lesson has 2 gaps.

      """
    expect run_command("in") == CommandResult { exit_code: 1, stderr }
  })
}

test "a rejection says which optional cards to skip, and to do the one with the gap"
    with scenarios {
  lesson = """
    card: Pizza clip
      minutes: 4
      optional: yes
      teaches: halves
    choice: Practice
      option: Stations
      option: Worksheet
        card: Challenge
          minutes: 7
          optional: yes
          needs: halves
    end
    """
  with_lesson(lesson, () => {
    stderr = """
      in:8: card "Challenge" needs "halves" before it's taught
        These choices expose the gap:
          1. Skip the optional card "Pizza clip" (line 1).
          2. At "Practice" (line 5), pick "Worksheet" (line 7).
          3. Do the optional card "Challenge" (line 8).
        It's taught only by "Pizza clip" (line 1).

      No plan was printed: the lesson has 1 gap.

      """
    expect run_command("in") == CommandResult { exit_code: 1, stderr }
  })
}

test "a hint names every card that teaches the concept, wherever it is" with scenarios {
  lesson = """
    choice: Explore
      option: Skip
      option: Lab
        card: Blocks
          minutes: 1
          teaches: density
      option: Film
        card: Ships
          minutes: 1
          teaches: buoyancy, density
    end
    card: Quiz
      minutes: 1
      needs: density
    card: Recap
      minutes: 1
      teaches: density
    """
  with_lesson(lesson, () => {
    stderr = """
      in:12: card "Quiz" needs "density" before it's taught
        These choices expose the gap:
          1. At "Explore" (line 1), pick "Skip" (line 2).
        It's taught only by "Blocks" (line 4), "Ships" (line 8), "Recap" (line 15).

      No plan was printed: the lesson has 1 gap.

      """
    expect run_command("in") == CommandResult { exit_code: 1, stderr }
  })
}

test "a concept that differs only in its capitals is suggested" with scenarios {
  with_lesson(example + "card: Quiz\nminutes: 5\nneeds: Density, MASS", () => {
    stderr = run_command("in").stderr
    expect stderr.contains(`Did you mean "density"?`) and stderr.contains(`Did you mean "mass"?`)
  })
}

test "a concept that differs only in an accented capital is suggested" with scenarios {
  with_lesson("prior: \u{c9}tat\ncard: Quiz\nminutes: 5\nneeds: \u{e9}tat", () => {
    expect run_command("in").stderr.contains("Did you mean \"\u{c9}tat\"?")
  })
}

test "a hint gives the codes of characters that only look alike" with scenarios {
  with_lesson("prior: \u{b5}m\ncard: Cells\n  minutes: 10\n  needs: \u{3bc}m\n", () => {
    stderr = """
      in:2: card "Cells" needs "\u{3bc}m" before it's taught
        No choice comes before this card, so every path has this gap.
        No card teaches it. Did you mean "\u{b5}m"? It has U+00B5 where this has U+03BC.

      No plan was printed: the lesson has 1 gap.

      """
    expect run_command("in") == CommandResult { exit_code: 1, stderr }

    corks = "card: Corks\n  minutes: 5\n  teaches: \u{fb02}oating\n"
    outcome = run_command("-", input: corks + "card: Boats\n  minutes: 10\n  needs: floating\n")
    expect outcome.exit_code == 1 and outcome.stdout == ""
    expect outcome.stderr.contains("It has U+FB02 where this has U+0066.")
  })
}

test "a misspelled keyword stops the plan, since it may hide a need" with scenarios {
  with_lesson("card: A\nminutes: 1\nneed: x\nend", () => {
    keywords =
      "lesson, prior, period, card, minutes, optional, needs, teaches, note, choice, option, end"
    expect run_command("in") == syntax_errors([
      "in:3: \"need\" isn't a keyword; use one of {keywords}",
      "in:4: there's no choice to end",
    ])
  })
}

test "a missing file or operand is refused, and --help gives the usage" with scenarios {
  with_lesson(example, () => {
    expect run_command("x")
      == CommandResult { exit_code: 2, stderr: "lessonplan: \"x\": no such file or folder\n" }
    expect run_command("").exit_code == 2
    expect run_command("--help").stdout.contains("usage")
  })
}

test "a plan that can't be written is reported" with scenarios {
  with_lesson(example, () => {
    process = start_command("in")
    process.close_output()
    expect process.wait_for_exit(1m) == 3
  })
}

test "a damaged file gets a plan or a reason, never both" (position: u16, new_byte: u8?)
    with scenarios {
  var input = copy example.bytes
  index = Int(position) % input.size
  if new_byte is some(byte) { input[index] = byte } else { input.truncate(index) }
  with_lesson("", () => {
    outcome = run_command("-", input: input)
    expect outcome.exit_code <= 2
    expect (outcome.exit_code == 0) == outcome.stderr.is_empty()
    expect (outcome.exit_code == 0) == not outcome.stdout.is_empty()
  })
}

test "--prior adds to the file's prior knowledge, and the plan lists it" with scenarios {
  with_lesson("prior: a\ncard: A\nminutes: 1\nneeds: a, b, c d, e", () => {
    expect run_command("in --prior b").exit_code == 1
    expect run_command("in --prior 'b,c  d' --prior e,a").stdout
      .contains("Prior knowledge:       b, c d, e, a\n")

    refused = run_command("in --prior '\u{7}'")
    expect refused.exit_code == 2
    expect refused.stderr.contains("--prior: remove the control character U+0007")
  })
}

test "a --prior that isn't UTF-8 is refused for that reason" with scenarios {
  with_lesson(example, () => {
    latin_1 = system.decode_file_name(['c', 'a', 'f', 0xe9])
    expect run_command("in --prior {latin_1}")
      == usage_error("--prior: this isn't UTF-8; convert it to that encoding")
  })
}

const number_advice =
  "a comma between digits is unclear; write 1000 for 1,000, or put a space between two names"

test "a number's comma can't pass one concept off as another" with scenarios {
  lesson = """
    card: Counting
      minutes: 10
      teaches: numbers to 1,000
    card: Populations
      minutes: 10
      needs: numbers to 1,000,000
    """
  with_lesson(lesson, () => {
    expect run_command("in") == syntax_errors(["in:3: {number_advice}", "in:6: {number_advice}"])
    expect run_command("in --prior 'numbers to 1,000'") == usage_error("--prior: {number_advice}")
  })
}

test "a number's comma is refused in another script too" with scenarios {
  lesson = """
    card: Big numbers
      minutes: 10
      teaches: counting to १,००,०००
    card: Practice
      minutes: 15
      needs: counting to १,०००
    """
  with_lesson(lesson, () => {
    expect run_command("in") == syntax_errors(["in:3: {number_advice}", "in:6: {number_advice}"])
  })
}

test "a remark after a list doesn't become prior knowledge" with scenarios {
  lesson = """
    prior: mass # not yet: volume, density
    card: Sink or float
      minutes: 10
      needs: density
    """
  with_lesson(lesson, () => {
    advice = "a comment needs a line of its own; a list of concepts can't have one"
    expect run_command("in") == syntax_errors(["in:1: {advice}"])
    expect run_command("in --prior 'mass # not yet: volume, density'")
      == usage_error("--prior: {advice}")
  })
}

test "two lines that are run together don't teach what the second one needs" with scenarios {
  lesson = """
    card: Boats
      minutes: 10
      teaches: buoyancy, needs: mass, density
    card: Sink or float
      minutes: 15
      needs: density
    """
  with_lesson(lesson, () => {
    expect run_command("in")
      == syntax_errors([`in:3: "needs:" needs a line of its own; a list of concepts can't have it`])
  })
}

test "a pasted keyword is refused in --prior too" with scenarios {
  with_lesson("card: Sink or float\n  minutes: 15\n  needs: density\n", () => {
    advice = `"teaches:" needs a line of its own; a list of concepts can't have it`
    expect run_command("in --prior 'mass Tea\u{ad}ches : volume, density'")
      == usage_error("--prior: {advice}")
  })
}

test "pieces of names in brackets don't meet a need" with scenarios {
  lesson = """
    card: Methods
      minutes: 10
      teaches: adding (mental, written), subtracting (mental, column)
    card: Practice
      minutes: 15
      needs: subtracting (mental, written)
    """
  with_lesson(lesson, () => {
    stderr = """
      in:4: card "Practice" needs "subtracting (mental, written)" before it's taught
        No choice comes before this card, so every path has this gap.
        No card teaches it. If students already know it, list it under "prior:".

      No plan was printed: the lesson has 1 gap.

      """
    expect run_command("in") == CommandResult { exit_code: 1, stderr }
  })
}

test "a name with a comma in its brackets is one gap" with scenarios {
  with_lesson("card: Plot\nminutes: 5\nneeds: ordered pairs (x, y)", () => {
    stderr = run_command("in").stderr
    expect stderr.contains(`needs "ordered pairs (x, y)"`) and stderr.ends_with("has 1 gap.\n")
    expect run_command("in --prior 'ordered pairs (x,y)'").exit_code == 1
    expect run_command("in --prior 'ordered pairs (x, y)'").exit_code == 0
  })
}

test "a bracket has to be closed in the list that opens it" with scenarios {
  with_lesson("card: Weigh\nminutes: 10\nneeds: mass (kg\nneeds: g), volume", () => {
    advice = "a bracket isn't closed; close it before the end of this list of concepts"
    expect run_command("in") == syntax_errors(["in:3: {advice}"])
    expect run_command("in --prior 'mass (kg, volume' --prior 'g)'")
      == usage_error("--prior: {advice}")
  })
}

test "the plan shows names with brackets whole" with scenarios {
  lesson = """
    card: Axes
      minutes: 5
      needs: [0, 1)
      teaches: pairs (x, y), point (3,4), f(g(a, b), y)
    card: Plot
      minutes: 15
      needs: a) units, point (3,4), pairs (x, y), f(g(a, b), y)
    """
  with_lesson(lesson, () => {
    stdout = """
      Lesson plan
      ========================================================================
      Shortest running time: 20 min
      Longest running time:  20 min
      Prior knowledge:       a) units, [0, 1)

      [ ] Axes ......................................................... 5 min
          Needs:   [0, 1)
          Teaches: pairs (x, y), point (3,4), f(g(a, b), y)

      [ ] Plot ........................................................ 15 min
          Needs:   a) units, point (3,4), pairs (x, y), f(g(a, b), y)

      """
    expect run_command("in --prior 'a) units, [0, 1)'") == CommandResult { exit_code: 0, stdout }
  })
}

test "the plan shows a # in a name, and whatever is in a title or a note" with scenarios {
  lesson = """
    lesson: Scales # draft
    prior: C#, lab #2
    card: Sharps (part 1
      minutes: 10
      needs: C#, lab #2
      teaches: F# major
      note: Write a # on the board, then 1,000 more.
    """
  with_lesson(lesson, () => {
    stdout = """
      Scales # draft
      ========================================================================
      Shortest running time: 10 min
      Longest running time:  10 min
      Prior knowledge:       C#, lab #2

      [ ] Sharps (part 1 .............................................. 10 min
          Needs:   C#, lab #2
          Teaches: F# major
          Note:    Write a # on the board, then 1,000 more.

      """
    expect run_command("in") == CommandResult { exit_code: 0, stdout }
  })
}

test "a pasted name is recognized, and the plan shows it in its plain form" with scenarios {
  lesson = """
    card: Newton\u{2019}s cradle
      minutes: 10
      needs: \u{201c}net\u{201d} force
      teaches: Newton\u{2019}s laws, accel\u{ad}eration, Newton's laws
    card: Carts
      minutes: 15
      needs: Newton's laws, acceleration, unit \u{200b} rate
    """
  with_lesson(lesson, () => {
    stdout = """
      Lesson plan
      ========================================================================
      Shortest running time: 25 min
      Longest running time:  25 min
      Prior knowledge:       "net" force, unit rate

      [ ] Newton\u{2019}s cradle ............................................. 10 min
          Needs:   "net" force
          Teaches: Newton's laws, acceleration

      [ ] Carts ....................................................... 15 min
          Needs:   Newton's laws, acceleration, unit rate

      """
    expect run_command("in --prior '\"net\" force, unit rate\u{200b}'")
      == CommandResult { exit_code: 0, stdout }
  })
}

test "a pasted name that differs in its capitals is suggested in its plain form" with scenarios {
  forces = "card: Forces\nminutes: 10\nteaches: Newton\u{2019}s Laws\n"
  with_lesson(forces + "card: Carts\nminutes: 15\nneeds: Newton's laws", () => {
    outcome = run_command("in")
    expect outcome.exit_code == 1 and outcome.stdout == ""
    expect outcome.stderr.contains(`Did you mean "Newton's Laws"? Capitals matter.`)
  })
}

test "a lesson that can't fit is refused, with the picks of a quickest path" with scenarios {
  with_lesson("period: 24\n{example}", () => {
    stderr = """
      in: the lesson takes at least 25 min, but the period is 24 min
        These choices make a quickest path:
          1. At "How to explore density" (line 10), pick "Demonstration" (line 23).

      No plan was printed: the lesson doesn't fit the period.

      """
    expect run_command("in") == CommandResult { exit_code: 1, stderr }
    expect run_command("-", input: "period: 25\n{example}").exit_code == 0
  })
}

test "sixty choices that can't fit are refused, with the first of each tie" with scenarios {
  var lesson = "period: 119\n", picks = ""
  for n in 1..=60 {
    lesson.add("choice: C{n}\noption: Slow{n}\ncard: a\nminutes: 3\n")
    lesson.add("option: Quick{n}\ncard: b\nminutes: 2\noption: Same{n}\ncard: c\nminutes: 2\nend\n")
    picks.add("    {n}. At \"C{n}\" (line {11 * n - 9}), pick \"Quick{n}\" (line {11 * n - 5}).\n")
  }

  with_lesson(lesson, () => {
    outcome = run_command("in")
    expect outcome.exit_code == 1 and outcome.stdout == ""
    expect outcome.stderr.contains("at least 120 min, but the period is 119 min")
    expect outcome.stderr.contains("path:\n{picks}\n")
  })
}

test "a gap is found on a path that's too long" with scenarios {
  lesson = """
    period: 20
    choice: Activity
      option: Long lab
        card: Titrate
          minutes: 45
          needs: molarity
      option: Video
        card: Watch
          minutes: 10
    end
    """
  with_lesson(lesson, () => {
    outcome = run_command("in")
    expect outcome.exit_code == 1 and outcome.stdout == ""
    expect outcome.stderr.contains(`needs "molarity"`) and outcome.stderr.ends_with("has 1 gap.\n")
  })
}

test "gaps are reported ahead of the length, and syntax errors instead of both" with scenarios {
  lesson = "period: 9\ncard: Quiz\nminutes: 10\nneeds: x\n"
  with_lesson(lesson, () => {
    stderr = """
      in:2: card "Quiz" needs "x" before it's taught
        No choice comes before this card, so every path has this gap.
        No card teaches it. If students already know it, list it under "prior:".

      in: the lesson takes at least 10 min, but the period is 9 min
        It has no choices, so there's only one path.

      No plan was printed: the lesson has 1 gap and doesn't fit the period.

      """
    expect run_command("in") == CommandResult { exit_code: 1, stderr }
    expect run_command("-", input: lesson + "end")
      == syntax_errors(["-:5: there's no choice to end"])
  })
}

test "--period wins over the file's line, whether it's longer or shorter" with scenarios {
  with_lesson("period: 40\n{example}", () => {
    expect run_command("in --period 45").stdout.contains("Class period:          45 min\n")
    expect run_command("in --period 1 --period 45") == run_command("in --period 45")
    expect run_command("- --period 25", input: "period: 24\n{example}").exit_code == 0
    expect run_command("in --start 9:05").stdout.contains("period:          40 min, 9:05-9:45\n")

    refused = run_command("in --period 24")
    expect refused.exit_code == 1 and refused.stdout == ""
    expect refused.stderr.starts_with(
      "in: the lesson takes at least 25 min, but the period is 24 min"
    )
  })
}

test "the file's period has to be correct, even with --period" with scenarios {
  with_lesson("period: 0\ncard: Quiz\n  minutes: 10\n", () => {
    expect run_command("in {each("--period 30", "--start 9:05")}")
      == syntax_errors(["in:1: the period has to be a whole number of minutes from 1 to 1440"])
  })
}

test "a bad period or start is a wrong command line" with scenarios {
  with_lesson("period: 40\n{example}", () => {
    for value in ["0", "1441", "+45", "-5", "45.0", "4_5", "''", "0 --period 45"] {
      expect run_command("in --period {value}")
        == usage_error("--period must be a whole number of minutes from 1 to 1440")
    }

    for value in ["24:00", "9:5", "9", "''", "9 --start 9:05"] {
      expect run_command("in --start {value}")
        == usage_error("--start must be a time from 0:00 to 23:59, like 9:05")
    }
  })
}

test "--start with no period asks for one, even if the lesson has a gap" with scenarios {
  with_lesson(example + each("", "needs: x"), () => {
    expect run_command("in --start 9:05")
      == usage_error("--start needs a period; give --period or a \"period:\" line")
  })
}

test "the plan says when to pick each option and end each card" with scenarios {
  with_lesson("period: 40\n{example}", () => {
    stdout = """
      Why do things float?
      ========================================================================
      Shortest running time: 25 min
      Longest running time:  42 min
      Class period:          40 min
      Prior knowledge:       mass, volume

      [ ] Warm-up: heavy or light? ..................................... 5 min
          End by:  minute 20
          Needs:   mass
          Note:    Pass round the cork and the steel ball.

      CHOICE 1: How to explore density (pick one) ................... 8-25 min
      |
      +-( ) Option 1A: Lab ......................................... 15-25 min
      |     Pick by: minute 13
      |
      |   [ ] Measure the blocks ...................................... 15 min
      |       End by:  minute 28
      |       Needs:   mass, volume
      |       Teaches: density, displacement
      |
      |   CHOICE 2: Time to spare? (pick one) ....................... 0-10 min
      |   |
      |   +-( ) Option 2A: Yes ........................................ 10 min
      |   |     Too long: 2 min over at best
      |   |
      |   |   [ ] Graph the results ................................... 10 min
      |   |       Needs:   density
      |   |
      |   +-( ) Option 2B: No .......................................... 0 min
      |   |     Pick by: minute 28
      |   |
      |   END OF CHOICE 2
      |
      +-( ) Option 1B: Demonstration ................................... 8 min
      |     Pick by: minute 20
      |
      |   [ ] Soda cans in the tank .................................... 8 min
      |       End by:  minute 28
      |       Needs:   mass, volume
      |       Teaches: density
      |
      END OF CHOICE 1

      [ ] Predict what floats ......................................... 12 min
          End by:  minute 40
          Needs:   density
          Teaches: buoyancy

      """
    expect run_command("in") == CommandResult { exit_code: 0, stdout }
  })
}

test "with --start the times are on the clock, and count what follows a choice" with scenarios {
  lesson = """
    lesson: Slope
    period: 60
    choice: Homework
      option: Go over it
        card: Worked answers
          minutes: 8
      option: Collect it
        card: Hand in
          minutes: 2
    end
    choice: Meet slope
      option: Ramp lab
        card: Measure ramps
          minutes: 18
          teaches: slope
      option: Talk
        card: Rise over run
          minutes: 10
          teaches: slope
    end
    card: Exit ticket
      minutes: 5
      needs: slope
    """
  with_lesson(lesson, () => {
    stdout = """
      Slope
      ========================================================================
      Shortest running time: 17 min
      Longest running time:  31 min
      Class period:          25 min, 9:48-10:13
      Prior knowledge:       none

      CHOICE 1: Homework (pick one) .................................. 2-8 min
      |
      +-( ) Option 1A: Go over it ...................................... 8 min
      |     Pick by: 9:50
      |
      |   [ ] Worked answers ........................................... 8 min
      |       End by:  9:58
      |
      +-( ) Option 1B: Collect it ...................................... 2 min
      |     Pick by: 9:56
      |
      |   [ ] Hand in .................................................. 2 min
      |       End by:  9:58
      |
      END OF CHOICE 1

      CHOICE 2: Meet slope (pick one) .............................. 10-18 min
      |
      +-( ) Option 2A: Ramp lab ....................................... 18 min
      |     Pick by: 9:50
      |
      |   [ ] Measure ramps ........................................... 18 min
      |       End by:  10:08
      |       Teaches: slope
      |
      +-( ) Option 2B: Talk ........................................... 10 min
      |     Pick by: 9:58
      |
      |   [ ] Rise over run ........................................... 10 min
      |       End by:  10:08
      |       Teaches: slope
      |
      END OF CHOICE 2

      [ ] Exit ticket .................................................. 5 min
          End by:  10:13
          Needs:   slope

      """
    expect run_command("in --period 25 --start 09:48") == CommandResult { exit_code: 0, stdout }
  })
}

test "all that's inside an option that's too long is too long, and 0:00 follows 23:59"
    with scenarios {
  lesson = """
    choice: Activity
      option: Field walk
        card: Walk
          minutes: 25
        choice: Sketch?
          option: Yes
            card: Sketch
              minutes: 10
          option: No
        end
      option: Slides
        card: Look
          minutes: 15
    end
    card: Pack up
      minutes: 5
    """
  with_lesson(lesson, () => {
    stdout = """
      Lesson plan
      ========================================================================
      Shortest running time: 20 min
      Longest running time:  40 min
      Class period:          20 min, 23:45-0:05
      Prior knowledge:       none

      CHOICE 1: Activity (pick one) ................................ 15-35 min
      |
      +-( ) Option 1A: Field walk .................................. 25-35 min
      |     Too long: 10 min over at best
      |
      |   [ ] Walk .................................................... 25 min
      |
      |   CHOICE 2: Sketch? (pick one) .............................. 0-10 min
      |   |
      |   +-( ) Option 2A: Yes ........................................ 10 min
      |   |     Too long: 20 min over at best
      |   |
      |   |   [ ] Sketch .............................................. 10 min
      |   |
      |   +-( ) Option 2B: No .......................................... 0 min
      |   |     Too long: 10 min over at best
      |   |
      |   END OF CHOICE 2
      |
      +-( ) Option 1B: Slides ......................................... 15 min
      |     Pick by: 23:45
      |
      |   [ ] Look .................................................... 15 min
      |       End by:  0:00
      |
      END OF CHOICE 1

      [ ] Pack up ...................................................... 5 min
          End by:  0:05

      """
    expect run_command("in --period 20 --start 23:45") == CommandResult { exit_code: 0, stdout }
  })
}

const fractions = """
  lesson: Adding fractions
  prior: equivalent fractions

  card: Do now
    minutes: 5
    needs: equivalent fractions
  card: Pizza clip
    minutes: 4
    optional: yes
  card: Worked examples
    minutes: 12
    needs: equivalent fractions
    teaches: common denominator
  choice: Practice
    option: Stations
      card: Four stations
        minutes: 20
        needs: common denominator
    option: Worksheet
      card: Worksheet
        minutes: 14
        needs: common denominator
      card: Challenge problem
        optional: yes
        minutes: 7
        needs: common denominator
  end
  card: Fraction bingo
    minutes: 10
    Optional: YES
    note: The cards are in the blue box.
  card: Exit ticket
    minutes: 4
    optional: no
    needs: common denominator
  """

test "the plan marks optional cards, and only the longest times count them" with scenarios {
  with_lesson(fractions, () => {
    stdout = """
      Adding fractions
      ========================================================================
      Shortest running time: 35 min
      Longest running time:  56 min
      Prior knowledge:       equivalent fractions

      [ ] Do now ....................................................... 5 min
          Needs:   equivalent fractions

      [ ] Pizza clip (optional) ........................................ 4 min

      [ ] Worked examples ............................................. 12 min
          Needs:   equivalent fractions
          Teaches: common denominator

      CHOICE 1: Practice (pick one) ................................ 14-21 min
      |
      +-( ) Option 1A: Stations ....................................... 20 min
      |
      |   [ ] Four stations ........................................... 20 min
      |       Needs:   common denominator
      |
      +-( ) Option 1B: Worksheet ................................... 14-21 min
      |
      |   [ ] Worksheet ............................................... 14 min
      |       Needs:   common denominator
      |
      |   [ ] Challenge problem (optional) ............................. 7 min
      |       Needs:   common denominator
      |
      END OF CHOICE 1

      [ ] Fraction bingo (optional) ................................... 10 min
          Note:    The cards are in the blue box.

      [ ] Exit ticket .................................................. 4 min
          Needs:   common denominator

      """
    expect run_command("in") == CommandResult { exit_code: 0, stdout }
  })
}

test "an optional card gets a time to end by, or else is too long" with scenarios {
  with_lesson(fractions, () => {
    stdout = """
      Adding fractions
      ========================================================================
      Shortest running time: 35 min
      Longest running time:  56 min
      Class period:          42 min, 10:15-10:57
      Prior knowledge:       equivalent fractions

      [ ] Do now ....................................................... 5 min
          End by:  10:27
          Needs:   equivalent fractions

      [ ] Pizza clip (optional) ........................................ 4 min
          End by:  10:27

      [ ] Worked examples ............................................. 12 min
          End by:  10:39
          Needs:   equivalent fractions
          Teaches: common denominator

      CHOICE 1: Practice (pick one) ................................ 14-21 min
      |
      +-( ) Option 1A: Stations ....................................... 20 min
      |     Pick by: 10:33
      |
      |   [ ] Four stations ........................................... 20 min
      |       End by:  10:53
      |       Needs:   common denominator
      |
      +-( ) Option 1B: Worksheet ................................... 14-21 min
      |     Pick by: 10:39
      |
      |   [ ] Worksheet ............................................... 14 min
      |       End by:  10:53
      |       Needs:   common denominator
      |
      |   [ ] Challenge problem (optional) ............................. 7 min
      |       End by:  10:53
      |       Needs:   common denominator
      |
      END OF CHOICE 1

      [ ] Fraction bingo (optional) ................................... 10 min
          Too long: 3 min over at best
          Note:    The cards are in the blue box.

      [ ] Exit ticket .................................................. 4 min
          End by:  10:57
          Needs:   common denominator

      """
    expect run_command("in --period 42 --start 10:15") == CommandResult { exit_code: 0, stdout }
  })
}

test "an optional card says that it's too long even if its option does" with scenarios {
  lesson = """
    choice: Reading
      option: Aloud
        card: Read the chapter
          minutes: 25
        card: Act it out
          minutes: 6
          optional: yes
      option: Alone
        card: Silent reading
          minutes: 10
          optional: yes
    end
    card: Discuss
      minutes: 8
    """
  with_lesson(lesson, () => {
    stdout = """
      Lesson plan
      ========================================================================
      Shortest running time: 8 min
      Longest running time:  39 min
      Class period:          18 min
      Prior knowledge:       none

      CHOICE 1: Reading (pick one) .................................. 0-31 min
      |
      +-( ) Option 1A: Aloud ....................................... 25-31 min
      |     Too long: 15 min over at best
      |
      |   [ ] Read the chapter ........................................ 25 min
      |
      |   [ ] Act it out (optional) .................................... 6 min
      |       Too long: 21 min over at best
      |
      +-( ) Option 1B: Alone ........................................ 0-10 min
      |     Pick by: minute 10
      |
      |   [ ] Silent reading (optional) ............................... 10 min
      |       End by:  minute 10
      |
      END OF CHOICE 1

      [ ] Discuss ...................................................... 8 min
          End by:  minute 18

      """
    expect run_command("in --period 18") == CommandResult { exit_code: 0, stdout }
  })
}

const quiz_with_puzzle = """
  card: Quiz
    minutes: 20
  card: Puzzle
    minutes: 9
    optional: yes
  card: Go over the quiz
    minutes: 11
  """

test "a lesson that just fits without its optional card is printed" with scenarios {
  with_lesson(quiz_with_puzzle, () => {
    stdout = """
      Lesson plan
      ========================================================================
      Shortest running time: 31 min
      Longest running time:  40 min
      Class period:          31 min
      Prior knowledge:       none

      [ ] Quiz ........................................................ 20 min
          End by:  minute 20

      [ ] Puzzle (optional) ............................................ 9 min
          Too long: 9 min over at best

      [ ] Go over the quiz ............................................ 11 min
          End by:  minute 31

      """
    expect run_command("in --period 31") == CommandResult { exit_code: 0, stdout }
  })
}

test "a lesson is refused if it doesn't fit even without its optional cards" with scenarios {
  with_lesson(quiz_with_puzzle, () => {
    stderr = """
      in: the lesson takes at least 31 min, but the period is 30 min
        That time assumes that optional cards are left out.

      No plan was printed: the lesson doesn't fit the period.

      """
    expect run_command("in --period 30") == CommandResult { exit_code: 1, stderr }
  })
}

test "a lesson that doesn't fit without its sixty optional cards is refused" with scenarios {
  var lesson = "card: Start\nminutes: 30\n"
  for n in 1..=60 { lesson.add("card: Extra {n}\nminutes: {n}\noptional: yes\n") }
  with_lesson(lesson + "card: Finish\nminutes: 16\n", () => {
    stderr = """
      in: the lesson takes at least 46 min, but the period is 45 min
        That time assumes that optional cards are left out.

      No plan was printed: the lesson doesn't fit the period.

      """
    expect run_command("in --period 45") == CommandResult { exit_code: 1, stderr }
  })
}

test "a refusal mentions optional cards only if its own path skips one" with scenarios {
  plain = "option: Plain\ncard: A\nminutes: 9\n"
  extra = "option: Extra\ncard: B\nminutes: 9\ncard: C\nminutes: {each(0, 5)}\noptional: yes\n"
  with_lesson("choice: Tie\n{extra}{plain}end", () => {
    stderr = """
      in: the lesson takes at least 9 min, but the period is 8 min
        That time assumes that optional cards are left out.
        These choices make a quickest path:
          1. At "Tie" (line 1), pick "Extra" (line 2).

      No plan was printed: the lesson doesn't fit the period.

      """
    expect run_command("in --period 8") == CommandResult { exit_code: 1, stderr }

    other = run_command("- --period 8", input: "choice: Tie\n{plain}{extra}end")
    expect other.stderr.contains(`pick "Plain"`) and not other.stderr.contains("optional")
  })
}

test "a wrong or repeated optional: is a syntax error" with scenarios {
  with_lesson("card: Puzzle\n  minutes: 9\n  optional: maybe\n", () => {
    expect run_command("in") == syntax_errors([`in:3: "optional:" has to be yes or no`])

    twice = "card: Puzzle\n  optional: yes\n  minutes: 9\n  optional: yes\n"
    expect run_command("-", input: twice)
      == syntax_errors([`-:4: the card on line 1 already has an "optional:" line`])
  })
}

test "a title can't pass a card off as optional" with scenarios {
  lesson = """
    card: Clip (Optional)
      minutes: 4
      teaches: density
    card: Sink or float
      minutes: 15
      needs: density
    """
  with_lesson(lesson, () => {
    expect run_command("in") == syntax_errors([
      `in:1: a card's title can't end in "(optional)"; remove that, and use "optional: yes"`,
    ])
  })
}

// What titles are made of: each piece as it's typed, and as it reads on paper, in lower case.
table TitlePiece | typed: Str         | seen: Str {
  word           | "Clip"             | "clip"
  mark           | "(optional)"       | "(optional)"
  first_half     | "(Op"              | "(op"
  second_half    | "TIONAL)"          | "tional)"
  space          | " "                | " "
  no_break       | "\u{a0}"           | " "
  soft_hyphen    | "\u{ad}"           | ""
  zero_width     | "\u{200b}"         | ""
  joiners        | "\u{2060}\u{feff}" | ""
}

test "a card that looks optional on paper can be skipped, whatever its title" (
  pieces: List<TitlePiece>,
  is_optional: Bool,
) with scenarios {
  title = "A" + pieces.map(piece => piece.typed).join("")
  has_mark = pieces.map(piece => piece.seen).join("").trim().ends_with("(optional)")
  lesson = """
    card: {title}
      minutes: 4
      optional: {if is_optional { "yes" } else { "no" }}
      teaches: density
    card: B
      minutes: 15
      needs: density
    """

  // Skipping the first card leaves a gap, so there's a plan only if nothing invites that.
  with_lesson(lesson, () => {
    expect run_command("in").exit_code == if has_mark { 2 } else if is_optional { 1 } else { 0 }
  })
}

test "option: yes, mistyped for optional: yes, doesn't add a way to fit the period" with scenarios {
  lesson = """
    choice: How to explore
      option: Lab
        card: Blocks
          minutes: 50
        card: Clip
          minutes: 4
          option: yes
      option: Demonstration
        card: Soda cans
          minutes: 48
    end
    """
  with_lesson(lesson, () => {
    expect run_command("in --period 45") == syntax_errors([
      `in:7: did you mean "optional: yes"? If this is an option, don't indent it under the card`,
    ])
  })
}

test "names, titles and options that only resemble a slip are printed" with scenarios {
  lesson = """
    prior: basic needs, footnote: style, ratio 1:2
    choice: Extra (optional)
      option: Yes
    card: The (optional) comma
      minutes: 5
      needs: basic needs, footnote: style
      teaches: m²,3D shapes, point (१,२)
      note: Each pair needs: a ruler
    option: No
    end
    """
  with_lesson(lesson, () => {
    stdout = """
      Lesson plan
      ========================================================================
      Shortest running time: 0 min
      Longest running time:  5 min
      Prior knowledge:       basic needs, footnote: style, ratio 1:2

      CHOICE 1: Extra (optional) (pick one) .......................... 0-5 min
      |
      +-( ) Option 1A: Yes ............................................. 5 min
      |
      |   [ ] The (optional) comma ..................................... 5 min
      |       Needs:   basic needs, footnote: style
      |       Teaches: m², 3D shapes, point (१,२)
      |       Note:    Each pair needs: a ruler
      |
      +-( ) Option 1B: No .............................................. 0 min
      |
      END OF CHOICE 1

      """
    expect run_command("in") == CommandResult { exit_code: 0, stdout }
  })
}

type Place = prior | needs | teaches | command_line

fn reading(list: Str, place: Place) -> Reading {
  if place is :command_line {
    return :names(read_prior([list]) catch e { return :refused(e.message().cut(';').0) })
  }

  card = "card: A\nminutes: 1"
  file = if place is :prior { "prior:{list}\n{card}" } else { "{card}\n{place.name}:{list}" }
  read = parser.parse(file) catch e { return :refused(e.all[0].message.cut(';').0) }
  [:card(only)] = read.steps else panic("the lesson has one card")
  :names(
    if place is :prior { read.prior } else if place is :needs { only.needs } else { only.teaches }
  )
}

fn expect_meaning(pieces: [Piece]) {
  list = pieces.map(piece => piece.pasted).join("")
  for place in Place.all { expect reading(list, place) == lists.meaning(pieces) }
}

test "a list means the same wherever it stands, and however it was pasted" (pieces: List<Piece>) {
  expect_meaning(pieces)
}

test "every list of three pieces means the same wherever it stands" {
  for a in Piece.all {
    for b in Piece.all {
      for c in Piece.all { expect_meaning([a, b, c]) }
    }
  }
}

// Runs a drawn lesson for a class that also knows the concepts in `also_known`.
fn run_drawn(
  written: drawn.Drawn,
  also_known: [Concept],
  options: Str = "",
) -> (Lesson, CommandResult) {
  var lesson = Lesson { ..written.lesson, prior: copy also_known }
  for concept in written.lesson.prior { lesson.prior.push_unique(concept) }
  arguments = "-" + also_known.map(concept => " --prior {shlex.quote(concept)}").join("")
  (lesson, run_command(arguments + options, input: written.file))
}

test "a lesson's text leads to its whole plan, once its gaps are prior knowledge" (
  seed: u64,
  marks_optional: Bool,
) with scenarios {
  written = drawn.draw_walkable(seed, none, marks_optional)
  missing = Set.of(model.gaps_by_trying(written.lesson).map(gap => gap.need.concept)).keys()
  with_lesson("", () => {
    (lesson, outcome) = run_drawn(written, missing)
    expect outcome.exit_code == 0 and outcome.stderr == ""
    expect printed.read_plan(outcome.stdout) == printed.expected_plan(lesson)
  })
}

test "a lesson's text leads to a rejection with each of its gaps, if it has any" (
  seed: u64,
  marks_optional: Bool,
) with scenarios {
  with_lesson("", () => {
    (lesson, outcome) = run_drawn(
      drawn.draw_walkable(seed, none, marks_optional),
      if seed % 3 == 0 { ["mass"] } else { [] },
    )
    if model.gaps_by_trying(lesson).is_empty() {
      expect outcome.exit_code == 0 and outcome.stderr == ""
      expect printed.read_plan(outcome.stdout) == printed.expected_plan(lesson)
      return
    }

    expect_rejection(lesson, outcome)
  })
}

fn expect_rejection(lesson: Lesson, outcome: CommandResult) {
  expect outcome.exit_code == 1 and outcome.stdout == ""
  paragraphs = outcome.stderr.split_text("\n\n")
  allowed = printed.allowed_rejection(lesson)
  expect paragraphs.size == allowed.size
  for index, paragraph in paragraphs { expect allowed[index].has(paragraph) }
}

type MinuteOfDay = Int where 0 <= it < 1440

test "with a period, a lesson's text leads to the times or the rejection that its paths give" (
  seed: u64,
  in_file: Length?,
  path: u16,
  start: MinuteOfDay?,
  marks_optional: Bool,
) with scenarios {
  set_time_limit(120s)
  written = drawn.draw_walkable(seed, in_file, marks_optional)
  missing = Set.of(model.gaps_by_trying(written.lesson).map(gap => gap.need.concept)).keys()
  also_known = if seed % 5 == 0 { missing[..0] } else { missing[..] }

  // --period is what one of the paths takes or a minute less, since that's where answers change.
  times = model.times_by_trying(written.lesson.steps)
  near = Length { minutes: (times[Int(path / 2) % times.size] - Int(path % 2)).clamp(1, 1440) }
  given = if in_file is none or seed % 3 > 0 { near } else { none }
  var options = if given is some(length) { " --period {length.minutes}" } else { "" }
  if start is some(minute) { options.add(" --start {printed.clock(minute)}") }

  with_lesson("", () => {
    (known, outcome) = run_drawn(written, also_known, options)
    lesson = Lesson { ..known, period: given else in_file }
    if also_known.size < missing.size or printed.overrun_text(lesson) is not none {
      return expect_rejection(lesson, outcome)
    }

    expect outcome.exit_code == 0 and outcome.stderr == ""
    expect printed.read_plan(outcome.stdout) == printed.expected_plan(lesson, start)
  })
}

table Garbled | text: Str     | message: Str {
  misspelled  | "teach: mass" | `"teach" isn't a keyword`
  no_colon    | "needs mass"  | "expected a keyword and a colon"
  hidden      | "# a\rend"    | "remove the control character U+000D"
}

test "each garbled line in a lesson is reported, wherever it is, and nothing else is" (
  seed: u64,
  first: (u16, Garbled),
  others: List<(u16, Garbled)>,
) with scenarios {
  var input = "", line = 0, expected = List<Text>()
  rows = drawn.draw(seed, marks_optional: true).file.trim_prefix("\u{feff}").split('\n').list()
  for index, row in rows {
    input.add("{row}\n")
    line += 1
    for (position, garbled) in [first] + others {
      if Int(position) % rows.size != index { continue }
      input.add("{garbled.text}\n")
      line += 1
      expected.push("-:{line}: {garbled.message}")
    }
  }

  with_lesson("", () => {
    outcome = run_command("-", input: input)
    expect outcome.exit_code == 2 and outcome.stdout == ""
    reported = outcome.stderr.lines()
    expect reported.size == expected.size + 1
    for index, start in expected { expect reported[index].starts_with(start) }
  })
}
