// Runs the command with a class period, and checks the times in the plan or the refusal.
import server/scenarios { CommandResult, run_command }
import /src/main { example, syntax_errors, usage_error, with_lesson }

test "a lesson that can't fit is refused, with the picks of a quickest path" with scenarios {
  with_lesson("period: 24\n{example}", () => {
    stderr = """
      in: the lesson takes at least 25 min, but the period is 24 min
        These choices make a quickest path:
          1. At "How to explore density" (line 10), pick "Demonstration" (line 23).

      No plan was printed: the lesson doesn't fit the period.

      """
    expect run_command("in") == CommandResult { exit_code: 1, stderr }
    expect run_command("-", input: "period: 25\n{example}").exit_code == 0
  })
}

test "sixty choices that can't fit are refused, with the first of each tie" with scenarios {
  var lesson = "period: 119\n", picks = ""
  for n in 1..=60 {
    lesson.add("choice: C{n}\noption: Slow{n}\ncard: a\nminutes: 3\n")
    lesson.add("option: Quick{n}\ncard: b\nminutes: 2\noption: Same{n}\ncard: c\nminutes: 2\nend\n")
    picks.add("    {n}. At \"C{n}\" (line {11 * n - 9}), pick \"Quick{n}\" (line {11 * n - 5}).\n")
  }

  with_lesson(lesson, () => {
    outcome = run_command("in")
    expect outcome.exit_code == 1 and outcome.stdout == ""
    expect outcome.stderr.contains("at least 120 min, but the period is 119 min")
    expect outcome.stderr.contains("path:\n{picks}\n")
  })
}

test "a gap is found on a path that's too long" with scenarios {
  lesson = """
    period: 20
    choice: Activity
      option: Long lab
        card: Titrate
          minutes: 45
          needs: molarity
      option: Video
        card: Watch
          minutes: 10
    end
    """
  with_lesson(lesson, () => {
    outcome = run_command("in")
    expect outcome.exit_code == 1 and outcome.stdout == ""
    expect outcome.stderr.contains(`needs "molarity"`) and outcome.stderr.ends_with("has 1 gap.\n")
  })
}

test "gaps are reported ahead of the length, and syntax errors instead of both" with scenarios {
  lesson = "period: 9\ncard: Quiz\nminutes: 10\nneeds: x\n"
  with_lesson(lesson, () => {
    stderr = """
      in:2: card "Quiz" needs "x" before it's taught
        No choice comes before this card, so every path has this gap.
        No card teaches it. If students already know it, list it under "prior:".

      in: the lesson takes at least 10 min, but the period is 9 min
        It has no choices, so there's only one path.

      No plan was printed: the lesson has 1 gap and doesn't fit the period.

      """
    expect run_command("in") == CommandResult { exit_code: 1, stderr }
    expect run_command("-", input: lesson + "end")
      == syntax_errors(["-:5: there's no choice to end"])
  })
}

test "a rejection ends by counting the gaps and saying that nothing fits" with scenarios {
  with_lesson("period: 9\ncard: Quiz\n  minutes: 10\n  needs: mass, volume\n", () => {
    outcome = run_command("in")
    expect outcome.exit_code == 1 and outcome.stdout == ""
    expect outcome.stderr.ends_with("the lesson has 2 gaps and doesn't fit the period.\n")
  })
}

test "--period wins over the file's line, whether it's longer or shorter" with scenarios {
  with_lesson("period: 40\n{example}", () => {
    expect run_command("in --period 45").stdout.contains("Class period:          45 min\n")
    expect run_command("in --period 1 --period 45") == run_command("in --period 45")
    expect run_command("- --period 25", input: "period: 24\n{example}").exit_code == 0
    expect run_command("in --start 9:05").stdout.contains("period:          40 min, 9:05-9:45\n")

    refused = run_command("in --period 24")
    expect refused.exit_code == 1 and refused.stdout == ""
    expect refused.stderr.starts_with(
      "in: the lesson takes at least 25 min, but the period is 24 min"
    )
  })
}

test "the last --start is used, as the last --period is" with scenarios {
  lesson = """
    card: Quiz
      minutes: 10
    card: Go over it
      minutes: 15
    """
  with_lesson(lesson, () => {
    stdout = """
      Lesson plan
      ========================================================================
      Shortest running time: 25 min
      Longest running time:  25 min
      Class period:          30 min, 13:40-14:10
      Prior knowledge:       none

      [ ] Quiz ........................................................ 10 min
          End by:  13:55

      [ ] Go over it .................................................. 15 min
          End by:  14:10

      """
    expect run_command("in --start 8:00 --period 20 --start 13:40 --period 30")
      == CommandResult { exit_code: 0, stdout }
  })
}

test "the file's period has to be correct, even with --period" with scenarios {
  with_lesson("period: 0\ncard: Quiz\n  minutes: 10\n", () => {
    expect run_command("in {each("--period 30", "--start 9:05")}")
      == syntax_errors(["in:1: the period has to be a whole number of minutes from 1 to 1440"])
  })
}

test "a bad period or start is a wrong command line" with scenarios {
  with_lesson("period: 40\n{example}", () => {
    for value in ["0", "1441", "+45", "-5", "45.0", "4_5", "''", "0 --period 45"] {
      expect run_command("in --period {value}")
        == usage_error("--period must be a whole number of minutes from 1 to 1440")
    }

    for value in ["24:00", "9:5", "9", "''", "9 --start 9:05"] {
      expect run_command("in --start {value}")
        == usage_error("--start must be a time from 0:00 to 23:59, like 9:05")
    }
  })
}

test "--start with no period asks for one, even if the lesson has a gap" with scenarios {
  with_lesson(example + each("", "needs: x"), () => {
    expect run_command("in --start 9:05")
      == usage_error("--start needs a period; give --period or a \"period:\" line")
  })
}

test "the plan says when to pick each option and end each card" with scenarios {
  with_lesson("period: 40\n{example}", () => {
    stdout = """
      Why do things float?
      ========================================================================
      Shortest running time: 25 min
      Longest running time:  42 min
      Class period:          40 min
      Prior knowledge:       mass, volume

      [ ] Warm-up: heavy or light? ..................................... 5 min
          End by:  minute 20
          Needs:   mass
          Note:    Pass round the cork and the steel ball.

      CHOICE 1: How to explore density (pick one) ................... 8-25 min
      |
      +-( ) Option 1A: Lab ......................................... 15-25 min
      |     Pick by: minute 13
      |
      |   [ ] Measure the blocks ...................................... 15 min
      |       End by:  minute 28
      |       Needs:   mass, volume
      |       Teaches: density, displacement
      |
      |   CHOICE 2: Time to spare? (pick one) ....................... 0-10 min
      |   |
      |   +-( ) Option 2A: Yes ........................................ 10 min
      |   |     Too long: 2 min over at best
      |   |
      |   |   [ ] Graph the results ................................... 10 min
      |   |       Needs:   density
      |   |
      |   +-( ) Option 2B: No .......................................... 0 min
      |   |     Pick by: minute 28
      |   |
      |   END OF CHOICE 2
      |
      +-( ) Option 1B: Demonstration ................................... 8 min
      |     Pick by: minute 20
      |
      |   [ ] Soda cans in the tank .................................... 8 min
      |       End by:  minute 28
      |       Needs:   mass, volume
      |       Teaches: density
      |
      END OF CHOICE 1

      [ ] Predict what floats ......................................... 12 min
          End by:  minute 40
          Needs:   density
          Teaches: buoyancy

      """
    expect run_command("in") == CommandResult { exit_code: 0, stdout }
  })
}

test "with --start the times are on the clock, and count what follows a choice" with scenarios {
  lesson = """
    lesson: Slope
    period: 60
    choice: Homework
      option: Go over it
        card: Worked answers
          minutes: 8
      option: Collect it
        card: Hand in
          minutes: 2
    end
    choice: Meet slope
      option: Ramp lab
        card: Measure ramps
          minutes: 18
          teaches: slope
      option: Talk
        card: Rise over run
          minutes: 10
          teaches: slope
    end
    card: Exit ticket
      minutes: 5
      needs: slope
    """
  with_lesson(lesson, () => {
    stdout = """
      Slope
      ========================================================================
      Shortest running time: 17 min
      Longest running time:  31 min
      Class period:          25 min, 9:48-10:13
      Prior knowledge:       none

      CHOICE 1: Homework (pick one) .................................. 2-8 min
      |
      +-( ) Option 1A: Go over it ...................................... 8 min
      |     Pick by: 9:50
      |
      |   [ ] Worked answers ........................................... 8 min
      |       End by:  9:58
      |
      +-( ) Option 1B: Collect it ...................................... 2 min
      |     Pick by: 9:56
      |
      |   [ ] Hand in .................................................. 2 min
      |       End by:  9:58
      |
      END OF CHOICE 1

      CHOICE 2: Meet slope (pick one) .............................. 10-18 min
      |
      +-( ) Option 2A: Ramp lab ....................................... 18 min
      |     Pick by: 9:50
      |
      |   [ ] Measure ramps ........................................... 18 min
      |       End by:  10:08
      |       Teaches: slope
      |
      +-( ) Option 2B: Talk ........................................... 10 min
      |     Pick by: 9:58
      |
      |   [ ] Rise over run ........................................... 10 min
      |       End by:  10:08
      |       Teaches: slope
      |
      END OF CHOICE 2

      [ ] Exit ticket .................................................. 5 min
          End by:  10:13
          Needs:   slope

      """
    expect run_command("in --period 25 --start 09:48") == CommandResult { exit_code: 0, stdout }
  })
}

test "all that's inside an option that's too long is too long, and 0:00 follows 23:59"
    with scenarios {
  lesson = """
    choice: Activity
      option: Field walk
        card: Walk
          minutes: 25
        choice: Sketch?
          option: Yes
            card: Sketch
              minutes: 10
          option: No
        end
      option: Slides
        card: Look
          minutes: 15
    end
    card: Pack up
      minutes: 5
    """
  with_lesson(lesson, () => {
    stdout = """
      Lesson plan
      ========================================================================
      Shortest running time: 20 min
      Longest running time:  40 min
      Class period:          20 min, 23:45-0:05
      Prior knowledge:       none

      CHOICE 1: Activity (pick one) ................................ 15-35 min
      |
      +-( ) Option 1A: Field walk .................................. 25-35 min
      |     Too long: 10 min over at best
      |
      |   [ ] Walk .................................................... 25 min
      |
      |   CHOICE 2: Sketch? (pick one) .............................. 0-10 min
      |   |
      |   +-( ) Option 2A: Yes ........................................ 10 min
      |   |     Too long: 20 min over at best
      |   |
      |   |   [ ] Sketch .............................................. 10 min
      |   |
      |   +-( ) Option 2B: No .......................................... 0 min
      |   |     Too long: 10 min over at best
      |   |
      |   END OF CHOICE 2
      |
      +-( ) Option 1B: Slides ......................................... 15 min
      |     Pick by: 23:45
      |
      |   [ ] Look .................................................... 15 min
      |       End by:  0:00
      |
      END OF CHOICE 1

      [ ] Pack up ...................................................... 5 min
          End by:  0:05

      """
    expect run_command("in --period 20 --start 23:45") == CommandResult { exit_code: 0, stdout }
  })
}
