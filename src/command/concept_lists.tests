// Runs the command on lists of concepts, in a file and in --prior.
import system
import server/scenarios { CommandResult, run_command }
import /src/main { example, syntax_errors, usage_error, with_lesson }

test "--prior adds to the file's prior knowledge, and the plan lists it" with scenarios {
  with_lesson("prior: a\ncard: A\nminutes: 1\nneeds: a, b, c d, e", () => {
    expect run_command("in --prior b").exit_code == 1
    expect run_command("in --prior 'b,c  d' --prior e,a").stdout
      .contains("Prior knowledge:       b, c d, e, a\n")

    refused = run_command("in --prior '\u{7}'")
    expect refused.exit_code == 2
    expect refused.stderr.contains("--prior: remove the control character U+0007")
  })
}

test "a --prior that isn't UTF-8 is refused for that reason" with scenarios {
  with_lesson(example, () => {
    latin_1 = system.decode_file_name(['c', 'a', 'f', 0xe9])
    expect run_command("in --prior {latin_1}")
      == usage_error("--prior: this isn't UTF-8; convert it to that encoding")
  })
}

const number_advice =
  "a comma between digits is unclear; write 1000 for 1,000, or put a space between two names"

test "a number's comma can't pass one concept off as another" with scenarios {
  lesson = """
    card: Counting
      minutes: 10
      teaches: numbers to 1,000
    card: Populations
      minutes: 10
      needs: numbers to 1,000,000
    """
  with_lesson(lesson, () => {
    expect run_command("in") == syntax_errors(["in:3: {number_advice}", "in:6: {number_advice}"])
    expect run_command("in --prior 'numbers to 1,000'") == usage_error("--prior: {number_advice}")
  })
}

test "a number's comma is refused in another script too" with scenarios {
  lesson = """
    card: Big numbers
      minutes: 10
      teaches: counting to १,००,०००
    card: Practice
      minutes: 15
      needs: counting to १,०००
    """
  with_lesson(lesson, () => {
    expect run_command("in") == syntax_errors(["in:3: {number_advice}", "in:6: {number_advice}"])
  })
}

test "a remark after a list doesn't become prior knowledge" with scenarios {
  lesson = """
    prior: mass # not yet: volume, density
    card: Sink or float
      minutes: 10
      needs: density
    """
  with_lesson(lesson, () => {
    advice = "a comment needs a line of its own; a list of concepts can't have one"
    expect run_command("in") == syntax_errors(["in:1: {advice}"])
    expect run_command("in --prior 'mass # not yet: volume, density'")
      == usage_error("--prior: {advice}")
  })
}

test "two lines that are run together don't teach what the second one needs" with scenarios {
  lesson = """
    card: Boats
      minutes: 10
      teaches: buoyancy, needs: mass, density
    card: Sink or float
      minutes: 15
      needs: density
    """
  with_lesson(lesson, () => {
    expect run_command("in")
      == syntax_errors([`in:3: "needs:" needs a line of its own; a list of concepts can't have it`])
  })
}

test "a pasted keyword is refused in --prior too" with scenarios {
  with_lesson("card: Sink or float\n  minutes: 15\n  needs: density\n", () => {
    advice = `"teaches:" needs a line of its own; a list of concepts can't have it`
    expect run_command("in --prior 'mass Tea\u{ad}ches : volume, density'")
      == usage_error("--prior: {advice}")
  })
}

test "a keyword that's joined to an opening bracket is part of a name" with scenarios {
  lesson = """
    card: Boats
      minutes: 10
      teaches: buoyancy (needs: mass)
    """
  with_lesson(lesson, () => {
    stdout = """
      Lesson plan
      ========================================================================
      Shortest running time: 10 min
      Longest running time:  10 min
      Prior knowledge:       none

      [ ] Boats ....................................................... 10 min
          Teaches: buoyancy (needs: mass)

      """
    expect run_command("in") == CommandResult { exit_code: 0, stdout }
  })
}

test "pieces of names in brackets don't meet a need" with scenarios {
  lesson = """
    card: Methods
      minutes: 10
      teaches: adding (mental, written), subtracting (mental, column)
    card: Practice
      minutes: 15
      needs: subtracting (mental, written)
    """
  with_lesson(lesson, () => {
    stderr = """
      in:4: card "Practice" needs "subtracting (mental, written)" before it's taught
        No choice comes before this card, so every path has this gap.
        No card teaches it. If students already know it, list it under "prior:".

      No plan was printed: the lesson has 1 gap.

      """
    expect run_command("in") == CommandResult { exit_code: 1, stderr }
  })
}

test "a name with a comma in its brackets is one gap" with scenarios {
  with_lesson("card: Plot\nminutes: 5\nneeds: ordered pairs (x, y)", () => {
    stderr = run_command("in").stderr
    expect stderr.contains(`needs "ordered pairs (x, y)"`) and stderr.ends_with("has 1 gap.\n")
    expect run_command("in --prior 'ordered pairs (x,y)'").exit_code == 1
    expect run_command("in --prior 'ordered pairs (x, y)'").exit_code == 0
  })
}

test "a bracket has to be closed in the list that opens it" with scenarios {
  with_lesson("card: Weigh\nminutes: 10\nneeds: mass (kg\nneeds: g), volume", () => {
    advice = "a bracket isn't closed; close it before the end of this list of concepts"
    expect run_command("in") == syntax_errors(["in:3: {advice}"])
    expect run_command("in --prior 'mass (kg, volume' --prior 'g)'")
      == usage_error("--prior: {advice}")
  })
}

test "the plan shows names with brackets whole" with scenarios {
  lesson = """
    card: Axes
      minutes: 5
      needs: [0, 1)
      teaches: pairs (x, y), point (3,4), f(g(a, b), y)
    card: Plot
      minutes: 15
      needs: a) units, point (3,4), pairs (x, y), f(g(a, b), y)
    """
  with_lesson(lesson, () => {
    stdout = """
      Lesson plan
      ========================================================================
      Shortest running time: 20 min
      Longest running time:  20 min
      Prior knowledge:       a) units, [0, 1)

      [ ] Axes ......................................................... 5 min
          Needs:   [0, 1)
          Teaches: pairs (x, y), point (3,4), f(g(a, b), y)

      [ ] Plot ........................................................ 15 min
          Needs:   a) units, point (3,4), pairs (x, y), f(g(a, b), y)

      """
    expect run_command("in --prior 'a) units, [0, 1)'") == CommandResult { exit_code: 0, stdout }
  })
}

test "the plan shows a # in a name, and whatever is in a title or a note" with scenarios {
  lesson = """
    lesson: Scales # draft
    prior: C#, lab #2
    card: Sharps (part 1
      minutes: 10
      needs: C#, lab #2
      teaches: F# major
      note: Write a # on the board, then 1,000 more.
    """
  with_lesson(lesson, () => {
    stdout = """
      Scales # draft
      ========================================================================
      Shortest running time: 10 min
      Longest running time:  10 min
      Prior knowledge:       C#, lab #2

      [ ] Sharps (part 1 .............................................. 10 min
          Needs:   C#, lab #2
          Teaches: F# major
          Note:    Write a # on the board, then 1,000 more.

      """
    expect run_command("in") == CommandResult { exit_code: 0, stdout }
  })
}

test "a pasted name is recognized, and the plan shows it in its plain form" with scenarios {
  lesson = """
    card: Newton\u{2019}s cradle
      minutes: 10
      needs: \u{201c}net\u{201d} force
      teaches: Newton\u{2019}s laws, accel\u{ad}eration, Newton's laws
    card: Carts
      minutes: 15
      needs: Newton's laws, acceleration, unit \u{200b} rate
    """
  with_lesson(lesson, () => {
    stdout = """
      Lesson plan
      ========================================================================
      Shortest running time: 25 min
      Longest running time:  25 min
      Prior knowledge:       "net" force, unit rate

      [ ] Newton\u{2019}s cradle ............................................. 10 min
          Needs:   "net" force
          Teaches: Newton's laws, acceleration

      [ ] Carts ....................................................... 15 min
          Needs:   Newton's laws, acceleration, unit rate

      """
    expect run_command("in --prior '\"net\" force, unit rate\u{200b}'")
      == CommandResult { exit_code: 0, stdout }
  })
}
