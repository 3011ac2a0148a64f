// Runs the command on optional cards, and on slips in marking them.
import server/scenarios { CommandResult, run_command }
import /src/main { example, syntax_errors, with_lesson }

const fractions = """
  lesson: Adding fractions
  prior: equivalent fractions

  card: Do now
    minutes: 5
    needs: equivalent fractions
  card: Pizza clip
    minutes: 4
    optional: yes
  card: Worked examples
    minutes: 12
    needs: equivalent fractions
    teaches: common denominator
  choice: Practice
    option: Stations
      card: Four stations
        minutes: 20
        needs: common denominator
    option: Worksheet
      card: Worksheet
        minutes: 14
        needs: common denominator
      card: Challenge problem
        optional: yes
        minutes: 7
        needs: common denominator
  end
  card: Fraction bingo
    minutes: 10
    Optional: YES
    note: The cards are in the blue box.
  card: Exit ticket
    minutes: 4
    optional: no
    needs: common denominator
  """

test "the plan marks optional cards, and only the longest times count them" with scenarios {
  with_lesson(fractions, () => {
    stdout = """
      Adding fractions
      ========================================================================
      Shortest running time: 35 min
      Longest running time:  56 min
      Prior knowledge:       equivalent fractions

      [ ] Do now ....................................................... 5 min
          Needs:   equivalent fractions

      [ ] Pizza clip (optional) ........................................ 4 min

      [ ] Worked examples ............................................. 12 min
          Needs:   equivalent fractions
          Teaches: common denominator

      CHOICE 1: Practice (pick one) ................................ 14-21 min
      |
      +-( ) Option 1A: Stations ....................................... 20 min
      |
      |   [ ] Four stations ........................................... 20 min
      |       Needs:   common denominator
      |
      +-( ) Option 1B: Worksheet ................................... 14-21 min
      |
      |   [ ] Worksheet ............................................... 14 min
      |       Needs:   common denominator
      |
      |   [ ] Challenge problem (optional) ............................. 7 min
      |       Needs:   common denominator
      |
      END OF CHOICE 1

      [ ] Fraction bingo (optional) ................................... 10 min
          Note:    The cards are in the blue box.

      [ ] Exit ticket .................................................. 4 min
          Needs:   common denominator

      """
    expect run_command("in") == CommandResult { exit_code: 0, stdout }
  })
}

test "an optional card gets a time to end by, or else is too long" with scenarios {
  with_lesson(fractions, () => {
    stdout = """
      Adding fractions
      ========================================================================
      Shortest running time: 35 min
      Longest running time:  56 min
      Class period:          42 min, 10:15-10:57
      Prior knowledge:       equivalent fractions

      [ ] Do now ....................................................... 5 min
          End by:  10:27
          Needs:   equivalent fractions

      [ ] Pizza clip (optional) ........................................ 4 min
          End by:  10:27

      [ ] Worked examples ............................................. 12 min
          End by:  10:39
          Needs:   equivalent fractions
          Teaches: common denominator

      CHOICE 1: Practice (pick one) ................................ 14-21 min
      |
      +-( ) Option 1A: Stations ....................................... 20 min
      |     Pick by: 10:33
      |
      |   [ ] Four stations ........................................... 20 min
      |       End by:  10:53
      |       Needs:   common denominator
      |
      +-( ) Option 1B: Worksheet ................................... 14-21 min
      |     Pick by: 10:39
      |
      |   [ ] Worksheet ............................................... 14 min
      |       End by:  10:53
      |       Needs:   common denominator
      |
      |   [ ] Challenge problem (optional) ............................. 7 min
      |       End by:  10:53
      |       Needs:   common denominator
      |
      END OF CHOICE 1

      [ ] Fraction bingo (optional) ................................... 10 min
          Too long: 3 min over at best
          Note:    The cards are in the blue box.

      [ ] Exit ticket .................................................. 4 min
          End by:  10:57
          Needs:   common denominator

      """
    expect run_command("in --period 42 --start 10:15") == CommandResult { exit_code: 0, stdout }
  })
}

test "an optional card says that it's too long even if its option does" with scenarios {
  lesson = """
    choice: Reading
      option: Aloud
        card: Read the chapter
          minutes: 25
        card: Act it out
          minutes: 6
          optional: yes
      option: Alone
        card: Silent reading
          minutes: 10
          optional: yes
    end
    card: Discuss
      minutes: 8
    """
  with_lesson(lesson, () => {
    stdout = """
      Lesson plan
      ========================================================================
      Shortest running time: 8 min
      Longest running time:  39 min
      Class period:          18 min
      Prior knowledge:       none

      CHOICE 1: Reading (pick one) .................................. 0-31 min
      |
      +-( ) Option 1A: Aloud ....................................... 25-31 min
      |     Too long: 15 min over at best
      |
      |   [ ] Read the chapter ........................................ 25 min
      |
      |   [ ] Act it out (optional) .................................... 6 min
      |       Too long: 21 min over at best
      |
      +-( ) Option 1B: Alone ........................................ 0-10 min
      |     Pick by: minute 10
      |
      |   [ ] Silent reading (optional) ............................... 10 min
      |       End by:  minute 10
      |
      END OF CHOICE 1

      [ ] Discuss ...................................................... 8 min
          End by:  minute 18

      """
    expect run_command("in --period 18") == CommandResult { exit_code: 0, stdout }
  })
}

test "an optional card of 0 minutes is too long if its option is" with scenarios {
  lesson = """
    period: 20
    choice: Activity
      option: Lab
        card: Titrate
          minutes: 30
        card: Hand out the extra sheet
          minutes: 0
          optional: yes
      option: Video
        card: Watch
          minutes: 12
    end
    """
  with_lesson(lesson, () => {
    stdout = """
      Lesson plan
      ========================================================================
      Shortest running time: 12 min
      Longest running time:  30 min
      Class period:          20 min
      Prior knowledge:       none

      CHOICE 1: Activity (pick one) ................................ 12-30 min
      |
      +-( ) Option 1A: Lab ............................................ 30 min
      |     Too long: 10 min over at best
      |
      |   [ ] Titrate ................................................. 30 min
      |
      |   [ ] Hand out the extra sheet (optional) ...................... 0 min
      |       Too long: 10 min over at best
      |
      +-( ) Option 1B: Video .......................................... 12 min
      |     Pick by: minute 8
      |
      |   [ ] Watch ................................................... 12 min
      |       End by:  minute 20
      |
      END OF CHOICE 1

      """
    expect run_command("in") == CommandResult { exit_code: 0, stdout }
  })
}

const quiz_with_puzzle = """
  card: Quiz
    minutes: 20
  card: Puzzle
    minutes: 9
    optional: yes
  card: Go over the quiz
    minutes: 11
  """

test "a lesson that just fits without its optional card is printed" with scenarios {
  with_lesson(quiz_with_puzzle, () => {
    stdout = """
      Lesson plan
      ========================================================================
      Shortest running time: 31 min
      Longest running time:  40 min
      Class period:          31 min
      Prior knowledge:       none

      [ ] Quiz ........................................................ 20 min
          End by:  minute 20

      [ ] Puzzle (optional) ............................................ 9 min
          Too long: 9 min over at best

      [ ] Go over the quiz ............................................ 11 min
          End by:  minute 31

      """
    expect run_command("in --period 31") == CommandResult { exit_code: 0, stdout }
  })
}

test "a lesson is refused if it doesn't fit even without its optional cards" with scenarios {
  with_lesson(quiz_with_puzzle, () => {
    stderr = """
      in: the lesson takes at least 31 min, but the period is 30 min
        That time assumes that optional cards are left out.

      No plan was printed: the lesson doesn't fit the period.

      """
    expect run_command("in --period 30") == CommandResult { exit_code: 1, stderr }
  })
}

test "a lesson that doesn't fit without its sixty optional cards is refused" with scenarios {
  var lesson = "card: Start\nminutes: 30\n"
  for n in 1..=60 { lesson.add("card: Extra {n}\nminutes: {n}\noptional: yes\n") }
  with_lesson(lesson + "card: Finish\nminutes: 16\n", () => {
    stderr = """
      in: the lesson takes at least 46 min, but the period is 45 min
        That time assumes that optional cards are left out.

      No plan was printed: the lesson doesn't fit the period.

      """
    expect run_command("in --period 45") == CommandResult { exit_code: 1, stderr }
  })
}

test "a refusal mentions optional cards only if its own path skips one" with scenarios {
  plain = "option: Plain\ncard: A\nminutes: 9\n"
  extra = "option: Extra\ncard: B\nminutes: 9\ncard: C\nminutes: {each(0, 5)}\noptional: yes\n"
  with_lesson("choice: Tie\n{extra}{plain}end", () => {
    stderr = """
      in: the lesson takes at least 9 min, but the period is 8 min
        That time assumes that optional cards are left out.
        These choices make a quickest path:
          1. At "Tie" (line 1), pick "Extra" (line 2).

      No plan was printed: the lesson doesn't fit the period.

      """
    expect run_command("in --period 8") == CommandResult { exit_code: 1, stderr }

    other = run_command("- --period 8", input: "choice: Tie\n{plain}{extra}end")
    expect other.stderr.contains(`pick "Plain"`) and not other.stderr.contains("optional")
  })
}

test "a wrong or repeated optional: is a syntax error" with scenarios {
  with_lesson("card: Puzzle\n  minutes: 9\n  optional: maybe\n", () => {
    expect run_command("in") == syntax_errors([`in:3: "optional:" has to be yes or no`])

    twice = "card: Puzzle\n  optional: yes\n  minutes: 9\n  optional: yes\n"
    expect run_command("-", input: twice)
      == syntax_errors([`-:4: the card on line 1 already has an "optional:" line`])
  })
}

test "a title can't pass a card off as optional" with scenarios {
  lesson = """
    card: {each("Clip (Optional)", "Clip (op\u{ad}tional)\u{200b}")}
      minutes: 4
      teaches: density
    card: Sink or float
      minutes: 15
      needs: density
    """
  with_lesson(lesson, () => {
    expect run_command("in") == syntax_errors([
      `in:1: a card's title can't end in "(optional)"; remove that, and use "optional: yes"`,
    ])
  })
}

// What titles are made of: each piece as it's typed, and as it reads on paper, in lower case.
table TitlePiece | typed: Str         | seen: Str {
  word           | "Clip"             | "clip"
  mark           | "(optional)"       | "(optional)"
  first_half     | "(Op"              | "(op"
  second_half    | "TIONAL)"          | "tional)"
  space          | " "                | " "
  no_break       | "\u{a0}"           | " "
  soft_hyphen    | "\u{ad}"           | ""
  zero_width     | "\u{200b}"         | ""
  joiners        | "\u{2060}\u{feff}" | ""
}

test "a card that looks optional on paper can be skipped, whatever its title" (
  pieces: List<TitlePiece>,
  is_optional: Bool,
) with scenarios {
  title = "A" + pieces.map(piece => piece.typed).join("")
  has_mark = pieces.map(piece => piece.seen).join("").trim().ends_with("(optional)")
  lesson = """
    card: {title}
      minutes: 4
      optional: {if is_optional { "yes" } else { "no" }}
      teaches: density
    card: B
      minutes: 15
      needs: density
    """

  // Skipping the first card leaves a gap, so there's a plan only if nothing invites that.
  with_lesson(lesson, () => {
    expect run_command("in").exit_code == if has_mark { 2 } else if is_optional { 1 } else { 0 }
  })
}

test "option: yes, mistyped for optional: yes, doesn't add a way to fit the period" with scenarios {
  lesson = """
    choice: How to explore
      option: Lab
        card: Blocks
          minutes: 50
        card: Clip
          minutes: 4
          option: yes
      option: Demonstration
        card: Soda cans
          minutes: 48
    end
    """
  with_lesson(lesson, () => {
    expect run_command("in --period 45") == syntax_errors([
      `in:7: did you mean "optional: yes"? If this is an option, don't indent it under the card`,
    ])
  })
}
