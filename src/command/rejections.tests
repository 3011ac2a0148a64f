// Runs the command on lessons with gaps, and checks the choices that expose them.
import server/scenarios { CommandResult, run_command }
import /src/main { example, with_lesson }

test "a rejection names the card, its line, the concept and the choices" with scenarios {
  with_lesson(example + "card: Boats\nminutes: 5\nneeds: buoyancy, displacement", () => {
    stderr = """
      in:33: card "Boats" needs "displacement" before it's taught
        These choices expose the gap:
          1. At "How to explore density" (line 9), pick "Demonstration" (line 22).
        It's taught only by "Measure the blocks" (line 11).

      No plan was printed: the lesson has 1 gap.

      """
    expect run_command("in") == CommandResult { exit_code: 1, stderr }
  })
}

test "every gap is reported, even one that no choice leads to" with scenarios {
  lesson = """
    card: A
      minutes: 1
      needs: x
    choice: Outer
      option: Skip
      option: Go on
        choice: Inner
          option: Deep
            card: B
              minutes: 1
              needs: y
          option: Skip
        end
    end
    """
  with_lesson(lesson, () => {
    stderr = """
      in:1: card "A" needs "x" before it's taught
        No choice comes before this card, so every path has this gap.
        No card teaches it. If students already know it, list it under "prior:".

      in:9: card "B" needs "y" before it's taught
        These choices expose the gap:
          1. At "Outer" (line 4), pick "Go on" (line 6).
          2. At "Inner" (line 7), pick "Deep" (line 8).
        No card teaches it. If students already know it, list it under "prior:".

      No plan was printed: the lesson has 2 gaps.

      """
    expect run_command("in") == CommandResult { exit_code: 1, stderr }
  })
}

test "a rejection says which optional cards to skip, and to do the one with the gap"
    with scenarios {
  lesson = """
    card: Pizza clip
      minutes: 4
      optional: yes
      teaches: halves
    choice: Practice
      option: Stations
      option: Worksheet
        card: Challenge
          minutes: 7
          optional: yes
          needs: halves
    end
    """
  with_lesson(lesson, () => {
    stderr = """
      in:8: card "Challenge" needs "halves" before it's taught
        These choices expose the gap:
          1. Skip the optional card "Pizza clip" (line 1).
          2. At "Practice" (line 5), pick "Worksheet" (line 7).
          3. Do the optional card "Challenge" (line 8).
        It's taught only by "Pizza clip" (line 1).

      No plan was printed: the lesson has 1 gap.

      """
    expect run_command("in") == CommandResult { exit_code: 1, stderr }
  })
}
