// Runs the command on lessons with gaps, and checks the hint that ends each gap's message.
import server/scenarios { CommandResult, run_command }
import /src/main { example, with_lesson }

test "a hint names every card that teaches the concept, wherever it is" with scenarios {
  lesson = """
    choice: Explore
      option: Skip
      option: Lab
        card: Blocks
          minutes: 1
          teaches: density
      option: Film
        card: Ships
          minutes: 1
          teaches: buoyancy, density
    end
    card: Quiz
      minutes: 1
      needs: density
    card: Recap
      minutes: 1
      teaches: density
    """
  with_lesson(lesson, () => {
    stderr = """
      in:12: card "Quiz" needs "density" before it's taught
        These choices expose the gap:
          1. At "Explore" (line 1), pick "Skip" (line 2).
        It's taught only by "Blocks" (line 4), "Ships" (line 8), "Recap" (line 15).

      No plan was printed: the lesson has 1 gap.

      """
    expect run_command("in") == CommandResult { exit_code: 1, stderr }
  })
}

test "a concept that differs only in its capitals is suggested" with scenarios {
  with_lesson(example + "card: Quiz\nminutes: 5\nneeds: Density, MASS", () => {
    stderr = run_command("in").stderr
    expect stderr.contains(`Did you mean "density"?`) and stderr.contains(`Did you mean "mass"?`)
  })
}

test "a concept that differs only in an accented capital is suggested" with scenarios {
  with_lesson("prior: \u{c9}tat\ncard: Quiz\nminutes: 5\nneeds: \u{e9}tat", () => {
    expect run_command("in").stderr.contains("Did you mean \"\u{c9}tat\"?")
  })
}

test "a hint gives the codes of characters that only look alike" with scenarios {
  with_lesson("prior: \u{b5}m\ncard: Cells\n  minutes: 10\n  needs: \u{3bc}m\n", () => {
    stderr = """
      in:2: card "Cells" needs "\u{3bc}m" before it's taught
        No choice comes before this card, so every path has this gap.
        No card teaches it. Did you mean "\u{b5}m"? It has U+00B5 where this has U+03BC.

      No plan was printed: the lesson has 1 gap.

      """
    expect run_command("in") == CommandResult { exit_code: 1, stderr }

    corks = "card: Corks\n  minutes: 5\n  teaches: \u{fb02}oating\n"
    outcome = run_command("-", input: corks + "card: Boats\n  minutes: 10\n  needs: floating\n")
    expect outcome.exit_code == 1 and outcome.stdout == ""
    expect outcome.stderr.contains("It has U+FB02 where this has U+0066.")
  })
}

test "a pasted name that differs in its capitals is suggested in its plain form" with scenarios {
  forces = "card: Forces\nminutes: 10\nteaches: Newton\u{2019}s Laws\n"
  with_lesson(forces + "card: Carts\nminutes: 15\nneeds: Newton's laws", () => {
    outcome = run_command("in")
    expect outcome.exit_code == 1 and outcome.stdout == ""
    expect outcome.stderr.contains(`Did you mean "Newton's Laws"? Capitals matter.`)
  })
}
