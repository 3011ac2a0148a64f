// Runs the examples in README.md.
import server/scenarios { run_command }
import /src/main { with_lesson }

const readme: Str = embed "../../README.md"
const boats: Str = embed "../../examples/boats.lesson"

fn expect_shown(text: Str) {
  rows = text.lines().map(row => if row.is_empty() { "" } else { "    {row}" })
  expect not rows.is_empty() and readme.contains("\n\n{rows.join("\n")}\n\n")
}

test "README.md shows its lesson, and the plans that it gets" with scenarios {
  with_lesson(boats, () => {
    expect_shown(boats)
    expect_shown(run_command("in").stdout)

    timed = run_command("in --period 30 --start 9:05").stdout
    expect_shown(timed.cut_text("|\nEND OF CHOICE").0.cut_text("|\n").1 else "")
  })
}

test "README.md shows the messages for a gap and for a short period" with scenarios {
  with_lesson("", () => {
    gap = run_command("-", input: "{boats.trim_end()}, displacement")
    overrun = run_command("- --period 25", input: boats)
    for outcome in [gap, overrun] {
      expect_shown("examples/boats.lesson{outcome.stderr.trim_prefix("-")}")
    }
  })
}
