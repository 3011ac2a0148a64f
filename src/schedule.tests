import ./drawn
import ./model
import ./parser

fn limits(file: Str, minutes: Int) -> List<(Text, Limit)> {
  deadlines(parser.parse(file).steps, Length { minutes })
    .map(deadline => (deadline.heading.title, deadline.limit))
}

test "a limit counts what comes before a choice and after it, however deep it is" {
  file = """
    card: Start
      minutes: 2
    choice: Outer
      option: Lab
        choice: Inner
          option: Long
            card: Graph
              minutes: 10
          option: Skip
        end
        card: Tidy
          minutes: 4
      option: Nothing
    end
    card: Quiz
      minutes: 5
    """
  expect limits(file, 20) == [
    ("Start", :latest(15)),
    ("Lab", :latest(11)),
    ("Long", :over(1)),
    ("Graph", :over(1)),
    ("Skip", :latest(11)),
    ("Tidy", :latest(15)),
    ("Nothing", :latest(15)),
    ("Quiz", :latest(20)),
  ]
  expect limits(file, 21)[2..4] == [("Long", :latest(2)), ("Graph", :latest(12))]
}

test "an optional card's limit counts its own minutes, and no other optional card's" {
  file = "card: Extra\nminutes: 6\noptional: yes\n".repeat(2) + "card: Quiz\nminutes: 4"
  expect limits(file, 10) == [("Extra", :latest(6)), ("Extra", :latest(6)), ("Quiz", :latest(10))]
  expect limits(file, 9) == [("Extra", :over(1)), ("Extra", :over(1)), ("Quiz", :latest(9))]
}

test "the limits are those that trying every path finds" (seed: u64, room: u8) {
  steps = drawn.draw_walkable(seed).lesson.steps
  period_length = Length { minutes: 1 + Int(room) % 60 }
  trials = model.trials(steps)
  found = deadlines(steps, period_length)
  expect found.map(deadline => deadline.heading.line) == trials.keys().sorted()
  for deadline in found {
    trial = trials.get(deadline.heading.line) else panic("each line has a trial")
    expect deadline.limit
      == if trial.whole <= period_length.minutes {
        :latest(period_length.minutes - trial.rest)
      } else {
        :over(trial.whole - period_length.minutes)
      }
  }
}
