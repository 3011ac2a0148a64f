import sim
import ./drawn
import ./model
import ./parser
import ./snippets { either, needing, optional, teaching }

fn gaps_in(lesson: Lesson) -> List<Gap> {
  match check(lesson) {
    :sound(_) => []
    :unsound(gaps) => gaps
  }
}

fn pick_name(pick: Pick) -> Text {
  match pick {
    :option(_, option, _) => option.title
    :do(card) => "do:{card.title}"
    :skip(card) => "skip:{card.title}"
  }
}

// Describes each gap as "card needs concept after [picks]".
fn described(file: Str) -> List<Text> {
  gaps_in(parser.parse(file)).map(gap => {
    picks = gap.picks.map(pick_name).join(" ")
    "{gap.need.card.title} needs {gap.need.concept} after [{picks}]"
  })
}

test "a need is met by prior knowledge or by an earlier card" {
  expect described("prior: a\n" + teaching("b") + needing("a, b")) == []
}

test "a need isn't met by a later card, by its own card or by a similar name" {
  expect described(needing("a") + teaching("a")) == ["Use needs a after []"]
  expect described(needing("a") + "teaches: a") == ["Use needs a after []"]
  expect described(teaching("CO") + needing("Co")) == ["Use needs Co after []"]
}

test "after a choice, only what every option teaches is known" {
  choice = either("Lab", teaching("a, b"), "Demo", teaching("a, c"))
  expect described(choice + needing("a, b, c"))
    == ["Use needs b after [Demo]", "Use needs c after [Lab]"]
}

test "an option knows what came before it, but not what another option teaches" {
  choice = either("Lab", teaching("b") + needing("a, b"), "Demo", needing("a, b"))
  expect described(teaching("a") + choice) == ["Use needs b after [Demo]"]
}

test "a gap's picks go into inner choices, and stop at its card" {
  inner = either("Inner1", teaching("a"), "Inner2", "")
  outer = either("Outer1", teaching("a"), "Outer2", inner)
  last = either("Last1", "", "Last2", needing("a") + inner)
  expect described(outer + last + outer) == ["Use needs a after [Outer2 Inner2 Last2]"]
}

test "one bad path is found among 2^80" {
  choice = either("Yes", teaching("a"), "No", "")
  expect described(choice.repeat(80) + needing("a")) == ["Use needs a after [{"No ".repeat(79)}No]"]
}

test "what an optional card teaches can't be counted on, even by another optional card" {
  extra = optional(teaching("a"))
  expect described(extra + needing("a")) == ["Use needs a after [skip:Teach]"]
  expect described(extra + optional(needing("a"))) == ["Use needs a after [skip:Teach do:Use]"]
  expect described(either("Lab", teaching("a"), "Demo", extra) + needing("a"))
    == ["Use needs a after [Demo skip:Teach]"]
  expect described(each("prior: a\n" + extra, extra + teaching("a")) + needing("a")) == []
}

test "an optional card's own needs have to be met" {
  expect described(optional(needing("a"))) == ["Use needs a after [do:Use]"]
  expect described(teaching("a") + optional(needing("a"))) == []
}

test "one bad way to do or skip 80 optional cards is found" {
  expect described(optional(teaching("a")).repeat(80) + needing("a"))
    == ["Use needs a after [{"skip:Teach ".repeat(79)}skip:Teach]"]
}

test "the gaps are those that trying every path finds, once each and in the file's order" {
  set_time_limit(120s)
  var sound_counts = [0, 0]
  for seed, lesson in drawn.fixed_lessons() {
    found = gaps_in(lesson)
    expected = model.gaps_by_trying(lesson)
    expect found.all(gap => expected.has(gap))
    expect expected.all(gap => found.count(each => each.need == gap.need) == 1)
    expect found.map(gap => gap.need.card.line).is_sorted()
    if found.is_empty() { sound_counts[seed % 2] += 1 }
  }

  // Both verdicts were tried. Odd seeds have optional cards, so fewer of their lessons are sound.
  expect 100 <= sound_counts[0] <= 300
  expect 50 <= sound_counts[1] <= 300
}

// What may be beside an inner choice.
type Filler = nothing | teacher | gap | choice | optional

fn Filler.steps(self) -> Text {
  match self {
    :nothing => ""
    :teacher => teaching("a")
    :gap => needing("b")
    :optional => optional(teaching("a"))
    :choice => either("Yes", teaching("a"), "No", "")
  }
}

// A choice that has an inner one in its first, middle or last option.
data Level { before: Filler, after: Filler, other_option: Filler, position: u8 }

fn Level.around(self, inner: Str) -> Text {
  var options = List.filled(3, "option: Other\n{@other_option.steps()}")
  options[@position % 3] = "option: Deeper\n{@before.steps()}{inner}{@after.steps()}"
  "choice: Level\n{options.join("")}end\n"
}

// Bytes that are allocated stand in for time, since they're the same on every machine.
test "a gap takes no more work than a pass over the lesson, however its choices nest" (
  first: Level,
  others: List<Level>,
) {
  levels = [first] + others
  var file = ""
  for depth in 0..60 { file = levels[depth % levels.size].around(file) }
  file.add(needing("a, b"))

  lesson = parser.parse(file)
  var gap_count = 0
  work = sim.bytes_allocated(() => { gap_count = gaps_in(lesson).size })
  expect work <= 500 * file.lines().size * gap_count
}
