// Lays a lesson out as a plan, with a box to tick for each card and each option.
import ./gaps { SoundLesson }
import ./lesson { Card, Choice, Lesson, Option, Step }
import ./paper { Block, labeled, page_width, with_figure }
import ./timing { RunningTime }

// Deeper choices aren't indented any further, so that there's still room for their text. Their
// numbers show where they start and end.
const max_indents = 8

// Taking a SoundLesson is what keeps a lesson that has a gap from being printed.
pub fn render(sound: SoundLesson) -> Text {
  lesson = sound.lesson
  title = lesson.title else "Lesson plan"
  var layout = Layout { blocks: [overview(title, lesson)] }
  layout.add_steps(lesson.steps, depth: 0)
  paper.print_pages(title, layout.blocks)
}

fn overview(title: Str, lesson: Lesson) -> List<Text> {
  time = timing.of_steps(lesson.steps)
  prior = if lesson.prior.is_empty() { "none" } else { lesson.prior.join(", ") }
  var rows = labeled("", title, page_width)
  rows.push("=".repeat(page_width))
  rows.push("Shortest running time: {time.shortest} min")
  rows.push("Longest running time:  {time.longest} min")
  rows.append(labeled("Prior knowledge:       ", prior, page_width))
  rows
}

fn minutes(time: RunningTime) -> Text {
  if time.shortest == time.longest { return "{time.shortest} min" }
  "{time.shortest}-{time.longest} min"
}

// Counts A to Z, and then AA, AB and so on.
fn letters(index: Size) -> Text {
  last = "{Char(u8('A' + index % 26))}"
  if index < 26 { last } else { letters(index / 26 - 1) + last }
}

// A line runs down the left of each choice that a row is inside.
fn margin(depth: Size) -> Text { "|   ".repeat(min(depth, max_indents)) }

fn width_at(depth: Size) -> Int { page_width - margin(depth).size }

fn timed(label: Str, title: Str, time: RunningTime, width: Int) -> List<Text> {
  with_figure(labeled(label, title, width), minutes(time), width)
}

fn card_rows(card: Card, width: Int) -> List<Text> {
  var rows = with_figure(labeled("[ ] ", card.heading.title, width), "{card.minutes} min", width)
  if not card.needs.is_empty() {
    rows.append(labeled("    Needs:   ", card.needs.join(", "), width))
  }

  if not card.teaches.is_empty() {
    rows.append(labeled("    Teaches: ", card.teaches.join(", "), width))
  }

  for note in card.notes { rows.append(labeled("    Note:    ", note, width)) }
  rows
}

// The option's first row branches off its choice's line, which carries on beside any others.
fn option_rows(name: Str, option: Option, width: Int) -> List<Text> {
  time = timing.of_steps(option.steps)
  var rows = timed("( ) Option {name}: ", option.heading.title, time, width - 2)
  for index, edit row in rows {
    row.insert(0, if index == 0 { "+-" } else { "| " })
  }

  rows
}

type Layout {
  blocks: List<Block>,
  choice_count: Int = 0,
  // The last rows are a heading, which mustn't be left alone at the foot of a page.
  keeps_with_next: Bool = false,
}

fn Layout.start_block(edit self, spacer: Str, depth: Size) {
  if not @keeps_with_next { @blocks.push([]) }
  @keeps_with_next = false
  @add([spacer], depth)
}

fn Layout.add(edit self, rows: [Text], depth: Size) {
  for row in rows {
    @blocks[@blocks.size - 1].push((margin(depth) + row).trim_end())
  }
}

fn Layout.add_steps(edit self, steps: [Step], depth: Size) {
  for step in steps {
    @start_block("", depth)
    match step {
      :card(card) => @add(card_rows(card, width_at(depth)), depth)
      :choice(choice) => @add_choice(choice, depth)
    }
  }
}

fn Layout.add_choice(edit self, choice: Choice, depth: Size) {
  @choice_count += 1
  number = @choice_count
  title = "{choice.heading.title} (pick one)"
  @add(timed("CHOICE {number}: ", title, timing.of_choice(choice), width_at(depth)), depth)
  @keeps_with_next = true
  for index, option in choice.options {
    @start_block("|", depth)
    @add(option_rows("{number}{letters(index)}", option, width_at(depth)), depth)
    @keeps_with_next = not option.steps.is_empty()
    @add_steps(option.steps, depth + 1)
  }

  @add(["|", "END OF CHOICE {number}"], depth)
}
