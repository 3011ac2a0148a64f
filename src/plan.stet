// Lays a lesson out as a plan, with a box to tick for each card and each option.
import ./gaps { SoundLesson }
import ./lesson { Card, Choice, Heading, Lesson, Option, Step }
import ./outline { Mark }
import ./paper { Block, labeled, page_width, rows_of, with_figure }
import ./period { Period }
import ./schedule { Limit }
import ./timing { RunningTime }

part proofs/plan

// Deeper choices aren't indented any further, so that there's still room for their text. Their
// numbers show where they start and end.
const max_indents = 8

// These are the rows of that card, of that choice's or option's heading, or of a choice's end.
spec fn is_drawing(rows: [Text], mark: Mark) -> Bool {
  any depth: Size {
    match mark {
      :card(facts) => any card: Card {
        outline.facts_of(card) == facts and any cue: Cue? {
          rows == indented(card_block(card, cue, width_at(depth)).rows, depth)
        }
      }
      :choice(heading) => any choice: Choice {
        choice.heading == heading and any number: Int {
          rows == indented(choice_rows(number, choice, width_at(depth)), depth)
        }
      }
      :option(heading) => any option: Option {
        option.heading == heading and any name: Text {
          any cue: Cue? {
            rows == indented(option_block(name, option, cue, width_at(depth)).rows, depth)
          }
        }
      }
      :end => any number: Int { rows == indented(end_rows(number), depth) }
    }
  }
}

// Each of the marks has rows of its own, and they're in the same order.
spec fn shows(rows: [Text], marks: [Mark]) -> Bool {
  last = marks.last() else return true
  any end in 0..=rows.size {
    any start in 0..=end {
      shows(rows[..start], marks[..marks.size - 1]) and is_drawing(rows[start..end], last)
    }
  }
}

spec data Rows { all: List<Text> }

// The text has rows that show the marks. There may be others between them, such as a page's header.
spec fn is_plan_of(text: [u8], marks: [Mark]) -> Bool {
  any rows: Rows { paper.has_rows(text, rows.all) and shows(rows.all, marks) }
}

// Taking a SoundLesson is what keeps a lesson that has a gap from being printed.
pub fn render(sound: SoundLesson, period: Period?) -> Text {
  // Every card, choice and option is there, in order.
  claim is_plan_of(result, outline.of_steps(sound.lesson.steps))

  lesson = sound.lesson
  title = lesson.title else "Lesson plan"
  timetable = period.map(given => Timetable.of(lesson.steps, given))
  var layout = Layout { blocks: [Block { rows: overview(title, lesson, period) }], timetable }
  layout.add_steps(lesson.steps, depth: 0)
  paper.print_pages(title, layout.blocks)
}

fn overview(title: Str, lesson: Lesson, period: Period?) -> List<Text> {
  time = timing.of_steps(lesson.steps)
  prior = if lesson.prior.is_empty() { "none" } else { lesson.prior.join(", ") }
  var rows = labeled("", title, page_width)
  rows.push("=".repeat(page_width))
  rows.push("Shortest running time: {time.shortest} min")
  rows.push("Longest running time:  {time.longest} min")
  if period is some(given) { rows.push("Class period:          {given.describe()}") }
  rows.append(labeled("Prior knowledge:       ", prior, page_width))
  rows
}

// What the plan says about the period, right under a card's title or an option's heading.
data Cue { label: Text, text: Text }

type Timetable {
  period: Period,
  limits: Map<Int, Limit>,  // by the line of the card or the option
}

fn Timetable.of(steps: [Step], period: Period) -> Timetable {
  deadlines = schedule.deadlines(steps, period.length)
  Timetable { period, limits: Map.of(deadlines, each => (each.heading.line, each.limit)) }
}

fn Timetable.limit(self, heading: Heading) -> Limit {
  @limits.get(heading.line) else panic("every card and option has a deadline")
}

fn Timetable.card_cue(self, card: Card) -> Cue? {
  match @limit(card.heading) {
    :latest(minute) => Cue { label: "End by:  ", text: @period.time_at(minute) }
    // Any other card is too long only if its option is, which says so.
    :over(excess) => if card.is_optional { too_long(excess) } else { none }
  }
}

fn Timetable.option_cue(self, option: Option) -> Cue {
  match @limit(option.heading) {
    :latest(minute) => Cue { label: "Pick by: ", text: @period.time_at(minute) }
    :over(excess) => too_long(excess)
  }
}

fn too_long(excess: Int) -> Cue {
  Cue { label: "Too long: ", text: "{excess} min over at best" }
}

fn cue_rows(cue: Cue?, width: Int) -> List<Text> {
  if cue is some(given) { labeled("    {given.label}", given.text, width) } else { [] }
}

fn minutes(time: RunningTime) -> Text {
  if time.shortest == time.longest { return "{time.shortest} min" }
  "{time.shortest}-{time.longest} min"
}

// Counts A to Z, and then AA, AB and so on.
fn letters(index: Size) -> Text {
  last = "{Char(u8('A' + index % 26))}"
  if index < 26 { last } else { letters(index / 26 - 1) + last }
}

// A line runs down the left of each choice that a row is inside.
fn margin(depth: Size) -> Text { "|   ".repeat(min(depth, max_indents)) }

fn indented(rows: [Text], depth: Size) -> List<Text> {
  rows.map(row => "{(margin(depth) + row).trim_end()}")
}

fn width_at(depth: Size) -> Int { page_width - margin(depth).size }

fn timed(label: Str, title: Str, time: RunningTime, width: Int) -> List<Text> {
  with_figure(labeled(label, title, width), minutes(time), width)
}

fn card_block(card: Card, cue: Cue?, width: Int) -> Block {
  name = "{card.heading.title}{if card.is_optional { " (optional)" } else { "" }}"
  title = with_figure(labeled("[ ] ", name, width), "{card.minutes} min", width)
  var block = Block.tied(title, cue_rows(cue, width))
  if not card.needs.is_empty() {
    block.rows.append(labeled("    Needs:   ", card.needs.join(", "), width))
  }

  if not card.teaches.is_empty() {
    block.rows.append(labeled("    Teaches: ", card.teaches.join(", "), width))
  }

  for note in card.notes { block.rows.append(labeled("    Note:    ", note, width)) }
  block
}

fn choice_rows(number: Int, choice: Choice, width: Int) -> List<Text> {
  title = "{choice.heading.title} (pick one)"
  timed("CHOICE {number}: ", title, timing.of_choice(choice), width)
}

fn end_rows(number: Int) -> List<Text> { ["|", "END OF CHOICE {number}"] }

// The option's first row branches off its choice's line, which carries on beside any others.
fn option_block(name: Str, option: Option, cue: Cue?, width: Int) -> Block {
  time = timing.of_steps(option.steps)
  heading = timed("( ) Option {name}: ", option.heading.title, time, width - 2)
  var block = Block.tied(heading, cue_rows(cue, width - 2))
  for index, edit row in block.rows {
    row.insert(0, if index == 0 { "+-" } else { "| " })
  }

  block
}

type Layout {
  blocks: List<Block>,
  timetable: Timetable?,
  choice_count: Int = 0,
  // The last rows are a heading, which mustn't be left alone at the foot of a page.
  keeps_with_next: Bool = false,
  shown: ProofOnly<List<Mark>> = proof_only([]),  // What the rows so far were drawn for.
}
  claim shows(rows_of(@blocks), @shown)

fn Layout.start_block(edit self, spacer: Str, depth: Size) {
  claim @shown == old @shown

  if not @keeps_with_next { @blocks.push(Block {}) }
  @keeps_with_next = false
  add_rows(edit @blocks, Block { rows: indented([spacer], depth) })
}

fn add_rows(edit blocks: List<Block>, take more: Block) {
  claim rows_of(blocks) == rows_of(old blocks) + (old more).rows

  blocks[blocks.size - 1].append(more)
}

fn Layout.add(edit self, block: Block, depth: Size, mark: ProofOnly<Mark>) {
  proved require is_drawing(indented(block.rows, depth), mark)
  claim @shown == old @shown + [mark]

  proof shows_next(rows_of(@blocks), @shown, indented(block.rows, depth), mark)
  add_rows(edit @blocks, Block { rows: indented(block.rows, depth), runs: block.runs })
  @shown = proof_only(@shown + [mark])
}

fn Layout.add_steps(edit self, steps: [Step], depth: Size) {
  claim @shown == old @shown + outline.of_steps(steps)

  for at, step in steps {
    invariant @shown == old @shown + outline.of_steps(steps[..at])

    @start_block("", depth)
    match step {
      :card(card) => {
        block = card_block(card, @timetable?.card_cue(card), width_at(depth))
        @add(block, depth, proof_only(:card(outline.facts_of(card))))
      }
      :choice(choice) => @add_choice(choice, depth)
    }
  }
}

fn Layout.add_choice(edit self, choice: Choice, depth: Size) {
  claim @shown == old @shown + outline.of_step(:choice(choice))

  @choice_count += 1
  number = @choice_count
  heading = Block { rows: choice_rows(number, choice, width_at(depth)) }
  @add(heading, depth, proof_only(:choice(choice.heading)))
  @keeps_with_next = true
  for index, option in choice.options {
    invariant @shown
      == old @shown + [:choice(choice.heading)] + outline.of_options(choice.options[..index])

    @start_block("|", depth)
    cue = @timetable?.option_cue(option)
    block = option_block("{number}{letters(index)}", option, cue, width_at(depth))
    @add(block, depth, proof_only(:option(option.heading)))
    @keeps_with_next = not option.steps.is_empty()
    @add_steps(option.steps, depth + 1)
  }

  @add(Block { rows: end_rows(number) }, depth, proof_only(:end))
}
