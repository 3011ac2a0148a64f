// Turns a lesson file into a Lesson, or into a list of all its mistakes. After a mistake it carries
// on at the next line. `option` and `end` give the structure, and indentation only helps to notice
// an `option:` that was meant for `optional:`.
import ./concept_list { add_concepts }
import ./lesson { Card, Choice, Concept, Heading, Lesson, Option, Step }
import ./meaning { Meaning }
import ./outline { CardFacts, Mark }
import ./period { Length, length_rule }
import ./syntax { Entry, Keyword, indent_of, read_yes_or_no }

part proofs/parser

pub data Mistake { line: Int, message: Text }

// They're in the order of their lines.
pub data Mistakes { all: List<Mistake> }

// The rest of the program recurses once for each level, and this keeps it well within the stack.
const max_nesting = 1000

type OpenCard {
  heading: Heading,
  indent: List<u8>,  // The spaces and tabs before its `card:`.
  minutes: u32? = none,
  is_optional: Bool = false,
  has_optional_line: Bool = false,  // Its value may have been wrong.
  needs: Set<Concept> = Set(),
  teaches: Set<Concept> = Set(),
  notes: List<Text> = [],
  // One of its lines couldn't be read. That may have been its minutes, or the start of another
  // card, so missing or repeated lines aren't reported as well.
  is_damaged: Bool = false,
}
  claim every byte in @indent { byte is ' ' | '\t' }

type OpenChoice { heading: Heading, options: List<Option> = [] }

type Parser {
  line: Int = 0,
  title: Text? = none,
  prior: Set<Concept>,
  period_length: Length? = none,
  has_period_line: Bool = false,  // Its value may have been wrong.
  steps: List<Step> = [],
  has_steps: Bool = false,
  choices: List<OpenChoice> = [],  // The innermost is last.
  card: OpenCard? = none,
  mistakes: List<Mistake> = [],
}

// The lesson's prior knowledge is `prior`, along with what the file declares.
pub fn parse(file: [u8], prior: [Concept] = []) -> Lesson fails Mistakes {
  spec lines = (file.strip_prefix("\u{feff}") else file).parts('\n')
  spec known = Set.of(prior).keys()

  // Every line was understood, and the lesson holds just what they say, in their order.
  claim if succeeds { meaning.of_lines(lines, known) == meaning.of_lesson(result) }

  var parser = Parser { prior: Set.of(prior) }
  for line in (file.strip_prefix("\u{feff}") else file).split('\n') {
    invariant 0 <= parser.line <= lines.size and _rest.remaining() == lines[parser.line..]
    invariant if parser.is_clean() {
      parser.is_orderly() and meaning.of_lines(lines[..parser.line], known) == parser.meaning()
    }

    invariant if parser.is_clean() {
      parser.card_indent() == meaning.card_indent(lines[..parser.line])
    }

    parser.read_line(line.strip_suffix("\r") else line)
  }

  parser.finish()
}

fn Parser.read_line(edit self, line: [u8]) {
  claim @line == old @line + 1
  claim if @is_clean() { (old self).is_clean() }
  claim if @is_clean() and (old self).is_orderly() {
    @is_orderly() and meaning.with_line((old self).meaning(), line, @line) == @meaning()
  }

  claim if @is_clean() {
    not meaning.is_mistyped_optional(line, (old self).card_indent())
      and @card_indent() == meaning.card_indent_after((old self).card_indent(), line)
  }

  @line += 1
  entry = syntax.read_entry(line) catch e { return @report_unreadable(e.message(:line)) }
  Entry { keyword, value } = entry else return
  match keyword {
    :lesson => @set_title(value)
    :prior => if @expect_top(:prior) { add_concepts(edit @prior, value) }
    :period => @set_period(value)
    :card => @open_card(line, value)
    :minutes => @set_minutes(value)
    :optional => @set_optional(value)
    :needs => if edit @expect_card(:needs) is some(card) { add_concepts(edit card.needs, value) }
    :teaches => {
      if edit @expect_card(:teaches) is some(card) { add_concepts(edit card.teaches, value) }
    }
    :note => if edit @expect_card(:note) is some(card) { card.notes.push(value) }
    :choice => @open_choice(value)
    :option if @is_meant_for_optional(line, value) => @suggest_optional(value)
    :option => @open_option(value)
    :end => @close_choice(value)
  }
}

fn Parser.finish(take self) -> Lesson fails Mistakes {
  claim if succeeds { (old self).is_clean() }
  claim if succeeds and (old self).is_orderly() {
    meaning.of_lesson(result) == (old self).meaning()
  }

  @close_card()
  for choice in @choices {
    @mistakes.push(Mistake { line: choice.heading.line, message: "this choice has no \"end\"" })
  }

  if not @has_steps and @mistakes.is_empty() { @report_at(1, "the lesson has no cards") }
  if not @mistakes.is_empty() {
    fail Mistakes { all: @mistakes.sorted_by(each => each.line) }
  }

  Lesson { title: @title, prior: @prior.keys(), period_length: @period_length, steps: @steps }
}

fn Parser.report_at(edit self, line: Int, message: Str) {
  @mistakes.push(Mistake { line, message })
}

fn Parser.report(edit self, message: Str) { @report_at(@line, message) }

fn Parser.report_unreadable(edit self, message: Str) {
  @report(message)
  if edit @card is some(card) { card.is_damaged = true }
}

// Reports a mistake, and returns false, after the first card or choice. A `prior` line there would
// look as if it applied only from there on, or to one option.
fn Parser.expect_top(edit self, keyword: Keyword) -> Bool {
  if @has_steps {
    @report("\"{keyword.name}:\" has to come before the first card or choice")
  }

  not @has_steps
}

// Reports a mistake if the title is blank.
fn Parser.expect_heading(edit self, keyword: Keyword, title: Str) -> Heading {
  if title.is_empty() { @report("\"{keyword.name}:\" needs a title after it") }
  Heading { title, line: @line }
}

// Reports a mistake if no card is open.
fn Parser.expect_card(edit self, keyword: Keyword) -> edit OpenCard? {
  if @card is none {
    @report("\"{keyword.name}:\" has to be under a \"card:\" line")
  }

  @card
}

fn Parser.set_title(edit self, title: Str) {
  if not @expect_top(:lesson) { return }
  if @title is not none { @report("the lesson already has a title") }
  @title = @expect_heading(:lesson, title).title
}

fn Parser.set_period(edit self, digits: Str) {
  if not @expect_top(:period) { return }
  if @has_period_line { @report("the lesson already has a period") }
  @has_period_line = true
  @period_length = Length.read(digits)
  if @period_length is none { @report("the period has to be {length_rule}") }
}

// Ends the card above, and checks that a card or a choice may start here.
fn Parser.start_step(edit self) {
  @close_card()
  @has_steps = true
  if @choices.last() is some(choice) and choice.options.is_empty() {
    @report("expected \"option:\" first, in the choice on line {choice.heading.line}")
  }
}

fn Parser.add_step(edit self, take step: Step) {
  claim identical(self, Parser { ..old self, steps: @steps, choices: @choices })
  claim @choices.size == (old @choices).size
  claim if has_room(old @choices) {
    has_room(@choices) and @closed_marks() == (old self).closed_marks() + outline.of_step(step)
  }

  edit choice = @choices.last() else return @steps.push(step)

  // If there's no option yet, start_step has reported that.
  if edit choice.options.last() is some(option) { option.steps.push(step) }
}

fn Parser.open_card(edit self, line: [u8], title: Str) {
  claim @has_added(old self, :card(meaning.new_card(Heading { title, line: @line })))

  @start_step()
  @card = OpenCard { heading: @expect_heading(:card, title), indent: indent_of(line) }

  // That's how the plan marks a card that may be skipped.
  if syntax.visible_title(title).lower_ascii().ends_with("(optional)") {
    @report(`a card's title can't end in "(optional)"; remove that, and use "optional: yes"`)
  }
}

fn Parser.set_minutes(edit self, digits: Str) {
  edit card = @expect_card(:minutes) else return
  if card.minutes is not none and not card.is_damaged {
    return @report("the card on line {card.heading.line} already has its minutes")
  }

  card.minutes = digits.to_u64().map(n => u32.of(n)) else none
  if card.minutes is none {
    is_number = not digits.is_empty() and digits.bytes.all(b => b.is_digit())
    @report_unreadable(
      if is_number {
        "that's too many minutes"
      } else {
        "minutes have to be a whole number, like 10"
      }
    )
  }
}

fn Parser.set_optional(edit self, value: Str) {
  edit card = @expect_card(:optional) else return
  if card.has_optional_line and not card.is_damaged {
    return @report("the card on line {card.heading.line} already has an \"optional:\" line")
  }

  card.has_optional_line = true
  card.is_optional = read_yes_or_no(value) else return @report("\"optional:\" has to be yes or no")
}

fn Parser.close_card(edit self) {
  claim @card is none and @now_means(old self, (old self).meaning())

  card = @card.take() else return
  minutes = card.minutes else {
    if not card.is_damaged {
      @report_at(card.heading.line, "this card has no \"minutes:\" line")
    }

    return
  }

  @add_step(:card(Card {
    heading: card.heading,
    minutes,
    is_optional: card.is_optional,
    needs: card.needs.keys(),
    teaches: card.teaches.keys(),
    notes: card.notes,
  }))
}

fn Parser.open_choice(edit self, title: Str) {
  claim @has_added(old self, :choice(Heading { title, line: @line }))

  @start_step()
  if @choices.size == max_nesting {
    @report("choices can't be nested more than {max_nesting.with_commas()} deep")
  }

  @choices.push(OpenChoice { heading: @expect_heading(:choice, title) })
}

// A real choice of Yes and No doesn't have its options indented under a card.
fn Parser.is_meant_for_optional(self, line: [u8], title: Str) -> Bool {
  card = @card else return false
  read_yes_or_no(title) is not none and is_indented_under(line, card)
}

fn is_indented_under(line: [u8], card: OpenCard) -> Bool {
  claim result == (line.starts_with(card.indent + " ") or line.starts_with(card.indent + "\t"))

  indent = indent_of(line)
  indent.size > card.indent.size and indent.starts_with(card.indent)
}

// The card stays open and the line counts as an option, so whichever was meant, it's one mistake.
fn Parser.suggest_optional(edit self, title: Str) {
  @report(
    "did you mean \"optional: {title}\"? If this is an option, don't indent it under the card"
  )
  heading = Heading { title, line: @line }
  if edit @choices.last() is some(choice) { choice.options.push(Option { heading, steps: [] }) }
}

fn Parser.open_option(edit self, title: Str) {
  claim @has_added(old self, :option(Heading { title, line: @line }))

  @close_card()
  heading = @expect_heading(:option, title)
  spec before = @choices
  edit choice = @choices.last() else return @report("\"option:\" has to be inside a choice")
  choice.options.push(Option { heading, steps: [] })

  // Without this step, the proof takes a long search.
  prove choice_marks(@choices) == choice_marks(before) + [:option(Heading { title, line: @line })]
}

fn Parser.close_choice(edit self, value: Str) {
  claim @has_added(old self, :end)
  claim if @is_clean() { value.is_empty() }

  @close_card()
  if not value.is_empty() { @report("\"end\" has to be alone on its line") }
  OpenChoice { heading, options } = @choices.pop() else return @report("there's no choice to end")
  if options.size < 2 {
    return @report_at(heading.line, "a choice needs at least two options, though one may be empty")
  }

  // A choice that's too deep has been reported, and isn't kept.
  if @choices.size < max_nesting { @add_step(:choice(Choice { heading, options })) }
}
