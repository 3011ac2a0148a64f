// Says what a lesson file means, for the parser's claims. It takes the lines one at a time, and
// unlike the parser it builds no tree and words no mistakes. None of this is built.
import ./lesson { Heading, Lesson }
import ./list_meaning { names_in, with_names }
import ./outline { CardFacts, Mark }
import ./syntax { Entry }

pub spec data Meaning {
  title: Text?,
  prior: List<List<u8>>,
  period_minutes: Int?,
  marks: List<Mark>,
}

pub spec fn of_lesson(lesson: Lesson) -> Meaning {
  Meaning {
    title: lesson.title,
    prior: lesson.prior,
    period_minutes: lesson.period_length?.minutes,
    marks: outline.of_steps(lesson.steps),
  }
}

// Returns none if one of the lines can't be understood.
pub spec fn of_lines(lines: [[u8]], prior: [[u8]]) -> Meaning? {
  last = lines.last() else return Meaning { title: none, prior, period_minutes: none, marks: [] }
  (earlier, line) = (lines[..lines.size - 1], last.strip_suffix("\r") else last)
  before = try of_lines(earlier, prior)
  if is_mistyped_optional(line, card_indent(earlier)) { return none }
  with_line(before, line, lines.size)
}

pub spec fn with_line(before: Meaning, line: [u8], number: Int) -> Meaning? {
  // A proof's lists and numbers have no limit, but real lines are within these.
  if line.size > 1 << 48 or not Int.min_value() <= number <= Int.max_value() { return none }

  entry = syntax.read_entry(line) catch _ { return none }
  Entry { keyword, value } = entry else return before
  if is_misleading(before, keyword, value) { return none }

  heading = Heading { title: value, line: number }
  match keyword {
    :lesson => Meaning { ..before, title: value }
    :prior => Meaning { ..before, prior: with_names(before.prior, names_in(value)) }
    :period => Meaning { ..before, period_minutes: value_of_digits(value, 10) }
    :card => with_mark(before, :card(new_card(heading)))
    :choice => with_mark(before, :choice(heading))
    :option => with_mark(before, :option(heading))
    :end => with_mark(before, :end)
    :minutes | :optional | :needs | :teaches | :note => {
      some(:card(card)) = before.marks.last() else return none
      earlier = before.marks[..before.marks.size - 1]
      Meaning { ..before, marks: earlier + [:card(with_detail(card, keyword, value))] }
    }
  }
}

// Accepting this line would lose something that was written, or would let every path count on what
// seems to be known only in one option, from one card on, or from an optional card.
spec fn is_misleading(before: Meaning, keyword: syntax.Keyword, value: Str) -> Bool {
  match keyword {
    :prior => before.marks.size > 0
    :period => before.marks.size > 0 or before.period_minutes is not none
    :lesson => before.title is not none
    :card => syntax.visible_title(value).lower_ascii().ends_with("(optional)")
    :minutes => before.marks.last() is some(:card(card)) and card.minutes is not none
    :optional => not (value.lower_ascii() == "yes" or value.lower_ascii() == "no")
      or (before.marks.last() is some(:card(card)) and card.is_optional)
    :end => value.size > 0
    else => false
  }
}

// As an option, this line would give the lesson a path that its writer never meant.
pub spec fn is_mistyped_optional(line: [u8], card: [u8]?) -> Bool {
  some(Entry { keyword: :option, value }) = entry_on(line) else return false
  outer = card else return false
  (value.lower_ascii() == "yes" or value.lower_ascii() == "no")
    and (line.starts_with(outer + " ") or line.starts_with(outer + "\t"))
}

// The spaces and tabs before the `card:` of the card that these lines leave open, if there is one.
pub spec fn card_indent(lines: [[u8]]) -> [u8]? {
  last = try lines.last()
  card_indent_after(card_indent(lines[..lines.size - 1]), last.strip_suffix("\r") else last)
}

pub spec fn card_indent_after(before: [u8]?, line: [u8]) -> [u8]? {
  entry = entry_on(line) else return before
  match entry.keyword {
    :card => line[..line.find_where(byte => byte != ' ' and byte != '\t') else line.size]
    :choice | :option | :end => none
    else => before
  }
}

spec fn entry_on(line: [u8]) -> Entry? {
  if line.size > 1 << 48 { return none }  // No real line is that long.
  syntax.read_entry(line) catch _ { none }
}

pub spec fn with_mark(before: Meaning, mark: Mark) -> Meaning {
  Meaning { ..before, marks: before.marks + [mark] }
}

pub spec fn new_card(heading: Heading) -> CardFacts {
  CardFacts { heading, minutes: none, is_optional: false, needs: [], teaches: [], notes: [] }
}

spec fn with_detail(card: CardFacts, keyword: syntax.Keyword, value: Str) -> CardFacts {
  match keyword {
    :minutes => CardFacts { ..card, minutes: value_of_digits(value, 10) }
    :optional => CardFacts { ..card, is_optional: value.lower_ascii() == "yes" }
    :needs => CardFacts { ..card, needs: with_names(card.needs, names_in(value)) }
    :teaches => CardFacts { ..card, teaches: with_names(card.teaches, names_in(value)) }
    else => CardFacts { ..card, notes: card.notes + [value] }
  }
}
