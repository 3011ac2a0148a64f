// Works out what the command should print for a lesson, by trying every path. It calls nothing that
// the command does.
import unicode
import ./gaps { Gap }
import ./lesson { Card, Concept, Heading, Lesson, Step }
import ./model

// Something that a plan says, however it was wrapped, and how many choices it's inside.
pub data Item { depth: Int, text: Text }

const item_starts: List<Text> = [
  "===",
  "Shortest",
  "Longest",
  "Prior",
  "[ ] ",
  "    Needs:",
  "    Teaches:",
  "    Note:",
  "CHOICE",
  "+-( ) ",
  "END OF CHOICE",
]

// Reads a plan as a teacher would, and checks that it fits the paper. Each run of dots becomes two.
pub fn read_plan(plan: Str) -> List<Item> {
  var items: List<Item> = [Item { depth: 0, text: "" }]  // The title comes first.
  pages = plan.split('\u{c}').list()
  for index, page in pages {
    rows = page.lines()
    expect rows.size <= 58 and rows.all(row => unicode.display_width(row) <= 72)
    if index > 0 {
      expect rows[0].ends_with("  Page {index + 1} of {pages.size}")
    }

    for row in rows[min(index, 1)..] {
      var depth = 0
      while row[4 * depth..].starts_with("|   ") { depth += 1 }
      rest = row[4 * depth..]
      if item_starts.any(start => rest.starts_with(start)) { items.push(Item { depth, text: "" }) }

      edit item = items[items.size - 1]
      for word in rest.words() {
        if word == "|" { continue }
        if not item.text.is_empty() { item.text.add(" ") }
        item.text.add(if word.starts_with("..") { ".." } else { word })
      }
    }
  }

  items
}

pub fn expected_plan(lesson: Lesson) -> List<Item> {
  times = model.times_by_trying(lesson.steps).sorted()
  overview: List<Text> = [
    lesson.title else "Lesson plan",
    "=".repeat(72),
    "Shortest running time: {times[0]} min",
    "Longest running time: {times[times.size - 1]} min",
    "Prior knowledge: {if lesson.prior.is_empty() { "none" } else { lesson.prior.join(", ") }}",
  ]
  var choice_count = 0
  overview.map(text => Item { depth: 0, text }) + step_items(lesson.steps, 0, edit choice_count)
}

fn step_items(steps: [Step], depth: Int, edit choice_count: Int) -> List<Item> {
  var items = List<Item>()
  for step in steps {
    match step {
      :card(card) => items.append(card_texts(card).map(text => Item { depth, text }))
      :choice(choice) => {
        choice_count += 1
        number = choice_count
        title = "{choice.heading.title} (pick one)"
        items.push(Item { depth, text: "CHOICE {number}: {title} .. {time_range([step])}" })
        for index, option in choice.options {
          label = "+-( ) Option {number}{"ABCDE"[index..index + 1]}"
          time = time_range(option.steps)
          items.push(Item { depth, text: "{label}: {option.heading.title} .. {time}" })
          items.append(step_items(option.steps, depth + 1, edit choice_count))
        }

        items.push(Item { depth, text: "END OF CHOICE {number}" })
      }
    }
  }

  items
}

fn card_texts(card: Card) -> List<Text> {
  var texts: List<Text> = ["[ ] {card.heading.title} .. {card.minutes} min"]
  if not card.needs.is_empty() { texts.push("Needs: {card.needs.join(", ")}") }
  if not card.teaches.is_empty() { texts.push("Teaches: {card.teaches.join(", ")}") }
  texts + card.notes.map(note => "Note: {note}")
}

fn time_range(steps: [Step]) -> Text {
  times = model.times_by_trying(steps).sorted()
  (least, most) = (times[0], times[times.size - 1])
  if least == most { "{least} min" } else { "{least}-{most} min" }
}

// Lists the paragraphs of a rejection. Each is a list of the texts that would be right there, since
// any picks that expose a gap will do.
pub fn allowed_rejection(lesson: Lesson) -> List<List<Text>> {
  gaps = model.gaps_by_trying(lesson)
  cards = Set.of(model.all_walks(lesson.steps).flat_map(walk => walk.visits.map(each => each.card)))
    .keys()
    .sorted_by(card => card.heading.line)

  var paragraphs = List<List<Text>>()
  for card in cards {
    for concept in card.needs {
      ways = gaps.filter(gap => gap.need.card == card.heading and gap.need.concept == concept)
      advice = hint(concept, cards, lesson.prior)
      if not ways.is_empty() {
        paragraphs.push(ways.map(gap => "{gap_text(gap)}\n  {advice}"))
      }
    }
  }

  count = if paragraphs.size == 1 { "1 gap" } else { "{paragraphs.size} gaps" }
  paragraphs.push(["No plan was printed: the lesson has {count}.\n"])
  paragraphs
}

fn gap_text(gap: Gap) -> Text {
  card = gap.need.card
  start = "-:{card.line}: card \"{card.title}\" needs \"{gap.need.concept}\" before it's taught\n"
  if gap.picks.is_empty() {
    return start + "  No choice comes before this card, so every path has this gap."
  }

  var text = start + "  These choices expose the gap:"
  for index, pick in gap.picks {
    text.add("\n    {index + 1}. At {cited(pick.choice)}, pick {cited(pick.option)}.")
  }

  text
}

fn hint(concept: Concept, cards: [Card], prior: [Concept]) -> Text {
  sources = cards.filter(card => card.teaches.has(concept)).map(card => cited(card.heading))
  if not sources.is_empty() { return "It's taught only by {sources.join(", ")}." }

  for other in cards.flat_map(card => card.teaches) + prior {
    if other.equals_no_case_ascii(concept) {
      return "No card teaches it. Did you mean \"{other}\"? Capitals matter."
    }
  }

  `No card teaches it. If students already know it, list it under "prior:".`
}

fn cited(heading: Heading) -> Text { "\"{heading.title}\" (line {heading.line})" }
