// Works out what the command should print for a lesson, by trying every path. It calls nothing that
// the command does.
import unicode
import ./gaps { Gap }
import ./lesson { Card, Concept, Heading, Lesson, Pick, Step }
import ./model { Trial }

// Something that a plan says, however it was wrapped, and how many choices it's inside.
pub data Item { depth: Int, text: Text }

const item_starts: List<Text> = [
  "===",
  "Shortest",
  "Longest",
  "Class period:",
  "Prior",
  "[ ] ",
  "    End by:",
  "    Too long:",
  "    Needs:",
  "    Teaches:",
  "    Note:",
  "CHOICE",
  "+-( ) ",
  "  Pick by:",
  "  Too long:",
  "END OF CHOICE",
]

// Reads a plan as a teacher would, and checks that it fits the paper. Each run of dots becomes two.
pub fn read_plan(plan: Str) -> List<Item> {
  var items: List<Item> = [Item { depth: 0, text: "" }]  // The title comes first.
  pages = plan.split('\u{c}').list()
  for index, page in pages {
    rows = page.lines()
    expect rows.size <= 58 and rows.all(row => unicode.display_width(row) <= 72)
    if index > 0 {
      expect rows[0].ends_with("  Page {index + 1} of {pages.size}")
    }

    for row in rows[min(index, 1)..] {
      var depth = 0
      while row[4 * depth..].starts_with("|   ") { depth += 1 }
      rest = row[4 * depth..]
      if item_starts.any(start => rest.starts_with(start)) { items.push(Item { depth, text: "" }) }

      edit item = items[items.size - 1]
      for word in rest.words() {
        if word == "|" { continue }
        if not item.text.is_empty() { item.text.add(" ") }
        item.text.add(if word.starts_with("..") { ".." } else { word })
      }
    }
  }

  items
}

// A period, and what was found by trying every path. `start` is in minutes since midnight.
type Bell { minutes: Int, start: Int?, trials: Map<Int, Trial> }

pub fn clock(minutes: Int) -> Text { "{minutes / 60 % 24}:{minutes % 60 / 10}{minutes % 10}" }

fn Bell.row(self) -> Text {
  span = if @start is some(start) { ", {clock(start)}-{clock(start + @minutes)}" } else { "" }
  "Class period: {@minutes} min{span}"
}

fn Bell.excess(self, heading: Heading) -> Int { @trial(heading).whole - @minutes }

fn Bell.trial(self, heading: Heading) -> Trial {
  @trials.get(heading.line) else panic("some path goes through each card and option")
}

// The latest time that leaves room for the rest, unless no path through the heading fits.
fn Bell.latest(self, heading: Heading) -> Text? {
  if @excess(heading) > 0 { return none }

  minute = @minutes - @trial(heading).rest
  if @start is some(start) { clock(start + minute) } else { "minute {minute}" }
}

fn Bell.option_text(self, heading: Heading) -> Text {
  time = @latest(heading) else return "Too long: {@excess(heading)} min over at best"
  "Pick by: {time}"
}

pub fn expected_plan(lesson: Lesson, start: Int? = none) -> List<Item> {
  bell = lesson.period_length.map(length => {
    Bell { minutes: length.minutes, start, trials: model.trials(lesson.steps) }
  })

  times = model.times_by_trying(lesson.steps).sorted()
  var overview: List<Text> = [
    lesson.title else "Lesson plan",
    "=".repeat(72),
    "Shortest running time: {times[0]} min",
    "Longest running time: {times[times.size - 1]} min",
    "Prior knowledge: {if lesson.prior.is_empty() { "none" } else { lesson.prior.join(", ") }}",
  ]
  if bell is some(given) { overview.insert(4, given.row()) }

  var choice_count = 0
  overview.map(text => Item { depth: 0, text })
    + step_items(lesson.steps, bell, 0, edit choice_count)
}

fn step_items(steps: [Step], bell: Bell?, depth: Int, edit choice_count: Int) -> List<Item> {
  var items = List<Item>()
  for step in steps {
    match step {
      :card(card) => items.append(card_texts(card, bell).map(text => Item { depth, text }))
      :choice(choice) => {
        choice_count += 1
        number = choice_count
        title = "{choice.heading.title} (pick one)"
        items.push(Item { depth, text: "CHOICE {number}: {title} .. {time_range([step])}" })
        for index, option in choice.options {
          label = "+-( ) Option {number}{"ABCDE"[index..index + 1]}"
          time = time_range(option.steps)
          items.push(Item { depth, text: "{label}: {option.heading.title} .. {time}" })
          if bell is some(given) {
            items.push(Item { depth: depth + 1, text: given.option_text(option.heading) })
          }

          items.append(step_items(option.steps, bell, depth + 1, edit choice_count))
        }

        items.push(Item { depth, text: "END OF CHOICE {number}" })
      }
    }
  }

  items
}

fn card_texts(card: Card, bell: Bell?) -> List<Text> {
  mark = if card.is_optional { "(optional) " } else { "" }
  var texts: List<Text> = ["[ ] {card.heading.title} {mark}.. {card.minutes} min"]
  if bell?.latest(card.heading) is some(time) { texts.push("End by: {time}") }
  if card.is_optional and bell?.excess(card.heading) is some(excess) and excess > 0 {
    texts.push("Too long: {excess} min over at best")
  }

  if not card.needs.is_empty() { texts.push("Needs: {card.needs.join(", ")}") }
  if not card.teaches.is_empty() { texts.push("Teaches: {card.teaches.join(", ")}") }
  texts + card.notes.map(note => "Note: {note}")
}

fn time_range(steps: [Step]) -> Text {
  times = model.times_by_trying(steps).sorted()
  (least, most) = (times[0], times[times.size - 1])
  if least == most { "{least} min" } else { "{least}-{most} min" }
}

// Lists the paragraphs of a rejection. Each is a list of the texts that would be right there, since
// any picks that expose a gap will do.
pub fn allowed_rejection(lesson: Lesson) -> List<List<Text>> {
  gaps = model.gaps_by_trying(lesson)
  cards = Set.of(model.all_walks(lesson.steps).flat_map(walk => walk.visits.map(each => each.card)))
    .keys()
    .sorted_by(card => card.heading.line)

  var paragraphs = List<List<Text>>()
  for card in cards {
    for concept in card.needs {
      ways = gaps.filter(gap => gap.need.card == card.heading and gap.need.concept == concept)
      advice = hint(concept, cards, lesson.prior)
      if not ways.is_empty() {
        paragraphs.push(ways.map(gap => "{gap_text(gap)}\n  {advice}"))
      }
    }
  }

  count = if paragraphs.size == 1 { "1 gap" } else { "{paragraphs.size} gaps" }
  var reason = "has {count}"
  if overrun_text(lesson) is some(text) {
    reason = (if paragraphs.is_empty() { "" } else { "{reason} and " }) + "doesn't fit the period"
    paragraphs.push([text])
  }

  paragraphs.push(["No plan was printed: the lesson {reason}.\n"])
  paragraphs
}

// Returns none if there's no period, or if some path fits it.
pub fn overrun_text(lesson: Lesson) -> Text? {
  period_minutes = (try lesson.period_length).minutes
  times = model.times_by_trying(lesson.steps)
  if times.any(time => time <= period_minutes) { return none }

  // The walks are listed with earlier options first, and with a card skipped before it's done.
  least = times.sorted()[0]
  picks = model.all_walks(lesson.steps)[try times.find(least)].picks
  start = "-: the lesson takes at least {least} min, but the period is {period_minutes} min\n"
  if picks.is_empty() {
    return start + "  It has no choices, so there's only one path."
  }

  options = picks.filter(pick => pick is not :skip(_))
  left_out = "  That time assumes that optional cards are left out."
  if options.is_empty() { return start + left_out }

  skips = if options.size < picks.size { "{left_out}\n" } else { "" }
  start + skips + "  These choices make a quickest path:" + picks_text(options)
}

fn gap_text(gap: Gap) -> Text {
  card = gap.need.card
  start = "-:{card.line}: card \"{card.title}\" needs \"{gap.need.concept}\" before it's taught\n"
  if gap.picks.is_empty() {
    return start + "  No choice comes before this card, so every path has this gap."
  }

  start + "  These choices expose the gap:" + picks_text(gap.picks)
}

fn picks_text(picks: [Pick]) -> Text {
  var text = ""
  for index, pick in picks {
    text.add("\n    {index + 1}. ")
    text.add(match pick {
      :option(choice, option, _) => "At {cited(choice)}, pick {cited(option)}."
      :do(card) => "Do the optional card {cited(card)}."
      :skip(card) => "Skip the optional card {cited(card)}."
    })
  }

  text
}

fn hint(concept: Concept, cards: [Card], prior: [Concept]) -> Text {
  sources = cards.filter(card => card.teaches.has(concept)).map(card => cited(card.heading))
  if not sources.is_empty() { return "It's taught only by {sources.join(", ")}." }

  for other in cards.flat_map(card => card.teaches) + prior {
    if other.equals_no_case_ascii(concept) {
      return "No card teaches it. Did you mean \"{other}\"? Capitals matter."
    }
  }

  `No card teaches it. If students already know it, list it under "prior:".`
}

fn cited(heading: Heading) -> Text { "\"{heading.title}\" (line {heading.line})" }
