// Words the reasons why a plan wasn't printed. One that has a line starts with FILE:LINE, which
// editors can open.
import unicode
import ./gaps { Gap }
import ./lesson { Card, Concept, Heading, Lesson, Pick, all_cards }
import ./parser { Mistake }
import ./schedule { Overrun }
import ./syntax { code_of }

pub fn mistake(file_name: Str, found: Mistake) -> Text {
  "{file_name}:{found.line}: {found.message}"
}

pub fn gap(file_name: Str, found: Gap, sources: Sources) -> Text {
  card = found.need.card
  var rows: List<Text> = [
    "{file_name}:{card.line}: card \"{card.title}\" needs \"{found.need.concept}\" before it's taught",
  ]
  if found.picks.is_empty() {
    rows.push("  No choice comes before this card, so every path has this gap.")
  } else {
    rows.push("  These choices expose the gap:")
  }

  rows.append(pick_rows(found.picks))
  rows.push("  {sources.hint(found.need.concept)}")
  rows.join("\n")
}

pub fn overrun(file_name: Str, found: Overrun) -> Text {
  var rows: List<Text> = [
    "{file_name}: the lesson takes at least {found.shortest} min, but the period is {found.period_length.minutes} min",
  ]
  if found.picks.is_empty() { rows.push("  It has no choices, so there's only one path.") }
  if found.picks.any(pick => pick is :skip(_)) {
    rows.push("  That time assumes that optional cards are left out.")
  }

  options = found.picks.filter(pick => pick is :option(_, _, _))
  if not options.is_empty() { rows.push("  These choices make a quickest path:") }
  rows.append(pick_rows(options))
  rows.join("\n")
}

fn pick_rows(picks: [Pick]) -> List<Text> {
  var rows = List<Text>()
  for index, pick in picks { rows.push("    {index + 1}. {instruction(pick)}.") }
  rows
}

fn instruction(pick: Pick) -> Text {
  match pick {
    :option(choice, option, _) => "At {cite(choice)}, pick {cite(option)}"
    :do(card) => "Do the optional card {cite(card)}"
    :skip(card) => "Skip the optional card {cite(card)}"
  }
}

// Where a lesson's concepts come from, for suggesting how to close a gap.
pub type Sources {
  // The cards that teach each concept.
  cards: Map<Concept, List<Heading>>,
  // What's taught or already known, by its case-folded name. Folding matches more than lower case
  // does, such as "ß" with "ss".
  spellings: Map<Text, Concept>,
}

spec fn is_listed(sources: Map<Concept, List<Heading>>, concept: Concept, card: Heading) -> Bool {
  sources.get(concept) is some(headings) and headings.has(card)
}

spec fn lists_sources(sources: Map<Concept, List<Heading>>, cards: [Card]) -> Bool {
  every concept: Concept {
    every heading: Heading {
      is_listed(sources, concept, heading)
        == any card in cards { card.heading == heading and card.teaches.has(concept) }
    }
  }
}

pub fn Sources.of(lesson: Lesson) -> Sources {
  // A hint says "only", so it has to have every card that teaches the concept, and no other.
  claim lists_sources(result.cards, all_cards(lesson.steps))

  var cards = Map<Concept, List<Heading>>()
  for card in all_cards(lesson.steps) {
    spec before = cards
    for index, concept in card.teaches {
      invariant every other: Concept {
        every heading: Heading {
          is_listed(cards, other, heading)
            == (is_listed(before, other, heading)
              or (heading == card.heading and card.teaches[..index].has(other)))
        }
      }

      cards.get_or_insert(concept, []).push(card.heading)
    }
  }

  spellings = Map.of(cards.keys() + lesson.prior, concept => (unicode.name_key(concept), concept))
  Sources { cards, spellings }
}

fn Sources.hint(self, concept: Concept) -> Text {
  if @cards.get(concept) is some(headings) {
    return "It's taught only by {headings.map(cite).join(", ")}."
  }

  if @spellings.get(unicode.name_key(concept)) is some(similar) {
    return "No card teaches it. Did you mean \"{similar}\"? {difference(similar, concept)}"
  }

  "No card teaches it. If students already know it, list it under \"prior:\"."
}

// Says how two names that fold alike first differ. That needn't be in their capitals, and may be
// impossible to see.
fn difference(suggested: Str, needed: Str) -> Text {
  shared = suggested.common_prefix(needed).size
  (some(theirs), some(ours)) = (suggested[shared..].chars.first(), needed[shared..].chars.first())
    else panic("names are trimmed, so one that goes on past another has a longer key")
  if unicode.lower_char(theirs) == unicode.lower_char(ours) { return "Capitals matter." }
  "It has {code_of(theirs)} where this has {code_of(ours)}."
}

fn cite(heading: Heading) -> Text { "\"{heading.title}\" (line {heading.line})" }

pub fn syntax_conclusion(mistakes: [Mistake]) -> Text {
  conclusion("has {mistakes.size.with_noun("syntax error")}")
}

pub fn rejection_conclusion(found: [Gap], too_long: Overrun?) -> Text {
  var reasons = List<Text>()
  if not found.is_empty() { reasons.push("has {found.size.with_noun("gap")}") }
  if too_long is not none { reasons.push("doesn't fit the period") }
  conclusion(reasons.join(" and "))
}

fn conclusion(reason: Str) -> Text { "No plan was printed: the lesson {reason}." }
