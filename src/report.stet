// Words the reasons why a plan wasn't printed. Each starts with FILE:LINE, which editors can open.
import unicode
import ./gaps { Gap }
import ./lesson { Card, Concept, Heading, Lesson, all_cards }
import ./parser { Mistake }

pub fn mistake(file_name: Str, found: Mistake) -> Text {
  "{file_name}:{found.line}: {found.message}"
}

pub fn gap(file_name: Str, found: Gap, sources: Sources) -> Text {
  card = found.need.card
  var rows: List<Text> = [
    "{file_name}:{card.line}: card \"{card.title}\" needs \"{found.need.concept}\" before it's taught",
  ]
  if found.picks.is_empty() {
    rows.push("  No choice comes before this card, so every path has this gap.")
  } else {
    rows.push("  These choices expose the gap:")
  }

  for index, pick in found.picks {
    rows.push("    {index + 1}. At {cite(pick.choice)}, pick {cite(pick.option)}.")
  }

  rows.push("  {sources.hint(found.need.concept)}")
  rows.join("\n")
}

// Where a lesson's concepts come from, for suggesting how to close a gap.
pub type Sources {
  cards: Map<Concept, List<Heading>>,  // The cards that teach each concept.
  spellings: Map<Text, Concept>,       // What's taught or already known, by its name in lower case.
}

spec fn is_listed(sources: Map<Concept, List<Heading>>, concept: Concept, card: Heading) -> Bool {
  sources.get(concept) is some(headings) and headings.has(card)
}

spec fn lists_sources(sources: Map<Concept, List<Heading>>, cards: [Card]) -> Bool {
  every concept: Concept {
    every heading: Heading {
      is_listed(sources, concept, heading)
        == any card in cards { card.heading == heading and card.teaches.has(concept) }
    }
  }
}

pub fn Sources.of(lesson: Lesson) -> Sources {
  // A hint says "only", so it has to have every card that teaches the concept, and no other.
  claim lists_sources(result.cards, all_cards(lesson.steps))

  var cards = Map<Concept, List<Heading>>()
  for card in all_cards(lesson.steps) {
    spec before = cards
    for index, concept in card.teaches {
      invariant every other: Concept {
        every heading: Heading {
          is_listed(cards, other, heading)
            == (is_listed(before, other, heading)
              or (heading == card.heading and card.teaches[..index].has(other)))
        }
      }

      cards.get_or_insert(concept, []).push(card.heading)
    }
  }

  spellings = Map.of(cards.keys() + lesson.prior, concept => (unicode.name_key(concept), concept))
  Sources { cards, spellings }
}

fn Sources.hint(self, concept: Concept) -> Text {
  if @cards.get(concept) is some(headings) {
    return "It's taught only by {headings.map(cite).join(", ")}."
  }

  if @spellings.get(unicode.name_key(concept)) is some(similar) {
    return "No card teaches it. Did you mean \"{similar}\"? Capitals matter."
  }

  "No card teaches it. If students already know it, list it under \"prior:\"."
}

fn cite(heading: Heading) -> Text { "\"{heading.title}\" (line {heading.line})" }

pub fn conclusion(count: Int, noun: Str) -> Text {
  "No plan was printed: the lesson has {count.with_noun(noun)}."
}
