// What a lesson is made of.
import ./period { Length }

// Two concepts are the same if their names are equal.
pub type Concept = Text

// The title of a card, a choice or an option, and the line of the file that it's on.
pub data Heading { title: Text, line: Int }

pub data Card {
  heading: Heading,
  minutes: u32,
  is_optional: Bool = false,  // The teacher decides whether to do it, on reaching it.
  needs: List<Concept> = [],
  teaches: List<Concept> = [],
  notes: List<Text> = [],
}

// One of a choice's alternatives. It may have no steps, so that the teacher can pick doing nothing.
pub data Option { heading: Heading, steps: List<Step> }

pub data Choice { heading: Heading, options: List<Option> } where options.size >= 2

pub type Step = card(Card) | choice(Choice)

pub data Lesson {
  title: Text? = none,
  prior: List<Concept> = [],
  period_length: Length? = none,
  steps: List<Step>,
}

spec fn is_among(steps: [Step], card: Card) -> Bool {
  any step in steps {
    match step {
      :card(other) => other == card
      :choice(choice) => any option in choice.options { is_among(option.steps, card) }
    }
  }
}

// Lists the cards of every option, in the order of the file.
pub fn all_cards(steps: [Step]) -> List<Card> {
  claim every card: Card { result.has(card) == is_among(steps, card) }

  steps.flat_map(step => match step {
    :card(card) => [card]
    :choice(choice) => choice.options.flat_map(option => all_cards(option.steps))
  })
}

// A teacher's decision at a choice or at an optional card.
pub type Pick =
  | option(choice: Heading, option: Heading, index: Size)  // `index` is the option's position.
  | do(Heading)
  | skip(Heading)
