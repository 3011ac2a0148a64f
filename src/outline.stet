// Says what's in a lesson, from top to bottom, for the claims in other modules. None of this is
// built.
import ./lesson { Card, Heading, Option, Step }

pub spec data CardFacts {
  heading: Heading,
  minutes: Int?,
  is_optional: Bool,
  needs: List<List<u8>>,
  teaches: List<List<u8>>,
  notes: List<Text>,
}

// `choice` and `end` work like brackets, so two lessons with the same marks have the same steps.
pub spec type Mark = card(CardFacts) | choice(Heading) | option(Heading) | end

pub spec fn facts_of(card: Card) -> CardFacts {
  CardFacts {
    heading: card.heading,
    minutes: Int(card.minutes),
    is_optional: card.is_optional,
    needs: card.needs,
    teaches: card.teaches,
    notes: card.notes,
  }
}

pub spec fn of_steps(steps: [Step]) -> [Mark] { steps.flat_map(step => of_step(step)) }

pub spec fn of_step(step: Step) -> [Mark] {
  match step {
    :card(card) => [:card(facts_of(card))]
    :choice(choice) => [:choice(choice.heading)] + of_options(choice.options) + [:end]
  }
}

pub spec fn of_options(options: [Option]) -> [Mark] {
  options.flat_map(option => [:option(option.heading)] + of_steps(option.steps))
}
