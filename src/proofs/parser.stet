// Says what a half-built lesson means, so that the parser can be followed one line at a time.
part of parser

spec fn Parser.meaning(self) -> Meaning {
  Meaning {
    title: @title,
    prior: @prior.keys(),
    period_minutes: @period_length?.minutes,
    marks: @closed_marks() + card_marks(@card),
  }
}

// All but the open card.
spec fn Parser.closed_marks(self) -> [Mark] { outline.of_steps(@steps) + choice_marks(@choices) }

spec fn choice_marks(choices: [OpenChoice]) -> [Mark] {
  choices.flat_map(choice => [:choice(choice.heading)] + outline.of_options(choice.options))
}

spec fn card_marks(open: OpenCard?) -> [Mark] {
  card = open else return []
  [
    :card(CardFacts {
      heading: card.heading,
      minutes: if card.minutes is some(minutes) { Int(minutes) } else { none },
      is_optional: card.is_optional,
      needs: card.needs.keys(),
      teaches: card.teaches.keys(),
      notes: card.notes,
    }),
  ]
}

spec fn Parser.card_indent(self) -> [u8]? { @card?.indent }

// No mistake has been found so far.
spec fn Parser.is_clean(self) -> Bool { @mistakes.size == 0 }

// A step that started now would have somewhere to go.
spec fn has_room(choices: [OpenChoice]) -> Bool {
  every choice in choices { choice.options.size > 0 }
}

// Whatever is open has somewhere to go, so closing it won't drop it.
spec fn Parser.is_orderly(self) -> Bool {
  @choices.size <= max_nesting
    and (@has_period_line or @period_length is none)
    and (@has_steps or (@steps.size == 0 and @choices.size == 0 and @card is none))
    and (@choices.size == 0 or has_room(@choices[..@choices.size - 1]))
    and if @card is some(card) {
      not card.is_damaged
        and (card.has_optional_line or not card.is_optional)
        and has_room(@choices)
    }
}

// Part of a line's work has left the parser with this meaning, or else has found a mistake.
spec fn Parser.now_means(self, before: Parser, expected: Meaning) -> Bool {
  @line == before.line
    and if @is_clean() {
      before.is_clean() and if before.is_orderly() { @is_orderly() and @meaning() == expected }
    }
}

spec fn Parser.has_added(self, before: Parser, mark: Mark) -> Bool {
  @now_means(before, meaning.with_mark(before.meaning(), mark))
}
