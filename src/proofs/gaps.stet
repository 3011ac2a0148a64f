// Ties the checker, which works on whole choices, to the claims, which follow one path at a time.
part of gaps

// Every path through the steps teaches the concept.
spec fn always_teach(steps: [Step], concept: Concept) -> Bool {
  any step in steps { step_teaches(step, concept) }
}

spec fn step_teaches(step: Step, concept: Concept) -> Bool {
  match step {
    :card(card) => card.teaches.has(concept)
    :choice(choice) => every option in choice.options { always_teach(option.steps, concept) }
  }
}

// Some path through the steps reaches the need without teaching its concept.
spec fn can_expose(steps: [Step], need: Need) -> Bool {
  any at in 0..steps.size {
    step_exposes(steps[at], need) and not always_teach(steps[..at], need.concept)
  }
}

spec fn step_exposes(step: Step, need: Need) -> Bool {
  match step {
    :card(card) => card.heading == need.card and card.needs.has(need.concept)
    :choice(choice) => any option in choice.options { can_expose(option.steps, need) }
  }
}

// The picks lead through the steps, and no card on the way teaches the concept.
spec fn avoids(steps: [Step], picks: [Pick], concept: Concept) -> Bool {
  is_path(steps, picks) and every card in cards_on(steps, picks) { not card.teaches.has(concept) }
}

proof fn teach_concatenated(first: [Step], rest: [Step], concept: Concept) {
  claim always_teach(first + rest, concept)
    == (always_teach(first, concept) or always_teach(rest, concept))
}

proof fn concatenated(first: [Step], rest: [Step], need: Need) {
  claim always_teach(first + rest, need.concept)
    == (always_teach(first, need.concept) or always_teach(rest, need.concept))
  claim can_expose(first + rest, need)
    == (can_expose(first, need)
      or (not always_teach(first, need.concept) and can_expose(rest, need)))

  teach_concatenated(first, rest, need.concept)
  prove every at in 0..first.size {
    (first + rest)[..at] == first[..at] and (first + rest)[at] == first[at]
  }

  prove every at in 0..rest.size {
    (first + rest)[first.size + at] == rest[at]
      and always_teach((first + rest)[..first.size + at], need.concept)
        == (always_teach(first, need.concept) or always_teach(rest[..at], need.concept))
  } by {
    prove (first + rest)[..first.size + at] == first + rest[..at]
    teach_concatenated(first, rest[..at], need.concept)
  }
}

proof fn one_more(steps: [Step], at: Int) {
  require 0 <= at < steps.size
  claim every concept: Concept {
    always_teach(steps[..at + 1], concept)
      == (always_teach(steps[..at], concept) or step_teaches(steps[at], concept))
  }

  claim every need: Need {
    can_expose(steps[..at + 1], need)
      == (can_expose(steps[..at], need)
        or (not always_teach(steps[..at], need.concept) and step_exposes(steps[at], need)))
  }
}

proof fn avoids_one_more(steps: [Step], at: Int, picks: [Pick], past: [Pick], concept: Concept) {
  require 0 <= at < steps.size,
    avoids(steps[..at], picks, concept),
    avoids([steps[at]], past, concept)
  claim avoids(steps[..at + 1], picks + past, concept)

  paths.joined(steps[..at], picks, [steps[at]], past)
  prove steps[..at] + [steps[at]] == steps[..at + 1]
}

proof fn exposes_after(first: [Step], picks: [Pick], rest: [Step], rest_picks: [Pick], need: Need) {
  require avoids(first, picks, need.concept), exposes(rest, rest_picks, need)
  claim exposes(first + rest, picks + rest_picks, need)
  decreases (picks.size, first.size)

  if first.size == 0 { return }
  prove (first + rest)[1..] == first[1..] + rest
  match first[0] {
    :card(_) => exposes_after(first[1..], picks, rest, rest_picks, need)
    :choice(choice) => {
      inner = choice.options[picks[0].index].steps
      prove inner + (first[1..] + rest) == (inner + first[1..]) + rest
      prove (picks + rest_picks)[1..] == picks[1..] + rest_picks
      exposes_after(inner + first[1..], picks[1..], rest, rest_picks, need)
    }
  }
}

proof fn exposes_before(first: [Step], picks: [Pick], rest: [Step], need: Need) {
  require exposes(first, picks, need)
  claim exposes(first + rest, picks, need)
  decreases (picks.size, first.size)

  prove (first + rest)[1..] == first[1..] + rest

  match first[0] {
    :card(_) => if exposes(first[1..], picks, need) {
      exposes_before(first[1..], picks, rest, need)
    }
    :choice(choice) => {
      inner = choice.options[picks[0].index].steps
      prove inner + (first[1..] + rest) == (inner + first[1..]) + rest
      exposes_before(inner + first[1..], picks[1..], rest, need)
    }
  }
}

proof fn exposes_at(steps: [Step], at: Int, picks: [Pick], rest: [Pick], need: Need) {
  require 0 <= at < steps.size,
    avoids(steps[..at], picks, need.concept),
    exposes([steps[at]], rest, need)
  claim exposes(steps, picks + rest, need)

  exposes_before([steps[at]], rest, steps[at + 1..], need)
  exposes_after(steps[..at], picks, [steps[at]] + steps[at + 1..], rest, need)
  prove steps[..at] + ([steps[at]] + steps[at + 1..]) == steps
}

// Picking an option exposes nothing that the choice as a whole doesn't.
proof fn after_first(steps: [Step], picks: [Pick], need: Need) {
  require steps.size > 0
  claim match steps[0] {
    :card(card) => can_expose(steps, need)
      == (step_exposes(steps[0], need)
        or (not card.teaches.has(need.concept) and can_expose(steps[1..], need)))
    :choice(choice) => if picks.size > 0
        and is_offered(choice, picks[0])
        and can_expose(choice.options[picks[0].index].steps + steps[1..], need) {
      can_expose(steps, need)
    }
  }

  concatenated([steps[0]], steps[1..], need)
  prove [steps[0]] + steps[1..] == steps
  prove can_expose([steps[0]], need) == step_exposes(steps[0], need)
  prove always_teach([steps[0]], need.concept) == step_teaches(steps[0], need.concept)
  if steps[0] is :choice(choice) and picks.size > 0 and is_offered(choice, picks[0]) {
    concatenated(choice.options[picks[0].index].steps, steps[1..], need)
  }
}

// The card at this position has the need, and none before it teaches the concept.
spec fn is_unmet_at(cards: [Card], at: Int, need: Need) -> Bool {
  0 <= at < cards.size
    and cards[at].heading == need.card
    and cards[at].needs.has(need.concept)
    and every i in 0..at { not cards[i].teaches.has(need.concept) }
}

proof fn unmet_is_found(steps: [Step], picks: [Pick], at: Int, need: Need) {
  require is_unmet_at(cards_on(steps, picks), at, need)
  claim can_expose(steps, need)
  decreases (picks.size, steps.size)

  after_first(steps, picks, need)
  match steps[0] {
    :card(card) => if at > 0 {
      prove cards_on(steps, picks)[0] == card
      prove every i in 0..at {
        cards_on(steps[1..], picks)[i] == cards_on(steps, picks)[i + 1]
      }

      unmet_is_found(steps[1..], picks, at - 1, need)
    }
    :choice(choice) =>
      unmet_is_found(choice.options[picks[0].index].steps + steps[1..], picks[1..], at, need)
  }
}

// Where on its path an exposed need's card is.
spec fn position(steps: [Step], picks: [Pick], need: Need) -> Int {
  require exposes(steps, picks, need)
  claim is_unmet_at(cards_on(steps, picks), result, need)
  decreases (picks.size, steps.size)

  match steps[0] {
    :card(card) => if card.heading == need.card and card.needs.has(need.concept) {
      0
    } else {
      1 + position(steps[1..], picks, need)
    }
    :choice(choice) => position(choice.options[picks[0].index].steps + steps[1..], picks[1..], need)
  }
}

proof fn gap_is_harmful(lesson: Lesson, need: Need, picks: [Pick]) {
  require is_gap(lesson, need, picks)
  claim not is_teachable(lesson.prior, cards_on(lesson.steps, picks))

  prove is_unmet_at(cards_on(lesson.steps, picks), position(lesson.steps, picks, need), need)
}

proof fn none_is_missed(steps: [Step]) {
  claim every need: Need {
    every route: Route {
      if exposes(steps, route.picks, need) { can_expose(steps, need) }
    }
  } by {
    unmet_is_found(steps, route.picks, position(steps, route.picks, need), need)
  }
}

proof fn is_teachable_by(lesson: Lesson, picks: [Pick]) {
  require every need: Need {
    if can_expose(lesson.steps, need) { lesson.prior.has(need.concept) }
  }

  claim is_teachable(lesson.prior, cards_on(lesson.steps, picks))

  cards = cards_on(lesson.steps, picks)
  prove every at, card in cards {
    every concept in card.needs {
      if every i in 0..at { not cards[i].teaches.has(concept) } { lesson.prior.has(concept) }
    }
  } by {
    unmet_is_found(lesson.steps, picks, at, Need { card: card.heading, concept })
  }
}

proof fn all_are_teachable(lesson: Lesson) {
  require every need: Need {
    if can_expose(lesson.steps, need) { lesson.prior.has(need.concept) }
  }

  claim every route: Route {
    is_teachable(lesson.prior, cards_on(lesson.steps, route.picks))
  } by {
    is_teachable_by(lesson, route.picks)
  }
}
