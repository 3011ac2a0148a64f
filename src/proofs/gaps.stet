// Ties the checker, which works on whole choices, to the claims, which follow one path at a time.
part of gaps

// Every path through the steps teaches the concept.
spec fn always_teach(steps: [Step], concept: Concept) -> Bool {
  any step in steps { step_teaches(step, concept) }
}

spec fn step_teaches(step: Step, concept: Concept) -> Bool {
  match step {
    :card(card) => not card.is_optional and card.teaches.has(concept)
    :choice(choice) => every option in choice.options { always_teach(option.steps, concept) }
  }
}

// Some path through the steps reaches the need without teaching its concept.
spec fn can_expose(steps: [Step], need: Need) -> Bool {
  any at in 0..steps.size {
    step_exposes(steps[at], need) and not always_teach(steps[..at], need.concept)
  }
}

spec fn step_exposes(step: Step, need: Need) -> Bool {
  match step {
    :card(card) => card.heading == need.card and card.needs.has(need.concept)
    :choice(choice) => any option in choice.options { can_expose(option.steps, need) }
  }
}

// The picks lead through the steps, and no card on the way teaches the concept.
spec fn avoids(steps: [Step], picks: [Pick], concept: Concept) -> Bool {
  is_path(steps, picks) and every card in cards_on(steps, picks) { not card.teaches.has(concept) }
}

proof fn avoids_one_more(steps: [Step], at: Int, picks: [Pick], past: [Pick], concept: Concept) {
  require 0 <= at < steps.size,
    avoids(steps[..at], picks, concept),
    avoids([steps[at]], past, concept)
  claim avoids(steps[..at + 1], picks + past, concept)

  paths.joined(steps[..at], picks, [steps[at]], past)
}

// A route to a gap still exposes it after steps that don't teach the concept.
proof fn exposes_after(first: [Step], picks: [Pick], rest: [Step], rest_picks: [Pick], need: Need) {
  require avoids(first, picks, need.concept), exposes(rest, rest_picks, need)
  claim exposes(first + rest, picks + rest_picks, need)
  decreases (picks.size, first.size)

  if first.size == 0 { return }
  match first[0] {
    :card(card) if not card.is_optional => exposes_after(first[1..], picks, rest, rest_picks, need)
    else =>
      exposes_after(branch(first[0], picks[0]) + first[1..], picks[1..], rest, rest_picks, need)
  }
}

// The steps after a gap make no difference to it.
proof fn exposes_before(first: [Step], picks: [Pick], rest: [Step], need: Need) {
  require exposes(first, picks, need)
  claim exposes(first + rest, picks, need)
  decreases (picks.size, first.size)

  match first[0] {
    :card(card) if not card.is_optional => if exposes(first[1..], picks, need) {
      exposes_before(first[1..], picks, rest, need)
    }
    else => exposes_before(branch(first[0], picks[0]) + first[1..], picks[1..], rest, need)
  }
}

proof fn exposes_at(steps: [Step], at: Int, picks: [Pick], rest: [Pick], need: Need) {
  require 0 <= at < steps.size,
    avoids(steps[..at], picks, need.concept),
    exposes([steps[at]], rest, need)
  claim exposes(steps, picks + rest, need)

  exposes_before([steps[at]], rest, steps[at + 1..], need)
  exposes_after(steps[..at], picks, [steps[at]] + steps[at + 1..], rest, need)
}

// The card at this position has the need, and none before it teaches the concept.
spec fn is_unmet_at(cards: [Card], at: Int, need: Need) -> Bool {
  0 <= at < cards.size
    and cards[at].heading == need.card
    and cards[at].needs.has(need.concept)
    and every i in 0..at { not cards[i].teaches.has(need.concept) }
}

// A need that any one path leaves unmet is among those that the checker finds.
proof fn unmet_is_found(steps: [Step], picks: [Pick], at: Int, need: Need) {
  require is_unmet_at(cards_on(steps, picks), at, need)
  claim can_expose(steps, need)
  decreases (picks.size, steps.size)

  match steps[0] {
    :card(card) if not card.is_optional => if at > 0 {
      prove cards_on(steps, picks)[0] == card
      prove every i in 0..at {
        cards_on(steps[1..], picks)[i] == cards_on(steps, picks)[i + 1]
      }

      unmet_is_found(steps[1..], picks, at - 1, need)
    }
    else => unmet_is_found(branch(steps[0], picks[0]) + steps[1..], picks[1..], at, need)
  }
}

// Where on its path an exposed need's card is.
spec fn position(steps: [Step], picks: [Pick], need: Need) -> Int {
  require exposes(steps, picks, need)
  claim is_unmet_at(cards_on(steps, picks), result, need)
  decreases (picks.size, steps.size)

  match steps[0] {
    :card(card) if not card.is_optional => if card.heading == need.card
        and card.needs.has(need.concept) {
      0
    } else {
      1 + position(steps[1..], picks, need)
    }
    else => position(branch(steps[0], picks[0]) + steps[1..], picks[1..], need)
  }
}

proof fn gap_is_harmful(lesson: Lesson, need: Need, picks: [Pick]) {
  require is_gap(lesson, need, picks)
  claim not is_teachable(lesson.prior, cards_on(lesson.steps, picks))

  prove is_unmet_at(cards_on(lesson.steps, picks), position(lesson.steps, picks, need), need)
}

proof fn none_is_missed(steps: [Step]) {
  claim every need: Need {
    every route: Route {
      if exposes(steps, route.picks, need) { can_expose(steps, need) }
    }
  } by {
    unmet_is_found(steps, route.picks, position(steps, route.picks, need), need)
  }
}

proof fn is_teachable_by(lesson: Lesson, picks: [Pick]) {
  require every need: Need {
    if can_expose(lesson.steps, need) { lesson.prior.has(need.concept) }
  }

  claim is_teachable(lesson.prior, cards_on(lesson.steps, picks))

  cards = cards_on(lesson.steps, picks)
  prove every at, card in cards {
    every concept in card.needs {
      if every i in 0..at { not cards[i].teaches.has(concept) } { lesson.prior.has(concept) }
    }
  } by {
    unmet_is_found(lesson.steps, picks, at, Need { card: card.heading, concept })
  }
}

proof fn all_are_teachable(lesson: Lesson) {
  require every need: Need {
    if can_expose(lesson.steps, need) { lesson.prior.has(need.concept) }
  }

  claim every route: Route {
    is_teachable(lesson.prior, cards_on(lesson.steps, route.picks))
  } by {
    is_teachable_by(lesson, route.picks)
  }
}
