// Says what a path through a lesson is, for the claims in other modules. It follows the teacher,
// who does each card in turn and uses up one pick at each choice and each optional card. None of
// this is built.
import ./lesson { Card, Pick, Step }

// Some picks, in the order that they're made.
pub spec data Route { picks: List<Pick> }

// The pick names this choice and one of its options, or does or skips this optional card.
pub spec fn is_offered(step: Step, pick: Pick) -> Bool {
  match step {
    :card(card) => card.is_optional and (pick == :do(card.heading) or pick == :skip(card.heading))
    :choice(choice) => pick is :option(heading, option, index)
      and heading == choice.heading
      and index < choice.options.size
      and option == choice.options[index].heading
  }
}

// A card that the teacher has decided to do.
pub spec fn required(card: Card) -> Step { :card(Card { ..card, is_optional: false }) }

// The steps that take the place of a choice or an optional card, once the pick is made.
pub spec fn branch(step: Step, pick: Pick) -> [Step] {
  match step {
    :card(card) => if pick is :do(_) { [required(card)] } else { [] }
    :choice(choice) => {
      :option(_, _, index) = pick else return []
      if index < choice.options.size { choice.options[index].steps } else { [] }
    }
  }
}

// The picks lead to the end of the steps, and none is left over.
pub spec fn is_path(steps: [Step], picks: [Pick]) -> Bool {
  decreases (picks.size, steps.size)

  if steps.size == 0 { return picks.size == 0 }
  match steps[0] {
    :card(card) if not card.is_optional => is_path(steps[1..], picks)
    else => picks.size > 0
      and is_offered(steps[0], picks[0])
      and is_path(branch(steps[0], picks[0]) + steps[1..], picks[1..])
  }
}

// The cards that the class does, in order.
pub spec fn cards_on(steps: [Step], picks: [Pick]) -> [Card] {
  decreases (picks.size, steps.size)

  if steps.size == 0 { return [] }
  match steps[0] {
    :card(card) if not card.is_optional => [card] + cards_on(steps[1..], picks)
    else => {
      if picks.size == 0 or not is_offered(steps[0], picks[0]) { return [] }
      cards_on(branch(steps[0], picks[0]) + steps[1..], picks[1..])
    }
  }
}

// A path through some steps, and then one through some more, make a path through them all.
pub proof fn joined(first: [Step], first_picks: [Pick], rest: [Step], rest_picks: [Pick]) {
  require is_path(first, first_picks)
  claim is_path(first + rest, first_picks + rest_picks) == is_path(rest, rest_picks)
  claim cards_on(first + rest, first_picks + rest_picks)
    == cards_on(first, first_picks) + cards_on(rest, rest_picks)
  decreases (first_picks.size, first.size)

  if first.size == 0 { return }
  match first[0] {
    :card(card) if not card.is_optional => joined(first[1..], first_picks, rest, rest_picks)
    else =>
      joined(branch(first[0], first_picks[0]) + first[1..], first_picks[1..], rest, rest_picks)
  }
}

// How many of the picks are used up by these steps.
pub spec fn picks_used(steps: [Step], picks: [Pick]) -> Int {
  claim 0 <= result <= picks.size
  decreases (picks.size, steps.size)

  if steps.size == 0 { return 0 }
  match steps[0] {
    :card(card) if not card.is_optional => picks_used(steps[1..], picks)
    else => {
      if picks.size == 0 or not is_offered(steps[0], picks[0]) { return 0 }
      1 + picks_used(branch(steps[0], picks[0]) + steps[1..], picks[1..])
    }
  }
}

// A path begins with a path through its first steps.
pub proof fn starts_with_path(first: [Step], rest: [Step], picks: [Pick]) {
  require is_path(first + rest, picks)
  claim is_path(first, picks[..picks_used(first, picks)])
  decreases (picks.size, first.size)

  if first.size == 0 { return }
  match first[0] {
    :card(card) if not card.is_optional => starts_with_path(first[1..], rest, picks)
    else => starts_with_path(branch(first[0], picks[0]) + first[1..], rest, picks[1..])
  }
}

// After its pick, a path through a choice or an optional card is a path through that branch.
pub proof fn picked(step: Step, picks: [Pick]) {
  require picks.size > 0, is_offered(step, picks[0])
  claim is_path([step], picks) == is_path(branch(step, picks[0]), picks[1..])
  claim cards_on([step], picks) == cards_on(branch(step, picks[0]), picks[1..])
}
