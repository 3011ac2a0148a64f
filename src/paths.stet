// Says what a path through a lesson is, for the claims in other modules. It follows the teacher,
// who does each card in turn and uses up one pick at each choice. None of this is built.
import ./lesson { Card, Choice, Pick, Step }

// Some picks, in the order that they're made.
pub spec data Route { picks: List<Pick> }

// The pick names this choice and one of its options.
pub spec fn is_offered(choice: Choice, pick: Pick) -> Bool {
  pick.choice == choice.heading
    and pick.index < choice.options.size
    and pick.option == choice.options[pick.index].heading
}

// The picks lead to the end of the steps, and none is left over.
pub spec fn is_path(steps: [Step], picks: [Pick]) -> Bool {
  decreases (picks.size, steps.size)

  if steps.size == 0 { return picks.size == 0 }
  match steps[0] {
    :card(_) => is_path(steps[1..], picks)
    :choice(choice) => picks.size > 0
      and is_offered(choice, picks[0])
      and is_path(choice.options[picks[0].index].steps + steps[1..], picks[1..])
  }
}

// The cards that the class does, in order.
pub spec fn cards_on(steps: [Step], picks: [Pick]) -> [Card] {
  decreases (picks.size, steps.size)

  if steps.size == 0 { return [] }
  match steps[0] {
    :card(card) => [card] + cards_on(steps[1..], picks)
    :choice(choice) => {
      if picks.size == 0 or not is_offered(choice, picks[0]) { return [] }
      cards_on(choice.options[picks[0].index].steps + steps[1..], picks[1..])
    }
  }
}

// A path through some steps, and then one through some more, make a path through them all.
pub proof fn joined(first: [Step], first_picks: [Pick], rest: [Step], rest_picks: [Pick]) {
  require is_path(first, first_picks)
  claim is_path(first + rest, first_picks + rest_picks) == is_path(rest, rest_picks)
  claim cards_on(first + rest, first_picks + rest_picks)
    == cards_on(first, first_picks) + cards_on(rest, rest_picks)
  decreases (first_picks.size, first.size)

  if first.size == 0 { return }
  match first[0] {
    :card(_) => joined(first[1..], first_picks, rest, rest_picks)
    :choice(choice) => {
      inner = choice.options[first_picks[0].index].steps
      joined(inner + first[1..], first_picks[1..], rest, rest_picks)
    }
  }
}

// How many of the picks are used up by these steps.
pub spec fn picks_used(steps: [Step], picks: [Pick]) -> Int {
  claim 0 <= result <= picks.size
  decreases (picks.size, steps.size)

  if steps.size == 0 { return 0 }
  match steps[0] {
    :card(_) => picks_used(steps[1..], picks)
    :choice(choice) => {
      if picks.size == 0 or not is_offered(choice, picks[0]) { return 0 }
      1 + picks_used(choice.options[picks[0].index].steps + steps[1..], picks[1..])
    }
  }
}

// A path begins with a path through its first steps.
pub proof fn starts_with_path(first: [Step], rest: [Step], picks: [Pick]) {
  require is_path(first + rest, picks)
  claim is_path(first, picks[..picks_used(first, picks)])
  decreases (picks.size, first.size)

  if first.size == 0 { return }
  match first[0] {
    :card(_) => starts_with_path(first[1..], rest, picks)
    :choice(choice) => {
      inner = choice.options[picks[0].index].steps
      starts_with_path(inner + first[1..], rest, picks[1..])
    }
  }
}

// After its pick, a path through a choice is a path through the option.
pub proof fn picked(choice: Choice, picks: [Pick]) {
  require picks.size > 0, is_offered(choice, picks[0])

  spec inner = choice.options[picks[0].index].steps
  claim is_path([:choice(choice)], picks) == is_path(inner, picks[1..])
  claim cards_on([:choice(choice)], picks) == cards_on(inner, picks[1..])
}
