// Finds the places where some path needs a concept that it hasn't taught. It never lists the paths,
// since each choice at least doubles their number.
import ./lesson { Choice, Concept, Heading, Lesson, Pick, Step }

pub data Need { card: Heading, concept: Concept }

// A need that isn't met if the teacher makes these picks, which lead from the start to its card.
pub data Gap { need: Need, picks: List<Pick> }

// A lesson that has no gaps. Only `check` can make one.
pub type SoundLesson { pub readonly lesson: Lesson }

pub type Verdict = sound(SoundLesson) | unsound(List<Gap>)

pub fn check(take lesson: Lesson) -> Verdict {
  prior = Set.of(lesson.prior)
  var gaps = List<Gap>()
  for need in summarize(lesson.steps).unmet {
    if prior.has(need.concept) { continue }
    picks = route_to(lesson.steps, need) else panic("an unmet need has a route to it")
    gaps.push(Gap { need, picks })
  }

  if gaps.is_empty() { :sound(SoundLesson { lesson }) } else { :unsound(gaps) }
}

// All that the rest of a lesson has to know about some of its steps.
type Summary {
  taught: Set<Concept>,  // Every path through the steps teaches these.
  unmet: List<Need>,     // Some path through the steps reaches each of these before teaching it.
}

fn summarize(steps: [Step]) -> Summary {
  var taught = Set<Concept>(), unmet = List<Need>()
  for step in steps {
    next = summarize_step(step)
    unmet.append(next.unmet.filter(need => not taught.has(need.concept)))
    taught.add_all(next.taught)
  }

  Summary { taught, unmet }
}

fn summarize_step(step: Step) -> Summary {
  match step {
    :card(card) => Summary {
      taught: Set.of(card.teaches),
      unmet: card.needs.map(concept => Need { card: card.heading, concept }),
    }
    :choice(choice) => summarize_choice(choice)
  }
}

// After the branches rejoin, only what all of them teach can be counted on.
fn summarize_choice(choice: Choice) -> Summary {
  var summary = summarize(choice.options[0].steps)
  for index in 1..choice.options.size {
    other = summarize(choice.options[index].steps)
    summary.taught.retain_all(other.taught)
    summary.unmet.append(other.unmet)
  }

  summary
}

// Returns picks that lead to the need's card without teaching its concept, if there are any.
fn route_to(steps: [Step], need: Need) -> List<Pick>? {
  var picks = List<Pick>()
  for step in steps {
    if route_into(step, need) is some(rest) { return picks + rest }
    picks.append(try route_past(step, need.concept))
  }

  none
}

fn route_into(step: Step, need: Need) -> List<Pick>? {
  match step {
    :card(card) => if card.heading == need.card and card.needs.has(need.concept) { return [] }
    :choice(choice) => for index, option in choice.options {
      if route_to(option.steps, need) is some(rest) { return starting_with(choice, index, rest) }
    }
  }

  none
}

// Returns picks that lead all the way through the steps without teaching the concept, if there are
// any.
fn route_through(steps: [Step], concept: Concept) -> List<Pick>? {
  var picks = List<Pick>()
  for step in steps { picks.append(try route_past(step, concept)) }
  picks
}

fn route_past(step: Step, concept: Concept) -> List<Pick>? {
  match step {
    :card(card) => if not card.teaches.has(concept) { return [] }
    :choice(choice) => for index, option in choice.options {
      if route_through(option.steps, concept) is some(rest) {
        return starting_with(choice, index, rest)
      }
    }
  }

  none
}

fn starting_with(choice: Choice, index: Size, take rest: List<Pick>) -> List<Pick> {
  [Pick { choice: choice.heading, option: choice.options[index].heading, index }] + rest
}
