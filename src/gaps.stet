// Finds the places where some path needs a concept that it hasn't taught. It never lists the paths,
// since each choice or optional card at least doubles their number.
import ./lesson { Card, Choice, Concept, Heading, Lesson, Pick, Step }
import ./paths { Route, branch, cards_on, is_offered, is_path }

part proofs/gaps

pub data Need { card: Heading, concept: Concept }

// A need that isn't met if the teacher makes these picks, which lead from the start to its card.
pub data Gap { need: Need, picks: List<Pick> }

// Students who do these cards in order always know what the next one needs.
spec fn is_teachable(prior: [Concept], cards: [Card]) -> Bool {
  every at, card in cards {
    every concept in card.needs {
      prior.has(concept) or any earlier in cards[..at] { earlier.teaches.has(concept) }
    }
  }
}

// A teacher who makes just these picks arrives at the need's card, which does need its concept, and
// no card on the way has taught that.
spec fn exposes(steps: [Step], picks: [Pick], need: Need) -> Bool {
  decreases (picks.size, steps.size)

  if steps.size == 0 { return false }
  match steps[0] {
    :card(card) if not card.is_optional => (picks.size == 0
        and card.heading == need.card
        and card.needs.has(need.concept))
      or (not card.teaches.has(need.concept) and exposes(steps[1..], picks, need))
    else => picks.size > 0
      and is_offered(steps[0], picks[0])
      and exposes(branch(steps[0], picks[0]) + steps[1..], picks[1..], need)
  }
}

spec fn is_gap(lesson: Lesson, need: Need, picks: [Pick]) -> Bool {
  not lesson.prior.has(need.concept) and exposes(lesson.steps, picks, need)
}

// A lesson that has no gaps. Only `check` can make one.
pub type SoundLesson { pub readonly lesson: Lesson }
  // Whatever the teacher picks, each concept is known before it's needed.
  claim every route: Route {
    is_teachable(@lesson.prior, cards_on(@lesson.steps, route.picks))
  }

pub type Verdict = sound(SoundLesson) | unsound(List<Gap>)

pub fn check(lesson: Lesson) -> Verdict {
  claim if result is :sound(sound) { sound.lesson == lesson }

  // A lesson is only rejected for gaps that are real, and that would leave students lost.
  claim if result is :unsound(gaps) {
    gaps.size > 0 and every gap in gaps {
      is_gap(lesson, gap.need, gap.picks)
        and not is_teachable(lesson.prior, cards_on(lesson.steps, gap.picks))
    }
  }

  // No gap is left out.
  claim every need: Need {
    every route: Route {
      if is_gap(lesson, need, route.picks) {
        result is :unsound(gaps) and any gap in gaps { gap.need == need }
      }
    }
  }

  claim terminates

  prior = Set.of(lesson.prior)
  var gaps = List<Gap>()
  unmet = summarize(lesson.steps).unmet
  for at, need in unmet {
    invariant every done in unmet[..at] {
      lesson.prior.has(done.concept) or any gap in gaps { gap.need == done }
    }

    if prior.has(need.concept) { continue }

    // This means that the walk gets to the card, so the panic can't happen.
    prove can_expose(lesson.steps, need)
    var picks = List<Pick>()
    :card = walk(lesson.steps, need, edit picks) else panic("an unmet need has a route to it")
    proof gap_is_harmful(lesson, need, picks)
    gaps.push(Gap { need, picks })
  }

  proof none_is_missed(lesson.steps)
  proof if gaps.is_empty() { all_are_teachable(lesson) }
  if gaps.is_empty() { :sound(SoundLesson { lesson }) } else { :unsound(gaps) }
}

// All that the rest of a lesson has to know about some of its steps.
type Summary {
  taught: Set<Concept>,  // Every path through the steps teaches these.
  unmet: List<Need>,     // Some path through the steps reaches each of these before teaching it.
}

spec fn describes(summary: Summary, steps: [Step]) -> Bool {
  (every concept: Concept { summary.taught.has(concept) == always_teach(steps, concept) })
    and (every need: Need { summary.unmet.has(need) == can_expose(steps, need) })
}

fn summarize(steps: [Step]) -> Summary {
  claim describes(result, steps)

  var taught = Set<Concept>(), unmet = List<Need>()
  for at, step in steps {
    invariant every concept: Concept { taught.has(concept) == always_teach(steps[..at], concept) }
    invariant every need: Need { unmet.has(need) == can_expose(steps[..at], need) }

    next = summarize_step(step)
    unmet.append(next.unmet.filter(need => not taught.has(need.concept)))
    taught.add_all(next.taught)
  }

  Summary { taught, unmet }
}

fn summarize_step(step: Step) -> Summary {
  claim every concept: Concept { result.taught.has(concept) == step_teaches(step, concept) }
  claim every need: Need { result.unmet.has(need) == step_exposes(step, need) }

  match step {
    :card(card) => Summary {
      // A card that may be skipped can't be counted on, but its own needs still have to be met.
      taught: if card.is_optional { Set() } else { Set.of(card.teaches) },
      unmet: card.needs.map(concept => Need { card: card.heading, concept }),
    }
    :choice(choice) => summarize_choice(choice)
  }
}

// After the branches rejoin, only what all of them teach can be counted on.
fn summarize_choice(choice: Choice) -> Summary {
  claim every concept: Concept {
    result.taught.has(concept) == step_teaches(:choice(choice), concept)
  }

  claim every need: Need {
    result.unmet.has(need) == step_exposes(:choice(choice), need)
  }

  var summary = summarize(choice.options[0].steps)
  for index in 1..choice.options.size {
    invariant every concept: Concept {
      summary.taught.has(concept)
        == every i in 0..index { always_teach(choice.options[i].steps, concept) }
    }

    other = summarize(choice.options[index].steps)
    summary.taught.retain_all(other.taught)
    summary.unmet.append(other.unmet)
  }

  summary
}

// How far a teacher can get through some steps without teaching a need's concept.
type Reach =
  | card  // to the need's card
  | end   // not to that card, but past the last step
  | neither

// The route gets that far, and no other does better.
spec fn reaches(steps: [Step], route: [Pick], need: Need, reach: Reach) -> Bool {
  match reach {
    :card => exposes(steps, route, need)
    :end => avoids(steps, route, need.concept) and not can_expose(steps, need)
    :neither => always_teach(steps, need.concept) and not can_expose(steps, need)
  }
}

// Adds the picks that get that far. It visits each step at most once, and all the levels of a
// lesson share one list, so the work doesn't grow with how deeply its choices nest.
fn walk(steps: [Step], need: Need, edit picks: List<Pick>) -> Reach {
  spec start = (old picks).size
  claim picks.starts_with(old picks) and reaches(steps, picks[start..], need, result)

  for at, step in steps {
    invariant picks.starts_with(old picks) and reaches(steps[..at], picks[start..], need, :end)

    spec before = picks
    reach = match step {
      :card(card) => walk_card(card, need, edit picks)
      :choice(choice) => walk_choice(choice, need, edit picks)
    }

    proof if reach is :card {
      exposes_at(steps, at, before[start..], picks[before.size..], need)
    }

    if reach is not :end { return reach }
    proof avoids_one_more(steps, at, before[start..], picks[before.size..], need.concept)
  }

  :end
}

// Skips an optional card, unless it's the need's.
fn walk_card(card: Card, need: Need, edit picks: List<Pick>) -> Reach {
  claim picks.starts_with(old picks)
  claim reaches([:card(card)], picks[(old picks).size..], need, result)

  if card.heading == need.card and card.needs.has(need.concept) {
    if card.is_optional { picks.push(:do(card.heading)) }
    return :card
  }

  if card.is_optional {
    picks.push(:skip(card.heading))
    return :end
  }

  if card.teaches.has(need.concept) { :neither } else { :end }
}

// Picks the option that leads to the card, or else the first that needn't teach the concept.
fn walk_choice(choice: Choice, need: Need, edit picks: List<Pick>) -> Reach {
  claim picks.starts_with(old picks)
  claim reaches([:choice(choice)], picks[(old picks).size..], need, result)

  start = picks.size
  for index, option in choice.options {
    invariant picks.starts_with(old picks)
    invariant every i in 0..index { not can_expose(choice.options[i].steps, need) }
    invariant if picks.size > start {
      avoids([:choice(choice)], picks[start..], need.concept)
    } else {
      every i in 0..index { always_teach(choice.options[i].steps, need.concept) }
    }

    // Any picks from `start` to `kept` lead through an earlier option.
    kept = picks.size
    picks.push(:option(choice.heading, option.heading, index))
    reach = walk(option.steps, need, edit picks)
    if reach is :card {
      picks.remove_range(start, kept)
      return :card
    }

    if reach is :neither or kept > start { picks.truncate(kept) }
  }

  if picks.size > start { :end } else { :neither }
}
