// Lists every path through a lesson, for the tests to compare answers with.
import ./gaps { Gap, Need }
import ./lesson { Card, Heading, Lesson, Pick, Step }

// A card on a path, and the picks that were made before it.
pub data Visit { card: Card, picks: List<Pick> }

pub data Walk { visits: List<Visit> = [], picks: List<Pick> = [] }

fn Walk.options(self) -> List<Heading> {
  @picks.filter_map(pick => if pick is :option(_, option, _) { option } else { none })
}

// Lists every way to carry on from `start` through the steps.
pub fn all_walks(steps: [Step], start: Walk = Walk {}) -> List<Walk> {
  var walks: List<Walk> = [start]
  for step in steps {
    var longer = List<Walk>()
    for walk in walks {
      match step {
        :card(card) if card.is_optional => {
          longer.push(Walk { ..walk, picks: walk.picks + [:skip(card.heading)] })
          picks = walk.picks + [:do(card.heading)]
          longer.push(Walk { visits: walk.visits + [Visit { card, picks }], picks })
        }
        :card(card) => {
          longer.push(Walk { ..walk, visits: walk.visits + [Visit { card, picks: walk.picks }] })
        }
        :choice(choice) => for index, option in choice.options {
          pick = Pick.option(choice.heading, option.heading, index)
          longer.append(all_walks(option.steps, Walk { ..walk, picks: walk.picks + [pick] }))
        }
      }
    }

    walks = longer
  }

  walks
}

// Teaches the lesson in every possible way, and notes each time that the students are lost.
pub fn gaps_by_trying(lesson: Lesson) -> List<Gap> {
  var gaps = List<Gap>()
  for walk in all_walks(lesson.steps) {
    var known = copy lesson.prior
    for visit in walk.visits {
      for concept in visit.card.needs {
        if known.has(concept) { continue }
        gaps.push(Gap { need: Need { card: visit.card.heading, concept }, picks: visit.picks })
      }

      known.extend(visit.card.teaches)
    }
  }

  gaps
}

// The minutes that each path through the steps takes.
pub fn times_by_trying(steps: [Step]) -> List<Int> {
  all_walks(steps).map(walk => walk.visits.sum(visit => Int(visit.card.minutes)))
}

// What the paths through one card or option take.
pub data Trial {
  whole: Int,  // the quickest whole path through it
  rest: Int,   // the quickest way to finish, from the card's end or from picking the option
}

// Follows every path, and notes what's left of it at each card and pick. The keys are their lines.
pub fn trials(steps: [Step]) -> Map<Int, Trial> {
  var best = Map<Int, Trial>()
  for walk in all_walks(steps) {
    cards = walk.visits.map(visit => visit.card)
    whole = cards.sum(card => Int(card.minutes))
    for heading in cards.map(card => card.heading) + walk.options() {
      // A path only ever goes down the file.
      rest = cards.filter(card => card.heading.line > heading.line).sum(card => Int(card.minutes))
      edit trial = best.get_or_insert(heading.line, Trial { whole, rest })
      trial = Trial { whole: min(trial.whole, whole), rest: min(trial.rest, rest) }
    }
  }

  best
}
