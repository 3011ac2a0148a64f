// Lists every path through a lesson, for the tests to compare answers with.
import ./gaps { Gap, Need }
import ./lesson { Card, Lesson, Pick, Step }

// A card on a path, and the picks that were made before it.
pub data Visit { card: Card, picks: List<Pick> }

pub data Walk { visits: List<Visit> = [], picks: List<Pick> = [] }

// Lists every way to carry on from `start` through the steps.
pub fn all_walks(steps: [Step], start: Walk = Walk {}) -> List<Walk> {
  var walks: List<Walk> = [start]
  for step in steps {
    var longer = List<Walk>()
    for walk in walks {
      match step {
        :card(card) => {
          longer.push(Walk { ..walk, visits: walk.visits + [Visit { card, picks: walk.picks }] })
        }
        :choice(choice) => for index, option in choice.options {
          pick = Pick { choice: choice.heading, option: option.heading, index }
          longer.append(all_walks(option.steps, Walk { ..walk, picks: walk.picks + [pick] }))
        }
      }
    }

    walks = longer
  }

  walks
}

// Teaches the lesson in every possible way, and notes each time that the students are lost.
pub fn gaps_by_trying(lesson: Lesson) -> List<Gap> {
  var gaps = List<Gap>()
  for walk in all_walks(lesson.steps) {
    var known = copy lesson.prior
    for visit in walk.visits {
      for concept in visit.card.needs {
        if known.has(concept) { continue }
        gaps.push(Gap { need: Need { card: visit.card.heading, concept }, picks: visit.picks })
      }

      known.extend(visit.card.teaches)
    }
  }

  gaps
}

// The minutes that each path through the steps takes.
pub fn times_by_trying(steps: [Step]) -> List<Int> {
  all_walks(steps).map(walk => walk.visits.sum(visit => Int(visit.card.minutes)))
}
