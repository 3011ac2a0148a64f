// Lists every path through a lesson, for the tests to compare answers with.
import ./lesson { Card, Pick, Step }

// A card on a path, and the picks that were made before it.
pub data Visit { card: Card, picks: List<Pick> }

pub data Walk { visits: List<Visit> = [], picks: List<Pick> = [] }

// Lists every way to carry on from `start` through the steps.
pub fn all_walks(steps: [Step], start: Walk = Walk {}) -> List<Walk> {
  var walks: List<Walk> = [start]
  for step in steps {
    var longer = List<Walk>()
    for walk in walks {
      match step {
        :card(card) => {
          longer.push(Walk { ..walk, visits: walk.visits + [Visit { card, picks: walk.picks }] })
        }
        :choice(choice) => for index, option in choice.options {
          pick = Pick { choice: choice.heading, option: option.heading, index }
          longer.append(all_walks(option.steps, Walk { ..walk, picks: walk.picks + [pick] }))
        }
      }
    }

    walks = longer
  }

  walks
}
