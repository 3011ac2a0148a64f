// Makes up lessons, and lists every path through one, for the tests to compare answers with.
import random
import ./lesson { Card, Heading, Lesson, Pick, Step }
import ./parser

// With so few concepts, cards often need what others teach.
const concepts: List<Text> = ["a", "b", "c"]

fn some_concepts(edit rng: random.Rng, one_in: Int) -> Text {
  concepts.filter(_ => rng.below(one_in) == 0).join(", ")
}

fn write_steps(edit file: Text, edit rng: random.Rng, count: Int, depth: Int) {
  for _ in 0..count {
    if depth > 0 and rng.below(2) == 0 {
      file.add("choice: Choice\n")
      for _ in 0..2 + rng.below(2) {
        file.add("option: Option\n")
        write_steps(edit file, edit rng, rng.below(3), depth - 1)
      }

      file.add("end\n")
    } else {
      file.add("card: Card\nminutes: {rng.below(20)}\n")
      file.add("needs: {some_concepts(edit rng, 6)}\nteaches: {some_concepts(edit rng, 2)}\n")
    }
  }
}

pub fn random_lesson(seed: Int) -> Lesson {
  var rng = random.new(u64(seed))
  var file = "prior: {some_concepts(edit rng, 4)}\n"
  write_steps(edit file, edit rng, 1 + rng.below(4), depth: 2 + seed % 2)
  parser.parse(file)
}

// A card on a path, and the picks that were made before it.
pub data Visit { card: Card, picks: List<Pick> }

pub data Walk { visits: List<Visit> = [], picks: List<Pick> = [] }

// Lists every way to carry on from `start` through the steps.
pub fn all_walks(steps: [Step], start: Walk = Walk {}) -> List<Walk> {
  var walks: List<Walk> = [start]
  for step in steps {
    var longer = List<Walk>()
    for walk in walks {
      match step {
        :card(card) => {
          longer.push(Walk { ..walk, visits: walk.visits + [Visit { card, picks: walk.picks }] })
        }
        :choice(choice) => for index, option in choice.options {
          pick = Pick { choice: choice.heading, option: option.heading, index }
          longer.append(all_walks(option.steps, Walk { ..walk, picks: walk.picks + [pick] }))
        }
      }
    }

    walks = longer
  }

  walks
}
