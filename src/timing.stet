// Works out how long a lesson, or a part of one, can take.
import ./lesson { Choice, Step }

// The minutes that the quickest and the slowest paths take.
pub data RunningTime { shortest: Int, longest: Int }

pub fn of_steps(steps: [Step]) -> RunningTime {
  var shortest = 0, longest = 0
  for step in steps {
    time = of_step(step)
    shortest += time.shortest
    longest += time.longest
  }

  RunningTime { shortest, longest }
}

pub fn of_step(step: Step) -> RunningTime {
  match step {
    :card(card) => RunningTime { shortest: card.minutes, longest: card.minutes }
    :choice(choice) => of_choice(choice)
  }
}

pub fn of_choice(choice: Choice) -> RunningTime {
  var time = of_steps(choice.options[0].steps)
  for index in 1..choice.options.size {
    other = of_steps(choice.options[index].steps)
    time.shortest = min(time.shortest, other.shortest)
    time.longest = max(time.longest, other.longest)
  }

  time
}
