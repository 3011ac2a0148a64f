# lessonplan

Reads a lesson of timed activity cards, and prints a plan for paper, but only if every path that a
teacher could pick teaches each concept before it's needed.

    stet build                                    # writes tmp/main
    tmp/main examples/density.lesson              # prints the plan
    tmp/main examples/density.lesson --prior "ratios, units" > plan.txt

The file may be `-`, for standard input. `--prior` adds to the prior knowledge that the file declares.
The plan is plain text, with pages of 72 columns and at most 58 lines, so print it in a fixed-width
font. It shows the shortest and longest running times of the lesson and of each choice and option.

## Writing a lesson

    lesson: Why do things float?
    prior: mass, volume

    choice: How to explore density
      option: Lab
        card: Measure the blocks
          minutes: 15
          needs: mass, volume
          teaches: density, displacement
      option: Demonstration
        card: Soda cans in the tank
          minutes: 8
          teaches: density
    end

    card: Build a boat
      minutes: 20
      needs: density, displacement

| Line | Meaning |
|-|-|
| `lesson: TITLE` | The plan's title. It's optional, and goes before the first card or choice. |
| `prior: A, B` | What students already know. It also goes before the first card or choice. |
| `card: TITLE` | Starts a card, to which the next four belong. |
| `minutes: N` | The card's length, as a whole number. Each card has exactly one. |
| `needs: A, B` | What students must know when the card starts. |
| `teaches: A, B` | What they know once it's over. |
| `note: TEXT` | Anything else to print on the card. |
| `choice: TITLE` | Starts a choice of two or more options, of which the teacher picks one. |
| `option: TITLE` | Starts an option, which holds cards, further choices or nothing. |
| `end` | Ends the innermost choice, where its options rejoin. |

Indentation is only for the reader. Blank lines, and lines that start with `#`, are ignored. `prior`,
`needs`, `teaches` and `note` may be repeated. Capitals matter in a concept's name, but not in a
keyword.

## When a lesson is rejected

The lesson above has a gap. Saved as boats.lesson, it gets this on standard error, and no plan:

    boats.lesson:16: card "Build a boat" needs "displacement" before it's taught
      These choices expose the gap:
        1. At "How to explore density" (line 4), pick "Demonstration" (line 10).
      It's taught only by "Measure the blocks" (line 6).

    No plan was printed: the lesson has 1 gap.

The exit code is 0 for a plan, 1 for gaps, 2 for syntax errors, an unreadable file or a wrong command
line, and 3 if the plan couldn't be written.

## What's proved, and what's tested

These are proved of every lesson, once it has been parsed:
- A plan is printed only if, whichever options are picked, each concept that a card needs is prior
  knowledge or was taught by an earlier card on that path (src/gaps.stet, src/main.stet).
- The check finds every gap, and only real ones. A gap's choices lead from the start of the lesson to
  its card, and nothing on the way teaches the concept. The check never loops forever.
- No path is quicker than the shortest time that's worked out, or slower than the longest, and some
  path takes each (src/timing.stet).

These are only tested:
- Parsing the file and `--prior`, including the line numbers.
- Putting those answers into words: the plan's text and pages, and a rejection's text and hints.
- Speed. The check doesn't list the paths, so 100 choices take a few milliseconds. test/large.sh tries
  20,000 in a row, and 1,000 inside one another.

The tests also compare the gaps and the times with those found by walking every path of 400 small
random lessons.
