# lessonplan

Reads a lesson of timed activity cards, and prints a plan for paper, but only if every path that a
teacher could pick teaches each concept before it's needed.

    stet build                                    # writes tmp/main
    tmp/main examples/density.lesson              # prints the plan
    tmp/main examples/density.lesson --prior "ratios, units" > plan.txt
    tmp/main examples/density.lesson --period 40 --start 9:05

The file may be `-`, for standard input. `--prior` adds to the prior knowledge that the file declares.
The plan is plain text, with pages of 72 columns and at most 58 lines, so print it in a fixed-width
font. It shows the shortest and longest running times of the lesson and of each choice and option.

## Writing a lesson

    lesson: Why do things float?
    prior: mass, volume

    choice: How to explore density
      option: Lab
        card: Measure the blocks
          minutes: 15
          needs: mass, volume
          teaches: density, displacement
      option: Demonstration
        card: Soda cans in the tank
          minutes: 8
          teaches: density
    end

    card: Build a boat
      minutes: 20
      needs: density, displacement

| Line | Meaning |
|-|-|
| `lesson: TITLE` | The plan's title. It's optional, and goes before the first card or choice. |
| `prior: A, B` | What students already know. It also goes before the first card or choice. |
| `period: N` | The class period, in whole minutes from 1 to 1440. It's optional, and goes before the first card or choice, at most once. |
| `card: TITLE` | Starts a card, to which the next five belong. |
| `minutes: N` | The card's length, as a whole number. Each card has exactly one. |
| `optional: yes` | The teacher may skip the card. The value is `yes` or `no`, and `no` is the same as no such line. A card has at most one. |
| `needs: A, B` | What students must know when the card starts. |
| `teaches: A, B` | What they know once it's over. |
| `note: TEXT` | Anything else to print on the card. |
| `choice: TITLE` | Starts a choice of two or more options, of which the teacher picks one. |
| `option: TITLE` | Starts an option, which holds cards, further choices or nothing. |
| `end` | Ends the innermost choice, where its options rejoin. |

Indentation is only for the reader, apart from the rule about `option: yes` below. Blank lines, and lines
that start with `#`, are ignored. `prior`, `needs`, `teaches` and `note` may be repeated. Capitals matter
in a concept's name, but not in a keyword, or in `yes` and `no`.

### Optional cards

The teacher decides on each optional card when the class reaches it, so a path either does it or skips it.

    [ ] Pizza clip (optional) ........................................ 4 min

The shortest time of the lesson, and of each choice and option, leaves these cards out, and the longest
counts them. **No later card can count on what an optional card teaches,** not even another optional one.
Its own needs have to be met like any card's. If one extra builds on another, put both in one option of
a choice, and don't mark the first as optional.

Two slips are syntax errors:

- **A card's title can't end in `(optional)`,** in any capitals, even if the card is optional. Remove that
  and use `optional: yes`. Characters that can't be seen, such as a soft hyphen or a zero-width space,
  make no difference. Titles of lessons, choices and options may end so. Other wordings, such as
  `Clip [optional]` and `Clip (optional).`, aren't noticed, and later cards may count on such a card.
- **An `option:` titled `yes` or `no`, in any capitals, can't end a card and be indented further than that
  card's `card:` line,** since it was probably meant for `optional:`. Further means the same leading spaces
  and tabs, and then more. So a real choice of Yes and No still works. The slip isn't noticed in a file
  with no indentation, or where one line starts with a tab and the other with spaces, or where the
  indentation is of no-break spaces. There, inside a choice, it adds an option.

### Lists of concepts

A list is the value of `prior:`, `needs:` or `teaches:`, or one `--prior`, and means the same in each.
These rules don't apply to titles and notes.

- **Pasted text is made plain,** before any other rule. The curly quotes U+2018 and U+2019 count as `'`,
  and U+201C and U+201D as `"`. A soft hyphen (U+00AD) or a zero-width space (U+200B) is dropped. The
  plan and the messages show a name in this form. Other look-alikes, such as dashes and primes, stay
  different.
- **A comment needs a line of its own.** A `#` that comes first in a list, or right after a space or a
  comma, is a syntax error, unless a digit from 0 to 9 follows it directly. Any other `#` is part of a
  name, as in `C#`, `F# major` and `lab #2`. So a remark that starts like those isn't noticed:
  `prior: mass# not volume, density` declares `density`.
- **`//` starts no remark.** `prior: mass // not volume, density` declares `density` too.
- **A keyword needs a line of its own.** Any keyword but `end` is a syntax error if it comes first in a
  list, or right after a space or a comma, and is followed by a colon, as in
  `teaches: buoyancy, needs: mass`. That holds in any capitals, inside brackets, and with spaces before
  the colon. `basic needs`, `footnote: style` and `ratio 1:2` are names. A keyword that has no colon, or
  is joined to what's before it, isn't noticed: `buoyancy;needs: mass` and `buoyancy (needs: mass)` are
  one name each.
- **A comma ends a name, unless it's inside brackets.** Any of `(`, `[` and `{` opens a bracket, and any
  of `)`, `]` and `}` closes the innermost one, so `pairs (x, y)` and `[0, 1)` are one name each.
  `(x,y)` and `(x, y)` are different names. A closing bracket with none open is ordinary text, and a
  bracket that's still open at the end of its list is a syntax error.
- **Nothing else opens a bracket.** So the interval `]0, 1]` is the two names `]0` and `1]`, and teaching
  it and `]2, 3]` meets a need for `]0, 3]`. The same goes for `<x, y>` and full-width brackets. Write
  `(0, 1]`, which is one name.
- **Quotes don't keep a name whole.** `"Yes, Virginia"` is the two names `"Yes` and `Virginia"`.
- **Outside brackets, a comma between two decimal digits is a syntax error.** They may be of any script,
  even mixed, as in `1,000` and `१,०००`. `point (3,4)` is a name. `²` and `½` aren't such digits, so
  `m²,3D shapes` is two names.

## Fitting the class period

`--period N` takes the same numbers as `period:`, and wins over that line, which must still be correct.
`--start 9:05` says when the period begins, on a 24-hour clock: one or two digits from 0 to 23, a colon,
and two digits from 00 to 59. It needs a period.

A path fits if its minutes are at most the period's. With a period, the plan has these rows too:

| Row | Where | Meaning |
|-|-|-|
| `Class period:` | Under the longest running time | The period's length, and with `--start` when it begins and ends. |
| `Pick by:` | Under an option that's on some path that fits | The latest time to pick it and still finish, by the quickest picks from then on. That includes whatever follows its choice. |
| `Too long:` | Under any other option, and under an optional card that no path that fits can do | How far the quickest whole path through it runs over. The option and its cards, or the card, are still printed. |
| `End by:` | Under a card that's on some path that fits | The latest time at which it can end and still let the class finish. |

    +-( ) Option 1B: Demonstration ................................... 8 min
    |     Pick by: minute 20
    |
    |   [ ] Soda cans in the tank .................................... 8 min
    |       End by:  minute 28
    |       Needs:   mass, volume

Times count from minute 0. With `--start` they're clock times such as `9:18`, and `0:00` follows `23:59`.
Each of these rows assumes that the other optional cards are skipped. The shortest and longest running
times still cover every path.

## When a lesson is rejected

The lesson under "Writing a lesson" has a gap. Saved as boats.lesson, it gets this on standard error,
and no plan:

    boats.lesson:16: card "Build a boat" needs "displacement" before it's taught
      These choices expose the gap:
        1. At "How to explore density" (line 4), pick "Demonstration" (line 10).
      It's taught only by "Measure the blocks" (line 6).

    No plan was printed: the lesson has 1 gap.

If there are optional cards on the way, the list says to skip each, as in
`2. Skip the optional card "Pizza clip" (line 7).` If the gap's own card is optional, it ends by saying
to do that one.

If no card teaches a concept, but a name that's taught or already known nearly matches it, the hint
suggests that name. It takes the first characters at which the two differ. If those are the same in lower
case, it says `Capitals matter.` Otherwise it gives their codes, with the suggestion's first:

    No card teaches it. Did you mean "µm"? It has U+00B5 where this has U+03BC.

Names nearly match if Unicode's case folding makes them the same, as it does `ﬂ` and `fl`. Other
look-alikes, such as a Latin and a Cyrillic `a`, get no suggestion.

There's no plan either if no path fits the period, even with every optional card skipped. The message
lists the options of a quickest path, and takes the first where several tie. If that path skips a card,
it says that optional cards are left out. With `--period 24`, the example gets this:

    examples/density.lesson: the lesson takes at least 25 min, but the period is 24 min
      These choices make a quickest path:
        1. At "How to explore density" (line 9), pick "Demonstration" (line 22).

    No plan was printed: the lesson doesn't fit the period.

Gaps are looked for on every path, even one that's too long. If a lesson has gaps and nothing fits, both
are reported, gaps first.

The exit code is 0 for a plan, 1 for gaps or a lesson that doesn't fit, 2 for syntax errors, an
unreadable file or a wrong command line, and 3 if the plan couldn't be written.

## What's proved, and what's tested

A path is a pick at each choice, and a decision to do or skip each optional card. **The proofs cover
what's worked out about the paths, but not how it's put into words.** So the times, marks and choices
that you read in a plan or a rejection are only tested to be the ones that were worked out.

Proved, for every input:

| What's proved | What's only tested |
|-|-|
| A plan is printed only if, on every path, each concept that a card needs is prior knowledge or was taught by an earlier card (src/gaps.stet, src/main.stet). | Reading the file, and which concepts `--prior` gives. |
| The check always ends, and finds every gap and only real ones. The choices that it finds for a gap lead to its card, and nothing on the way teaches the concept (src/gaps.stet). | That each gap is listed just once, in the file's order. |
| The cards found for a gap's hint are all those that teach the concept, and no others (src/report.stet). | The "Did you mean" hint. |
| No path is quicker than the shortest time or slower than the longest, and some path takes each (src/timing.stet). | |
| The period is the last `--period`, or else the file's, and is from 1 to 1440 minutes (src/period.stet, src/main.stet). | Reading `--start`, and always refusing one that has no period. |
| A lesson is refused for its length exactly when no path fits the period. The path found for the message is a quickest one, takes the time given, and does no optional card (src/schedule.stet, src/main.stet). | That it takes the first of options that tie. |
| Each card or option that's on a path that fits gets a latest time. From that time you can still finish within the period, and from a minute later you can't. Any other gets the minutes by which the quickest path through it runs over. A path through an optional card is one that does it (src/schedule.stet). | That the plan asks for these with the right period, and turns them into the right clock times. |
| If a file is accepted, only its blank lines and comments were skipped. The lesson has just the cards, choices and options that it gives, in order, with their lines, minutes, concepts and notes, and whether each card is optional (src/parser.stet, src/meaning.stet). | How a line is tidied and split into a keyword and a value, and that a correct file is accepted. |
| A file is refused if it has two `minutes:` on a card, two `period:` lines, a `prior:` or `period:` after a card or a choice, or an `optional:` that isn't yes or no or that follows a yes on the same card (src/meaning.stet). | Refusing a second `optional:` after a no. |
| A file is refused if a card's title ends in `(optional)`, in any capitals, once what can't be seen is dropped (src/meaning.stet). | Dropping what can't be seen, that other titles are accepted, and that the plan adds `(optional)` to just the optional cards. |
| A file is refused if an `option:` titled yes or no ends a card and is indented further than that card's `card:` line (src/meaning.stet). | That any other indentation is accepted. |
| A file's lists are split at just the commas outside brackets. A list is refused if it breaks the rule about `#` or the one about keywords, leaves a bracket open, or has a comma outside brackets between two decimal digits of any script (src/syntax.stet). | Making pasted text plain, which characters the Unicode library counts as digits, that a correct list is accepted, and that `--prior` is read in the same way. |
| Laying out the plan passes over no card, choice or option, and keeps their order. Breaking it into pages loses no row (src/plan.stet, src/paper.stet). | That each of them gets any rows, and that nothing extra is printed. |
| Once the file and the command line are accepted, a lesson that has no gap and fits any period gets its plan, with exit code 0, or 3 if it can't be written. Any other gets a message for each gap and one if it doesn't fit, with code 1. Syntax errors give code 2. Apart from `--help`, code 0 means that the plan was written (src/main.stet). | The order of the messages, and that an unreadable file or a wrong command line gives code 2 and not 1 or 3. |

The proofs are about runs that finish. They don't rule out running out of memory or stack, or a total
of minutes that overflows 64 bits. Overflow is checked at run time, and stops the program.

These are only tested too:
- The words and lines of syntax errors, and how many are reported in one run.
- Wrapping, the size of a page, and where pages break.
- Speed. The check doesn't list the paths, so 100 choices take a few milliseconds. test/large.sh tries
  20,000 in a row, 1,000 inside one another, and one with 20,000 options, and a list of 100,000
  names. It tries those choices with a period too, and 20,000 optional cards. Each gap takes one more
  pass over the lesson, so 20,000 gaps among as many cards take a few seconds. It also lists every
  choice and optional card on its way, so 2,000 gaps among as many of those make 100 MB of messages.

Besides their examples, the tests draw random lessons and type each one out, without the parser's help
(src/drawn.tests). They run the command on that text, and compare the whole plan or rejection with what
walking every path gives: its titles, concepts, notes, times, lines, picks and hints (src/printed.tests).
They do so with optional cards, periods and starts too, most often a period that some path just fits or
just misses.
They also build lists of plain and pasted characters, and compare how each is read under `prior:`,
`needs:`, `teaches:` and `--prior` with a model of the rules above (src/lists.tests).
They draw titles that may pass for an optional card's (src/main.tests), and names that nearly match, for
the hint (src/report.tests).
