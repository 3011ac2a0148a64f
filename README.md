# lessonplan

lessonplan is for a teacher whose lesson can go more than one way. You write the lesson in a text file,
as timed activity cards with choices to make in class. It prints a plan for paper, but only if each
concept is taught before it's needed, whichever choices you make.

## Your first plan

This lesson is in examples/boats.lesson. The class does a lab or watches a demonstration, and then
builds a boat.

    lesson: Why do things float?
    prior: mass, volume

    choice: How to explore density
      option: Lab
        card: Measure the blocks
          minutes: 15
          needs: mass, volume
          teaches: density, displacement
      option: Demonstration
        card: Soda cans in the tank
          minutes: 8
          teaches: density
    end

    card: Build a boat
      minutes: 20
      needs: density

Build the program once, and then give it the lesson:

    stet build
    tmp/main examples/boats.lesson

It prints this plan:

    Why do things float?
    ========================================================================
    Shortest running time: 28 min
    Longest running time:  35 min
    Prior knowledge:       mass, volume

    CHOICE 1: How to explore density (pick one) ................... 8-15 min
    |
    +-( ) Option 1A: Lab ............................................ 15 min
    |
    |   [ ] Measure the blocks ...................................... 15 min
    |       Needs:   mass, volume
    |       Teaches: density, displacement
    |
    +-( ) Option 1B: Demonstration ................................... 8 min
    |
    |   [ ] Soda cans in the tank .................................... 8 min
    |       Teaches: density
    |
    END OF CHOICE 1

    [ ] Build a boat ................................................ 20 min
        Needs:   density

To save the plan, add `> plan.txt` to the command. Print it in a fixed-width font, since it's plain text
with pages of 72 columns and at most 58 lines.

If one class knows more than the file says, add `--prior "ratios, units"`. To read the lesson from
standard input, give `-` as the file.

## When a lesson has a gap

A *gap* is a concept that a card may need before it has been taught. Change the lesson's last line to
`needs: density, displacement`, and you get this message in place of a plan:

    examples/boats.lesson:16: card "Build a boat" needs "displacement" before it's taught
      These choices expose the gap:
        1. At "How to explore density" (line 4), pick "Demonstration" (line 10).
      It's taught only by "Measure the blocks" (line 6).

    No plan was printed: the lesson has 1 gap.

To close the gap, teach displacement in the demonstration too, or list it under `prior:` if students
already know it.

## Writing a lesson

| Line | Meaning |
|-|-|
| `lesson: TITLE` | This is the plan's title. |
| `prior: A, B` | Students already know these concepts. |
| `period: N` | The class period lasts this many whole minutes, from 1 to 1440. |
| `card: TITLE` | This starts a card, to which the next five kinds of line belong. |
| `minutes: N` | The card takes this many whole minutes. Every card has to have this line. |
| `needs: A, B` | Students must know these when the card starts, so a card can't meet its own need. |
| `teaches: A, B` | Students know these once the card is over. |
| `optional: yes` | You may skip the card. `optional: no` is the same as having no such line. |
| `note: TEXT` | This is printed on the card. |
| `choice: TITLE` | This starts a choice of two or more options, of which you pick one. |
| `option: TITLE` | This starts an option, which holds cards, further choices or nothing. |
| `end` | This ends the innermost choice, and its options rejoin. |

The first three may be left out, and otherwise go before the first card or choice. You can repeat
`prior:`, `needs:`, `teaches:` and `note:`, but not `lesson:`, `period:`, or a card's `minutes:` or
`optional:`. examples/density.lesson shows one choice inside another.

Indentation is only for the reader, apart from one rare rule below. Blank lines, and comment lines that
start with `#`, are ignored. Capitals matter in a concept's name, but not in a keyword, `yes` or `no`.

### Optional cards

You decide whether to do an optional card when the class reaches it, and the plan adds `(optional)` to
its title. The shortest times leave these cards out, and the longest times count them.

An optional card's own needs have to be met, but **no later card can count on what it teaches,** not
even another optional one. If one extra builds on another, put both in one option of a choice, and don't
mark the first as optional. A gap's message says to skip each optional card on the way, and ends by
saying to do the gap's own card if that's optional.

## Fitting the class period

Give the period's length in a `period:` line or with `--period`. If you give both, `--period` wins,
though the line must still be correct. With a period, `--start` can say when it begins:

    tmp/main examples/boats.lesson --period 30 --start 9:05

The top of the plan now gives the period, and the options look like this:

    +-( ) Option 1A: Lab ............................................ 15 min
    |     Too long: 5 min over at best
    |
    |   [ ] Measure the blocks ...................................... 15 min
    |       Needs:   mass, volume
    |       Teaches: density, displacement
    |
    +-( ) Option 1B: Demonstration ................................... 8 min
    |     Pick by: 9:07
    |
    |   [ ] Soda cans in the tank .................................... 8 min
    |       End by:  9:15
    |       Teaches: density

A *path* is one way through the lesson: a pick at each choice, and a decision to do or skip each optional
card. It *fits* if it takes no longer than the period.

- `Pick by:` is the latest time to pick an option and still finish the lesson, by the quickest picks from
  then on. `End by:` is the latest time to end a card and still finish. An option or a card has such a
  time only if some path through it fits.
- `Too long:` marks an option or an optional card that's on no path that fits. It says how far the
  quickest whole path through it runs over.

These rows assume that you skip the other optional cards, but the shortest and longest running times
still cover every path. Without `--start`, times count from minute 0.

If no path fits, there's no plan. With `--period 25`, the example gets this message:

    examples/boats.lesson: the lesson takes at least 28 min, but the period is 25 min
      These choices make a quickest path:
        1. At "How to explore density" (line 4), pick "Demonstration" (line 10).

    No plan was printed: the lesson doesn't fit the period.

## Rare rules and their limits

### Lists of concepts

These rules apply alike to `prior:`, `needs:`, `teaches:` and each `--prior`, but not to titles or notes.

- **A comma ends a name, unless it's inside brackets.** Any of `(`, `[` and `{` opens a bracket, and any
  of `)`, `]` and `}` closes the innermost one, so `pairs (x, y)` and `[0, 1)` are one name each.
  `(x,y)` and `(x, y)` are different names. A closing bracket with none open is ordinary text, and a
  bracket that's still open at the end of its list is a syntax error.
- **Nothing else keeps a name whole.** `"Yes, Virginia"`, `<x, y>` and `]0, 1]` are two names each, and
  full-width brackets don't help. So teaching `]0, 1]` and `]2, 3]` meets a need for `]0, 3]`. Write
  `(0, 1]` instead.
- **Outside brackets, a comma between two decimal digits is a syntax error.** They may be of any script,
  even mixed, as in `1,000` and `१,०००`. `²` and `½` aren't such digits, so `m²,3D shapes` is two names.
- **A comment needs a line of its own.** A `#` that comes first in a list, or right after a space or a
  comma, is a syntax error, unless a digit from 0 to 9 follows it directly. Any other `#` is part of a
  name, as in `C#` and `lab #2`, and `//` starts no remark. So `prior: mass# not volume, density` and
  `prior: mass // not volume, density` both declare `density`.
- **A keyword needs a line of its own.** Any keyword but `end` is a syntax error if it comes first in a
  list, or right after a space or a comma, and is followed by a colon, as in
  `teaches: buoyancy, needs: mass`. That holds in any capitals, inside brackets, and with spaces before
  the colon. A keyword that has no colon, or is joined to what's before it, isn't noticed. So
  `basic needs`, `footnote: style`, `buoyancy;needs: mass` and `buoyancy (needs: mass)` are one name each.
- **Pasted text is made plain** before any other rule. The curly quotes U+2018 and U+2019 count as `'`,
  and U+201C and U+201D as `"`. A soft hyphen (U+00AD) or a zero-width space (U+200B) is dropped. The
  plan and the messages show a name in this form. Other look-alikes, such as dashes and primes, stay
  different.

### Slips in marking a card as optional

- **A card's title that ends in `(optional)` is a syntax error,** even if the card is optional. Capitals
  and invisible characters make no difference. Titles of lessons, choices and options may end so. Other
  wordings, such as `Clip [optional]` and `Clip (optional).`, aren't noticed, and later cards may count
  on such a card.
- **An `option:` of yes or no is a syntax error if it ends a card and is indented further than that
  card's `card:` line,** since it was probably meant for `optional:`. Further means the same leading
  spaces and tabs, and then more, so a real choice of Yes and No still works. The slip isn't noticed with
  no indentation, with no-break spaces, or where one line starts with a tab and the other with spaces.
  There, inside a choice, it adds an option.

### Messages

If no card teaches a concept, but a name that's taught or already known nearly matches it, the gap's hint
suggests that name. It looks at the first characters that differ. If those are the same in lower case, it
says `Capitals matter.` Otherwise it gives their codes, with the suggestion's first:

    No card teaches it. Did you mean "µm"? It has U+00B5 where this has U+03BC.

Names nearly match if Unicode's case folding makes them the same, as it does `ﬂ` and `fl`. Other
look-alikes, such as a Latin and a Cyrillic `a`, get no suggestion.

The message for a lesson that doesn't fit takes the first of any options that tie, and says so if its
path leaves optional cards out. Gaps are looked for even on paths that are too long. If a lesson has gaps
and nothing fits, both are reported, gaps first.

### The command line

`--start` is on a 24-hour clock. It has one or two digits from 0 to 23, a colon, and two digits from 00
to 59. In a plan, `0:00` follows `23:59`.

Messages go to standard error. The exit code is 0 for a plan, and 1 for gaps or a lesson that doesn't
fit. It's 2 for syntax errors, an unreadable file or a wrong command line, and 3 if the plan couldn't be
written.

## What's proved, and what's only tested

What's proved holds for every input, in any run that finishes. The proofs don't rule out running out of
memory or stack, or a total of minutes that overflows 64 bits, which stops the program.

**The proofs cover what's worked out, but not how it's put into words.** So it's only tested that the
times, marks and choices that you read are the ones that were worked out.

**Gaps** (src/gaps.stet, src/report.stet). It's proved that a plan is printed only if, on every path, each
concept that a card needs is prior knowledge or was taught by an earlier card. The check always ends, and
finds every gap and only real ones. The choices found for a gap lead to its card without teaching the
concept. The cards found for its hint are exactly those that teach the concept.

It's only tested that each gap is listed once, in the file's order, and that "Did you mean" is right.

**Times** (src/timing.stet, src/period.stet, src/schedule.stet). These things are proved:
- No path is quicker than the shortest time or slower than the longest, and some path takes each.
- The period is the last `--period`, or else the file's, and is from 1 to 1440 minutes.
- A lesson is refused for its length exactly when no path fits. The path found for the message is a
  quickest one, takes the time given, and does no optional card.
- A card or an option on a path that fits gets a latest time. You can still finish from that time, and
  from a minute later you can't. Any other gets the minutes by which the quickest path through it runs
  over. A path through an optional card is one that does it.

It's only tested that the plan asks for those times with the right period, and turns them into the right
clock times. So are reading `--start`, refusing one that has no period, and taking the first of a tie.

**Reading a lesson** (src/parser.stet, src/concept_list.stet). These things are proved:
- If a file is accepted, only its blank lines and comments were skipped. The lesson has just the file's
  cards, choices and options, in order, with their lines, minutes, concepts and notes, and whether each
  card is optional.
- A file is refused for two `minutes:` on a card, two `period:` lines, or a `prior:` or `period:` after a
  card or a choice. It's refused for an `optional:` that isn't yes or no, or that follows a yes on the
  same card, and for either slip in marking a card as optional.
- A file's lists are split at just the commas outside brackets. A list is refused if it leaves a bracket
  open, or breaks the rule about digits, comments or keywords.

These things are only tested:
- A correct file or list is accepted, including titles and options that only resemble a slip.
- A second `optional:` after a no is refused.
- The file is read, and each line is tidied and split into a keyword and a value.
- Pasted text is made plain, a title's invisible characters are ignored, and the Unicode library counts
  the right characters as digits.
- `--prior` is read as a file's list is, and gives the right concepts.
- Syntax errors have the right words and lines, and the right number of them is reported.

**Printing** (src/plan.stet, src/paper.stet). It's proved that laying out the plan passes over no card,
choice or option, and keeps their order, and that breaking it into pages loses no row.

It's only tested that each of them gets any rows, that nothing extra is printed, and that just the
optional cards are marked. So are wrapping, the size of a page, and where pages break.

**Exit codes** (src/main.stet). Once the file and the command line are accepted, it's proved that a lesson
that has no gap and fits any period gets its plan, with code 0, or 3 if it can't be written. Any other
gets code 1, with a message for each gap and one if it doesn't fit. It's also proved that syntax errors
give code 2, and that apart from `--help`, code 0 means that the plan was written.

The order of the messages is only tested, as is code 2 for an unreadable file or a wrong command line.

**Speed** is only tested. The check doesn't list the paths, so 100 choices take a few milliseconds.
test/large.sh tries 20,000 choices, options and optional cards, 1,000 choices inside one another, and a
list of 100,000 names. Each gap takes one more pass over the lesson, so 20,000 gaps among as many cards
take a few seconds. A gap also lists every choice and optional card on its way, so 2,000 gaps among as
many of those make 100 MB of messages.

To run the checks, use `stet prove` and `stet test --scripts`. The command's tests are in src/main.tests
and, by topic, in src/command/. Besides their examples, they draw random lessons, and compare each whole
plan or rejection with what walking every path gives. src/concept_list.tests compares random lists with
a model of the rules above.
