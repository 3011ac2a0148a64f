# Notes

## Rules that must always hold
A path is a pick at each choice that I reach, and a decision to do or skip each optional card.

1. If my plan prints, then whichever options I pick and whichever optional cards I do or skip, my
   students are never asked to use a concept that they didn't already know and that no earlier card
   taught them. That goes for a path that's too long for the period, too.
2. A lesson with no gap is never rejected for one, and a lesson with gaps has each of them reported.
3. A rejection names the card, its line and the missing concept, and if I follow its choices I really
   do reach that card without the concept. They include the optional cards to skip.
4. No path is shorter than the shortest time or longer than the longest, and some path takes each.
5. The plan shows every card and every option that I wrote, in order. A line that can't be
   understood is reported, and never skipped.
6. Dozens of choices or optional cards are checked promptly, with or without a period, though they
   make trillions of paths.
7. A need is met only by that whole name, taught earlier or declared as prior knowledge, and never by
   pieces of other names. In a list that's accepted, each comma outside brackets ends a name, and none
   of those is between two decimal digits of any script. Nor does that list have a keyword other than
   `end` that comes first or right after a space or a comma, and is followed by a colon.
8. A list means the same under `prior:`, `needs:` and `teaches:`, and in `--prior`.
9. If I pick an option or end a card by its printed time, some way through the rest of the lesson
   finishes within the period. A minute later, none does.
10. An option or an optional card is marked too long, or a lesson is refused for its length, exactly
    when no path through it fits. A path through an optional card is one that does it.
11. A card whose printed title ends in `(optional)` really is optional, so skipping it never causes a gap.
12. An `option:` of yes or no that's indented under a card is a syntax error, and never adds a path.

## Other rules
- All syntax errors are reported in one run, and gaps aren't looked for until there are none. But once
  a card has a line that can't be read, its missing or repeated `minutes:`, or its repeated
  `optional:`, waits for the next run.
- One mistyped line may bring further errors. `choice A` with no colon also gets errors for its
  options and its `end`, which go away when it's mended.
- An `option: yes` or `option: no` under a card gets the suggestion of `optional:` even outside a choice.
  It brings no further errors, for the card's later lines or for the choice's number of options.
- A gap is reported once for each card and concept, in the file's order, with one way to expose it.
  Its hint names every card that teaches the concept, in the file's order.
- A refusal for length says that optional cards are left out if the path that it lists has one, even
  of 0 minutes. It doesn't name them.
- Runs of spaces make no difference to a name, and nor does typing an accent as one character or two.
  A blank or repeated name in a list is dropped.
- A list with several faults gets one error. A remark is reported ahead of the others, and then the
  first keyword.
- A file has to be UTF-8, with LF or CR LF line ends. Control characters other than tabs, and marks
  that change the direction of text, are syntax errors, even in a comment.
- A card takes from 0 to 4,294,967,295 minutes.
- A file with no card and no choice is a syntax error.
- Choices nest up to 1,000 deep, and a deeper one is a syntax error. The plan stops indenting after
  8 levels.
- A card is split across pages only if it's taller than a page, counting the headings just above it
  and the ends of choices just below it.
- A `Pick by:`, `Too long:` or `End by:` row wraps as a note does, and always stays on the page with its
  heading or title. If no page could hold both, it stays with the last row of that heading or title.
- A period is written in digits alone, so `045` is 45, and `+45` and `45 min` are refused.
- If `--period` or `--start` is repeated, each value has to be correct, and the last one is used.
- The file's syntax errors are reported ahead of a `--start` that has no period, and that's reported
  ahead of any gaps.
- A period of 1440 minutes ends at the clock time at which it began, as in `9:05-9:05`.
