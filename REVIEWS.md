# Reviews

## 2027-01-06, of f6e8b5d: no bug found

### What I tried, on the built program
- 20,000 random lessons with nested choices, optional cards, 0-minute cards, ties, periods and starts,
  against a separate model that lists every path. Each time, deadline, `Too long:`, gap and refusal
  agreed, and following a rejection's choices always exposed its gap.
- 1,500 plans with wide characters, accents, emoji and titles taller than a page. None lost a
  character, overran its page, or left a time alone at the top of one.
- `optional:` blank, repeated, misspelled and misplaced. Odd line ends, invisible characters, UTF-16,
  two files joined, a link, a folder, a full disk, bad options, and a plan piped back in.
- 1,000 nested choices, 200,000 optional cards, the most minutes, and a word of 3 MB. Each took less
  than a second.

### For the owner to decide
Each of the first three prints a plan, with exit code 0, for a lesson that has a gap.

1. **Only 0 to 9 count as digits around a comma.** With `teaches: counting to १,००,०००`, a later
   `needs: counting to १,०००` is met by the pieces `counting to १` and `०००`, and the plan shows the
   number as `१, ०००`. Arabic-Indic and full-width digits do the same, while `1,000` is refused.
   Should every script's digits count? NOTES.md's rule 7 suggests so.
2. **Some remarks still become prior knowledge.** `prior: mass# not volume, density`,
   `prior: mass #2 is next week, density` and `prior: mass // not volume, density` each declare
   `density`. You accepted the limit on `#`, but `//` hasn't come up.
3. **Only `(`, `[` and `{` keep a name whole.** `teaches: Map<K, V>, Pair<A, B>` meets
   `needs: Map<K, B>`. So it goes with `]0, 1]`, full-width brackets and quotes:
   `teaches: "Yes, Virginia", "No, thanks"` meets `needs: "Yes, thanks"`. You accepted the limit on
   brackets, but quotes haven't come up.
4. **An optional card can't build on another** (NOTES.md's open question). It's rejected even with both
   in one option, unless the first loses its `optional: yes`.
5. **A rejection lists every optional card on the way to each gap,** even those that have nothing to do
   with it. 60 optional cards with a gap each make 147 KB of messages, and 2,000 make 98 MB. The one
   card that matters can be hard to spot in the list, though the hint names it.

## 2027-01-06, of 0069f86, a second look: no bug found

### What I tried, on the built program
- 3,000 random lessons with no optional card, against a build from before that ticket (35d8bbf), and
  again with `optional: No` on every card. Each plan and rejection was the same, byte for byte. In the
  1,814 plans, no page was blank or misnumbered, and a card was split only where NOTES.md allows it.
- 10,000 lessons with lines dropped, repeated, swapped, added or cut short, against a separate model of
  the syntax. Just the malformed ones got syntax errors. With damaged bytes too, none caused a panic.
- 144,588 non-ASCII characters, each in a name. Each matched its decomposed form, and meant the same in
  `--prior` as under `prior:`.
- The 24 given cases, odd file names, closed standard streams, and option values that start with a dash.
- 20,000 cards inside 1,000 choices, 50,000 unmet needs on a card, 500,000 bad lines, and runs of 200,000
  accents, flag letters or joined emoji. Each took less than two seconds.

### For the owner to decide
The first review's five questions still stand. In each of the first three below, an easy slip gets a plan
with exit code 0. The file is read by README.md's rules, so I don't call them bugs.

1. **`option: yes`, mistyped for `optional: yes`, adds an option if the card is inside a choice.** Take a
   lab of 50 minutes and then a clip with that slip, or a demo of 48, and `--period 45`. Spelled right,
   the lesson is refused. Mistyped, it prints an empty `Option 1B: yes` and a shortest time of 0 min.
   Should an `option:` that's indented under a card be refused?
2. **A title that ends in `(optional)` prints just as an optional card's does, but the card is counted on.**
   `card: Clip (optional)`, with no `optional:` line, meets a later card's need and adds to the shortest
   time. A teacher who skips it, as the paper invites, hits a gap. Should such a title be refused?
3. **A second keyword on a list's line becomes part of the list.** `teaches: buoyancy, needs: mass, density`
   needs nothing, and teaches `density` to later cards. `teaches: density, optional: yes` leaves the card
   required. Should a keyword and its colon be refused in a list?
4. **Some rejections give no clue to their cause.** README.md says that look-alikes stay different, but:
   - With `prior: µm` (U+00B5), a need for `μm` (U+03BC) gets `Did you mean "µm"? Capitals matter.`,
     though no capital differs. So it goes with the `ﬂ` of a pasted `ﬂoating`.
   - With an invisible U+2060 or U+FEFF in `prior: mass`, a need for `mass` is told to list it there.
   - Chinese and Arabic commas don't end a name, so `prior: 质量，体积` doesn't meet a need for `质量`.
5. **Hebrew or Arabic text that has a direction mark (U+200E, U+200F or U+061C) is refused,** even in a
   title or a comment, as NOTES.md says. Pasted text often has them, and the teacher can't see them.
6. **A page that starts inside an option doesn't say which.** Only the `|` in the margin shows that its
   first cards belong to one. Should the page's top name the option?
