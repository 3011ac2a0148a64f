# Reviews

## 2027-01-06, of f6e8b5d: no bug found

### What I tried, on the built program
- 20,000 random lessons with nested choices, optional cards, 0-minute cards, ties, periods and starts,
  against a separate model that lists every path. Each time, deadline, `Too long:`, gap and refusal
  agreed, and following a rejection's choices always exposed its gap.
- 1,500 plans with wide characters, accents, emoji and titles taller than a page. None lost a
  character, overran its page, or left a time alone at the top of one.
- `optional:` blank, repeated, misspelled and misplaced. Odd line ends, invisible characters, UTF-16,
  two files joined, a link, a folder, a full disk, bad options, and a plan piped back in.
- 1,000 nested choices, 200,000 optional cards, the most minutes, and a word of 3 MB. Each took less
  than a second.

### For the owner to decide
Each of the first three prints a plan, with exit code 0, for a lesson that has a gap.

1. **Only 0 to 9 count as digits around a comma.** With `teaches: counting to १,००,०००`, a later
   `needs: counting to १,०००` is met by the pieces `counting to १` and `०००`, and the plan shows the
   number as `१, ०००`. Arabic-Indic and full-width digits do the same, while `1,000` is refused.
   Should every script's digits count? NOTES.md's rule 7 suggests so.
2. **Some remarks still become prior knowledge.** `prior: mass# not volume, density`,
   `prior: mass #2 is next week, density` and `prior: mass // not volume, density` each declare
   `density`. You accepted the limit on `#`, but `//` hasn't come up.
3. **Only `(`, `[` and `{` keep a name whole.** `teaches: Map<K, V>, Pair<A, B>` meets
   `needs: Map<K, B>`. So it goes with `]0, 1]`, full-width brackets and quotes:
   `teaches: "Yes, Virginia", "No, thanks"` meets `needs: "Yes, thanks"`. You accepted the limit on
   brackets, but quotes haven't come up.
4. **An optional card can't build on another** (NOTES.md's open question). It's rejected even with both
   in one option, unless the first loses its `optional: yes`.
5. **A rejection lists every optional card on the way to each gap,** even those that have nothing to do
   with it. 60 optional cards with a gap each make 147 KB of messages, and 2,000 make 98 MB. The one
   card that matters can be hard to spot in the list, though the hint names it.
