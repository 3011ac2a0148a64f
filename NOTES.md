# Notes

## Open questions
- **Are `Density` and `density` one concept?** SPEC.md doesn't say. They're two here, because `CO`
  and `Co` are, and taking two concepts for one could print a plan that has a gap.
- **May a card need what it teaches itself?** Not unless it's already known: a need is what students
  know when the card starts.

## Rules that must always hold
1. If my plan prints, then whichever options I pick, my students are never asked to use a concept
   that they didn't already know and that no earlier card taught them.
2. A lesson with no gap is never rejected for one, and a lesson with gaps has each of them reported.
3. A rejection names the card, its line and the missing concept, and if I follow its choices I really
   do reach that card without the concept.
4. No path is shorter than the shortest time or longer than the longest, and some path takes each.
5. The plan shows every card and every option that I wrote, in order. A line that can't be
   understood is reported, and never skipped.
6. Dozens of choices are checked promptly, though they make trillions of paths.
