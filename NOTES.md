# Notes

## Open questions about the spec
- **What does the lookahead count?** Here it counts labels, and not lines or bytes, since only a
  label can settle another one.
- **Is a tie uncertain?** Sometimes the numbering is unbroken either way and no later label can
  tell, as when (h) and (i) end a section. The lookahead limit didn't force that choice, so it isn't
  marked uncertain.

## Rules that must always hold
1. Joining the pieces gives back my text exactly, however I split it into chunks.
2. No clause is renumbered. Each label in a path is spelled as it is in my text.
3. Within the lookahead, an outline with unbroken numbering beats one with gaps.
4. A choice that the lookahead limit forced is marked uncertain.
5. I'm warned about each skipped or repeated number.
6. A reference that happens to start a line doesn't become a clause.
