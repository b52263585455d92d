# Notes

## Open questions
- **Should the notes themselves be put in their new order?** SPEC.md only speaks of numbers, and plain text doesn't say where a note ends. So no text is moved, and a list of endnotes can come out as 1, 3, 2.
- **Should a rewritten list be sorted?** It isn't, since "figures 1–3 show the mill, the weir and the pond" depends on its order. So a range can come out as "3, 1 and 2".
- **What does a range mean once its items have been moved?** It's read by the old numbers, so "3–5" is whatever is labeled 3, 4 and 5, wherever those now stand.

## Rules that must always hold
1. Every reference points to the same items after renumbering as before, in the same order.
2. A reference to a missing or duplicated label is flagged and marked, and never acquires a target.
3. Renumbering the result changes nothing.
4. Headings are numbered by depth, notes by first mention and figures by position, and no two of a kind share a number.
5. Nothing in my document changes but the numbers in its labels and references, and what joins them.
6. The table has every label's old and new number.
