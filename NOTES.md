# Notes

## Rules that must always hold
1. Every reference points to the same items after renumbering as before, in the same order and with the same suffixes.
2. A reference to a missing or duplicated label is flagged and marked, and never acquires a target.
3. Renumbering the result changes nothing.
4. Headings are numbered by depth, notes by first mention and figures by position. In a series that's numbered by chapter, every item's number agrees with the chapter where it stands, and each chapter counts from 1 with no gap or repeat. No two items of a series share a number, unless they restart and are in different chapters.
5. Nothing in the document changes but the numbers in its labels and references, what joins them, and the order of notes that are to be sorted. File names and amounts, as README.md describes them, come out as they were written.
6. The table has every label's old and new number.
7. No text or style makes a call panic or loop forever.
8. Where a clause's lines are wrapped doesn't change what its references point to. A line that reads as a label or as an item of a list isn't a part of the clause (see Wrapping).
9. An image and its caption always come out with the same number.
10. A reference to a restarting series never reaches a chapter that it neither stands in nor names.
11. When a series has `sorts_notes`, each of its lists comes out in rising order. Every note keeps its own text and stays in its own list, and no line is lost or repeated.

## Other rules
These are the rules that neither SPEC.md nor README.md gives.

**Labels**
- Lines end at a line feed, so a text with only carriage returns is one line.
- A heading with no number is only known by its depth marker, and is left alone. To have it numbered, give it any number that's unused and outside every range, such as 0.
- A skipped level counts as 0, so a third-level heading straight after 1 is 1.0.1. With depth markers, the shallowest numbered heading is the first level.
- Duplicated labels are each flagged, and each gets a number of its own.
- With `pairs_captions`, pairs are made from the top down, for tables as for figures. A pair's row, and its flag if it's a duplicate, are at its first line. Two images, or two captions, are duplicates. So are an image and a caption that the rest of a wrapped caption parts.
- 03 is the same number as 3, but is never III or C. A number too large for an Int never makes a label.
- If several patterns match, a label goes to the first series, and a reference to the longest match and then to the first series.

**Lettered labels**, such as 3a
- A lettered label isn't an item. It's a reference to item 3, and is updated or marked like one. That goes for "## 2d graphics" and "## 1990s" too. It never begins a chapter or names one.
- A heading's 3A, 3bis or 3(a) may be a word, as in "3D printing". It's treated like 3a if the text refers to it, or to another such heading with the same number. So a reference to 3A brings in 3B, and those bring in 5A or 5B, with the rest of 5's. The others are left alone. This is decided for the whole document, even in a restarting series.
- With `starts_paragraph`, the rule for the line after a note's or a caption's label holds even if that label or the heading is lettered.

**Mentions**
- Any unmarked reference is a mention, even "see note 5" or one inside another note. With `by_chapter`, one from another chapter isn't, even if it names the item's chapter.
- With `sorts_notes`, positions are those of the sorted text, as mentions are. So a figure whose caption is in a note may get another number than it would without sorting.

**Chapters**, with `by_chapter`
- A subheading that comes before the first chapter is in chapter 0.
- A row's `chapter` is written as its heading's new number is, so it may be II where the figure is 2.1.
- A prefixed range only passes over a chapter with no items if both its ends have a dot. So 1–3 still misses a 2, and 1.1–3.2 a 3.1.
- A list names a chapter as a whole, past any remarks and lone suffixes, as in "notes 1 (left) and 2a–c of section 3". A remark just before the "of" prevents it, and so does a number that's left out of the list, as in "note 1, 2 of section 3".
- The headings' list is taken whole too. It points to exactly one heading if all its numbers point to the same one, so "section 2(a)–2(c)" does, and "sections 2 (Fees) and 3" and "sections 2.1 and 2.2" don't.

**Lists of notes**, with `sorts_notes`
- A ring of notes may be refused even though a note that mentions itself would give it an order, as in "[1]: [2]", "[2]: [1]" and "[3]: [3] [1]".
- A heading is never a part of a note, however deeply it's indented, and even if it's lettered or has only a depth marker. Any other series' label, or a lettered one such as "[3a]:", is like any other text.
- A paragraph is as deeply indented as its first line. Only spaces and tabs count, and a tab goes on to the next multiple of 4.
- A note takes in the whole of a fenced block that begins in it, blank lines and all, and both halves of a paired image and caption.
- The line break after a note stays where it is, as does a byte order mark.

**Code**, with `skips_code`
- A line that's indented by four columns can't be a heading with depth markers, even in a list or a note.
- An item's text begins one column after its marker, and a footnote's four columns in, however long its label is. For telling what's indented code, either ends at the first line that's indented less.
- A fence opens on a note's first line after any label such as "[^1]:", "[^weir]:" or "[1]:", whatever the style's own labels are. Its closing fence may be indented like the note's text, or like the first line of its code.
- A code span that opens in indented code or in a comment has to close in it, or it hides nothing. A fence that opens in a quotation has to close in it, or the call fails with `UnclosedFence`.

**Styles that are refused**
- A mark can't begin with a numeral of one of the style's series, as XXX does beside Roman numerals.
- None of the `chapter_words` can be blank or a dot, or have a digit.

**Where a list begins and ends**
- A reference can't begin inside a word, and a combining accent is a part of its word.
- A list that nothing closes is read whole if it ends its clause. Otherwise it stops after its last conjunction, so "in sections 3 and 4, 25 people" leaves the 25 alone. With `{list}` and no conjunction, it takes every number.
- A list goes on past a remark in parentheses if a conjunction follows, as in "figures 3 (left) and 4", or the rest of a range does, as in "sections 2 (Fees) through 4" or "§2 (Fees)–§4". If a comma follows, the list needs `{list}`, and a later conjunction, another remark or the end of its clause. Where it stops is decided at each remark, without looking past it. So "section 1, 2 (Fees) through 4." stops at the 1, and its 2 is a doubtful number.
- Other words end a list, and so do a file's name and a remark with parentheses inside it. A name's suffix may have dashes, as in "Figure 2a-c.png", and its extension ends at anything but a digit, an accent or a letter that has a case.
- An amount ends a list that nothing closes if it has white space before it, with or without a quotation's ">". So "notes 1 and 99,100" only refers to note 1. An amount straight after a singular's word doesn't end a range either, as in "§1–§2%". A singular's word is whatever comes before a `{n}` that nothing closes, even "§".

**Wrapping**
- A reference doesn't wrap across a blank line, into a quotation, into a heading, from one item of a list to the next, or onto a line that reads as a label.
- With `starts_paragraph`, a number that begins the line after a heading isn't a label if one of the heading's references wraps onto it. A label with words of its own, such as "Section 3.", still is.
- After a line that ends in a word such as "section", a list's first number, or one that's out of turn, is read as a wrapped reference. So is a list's first dash after a digit, unless the style has `skips_code`. A colon or a blank line prevents both.

**Doubtful numbers**, in a list that nothing closes
- A number that's left out is only judged if just one separator, with any spaces, parts it from the list's last number or suffix, in the same block, and if it isn't an amount. Any of Unicode's dashes, or a run of them, counts, whatever the style's `dashes` are.
- The parts of an amount after a singular's word are all the numbers that bare commas join. They're judged in the chapter where they stand.
- Neither kind is reported if it stands for the same label before and after renumbering, or for none both times, as a marked one does. One that was duplicated is reported.
- The last entry of a `{list}` with commas and no conjunction is reported if it's given a new number, and its clause doesn't end straight after it. So it is in "sections 2, 4 (Terms).", where a remark comes first.
- A range is judged and reported by its first number. The line is that number's.

**Reading a range**
- A range is read by the old numbers, so "3–5" is whatever is labeled 3, 4 and 5, wherever those now stand. It's flagged and marked for the numbers inside it that are missing or duplicated, and the rest of it is updated.
- A range such as 1.3–2.2 covers the labels between its ends that are no deeper than its end, apart from those that contain its end. A number with no label isn't missing from a range that covers something under it, so 1.1–3.1 needs no label 2 if there's a 2.1.
- A range that runs backward, or ends shallower than it starts, may be an abbreviation, as 21–3 and 2.1–3 may. It's flagged as unclear, and marked.
- After a `{n}` that nothing closes, an em dash, or a dash with a space on each side, doesn't make a range, even if it's one of the style's `dashes`.
- "[3]–[5]" and "section 3 through section 5" are ranges, but "from section 3 to section 5", "between sections 3 and 5" and "section 3 – section 5" are two references each.
- A range's two ends may have any of their series' wordings that nothing closes, as "§§1–§3" and "Figure 5 through Fig. 7" do. The list then goes on as it would after its second end alone, so "§§1–§3, 4 people" leaves the 4 alone.

**Breaking a range up**
- A list isn't sorted, so a range can come out as "3, 1 and 2". A line break beside its dash is removed.
- A suffix or a remark stays straight after its number, so the "2(b)" of "2(b)–4" may come to stand alone. Where commas wouldn't carry the list past a remark, one becomes a conjunction, as in "section 4 (Fees) and 2 and 5".
- If its ends are whole references, the first number keeps the first end's words, and the others take the second's, with any line break among them. But one that names a chapter stays one list, so "note 1 through note 3 of section 2" may become "note 3, 2 and 1 of section 2".
- Lines in the table and the problems are those of the text that was passed in, even if a line break has gone.
