# Reviews

## 2027-01-08, at 6866a23
I read the library's code, and called `apply` from a scratch program with:
- About 150 texts written by hand: wordings of lists and ranges, prose and code that resemble references, Roman numerals and letters, both forms of chapters, and sorting with duplicates, CR LF, a byte order mark and two series.
- 60,000 generated documents with sorted notes and known targets. Every result had the right targets, order of first mention, lines and table, and a second run changed nothing. No document without a ring was refused.
- 60,000 generated sentences with ranges, suffixes and remarks, to look for refusals. One far-fetched one failed with `Ambiguous`.
- 40,000 notes, 40,000 chapters, and a line of 8 MB. Each took 3 s or less.

I found no bug in sorting. The bugs below use `renumber.markdown`. "/" between quoted lines is a blank line, and "+" is a single line break.

### Bugs
**1. After a footnote that begins with fenced code, prose and headings are skipped with no warning.**
````text
## 2 Usage

Run it.[^1]

[^1]: ```
    make
    ```

See section 2.

## 1 Setup

```sh
ls
```
````
- Right: "## 1 Usage", "See section 1." and "## 2 Setup", by rules 1, 4 and 6 of NOTES.md, since none of those lines is code. That's what comes out if the note's fence begins on the next line.
- Got: "## 1 Usage", "See section 2." and "## 1 Setup", with no problems. Two sections are numbered 1, the reference has lost its target, and Setup has no row.
- The same happens if the note is replaced by indented code that shows a fence, which is a line of four spaces and three backticks.

**2. A range whose ends are worded differently loses items with no warning.** Take "## 1 A" / "## 3 C" / "## 2 B" / "See §§1–§3."
- Right: a reference to A, B and C, which are now 1, 3 and 2, by SPEC.md's "same items", or at least a problem. Both "§§1–3" and "§1–§3" come out so.
- Got: "See §§1–§2.", with no problems, so B has dropped out. If B is deleted, the missing 2 isn't flagged.
- The same goes for "sections 1 through section 3" (in README.md's first style too), "Figure 1 through Fig. 3" and "§1–§ 3". The style has a pattern for each of those ends.

**3. Valid Markdown with no fence is refused for an unclosed one.** This has a Python traceback as indented code:
```text
It fails:

    print(a[0] / b)
          ~~~~~^~~
    ZeroDivisionError
```
- Right: the text as it is. Tildes inside indented code don't open a fence, and README.md keeps `UnclosedFence` for code that never ends.
- Got: "the code fence on line 4 is never closed".

### For the owner to decide
These follow the written rules, but could hurt a user. None reports a problem, unless it says so.
- **A quantity after "to" or "and" is renumbered.** Under the headings 2, 3, 1, "Cut the notice in section 2 to 3 days" becomes "section 1 to 2 days", and "section 2, and 3 people agreed" becomes "section 1, and 2 people agreed".
- **File names are renumbered.** `![Figure 2: Weir](<Figure 2.png>)` / `![Figure 1: Mill](<Figure 1.png>)` comes out with the two pictures swapped. So does `<img src="Figure 2.png">`.
- **A label's second line can be taken for a heading,** despite `starts_paragraph`. In README.md's first style, "[1]: Smith, Mills, London," + "1990. Page 4." has its year changed to 2, which only the table shows. "[1]: See section" + "1.1 for more." is reported as a duplicate of section 1.1, and that section's references are marked.
- **Common wordings keep an old number,** which may now be another item's: "[1, p. 4]", "[1; 2]", "section \*\*2\*\*", and the 3 of "sections 1 above and 3 below". A range between two links, or "Section 1 to Section 3, inclusive", only has its ends updated.
- **Sorting moves what a reader wouldn't call a part of the last note** into the middle of the list: a centered "CHAPTER II" or a paragraph with an indented first line, even after a blank line, and an underlined heading, `---` or `</div>` straight after the note.
- **A named footnote splits a list.** "[^1]: a" / "[^x]: b" / "[^2]: c" can still read 2, x, 1 when it's sorted.
- **Two leftover notes that mention each other fail the whole call,** when it sorts (the open question in NOTES.md). The message, "line 4 would be read differently once it's renumbered", doesn't hint at a ring.
- **A chain of notes that nothing above mentions is slow to sort,** as README.md says: 4,000 notes, in 94 KB, took 48 s.

## 2027-01-08, a second review, at 8c9eedc
The code is the same, so the bugs above are still open. I read it, and tried what that review didn't, through the demo and a scratch caller:
- About 150 texts written by hand: Markdown's tables, HTML and underlined headings, styles in other languages, words that look like Roman numerals or letters, and other ways to number headings.
- 6,000 generated sentences, each spaced or wrapped in ten ways, with tabs, quotations, CR LF and no-break spaces. Bug 1 was the only difference.
- 20,000 generated lists of ranges with known answers, in all four kinds of numerals, four languages and three marks, with missing and duplicated labels. All were right.
- Twelve kinds of large text, at two sizes up to 1.3 MB, such as duplicates, paired captions, lettered headings and named chapters. The slowest took 1.5 s.

### Bugs
None of these reports a problem. Bugs 1 to 3 use `renumber.markdown`, and their text follows "## 2 A" / "## 3 B" / "## 1 C" and a blank line.

**1. A percentage or an amount is changed if a tab or a no-break space comes before it.** Take "- Rent is in section 2 and" + a tab and "3% is added."
- Right: "section 1 and" + "3% is added.", by NOTES.md's rules 5 and 8 and its rule on percentages. That's what comes out on one line, or with spaces for the tab.
- Got: "section 1 and" + "2% is added."
- The same goes for a numbered clause in README.md's first style, and for ">Rent is in section 2 and" + ">3% is added." With U+00A0 before the amount, "section 2 and 3,500" becomes "section 1 and 2,500".

**2. After fenced code that's commented out, prose and headings are skipped.** This is like the earlier bug 1, with neither a footnote nor indented code.
````text
<!-- ```sh
make
``` -->

See section 2.

## 9 D

```sh
ls
```
````
- Right: "See section 1." and "## 4 D", by rules 1, 4 and 6, since those lines are outside both the comment and the code.
- Got: all of this unchanged, so the reference to A now points to B.

**3. A lone backtick in a table hides references, up to a backtick in a later row.**
```text
| Key | Use |
|-|-|
| ` | Console, see section 2 |
| `q` | Quit, see section 2 |
```
- Right: "section 1" in both rows, by rule 1. A code span can't leave its cell, so neither is code.
- Got: "Console, see section 2", which now points to B, and "Quit, see section 1".
- It also happens after an underlined heading: "The \` key" + "=====" + "See section 2 and \`x\`." keeps its 2.

**4. A pattern with an accent misses the same word with a combining accent.** Take headings with the label `{n}. ` and the reference `sección {n}`, with ó as U+00F3. The text is "2. A" / "1. B" / "Véase la sección 2.", with ó as "o" and U+0301.
- Right: "sección 1", as with U+00F3. README.md says that the encoding of accents doesn't change a reference's numbers.
- Got: "1. A" / "2. B" / "Véase la sección 2.", which now points to B.

**5. Some words aren't matched in capitals.** Take bug 4's headings, the reference `şekil {n}` and the text "ŞEKİL 2."
- Right: "ŞEKİL 1.", since README.md says that case doesn't matter. "РАЗДЕЛ 2" is updated for `раздел {n}`.
- Got: "ŞEKİL 2.", which now points to B. So it is with "FUSSNOTE" for `Fußnote`, and "ΣΧΗΜΑ" for `σχήμα`.

### For the owner to decide
These follow the written rules, but could hurt a user. None reports a problem. Those that give no headings have the ones above.
- **Headings such as "1.0" lose their outline.** In README.md's first style, 1.0, 1.1, 2.0 and 2.1 become 0.1, 0.2, 0.3 and 0.4. A paragraph that begins "3.5 million people" is a heading too, and became "1.1 million people".
- **Only the first number that's left out of a list is judged.** Under the headings 1, 2, 4, 3, "section 1, 2, 3 for more", "sections 1; 2; 3" and "section 1, 2–3 for more" keep a 3 that's now another section's. README.md reads as if a number straight after a comma were noticed.
- **Words are taken for Roman numerals and letters.** With the first two items swapped, "In this chapter I argue" becomes "chapter II argue", "clause ii, i.e. the fee" becomes "clause i, ii.e. the fee", and "exhibit B, A. Smith's letter" becomes "exhibit A, B. Smith's letter".
- **A range of percentages isn't taken for a quantity.** "section 2 and 1–3% of cases" becomes "section 1, 3 and 1–2% of cases".
- **A comment in `<pre>` can be a heading.** "# 4 workers" becomes "# 1 workers", and the real headings become 0.1, 0.2 and 0.3.
- **A footnote named `[^1-2]` is read as a range.** If notes 1 and 2 swap, it and its label become `[^2, 1]`.
- **More wordings keep an old number:** the 3 of "sections 1, S2 and 3", of `sections 1[^1] and 3` and of `sections 1 ([Fees](#fees)) and 3`, the 2 of "Figures 1(a,b), 2 show", `section&nbsp;2`, `Section [2](#a)`, "Fig.1", and "chapter IIA" in Roman numerals.
- **"[1]—[3]" and "[1] – [3]" only have their ends updated,** and came out running from 2 to 1.
