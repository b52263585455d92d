# Reviews

## 2027-01-08, at 6866a23
I read the library's code, and called `apply` from a scratch program with:
- About 150 texts written by hand: wordings of lists and ranges, prose and code that resemble references, Roman numerals and letters, both forms of chapters, and sorting with duplicates, CR LF, a byte order mark and two series.
- 60,000 generated documents with sorted notes and known targets. Every result had the right targets, order of first mention, lines and table, and a second run changed nothing. No document without a ring was refused.
- 60,000 generated sentences with ranges, suffixes and remarks, to look for refusals. One far-fetched one failed with `Ambiguous`.
- 40,000 notes, 40,000 chapters, and a line of 8 MB. Each took 3 s or less.

I found no bug in sorting. The bugs below use `renumber.markdown`. "/" between quoted lines is a blank line, and "+" is a single line break.

### Bugs
**1. After a footnote that begins with fenced code, prose and headings are skipped with no warning.**
````text
## 2 Usage

Run it.[^1]

[^1]: ```
    make
    ```

See section 2.

## 1 Setup

```sh
ls
```
````
- Right: "## 1 Usage", "See section 1." and "## 2 Setup", by rules 1, 4 and 6 of NOTES.md, since none of those lines is code. That's what comes out if the note's fence begins on the next line.
- Got: "## 1 Usage", "See section 2." and "## 1 Setup", with no problems. Two sections are numbered 1, the reference has lost its target, and Setup has no row.
- The same happens if the note is replaced by indented code that shows a fence, which is a line of four spaces and three backticks.

**2. A range whose ends are worded differently loses items with no warning.** Take "## 1 A" / "## 3 C" / "## 2 B" / "See §§1–§3."
- Right: a reference to A, B and C, which are now 1, 3 and 2, by SPEC.md's "same items", or at least a problem. Both "§§1–3" and "§1–§3" come out so.
- Got: "See §§1–§2.", with no problems, so B has dropped out. If B is deleted, the missing 2 isn't flagged.
- The same goes for "sections 1 through section 3" (in README.md's first style too), "Figure 1 through Fig. 3" and "§1–§ 3". The style has a pattern for each of those ends.

**3. Valid Markdown with no fence is refused for an unclosed one.** This has a Python traceback as indented code:
```text
It fails:

    print(a[0] / b)
          ~~~~~^~~
    ZeroDivisionError
```
- Right: the text as it is. Tildes inside indented code don't open a fence, and README.md keeps `UnclosedFence` for code that never ends.
- Got: "the code fence on line 4 is never closed".

### For the owner to decide
These follow the written rules, but could hurt a user. None reports a problem, unless it says so.
- **A quantity after "to" or "and" is renumbered.** Under the headings 2, 3, 1, "Cut the notice in section 2 to 3 days" becomes "section 1 to 2 days", and "section 2, and 3 people agreed" becomes "section 1, and 2 people agreed".
- **File names are renumbered.** `![Figure 2: Weir](<Figure 2.png>)` / `![Figure 1: Mill](<Figure 1.png>)` comes out with the two pictures swapped. So does `<img src="Figure 2.png">`.
- **A label's second line can be taken for a heading,** despite `starts_paragraph`. In README.md's first style, "[1]: Smith, Mills, London," + "1990. Page 4." has its year changed to 2, which only the table shows. "[1]: See section" + "1.1 for more." is reported as a duplicate of section 1.1, and that section's references are marked.
- **Common wordings keep an old number,** which may now be another item's: "[1, p. 4]", "[1; 2]", "section \*\*2\*\*", and the 3 of "sections 1 above and 3 below". A range between two links, or "Section 1 to Section 3, inclusive", only has its ends updated.
- **Sorting moves what a reader wouldn't call a part of the last note** into the middle of the list: a centered "CHAPTER II" or a paragraph with an indented first line, even after a blank line, and an underlined heading, `---` or `</div>` straight after the note.
- **A named footnote splits a list.** "[^1]: a" / "[^x]: b" / "[^2]: c" can still read 2, x, 1 when it's sorted.
- **Two leftover notes that mention each other fail the whole call,** when it sorts (the open question in NOTES.md). The message, "line 4 would be read differently once it's renumbered", doesn't hint at a ring.
- **A chain of notes that nothing above mentions is slow to sort,** as README.md says: 4,000 notes, in 94 KB, took 48 s.
