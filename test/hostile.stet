// Each of these repeats something that makes the reader look ahead and find nothing. One takes a
// fraction of a second, but would take minutes if the reader looked again each time.
import renumber { Series, Style }

const scraps: List<Text> = [
  "[^1]-[^1, 1]-",
  "[^1, ",
  "§1 (",
  "§§1 (a), ",
  "§§1 (a) to 1, ",
  "§1 (a)–",
  "§§1a, b, ",
  "section ",
  "1. notes\n",
  "a\n1. ",
  "## 1A a\n§1A\n",
  "§1–\n",
  "§§1–§1, ",
  "§1–§§1, ",

  "§1; 1 ",
  "§1,000",
  "§1,000 §1 ",
  "§1---",
  "§1a-b-",
  "\u{301}",
  "> ",
  " ",
  "#",
  "1.",
  "` `` ",
  "\\`",
  "\\`` ",
  "    ~~~a\n",
  "    ```\n",
  "    `\na\n",
  "- ",
  "[^a]: ",
  "<!--",
  "<!--\n",
  "<!-- ` -->",
  "<!--\n~~~\n-->\n",
]

const clauses = Series {
  name: "section",
  order: :by_depth,
  labels: [`{n}. `],
  references: [`§{n}`],
  starts_paragraph: true,
}

const notes = Series {
  name: "note",
  order: :by_first_mention,
  labels: [`[{n}]:`],
  references: [`note {n}`],
  by_chapter: :restarting("section"),
}

const chapter_scraps: List<Text> = [
  "note 1 of ",
  "note 1 of §1 ",
  "note 1 (a) and 1 in §1 (a) and 1 ",
  "1. a\n[1]:\n",
]

fn is_quick(scrap: Str, style: Style) -> Bool {
  text = scrap.repeat(400_000 / scrap.size)
  started = Clock.monotonic()
  _ = renumber.apply(text, style)
  if Clock.monotonic() - started <= 20s { return true }
  Log.line("repeating {scrap} is too slow")
  false
}

fn main() -> u8 {
  book = Style { series: [clauses, notes] }
  are_quick = scraps.all(scrap => is_quick(scrap, renumber.markdown))
    and is_quick("1. a, and\n", Style { series: [clauses] })
    and chapter_scraps.all(scrap => is_quick(scrap, book))
  if are_quick { 0 } else { 1 }
}
