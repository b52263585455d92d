// Series whose numbers begin again at 1 in each chapter.
import renumber { InvalidStyle, Row, Series, Style }
import ./helpers { book, in_book, outcome, with_series }

test "a reference points into the chapter where it stands" {
  text = "1. A / Weir [2], mill [1]. / [1]: Mill / [2]: Weir / "
    + "2. B / Pond [1], race [3], leat [2]. / [1]: Pond / [3]: Race"
  expect in_book(text)
    == "1. A / Weir [1], mill [2]. / [2]: Mill / [1]: Weir / "
      + "2. B / Pond [1], race [2], leat [??2]. / [1]: Pond / [2]: Race"
      + " ¦ line 11: refers to note 2, which is missing"
}

test "labels are only duplicates within one chapter" {
  expect in_book("1. A / See [1]. / [1]: a / [1]: b / 2. B / See [1]. / [1]: c")
    == "1. A / See [??1]. / [1]: a / [2]: b / 2. B / See [1]. / [1]: c"
      + " ¦ line 3: refers to note 1, which is labeled more than once"
      + " ¦ line 5: note 1 is labeled more than once"
      + " ¦ line 7: note 1 is labeled more than once"
}

test "a heading's own line is in its chapter, and a row gives that chapter" {
  text = "[7]: a / 5. A [7] / [8]: b / [7]: c"
  expect in_book(text) == "[1]: a / 1. A [1] / [2]: b / [1]: c"
  expect renumber.apply("[7]: a\n\n5. A\n[7]: c", book).table[1..] == [
    Row { series: "note", old_number: "7", new_number: "1", line: 1, chapter: "0" },
    Row { series: "note", old_number: "7", new_number: "1", line: 4, chapter: "1" },
  ]
}

test "a range is judged within its chapter" {
  expect in_book("1. A / [3] [1–5] / [1]: / [3]: / 2. B / [2]: / [4]:")
    == "1. A / [1] [2, ??2, 1, ??4–??5] / [2]: / [1]: / 2. B / [1]: / [2]:"
      + " ¦ line 3: refers to note 2, which is missing"
      + " ¦ line 3: refers to note 4–5, which is missing"
}

test "prefixed numbers are converted, and a lettered label stays with its chapter's item" {
  expect in_book("1. A / [1.1]: / 2. B / [2.1–2.2] / [2.1]: / [2.2]: / [2.2a]:")
    == "1. A / [1]: / 2. B / [1–2] / [1]: / [2]: / [2a]:"
}

test "the count is in the series' own numerals" {
  style = with_series(book, "note", series => series.numerals = :lower_roman)
  expect outcome("1. A / 2. B / [iv–vi] / [iv]:", style)
    == "1. A / 2. B / [i, ??v–??vi] / [i]: ¦ line 5: refers to note v–vi, which is missing"
}

// Puts a sentence on line 9, in the first of two chapters. There notes 1 and 2 change places. The
// second was section 1, and its notes 1, 4 and 5 become 3, 2 and 1.
fn in_first_chapter(sentence: Str, style: Style = book) -> Text {
  text = outcome(
    "2. A / Weir [2], mill [1]. / [1]: Mill / [2]: Weir / {sentence} / 1. B / 1.1 C / "
      + "Pond [5], leat [4], race [1]. / [1]: Race / [4]: Leat / [5]: Pond",
    style,
  )

  before = "1. A / Weir [1], mill [2]. / [2]: Mill / [1]: Weir / "
  after = " / 2. B / 2.1 C / Pond [1], leat [2], race [3]. / [3]: Race / [2]: Leat / [1]: Pond"
  expect text.starts_with(before) and text.contains(after)
  text.trim_prefix(before).replace(after, "")
}

test "a doubtful number is judged within its chapter" {
  expect in_first_chapter("See notes 1; 2.")
    == "See notes 2; 2. ¦ line 9: can't tell whether note 2 is meant"
  expect in_first_chapter("See notes 1; 5.") == "See notes 2; 5."
  expect in_first_chapter("In notes 1, 2 say")
    == "In notes 2, 1 say ¦ line 9: can't tell whether note 2 is meant"
}

test "a reference can name another chapter, by a heading at any depth" {
  expect in_first_chapter("See note 1 of section 1, then notes 4–5 in section 1.1, then note 1.")
    == "See note 3 of section 2, then notes 2 and 1 in section 2.1, then note 2."
}

test "a closed reference names no chapter" {
  expect in_first_chapter("The mill [1] in section 1 is old.")
    == "The mill [2] in section 2 is old."
}

test "the numbers are missing unless just one heading is named" {
  missing = " ¦ line 9: refers to note 1, which is missing"
  expect in_first_chapter("See note 1 of section 9.")
    == "See note ??1 of section ??9. ¦ line 9: refers to section 9, which is missing{missing}"
  expect in_first_chapter("See note 1 of sections 1 and 2.")
    == "See note ??1 of sections 2 and 1.{missing}"
}

fn without_problems(sentence: Str) -> Text { in_first_chapter(sentence).cut_text(" ¦").0 }

test without_problems {
  "NOTE 1 OF SECTION 1"                     => "NOTE 3 OF SECTION 2"
  "note 1 of section 2"                     => "note 2 of section 1"
  "note 2 of section 1"                     => "note ??2 of section 2"
  "note 1 of section 1(a)–1(c)"             => "note 3 of section 2(a)–2(c)"
  "notes 4–5 of sections 1–2"               => "notes ??4–??5 of sections 2 and 1"
  "note 1 of sections 1 and 9"              => "note ??1 of sections 2 and ??9"
  "note 1 of sections 9 and 1"              => "note ??1 of sections ??9 and 2"
  "note 1 of sections 1, 2 and 1"           => "note ??1 of sections 2, 1 and 2"
  "note 1 of sections 1 and 1.1"            => "note ??1 of sections 2 and 2.1"
  "note 1 of section ??1"                   => "note ??1 of section ??1"

  // Each list is taken whole.
  "notes 1 (see note 1) and 5 of section 1" => "notes 3 (see note 2) and 1 of section 2"
  "notes 4 (x) to 5 of section 1"           => "notes 2 (x) and 1 of section 2"
  "notes 1a–c of section 1"                 => "notes 3a–c of section 2"
  "note 1 of sections 1 (x) and 2"          => "note ??1 of sections 2 (x) and 1"

  // These all point into the chapter where they stand.
  "section 1, note 1"                       => "section 2, note 2"
  "note 1, in section 1"                    => "note 2, in section 2"
  "note 1 (x) of section 1"                 => "note 2 (x) of section 2"
  "note 1 of the section 1"                 => "note 2 of the section 2"
  "note 1 inside section 1"                 => "note 2 inside section 2"
  "note 1 in figure 1"                      => "note 2 in figure ??1"
  "note 1 and note 1 of section 1"          => "note 2 and note 3 of section 2"
  "note 1 of / section 1"                   => "note 2 of / section 2"
  "note 1 of\n- section 1"                  => "note 2 of\n- section 2"
}

test "a reference that names a chapter may wrap" {
  gaps = List.filled_by(4, _ => each(" ", "\n", " \r\n> "))
  expect in_first_chapter("> note{gaps[0]}1{gaps[1]}of{gaps[2]}section{gaps[3]}1 says")
    == "> note{gaps[0]}3{gaps[1]}of{gaps[2]}section{gaps[3]}2 says"
}

// If each piece repeated its words, only the last would name the chapter.
test "a range of whole references that names a chapter is broken up into one list" {
  expect in_first_chapter("note 4 through note 5 of section 1") == "note 2 and 1 of section 2"
  expect in_first_chapter("note 4 (x) through note 5 of section 1")
    == "note 2 (x) and 1 of section 2"
  expect without_problems("note 1–note 5 of section 1")
    == "note 3, ??2–note ??3, 2 and 1 of section 2"
  expect in_first_chapter("note 1 through note 2") == "note 2 and note 1"
}

test "a doubtful number is judged in the chapter that's named" {
  expect in_first_chapter("notes 1, 5 of section 1")
    == "notes 3, 1 of section 2 ¦ line 9: can't tell whether note 5 is meant"
}

test "naming a chapter is only a first mention from inside it" {
  expect in_book("note 1 of section 1 / 1. A / note 2 of section 1 / [1]: / [2]:")
    == "note 2 of section 1 / 1. A / note 1 of section 1 / [2]: / [1]:"
}

test "only a restarting series names chapters, and only by its own headings" {
  expect in_book("1. A / Figure 4: / 2. B / figure 4 of section 2")
    == "1. A / Figure 1.1: / 2. B / figure 1.1 of section 2"

  parts = Series { name: "part", order: :by_depth, labels: [`Part {n}:`], references: [`part {n}`] }
  style = Style { series: book.series + [parts] }
  expect outcome("Part 1: / [7]: / 1. A / [8]: / note 8 of part 1", style)
    == "Part 1: / [1]: / 1. A / [1]: / note 1 of part 1"
}

test "a style can replace the words that name a chapter" {
  style = Style { ..book, chapter_words: ["de", " de la ", ","] }
  expect in_first_chapter("note 1 de la section 1; note 1, section 1; note 1 of section 1", style)
    == "note 3 de la section 2; note 3, section 2; note 2 of section 2"
  expect in_first_chapter("note 1 of section 1", Style { ..book, chapter_words: [] })
    == "note 2 of section 2"
  expect renumber.apply("", Style {
    ..book,
    chapter_words: [each(" ", ".", "2")],
  }) fails InvalidStyle { flaw: :runs_into_number, .. }
}
