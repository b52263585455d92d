// Series whose numbers begin again at 1 in each chapter.
import renumber { Row }
import ./helpers { book, in_book }

test "a reference points into the chapter where it stands" {
  text = "1. A / Weir [2], mill [1]. / [1]: Mill / [2]: Weir / "
    + "2. B / Pond [1], race [3], leat [2]. / [1]: Pond / [3]: Race"
  expect in_book(text)
    == "1. A / Weir [1], mill [2]. / [2]: Mill / [1]: Weir / "
      + "2. B / Pond [1], race [2], leat [??2]. / [1]: Pond / [2]: Race"
      + " ¦ line 11: refers to note 2, which is missing"
}

test "labels are only duplicates within one chapter" {
  expect in_book("1. A / See [1]. / [1]: a / [1]: b / 2. B / See [1]. / [1]: c")
    == "1. A / See [??1]. / [1]: a / [2]: b / 2. B / See [1]. / [1]: c"
      + " ¦ line 3: refers to note 1, which is labeled more than once"
      + " ¦ line 5: note 1 is labeled more than once"
      + " ¦ line 7: note 1 is labeled more than once"
}

test "a heading's own line is in its chapter, and a row gives that chapter" {
  text = "[7]: a / 5. A [7] / [8]: b / [7]: c"
  expect in_book(text) == "[1]: a / 1. A [1] / [2]: b / [1]: c"
  expect renumber.apply("[7]: a\n\n5. A\n[7]: c", book).table[1..] == [
    Row { series: "note", old_number: "7", new_number: "1", line: 1, chapter: "0" },
    Row { series: "note", old_number: "7", new_number: "1", line: 4, chapter: "1" },
  ]
}

test "a range is judged within its chapter" {
  expect in_book("1. A / [3] [1–5] / [1]: / [3]: / 2. B / [2]: / [4]:")
    == "1. A / [1] [2, ??2, 1, ??4–??5] / [2]: / [1]: / 2. B / [1]: / [2]:"
      + " ¦ line 3: refers to note 2, which is missing"
      + " ¦ line 3: refers to note 4–5, which is missing"
}

test "prefixed numbers are converted, and a lettered label stays with its chapter's item" {
  expect in_book("1. A / [1.1]: / 2. B / [2.1–2.2] / [2.1]: / [2.2]: / [2.2a]:")
    == "1. A / [1]: / 2. B / [1–2] / [1]: / [2]: / [2a]:"
}

test "the count is in the series' own numerals" {
  var style = book
  style.series[1].numerals = :lower_roman
  expect in_book("1. A / 2. B / [iv–vi] / [iv]:", style)
    == "1. A / 2. B / [i, ??v–??vi] / [i]: ¦ line 5: refers to note v–vi, which is missing"
}

// Puts a sentence on line 9, in the first of two chapters. There notes 1 and 2 change places. The
// second was section 1, and its notes 1, 4 and 5 become 3, 2 and 1.
fn rewritten(sentence: Str) -> Text {
  text = in_book(
    "2. A / Weir [2], mill [1]. / [1]: Mill / [2]: Weir / {sentence} / 1. B / 1.1 C / "
      + "Pond [5], leat [4], race [1]. / [1]: Race / [4]: Leat / [5]: Pond"
  )

  before = "1. A / Weir [1], mill [2]. / [2]: Mill / [1]: Weir / "
  after = " / 2. B / 2.1 C / Pond [1], leat [2], race [3]. / [3]: Race / [2]: Leat / [1]: Pond"
  expect text.starts_with(before) and text.contains(after)
  text.trim_prefix(before).replace(after, "")
}

test "a doubtful number is judged within its chapter" {
  expect rewritten("See notes 1; 2.")
    == "See notes 2; 2. ¦ line 9: can't tell whether note 2 is meant"
  expect rewritten("See notes 1; 5.") == "See notes 2; 5."
  expect rewritten("In notes 1, 2 say")
    == "In notes 2, 1 say ¦ line 9: can't tell whether note 2 is meant"
}
