import renumber { Ambiguous, InvalidStyle, Series, Style }
import ./helpers { figures, notes, outcome, readme_sections, sections, sorting, with_series }

// README.md's first style.
const plain = Style { series: [readme_sections, notes] }

fn sorted(text: Str) -> Text { outcome(text, sorting(plain)) }

fn rows(text: Str, style: Style) -> List<Text> {
  renumber.apply(text, style).table.map(row => "{row.old_number}>{row.new_number}@{row.line}")
}

test "only a series that's numbered by first mention can be sorted" {
  series = Series { ..each(sections, figures), sorts_notes: true }
  style = Style { series: [notes, series] }
  expect renumber.apply(each("", "1. A\n\nFigure 1: B"), style) fails InvalidStyle {
    text: series.name,
    flaw: :not_by_mention,
  }
}

test "a list is sorted if its series asks, and the table stays as it was" {
  ending = each("", "\n")
  text = "Weir [3], mill [1], race [2].\n\n[1]: Mill\n[2]: Race\n[3]: Weir{ending}"
  expect sorted(text) == "Weir [1], mill [2], race [3]. / [1]: Weir\n[2]: Mill\n[3]: Race{ending}"
  expect rows(text, sorting(plain)) == ["1>2@3", "2>3@4", "3>1@5"]
  expect outcome(text, plain)
    == "Weir [1], mill [2], race [3]. / [2]: Mill\n[3]: Race\n[1]: Weir{ending}"
}

test "a note moves whole, and Markdown has to ask too" {
  built = "Built in\nthe spring. /     Burnt in 1814."
  text = "Weir[^2] and mill[^1]. / [^1]: {built} / [^2]: Of stone. / The end."
  expect outcome(text, sorting(renumber.markdown))
    == "Weir[^1] and mill[^2]. / [^1]: Of stone. / [^2]: {built} / The end."
  expect outcome(text, renumber.markdown)
    == "Weir[^1] and mill[^2]. / [^2]: {built} / [^1]: Of stone. / The end."
}

test "the blank lines between notes stay where they are" {
  expect sorted("See [3], [2], [1]. / [1]: a\n[2]: b / [3]: c")
    == "See [1], [2], [3]. / [1]: c\n[2]: b / [3]: a"
}

test "each list is sorted by itself" {
  expect sorted("See [4], [3], [2], [1]. / [1]: a\n[2]: b / More text. / [3]: c\n[4]: d")
    == "See [1], [2], [3], [4]. / [3]: b\n[4]: a / More text. / [1]: d\n[2]: c"
}

test "problems keep the lines of the text that was passed in" {
  expect sorted("See [5], [9] and [2]. / [7]: a\n[2]: b\n[2]: c\n[5]: d")
    == "See [1], [??9] and [??2]. / [1]: d\n[2]: a\n[3]: b\n[4]: c"
      + " ¦ line 1: refers to note 9, which is missing"
      + " ¦ line 1: refers to note 2, which is labeled more than once"
      + " ¦ line 4: note 2 is labeled more than once ¦ line 5: note 2 is labeled more than once"
  expect sorted("[2] / [1]: a\n[8] / [2]: b [9]")
    == "[1] / [1]: b [??9] / [2]: a\n[??8]"
      + " ¦ line 4: refers to note 8, which is missing ¦ line 6: refers to note 9, which is missing"
}

test "an amount and a file's name move with their notes, and a doubt keeps its old line" {
  (amount, file) = ("The note 1,200 is wrong.", "See Figure 2.png.")
  text = "Weir[^2] and mill[^1]. / [^1]: {amount}\n[^2]: {file}"
  expect outcome(text, sorting(renumber.markdown))
    == "Weir[^1] and mill[^2]. / [^1]: {file}\n[^2]: {amount}"
      + " ¦ line 3: can't tell whether note 1 is meant"
}

test "10 follows 9" {
  list = "[1]: a\n[2]: b\n[3]: c\n[4]: d\n[5]: e\n[6]: f\n[7]: g\n[8]: h\n[9]: i\n[10]: j"
  expect sorted("See [10] and [1–9]. / {list}")
    == "See [1] and [2–10]. / "
      + "[1]: j\n[2]: a\n[3]: b\n[4]: c\n[5]: d\n[6]: e\n[7]: f\n[8]: g\n[9]: h\n[10]: i"
}

test "notes that restart or are prefixed are sorted too" {
  restarting =
    with_series(sorting(plain), "note", series => series.by_chapter = :restarting("section"))
  expect outcome(
    "2. A / See [2], [1]. / [1]: a\n[2]: b / 1. B / See [3], [1]. / [1]: c\n[3]: d",
    restarting,
  ) == "1. A / See [1], [2]. / [1]: b\n[2]: a / 2. B / See [1], [2]. / [1]: d\n[2]: c"

  prefixed = with_series(sorting(plain), "note", series => series.by_chapter = :prefixed("section"))
  expect outcome("1. A / [3] [2] / [1]: a\n[2]: b / 2. B / [4] / [3]: c\n[4]: d", prefixed)
    == "1. A / [2.2] [1.1] / [1.1]: b\n[1.2]: a / 2. B / [2.1] / [2.1]: d\n[2.2]: c"
}

test "line breaks and a byte order mark stay where they are" {
  expect sorted("\u{feff}[1]: a\r\nb\r\n[2]: c\r\n\r\n[2]")
    == "\u{feff}[1]: c\r\n[2]: a\r\nb\r\n\r\n[1]"
  expect sorted("[2]\r\n\r\n[1]: a\r\n[2]: b") == "[1]\r\n\r\n[1]: b\r\n[2]: a"
}

test "a note's lines are still known if a broken range takes one away" {
  expect sorted("[3] [2] [1–\n2] / [1]: [1–\n2]\n[2]: b\n[3]: [9]")
    == "[1] [2] [3, 2] / [1]: [??9]\n[2]: b\n[3]: [3, 2] ¦ line 7: refers to note 9, which is missing"
}

test "a caption in a note is numbered where it comes to stand" {
  text = "[2], figure 1\n\n[1]: a\nFigure 1: b\n[2]: c\nFigure 2: d"
  style = sorting(Style { series: [figures, notes] })
  expect outcome(text, style) == "[1], figure 2 / [1]: c\nFigure 1: d\n[2]: a\nFigure 2: b"
  expect rows(text, style) == ["1>2@4", "2>1@6", "1>2@3", "2>1@5"]
}

test "a move is refused if a label would stop being one" {
  worded = sorting(Style { series: [Series { ..readme_sections, labels: [`Part {n}. `] }, notes] })
  text = "[2]\n\n[1]: a\nb\n\n[2]: c\nPart 1. A"
  expect renumber.apply(text, worded) fails Ambiguous { line: 3 }
  expect sorted("[2] / [1]: a\nb / [2]: c / 1. A") == "[1] / [1]: c / [2]: a\nb / 1. A"

  wrapped = sorting(Style { series: [Series { ..notes, starts_paragraph: true }] })
  expect renumber.apply("[2]\n\n[1]: a\n[2]: b\nc", wrapped) fails Ambiguous { line: 3 }
}

test "a second line that looks like a heading moves with its note" {
  expect sorted("[2] / [1]: a\nb / [2]: c\n1990. A") == "[1] / [1]: c\n1990. A / [2]: a\nb"
}

test "a move is refused if a note would take in text that isn't its own" {
  text = "[2]\n\n[1]: a\n  [2]: b\n\n  c"
  expect renumber.apply(text, sorting(plain)) fails Ambiguous { line: 3 }
  expect sorted("[2] / [1]: a\n  [2]: b / c") == "[1] /   [1]: b\n[2]: a / c"
}

const asides = Series { ..notes, name: "aside", labels: [`({n}):`], references: [`({list})`] }

test "each series sorts its own lists, if it asks" {
  both = sorting(Style { series: [notes, asides] })
  text = "[2] (2) / [1]: a\n[2]: b / (1): c\n(2): d"
  expect outcome(text, both) == "[1] (1) / [1]: b\n[2]: a / (1): d\n(2): c"
  expect outcome(text, Style { series: [notes, Series { ..asides, sorts_notes: true }] })
    == "[1] (1) / [2]: a\n[1]: b / (1): d\n(2): c"
  expect outcome("[2] (2) / [1]: a\n(1): c\n(2): d / [2]: b", both)
    == "[1] (1) / [1]: b / [2]: a\n(1): d\n(2): c"

  // The aside is in the second note, and the first note would come to be in the aside.
  expect renumber.apply("[2]\n\n[1]: a\n[2]: b\n(1): c", both) fails Ambiguous { line: 5 }
}

test "a range that can't be rewritten is refused at its line in the text that was passed in" {
  text = "2. B\n1. A\n3. C\n\n[2]\n\n[1]: sections 1-2-3\n[2]: b"
  expect renumber.apply(text, sorting(plain)) fails Ambiguous { line: 7 }
}

// Numbering first, and then sorting, would give a text that a second run changed.
test "a note that's first mentioned in another is numbered by where that one comes to stand" {
  text = "[2] [1]\n\n[1]: a [3]\n[2]: b [4]\n[3]: c\n[4]: d"
  expect sorted(text) == "[1] [2] / [1]: b [3]\n[2]: a [4]\n[3]: d\n[4]: c"
  expect rows(text, sorting(plain)) == ["1>2@3", "2>1@4", "3>4@5", "4>3@6"]
}

test "a note is numbered by where its mention comes to stand, even in a note with no mention yet" {
  expect sorted("[1]: a [2]\n[2]: b [3]\n[3]: c") == "[1]: c\n[2]: b [1]\n[3]: a [2]"
  expect sorted("[1]: a [3]\n[2]: b [4] / [2] [1] / [3]: c\n[4]: d")
    == "[3]: b [1]\n[4]: a [2] / [3] [4] / [1]: d\n[2]: c"
}

test "sorting one series can reorder another" {
  text = "(2) (1) / [1]: a\n[2]: b / x / (1): c [3]\n(2): d [4] / [3]: e\n[4]: f"
  expect outcome(text, sorting(Style { series: [notes, asides] }))
    == "(1) (2) / [3]: a\n[4]: b / x / (1): d [1]\n(2): c [2] / [1]: f\n[2]: e"
}

test "notes that first mention each other in a ring have no order, and are refused" {
  ring = "[1]: a [2]\n[2]: b [1]"
  expect renumber.apply(ring, sorting(plain)) fails Ambiguous { line: 1 }
  expect sorted("[2] / {ring}") == "[1] / [1]: b [2]\n[2]: a [1]"
}
