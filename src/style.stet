// What a caller says about how a document is written.
import ./numbering { Number }
import ./numeral { Numerals }

pub type Order = by_depth | by_first_mention | by_position

// How a series is numbered by chapter, with the name of the series of headings that gives the
// chapters. Prefixed numbers are written as in "Figure 2.1", and restarting ones begin again at
// 1 in each chapter.
pub type ByChapter = prefixed(Text) | restarting(Text)

internal fn ByChapter.headings(self) -> Str {
  match self {
    :prefixed(name) | :restarting(name) => name
  }
}

// One kind of item that's numbered on its own, such as sections or notes.
pub data Series {
  // What the table and the problems call it.
  name: Text,
  order: Order,
  numerals: Numerals = :digits,

  // How a line that labels an item begins, as in `Figure {n}:`. {n.n} is a number that has a dot,
  // and a leading {#} is a run of that character whose length gives a heading's depth.
  labels: List<Text>,

  // How the text refers to items, as in `figure {n}`, `figures {list}` or `[{list}]`.
  references: List<Text>,

  // Whether a label has to follow a blank line or another label. Use it for wrapped text, in which
  // a line may happen to begin like a label. A heading that begins with its number can't follow a
  // note's or a caption's label.
  starts_paragraph: Bool = false,

  // Without this, its items are counted through the whole document.
  by_chapter: ByChapter? = none,

  // Whether to put each of its lists of notes in the order of their new numbers. Only a series
  // that's numbered by first mention can ask for this.
  sorts_notes: Bool = false,
}

internal fn Series.restarts(self) -> Bool { @by_chapter is some(:restarting(_)) }

// A restarting number is kept with its chapter in front (see numbering.within), which isn't
// written.
internal fn Series.write(self, number: Number) -> Text {
  if @restarts() and number.size > 1 {
    numeral.write(copy number[1..], @numerals)
  } else {
    numeral.write(number, @numerals)
  }
}

// All of these are read, and the first is the one that's written.
pub type Spellings = List<Text> where it.size >= 1

// Unicode's hyphen, non-breaking hyphen, figure dash and minus sign, which text that's been typeset
// may have for a dash.
const look_alikes: List<Text> = ["\u{2010}", "\u{2011}", "\u{2012}", "\u{2212}"]

pub data Style {
  series: List<Series>,

  // Whether to leave Markdown's fenced code and code spans alone.
  skips_code: Bool = false,

  // Whether a Markdown image whose alt text is a label, and a caption next to it with the same
  // number, are one item.
  pairs_captions: Bool = false,

  // What's put before a number that points to no one item.
  mark: Text = "??",
  commas: Spellings = [", ", ","],
  conjunctions: Spellings = [" and ", ", and ", " or ", ", or ", " and/or ", " & "],

  // What joins the two ends of a range.
  dashes: List<Text> =
    ["–", "-", "--", "—", " – ", " - ", " -- ", " to ", " through "] + look_alikes,

  // What makes a range of two whole references, as in [3]–[5]. It leaves out " to ", because of
  // "compare figure 3 to figure 5".
  outer_dashes: List<Text> = ["–", "-", "--", " through "] + look_alikes,

  // What lets a reference to a restarting series name a chapter, as in "note 3 of section 2".
  chapter_words: List<Text> = ["of", "in"],
}
