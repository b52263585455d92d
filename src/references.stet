// What the reader finds in a text: references, and the parts of their lists.
import ./edits { Span, are_apart }
import ./labels { Label }
import ./numbering { Number, Part }
import ./pattern { Plurality }

// A number in a reference. In ??3(b), `written` is "3", `suffix` is "(b)" and the span covers it
// all.
pub data CitedNumber {
  span: Span,
  is_marked: Bool,
  written: Text,
  number: Number?,
  suffix: Text = "",

  // That of the latest words before it, which decide how its list may go on. In "§§1–§3, 4", the 1
  // is a plural's, and the 3 and the 4 are a singular's.
  plurality: Plurality,
}

pub fn CitedNumber.within(self, chapter: Part?) -> CitedNumber {
  CitedNumber { ..self, number: @number.map(number => numbering.within(chapter, number)) }
}

// The second half of a range. `dash` is as it was written, and `plain_dash` has no line break.
// If each end is a whole reference, as in [3]–[5], `closing` is the "]" and `opening` is the "[".
pub data RangeEnd {
  closing: Text = "",
  dash: Text,
  plain_dash: Text,
  opening: Text = "",
  last: CitedNumber,
  side: Side? = none,
}

// A range such as "2 (Fees) through 4" is an entry of two References, one on each side of its
// remark. Both know the whole range. The second's text starts where the remark ends.
pub type Side = before_remark | after_remark(Size)

// Returns what goes between two numbers that are written like this range's ends.
pub fn RangeEnd.around(self, joiner: Str) -> Text { @closing + joiner + @opening }

// One member of a list. `joiner` is the text between it and the member before it.
pub data Entry { joiner: Text = "", first: CitedNumber, range: RangeEnd? }

pub fn Entry.span(self) -> Span { Span { start: @start(), end: @end() } }

pub fn Entry.within(self, chapter: Part) -> Entry {
  Entry {
    ..self,
    first: @first.within(chapter),
    range: @range.map(range => RangeEnd { ..range, last: range.last.within(chapter) }),
  }
}

pub fn Entry.side(self) -> Side? { (try @range).side }

// Whether one of the members that it covers is on its side of any remark.
pub fn Entry.has_member(self, member: Size) -> Bool {
  match @side() {
    none => true
    some(:before_remark) => member == 0
    some(:after_remark(_)) => member > 0
  }
}

// The suffix of one of the `count` members that it covers. Only a range's ends have them.
pub fn Entry.suffix_of(self, member: Size, count: Size) -> Text? {
  var text = ""
  if member == 0 { text.add(@first.suffix) }
  if member == count - 1 and @range is some(range) { text.add(range.last.suffix) }
  if text.is_empty() { none } else { text }
}

pub fn Entry.ends(self) -> List<CitedNumber> {
  if @range is some(range) { [@first, range.last] } else { [@first] }
}

pub fn Entry.is_outer_range(self) -> Bool { @range is some(range) and not range.opening.is_empty() }

pub fn Entry.start(self) -> Size {
  if @side() is some(:after_remark(start)) { start } else { @first.span.start }
}

pub fn Entry.end(self) -> Size {
  if @range is some(range) and range.side is not some(:before_remark) {
    range.last.span.end
  } else {
    @first.span.end
  }
}

// That of the last number on its side of any remark.
pub fn Entry.final_plurality(self) -> Plurality {
  if @range is some(range) and range.side is not some(:before_remark) {
    range.last.plurality
  } else {
    @first.plurality
  }
}

pub data Reference {
  series: Size,
  entries: List<Entry>,
  is_closed: Bool,

  // Where its words begin. The parts of a list that has remarks in it all have the same start.
  start: Size,
  end: Size,

  // Whether it's a {list} that nothing closes, that has had no conjunction, even before a remark,
  // and that doesn't end its clause.
  is_open_ended: Bool = false,

  // Whether its list had other entries before a remark.
  has_earlier_entries: Bool = false,

  // Whether its last entry may belong to the next clause, as in "in sections 2–3, 4 people".
  ends_in_guess: Bool = false,

  // A number that comes next, and may have been meant as a part of the list.
  left_out: CitedNumber? = none,

  // Where the text goes on after the "of" in "note 3 of section 2", if its series restarts.
  after_chapter_word: Size? = none,
} where entries.size >= 1

// The numbers and what joins them, without the words around them.
pub fn Reference.list_span(self) -> Span {
  Span { start: @entries[0].start(), end: list_end(@entries) }
}

pub fn Reference.has_several_entries(self) -> Bool { @entries.size > 1 or @has_earlier_entries }

pub fn Reference.last_entry(self) -> read Entry { @entries[@entries.size - 1] }

pub fn list_end(entries: [Entry]) -> Size {
  require entries.size >= 1

  entries[entries.size - 1].end()
}

// Each list is a part of the text and of one of the series, and overlaps no other and no label.
pub spec fn are_separate(
  found: [Reference],
  labels: [Label],
  text: Str,
  series_count: Int,
) -> Bool {
  (every reference in found {
    span = reference.list_span()
    span.is_in(text)
      and span.start < span.end
      and reference.series < series_count
      and every label in labels { label.is_apart_from(span) }
  })
    and every i in 0..found.size {
      every j in 0..found.size {
        i == j or are_apart(found[i].list_span(), found[j].list_span())
      }
    }
}

pub spec fn Entry.is_in(self, text: Str) -> Bool {
  @start() < @end()
    and @span().is_in(text)
    and if @side() is not some(:after_remark(_)) {
      @first.span.is_in(text) and @first.span.start < @first.span.end <= @end()
    }
}

pub spec fn Reference.lies_after(self, start: Int, text: Str) -> Bool {
  span = @list_span()
  start <= span.start < span.end <= @end <= text.size and span.is_in(text)
}
