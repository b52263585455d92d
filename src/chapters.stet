// Says which chapter a label or a reference stands in. A chapter is known by its new number.
import ./layout { Label }
import ./numbering { Part }
import ./numeral { Numerals }
import ./plan
import ./references { Reference }
import ./style { Series, Style }

// The chapters of one series. If it isn't numbered by chapter, the whole document is chapter 0.
pub type Chapters {
  // Where the number of each first-level heading is.
  starts: List<Size> = [],
  numerals: Numerals = :digits,
  restarts: Bool = false,
}

// `labels` are those of every series.
pub fn Chapters.new(series: Series, style: Style, labels: [Label]) -> Chapters {
  form = series.by_chapter else return Chapters {}
  position = style.series.find_where(each => each.name == form.headings()) else return Chapters {}
  headings = labels.filter(label => label.series == position)
  Chapters {
    starts: chapter_starts(headings),
    numerals: style.series[position].numerals,
    restarts: series.restarts(),
  }
}

fn chapter_starts(headings: [Label]) -> List<Size> {
  var starts = List<Size>()
  for item, depth in plan.depths(headings) {
    if depth == 1 { starts.push(headings[item].number_span.start) }
  }

  starts
}

// The chapter that has a place in the text.
pub fn Chapters.at(self, place: Size) -> Part { @starts.partition_point(start => start <= place) }

// These two return the chapter in which a number is looked up, or none for the whole document.
pub fn Chapters.scope_of_label(self, label: Label) -> Part? {
  if @restarts { @at(label.number_span.start) } else { none }
}

pub fn Chapters.scope_of(self, reference: Reference) -> Part? {
  if @restarts { @at(reference.list_span().start) } else { none }
}

// A chapter's number, as its heading has it.
pub fn Chapters.written(self, chapter: Part) -> Text { numeral.write([chapter], @numerals) }
