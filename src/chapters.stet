// Says which chapter a label or a reference stands in, and which one a reference points into. A
// chapter is known by its new number.
import ./index { Index }
import ./layout { Label }
import ./numbering { Part }
import ./numeral { Numerals }
import ./plan
import ./references { Reference }
import ./style { Series, Style }
import ./targets

// The chapters of one series. If it isn't numbered by chapter, the whole document is chapter 0.
pub type Chapters {
  // Where the number of each first-level heading is.
  starts: List<Size> = [],
  numerals: Numerals = :digits,
  restarts: Bool = false,

  // The chapter that each reference names, if any, by the reference's start.
  named: Map<Size, Part> = Map(),
}

// `labels` and `found` are those of every series.
pub fn Chapters.new(series: Series, style: Style, labels: [Label], found: [Reference]) -> Chapters {
  form = series.by_chapter else return Chapters {}
  position = style.series.find_where(each => each.name == form.headings()) else return Chapters {}
  headings = labels.filter(label => label.series == position)
  var chapters = Chapters {
    starts: chapter_starts(headings),
    numerals: style.series[position].numerals,
    restarts: series.restarts(),
  }

  if not series.restarts() { return chapters }
  wanted = Set.of(found.filter_map(reference => reference.after_chapter_word))
  citing = found.filter(reference => reference.series == position and wanted.has(reference.start))
  cited = cited_headings(citing, headings, style.series[position])
  for reference in found {
    heading = cited.get(reference.after_chapter_word else continue) else continue

    // There's no chapter after the last, so every number is missing from it.
    chapters.named[reference.start] = if heading is some(item) {
      chapters.at(headings[item].number_span.start)
    } else {
      chapters.starts.size + 1
    }
  }

  chapters
}

// Returns the heading that each reference points to, by its start, or none unless there's just one.
fn cited_headings(found: [Reference], headings: [Label], series: Series) -> Map<Size, Size?> {
  index = Index(headings.map(label => label.number))
  var cited = Map<Size, Size?>()
  for reference in found {
    for target in reference.entries.flat_map(entry => targets.of_entry(entry, index, series)) {
      edit heading = cited.get_or_insert(reference.start, target.found())
      if heading != target.found() { heading = none }
    }
  }

  cited
}

fn chapter_starts(headings: [Label]) -> List<Size> {
  var starts = List<Size>()
  for item, depth in plan.depths(headings) {
    if depth == 1 { starts.push(headings[item].number_span.start) }
  }

  starts
}

// The chapter that has a place in the text.
pub fn Chapters.at(self, place: Size) -> Part { @starts.partition_point(start => start <= place) }

// These two return the chapter in which a number is looked up, or none for the whole document.
pub fn Chapters.scope_of_label(self, label: Label) -> Part? {
  if @restarts { @at(label.number_span.start) } else { none }
}

pub fn Chapters.scope_of(self, reference: Reference) -> Part? {
  if @restarts {
    @named.get(reference.start) else @at(reference.list_span().start)
  } else {
    none
  }
}

pub fn Chapters.is_named_by(self, reference: Reference) -> Bool { @named.has(reference.start) }

// A chapter's number, as its heading has it.
pub fn Chapters.written(self, chapter: Part) -> Text { numeral.write([chapter], @numerals) }
