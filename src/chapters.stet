// Says which chapter a label or a reference stands in, and which one a reference points into. A
// chapter is known by its new number.
import ./index { Index }
import ./labels { Label }
import ./numbering { Part }
import ./numeral { Numerals }
import ./plan
import ./references { Reference }
import ./style { Series, Style }
import ./targets

// Where a heading's number is, and the first part of its new one.
data Heading { place: Size, chapter: Part }

// The chapters of one series. If it isn't numbered by chapter, the whole document is chapter 0.
pub type Chapters {
  headings: List<Heading> = [],
  numerals: Numerals = :digits,
  restarts: Bool = false,

  // The chapter that each reference names, if any, by the reference's start.
  named: Map<Size, Part> = Map(),
}
  claim every i in 0..@headings.size {
    every j in 0..i { @headings[j].place < @headings[i].place }
  }

// `labels` and `found` are those of every series.
pub fn Chapters.new(series: Series, style: Style, labels: [Label], found: [Reference]) -> Chapters {
  proved require every i in 0..labels.size {
    every j in 0..i { labels[j].number_span.start < labels[i].number_span.start }
  }

  form = series.by_chapter else return Chapters {}
  position = style.series.find_where(each => each.name == form.headings()) else return Chapters {}
  source = style.series[position]
  own_labels = labels.filter(label => label.series == position)
  numbers = plan.new_numbers(:by_depth, own_labels, [])
  headings = List.filled_by(own_labels.size, item => Heading {
    place: own_labels[item].number_span.start,
    chapter: numbers[item][0],
  })

  if not series.restarts() { return Chapters { headings, numerals: source.numerals } }

  wanted = Set.of(found.filter_map(reference => reference.after_chapter_word))
  citing = found.filter(reference => reference.series == position and wanted.has(reference.start))
  cited = cited_headings(citing, source, Index(own_labels.map(label => label.number)), headings)
  var named = Map<Size, Part>()
  for reference in found {
    heading = cited.get(reference.after_chapter_word else continue) else continue

    // No chapter has so high a number, so every item is missing from it.
    named[reference.start] = heading?.chapter else (headings.size + 1)
  }

  Chapters { headings, numerals: source.numerals, restarts: true, named }
}

// Returns the heading that each reference points to, by its start, or none unless there's just one.
// The index has the headings' old numbers.
fn cited_headings(
  found: [Reference],
  series: Series,
  index: Index,
  headings: [Heading],
) -> Map<Size, Heading?> {
  require headings.size == index.numbers.size

  var cited = Map<Size, Heading?>()
  for reference in found {
    for entry in reference.entries {
      for target in targets.of_entry(entry, index, series) {
        heading = target.found().map(item => headings[item])
        edit only = cited.get_or_insert(reference.start, heading)
        if only != heading { only = none }
      }
    }
  }

  cited
}

// The chapter that has a place in the text.
pub fn Chapters.at(self, place: Size) -> Part {
  // It's that of the last heading so far, or 0 before them all.
  claim if every heading in @headings { place < heading.place } { result == 0 }
  claim every i, heading in @headings {
    if heading.place <= place and every later in @headings[i + 1..] { place < later.place } {
      result == heading.chapter
    }
  }

  @headings[..@headings.partition_point(heading => heading.place <= place)].last()?.chapter else 0
}

// These two return the chapter in which a number is looked up, or none for the whole document.
pub fn Chapters.scope_at(self, place: Size) -> Part? {
  if @restarts { @at(place) } else { none }
}

pub fn Chapters.scope_of(self, reference: Reference) -> Part? {
  if @restarts {
    @named.get(reference.start) else @at(reference.list_span().start)
  } else {
    none
  }
}

pub fn Chapters.is_named_by(self, reference: Reference) -> Bool { @named.has(reference.start) }

// A chapter's number, as its heading has it.
pub fn Chapters.written(self, chapter: Part) -> Text { numeral.write([chapter], @numerals) }
