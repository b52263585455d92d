// Decides whether a heading's 3A is a part of item 3 or a word, and makes a reference of a part.
import ./labels { Lettered }
import ./numbering { Number }
import ./references { CitedNumber, Entry, Reference }

// `found` has the references in the document's prose.
pub fn without_words(lettered: [Lettered], found: [Reference]) -> List<Lettered> {
  proved require are_in_order(lettered)

  claim are_in_order(result) and every each in result { lettered.has(each) }

  with_parts = items_with_parts(lettered, found)
  lettered.filter(each => not each.may_be_word or with_parts.has(each.item()))
}

// A reference to section 3A shows that the heading 3A isn't a word. 3B isn't either, then, and nor
// are 5A and 5B. This returns the series and the number of each, without the suffix.
fn items_with_parts(lettered: [Lettered], found: [Reference]) -> Set<(Size, Number?)> {
  doubtful = lettered.filter(each => each.may_be_word)
  cited = cited_items(doubtful, found)
  suffixes =
    Set.of(doubtful.filter(each => cited.has(each.item())).map(each => (each.series, each.suffix)))

  Set.of(doubtful.filter(each => suffixes.has((each.series, each.suffix))).map(each => each.item()))
}

fn cited_items(headings: [Lettered], found: [Reference]) -> Set<(Size, Number?)> {
  var items = Set<(Size, Number?)>()
  if headings.is_empty() { return items }
  parts = Set.of(headings.map(each => (each.item(), initial(each.suffix))))
  for reference in found {
    for cited in reference.entries.flat_map(entry => entry.ends()) {
      item = (reference.series, cited.number)
      if parts.has((item, initial(cited.suffix))) { items.add(item) }
    }
  }

  items
}

// A reference's suffix is only compared by its first character, since 3A(2) is a part of 3A.
fn initial(written: Str) -> u8? { written.get(0)?.lower_ascii() }

pub fn reference_of(lettered: Lettered, document: Str) -> Reference {
  require lettered.fits(document)

  claim result.list_span() == lettered.span and result.series == lettered.series

  span = lettered.span
  digits = lettered.numeral.span
  first = CitedNumber {
    span,
    is_marked: digits.start > span.start,
    written: digits.text_in(document),
    number: lettered.numeral.number,
    suffix: lettered.suffix,
    plurality: :singular,
  }

  entries: List<Entry> = [Entry { first, range: none }]
  Reference { series: lettered.series, entries, is_closed: false, start: span.start, end: span.end }
}

pub spec fn are_in_order(lettered: [Lettered]) -> Bool {
  every i, each in lettered {
    every j in 0..i { lettered[j].span.end <= each.span.start }
  }
}
