// The steps that prove that the edits never overlap, and only replace numbers.
part of pass

// It's a label's number or a reference's list, in one of the first `count` series.
spec fn is_number_of(span: Span, labels: [Label], found: [Reference], count: Int) -> Bool {
  (any label in labels { label.series < count and label.has_number_at(span) })
    or any reference in found { reference.series < count and span == reference.list_span() }
}

spec fn is_clear_of(span: Span, labels: [Label], found: [Reference]) -> Bool {
  (every label in labels { label.is_apart_from(span) })
    and every reference in found { are_apart(span, reference.list_span()) }
}

spec fn are_disjoint(changes: [Edit], text: Str) -> Bool {
  (every change in changes {
    change.span.is_in(text) and change.span.start < change.span.end
  })
    and every i in 0..changes.size {
      every j in 0..i { are_apart(changes[j].span, changes[i].span) }
    }
}

// The earlier edits are kept, and each new one is to one of these labels or references.
spec fn has_added(changes: [Edit], before: [Edit], labels: [Label], found: [Reference]) -> Bool {
  changes.size >= before.size and every i, change in changes {
    if i < before.size { change == before[i] } else { is_to_number(change, labels, found) }
  }
}

proof fn series_are_apart(
  span: Span,
  labels: [Label],
  found: [Reference],
  position: Int,
  text: Str,
  count: Int,
) {
  require labels_fit(labels, text, count), are_separate(found, labels, text, count)
  require is_number_of(span, labels, found, position)

  claim every label in labels {
    if label.series == position { label.is_apart_from(span) }
  }

  claim every reference in found {
    if reference.series == position { are_apart(span, reference.list_span()) }
  }
}
