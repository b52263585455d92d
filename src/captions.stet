// Makes one label of an image and its caption.
import ./labels { Label, labels_fit }

// Pairs are made from the top down.
pub fn paired(found: [Label], text: Str, series_count: Int) -> List<Label> {
  proved require labels_fit(found, text, series_count)

  claim labels_fit(result, text, series_count)

  // Each of a pair's numbers is one that was found.
  claim every label in result { is_from(label, found) }

  var pairs = List<Label>()
  for done, label in found {
    invariant every each in pairs { done > 0 and each.end() <= found[done - 1].end() }

    if pairs.last() is some(above) and are_image_and_caption(above, label, text) {
      pairs[pairs.size - 1].twin_span = label.number_span
    } else {
      pairs.push(label)
    }
  }

  pairs
}

fn are_image_and_caption(above: Label, below: Label, text: Str) -> Bool {
  require above.number_span.is_in(text) and below.number_span.is_in(text)
  require above.number_span.end <= below.number_span.start

  above.twin_span is none
    and above.is_image != below.is_image
    and above.series == below.series
    and above.number == below.number
    and has_only_blank_lines(text[above.number_span.end..below.number_span.start])
}

// The first and last lines don't count, since they're parts of the labels' own.
fn has_only_blank_lines(between: Str) -> Bool {
  (_, rest) = between.cut('\n')
  (lines, last) = (rest else "").cut_last('\n')
  last is none or lines.chars.all(char => char.is_space())
}

pub spec fn is_from(label: Label, found: [Label]) -> Bool {
  (any each in found { each.has_number_at(label.number_span) })
    and if label.twin_span is some(twin) {
      any each in found { each.has_number_at(twin) }
    }
}
