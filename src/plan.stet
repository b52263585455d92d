// The old and new numbers of one series.
import ./layout { Label }
import ./numbering { Depth, Number }
import ./style { Order }

// Returns a number for each label. `mentions` are the items that references point to, in order.
pub fn new_numbers(order: Order, labels: [Label], mentions: [Size]) -> List<Number> {
  match order {
    :by_depth => numbering.by_depth(depths(labels))
    :by_first_mention => numbering.by_first_mention(labels.size, mentions).map(single)
    :by_position => List.filled_by(labels.size, item => single(item + 1))
  }
}

fn single(part: Int) -> Number { [part] }

// Markers count from the fewest that are used, since a document's title often takes the first
// level.
fn depths(labels: [Label]) -> List<Depth> {
  top = labels.filter_map(label => label.marker_count).min() else 1
  labels.map(
    label => Depth(
      if label.marker_count is some(count) { count - top + 1 } else { label.number.size }
    )
  )
}
