// The old and new numbers of one series.
import ./labels { Label }
import ./numbering { Depth, Number, Part, goes_before }
import ./style { Order }

// Returns a number for each label. `mentions` are the items that references point to, in order.
pub fn new_numbers(order: Order, labels: [Label], mentions: [Size]) -> List<Number> {
  proved require every item in mentions { item < labels.size }

  // Every label gets a number, and no two get the same one.
  claim result.size == labels.size
  claim every i in 0..result.size {
    every j in 0..i { result[i] != result[j] }
  }

  claim if order is :by_position {
    every item, number in result { number == [item + 1] }
  }

  claim if order is :by_depth {
    numbering.is_outline(result)
      and every item, number in result { is_depth_of(labels[item], number.size, labels) }
  }

  claim if order is :by_first_mention {
    (every number in result { number.size == 1 and 1 <= number[0] <= labels.size })
      and every item in 0..result.size {
        every other in 0..result.size {
          if goes_before(item, other, mentions) { result[item][0] < result[other][0] }
        }
      }
  }

  match order {
    :by_depth => numbering.by_depth(depths(labels))
    :by_first_mention => numbering.by_first_mention(labels.size, mentions).map(single)
    :by_position => List.filled_by(labels.size, item => single(item + 1))
  }
}

// The same for a series that's numbered by chapter, given the chapter where each label stands.
pub fn new_numbers_by_chapter(order: Order, chapters: [Part], mentions: [Size]) -> List<Number> {
  proved require every item in mentions { item < chapters.size }

  claim numbering.is_counted_by_chapter(result, chapters)
  claim every item in 0..result.size {
    every other in 0..result.size {
      is_earlier = if order is :by_first_mention {
        goes_before(item, other, mentions)
      } else {
        item < other
      }

      if chapters[item] == chapters[other] and is_earlier { result[item][1] < result[other][1] }
    }
  }

  if order is :by_first_mention {
    numbering.by_chapter(chapters, mentions)
  } else {
    numbering.by_chapter(chapters, [])
  }
}

fn single(part: Part) -> Number { [part] }

// Markers count from the fewest that are used, since a document's title often takes the first
// level.
fn depths(labels: [Label]) -> List<Depth> {
  claim result.size == labels.size
  claim every item, depth in result { is_depth_of(labels[item], depth, labels) }

  top = labels.filter_map(label => label.marker_count).min() else 1
  labels.map(
    label => Depth(
      if label.marker_count is some(count) { count - top + 1 } else { label.number.size }
    )
  )
}

// A heading is as deep as its old number, unless it has markers. Then it's one level deeper for
// each marker that it has over the heading with the fewest.
spec fn is_depth_of(label: Label, depth: Int, labels: [Label]) -> Bool {
  count = label.marker_count else return depth == label.number.size
  fewest = count - depth + 1
  (any each in labels { each.marker_count is some(other) and other == fewest })
    and every each in labels {
      if each.marker_count is some(other) { other >= fewest }
    }
}
