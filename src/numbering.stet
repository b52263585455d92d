// Chooses the new numbers. An item is known here by its position among the labels of its series.

// The parts of a number, so that 2.10 is [2, 10]. `<` puts numbers in the order of an outline.
pub type Number = List<Part> where it.size >= 1

pub type Part = Int where it >= 0

pub type Depth = Int where it >= 1

// A restarting number only means something in its chapter, so note 3 of chapter 2 is looked up as
// [2, 3]. `chapter` is none for a series whose numbers are looked up through the whole document.
pub fn within(chapter: Part?, take number: Number) -> Number {
  if chapter is some(first) { [first] + number } else { number }
}

// Numbers headings, given the depth of each.
pub fn by_depth(depths: [Depth]) -> List<Number> {
  claim result.size == depths.size
  claim every i in 0..result.size { result[i].size == depths[i] }
  claim every i in 0..result.size {
    every j in 0..i { result[j] < result[i] }
  }

  claim is_outline(result)

  // The first part counts the top-level headings so far, so they can't run 1, 3, 7.
  claim every i in 0..result.size { result[i][0] == depths[..i + 1].count(depth => depth == 1) }

  // A heading's number begins with that of each heading that it's under, so 5.1 isn't under 2.
  claim every i in 0..result.size {
    every j in 0..i {
      if is_under(depths, i, j) { begins_with(result[i], result[j]) }
    }
  }

  var numbers = List<Number>(), previous: Number = [0]
  for done, depth in depths {
    invariant numbers.size == done and previous == if done == 0 { [0] } else { numbers[done - 1] }
    invariant every part in previous { part <= done }

    previous = next_heading(previous, depth)
    numbers.push(previous)
  }

  numbers
}

// A level that was skipped counts as 0, so that a heading keeps its depth: 1 is followed by 1.0.1.
fn next_heading(previous: Number, depth: Depth) -> Number {
  proved require every part in previous { part < Int.max_value() }

  claim result.size == depth and previous < result
  claim follows(previous, result)

  var parts = copy previous.first_items(depth)
  parts.grow_to(depth, 0)
  parts[depth - 1] += 1
  parts
}

// Each number follows the one before it, from 0. That leaves just one list for given depths.
pub spec fn is_outline(numbers: [Number]) -> Bool {
  every i in 0..numbers.size {
    follows(if i == 0 { [0] } else { numbers[i - 1] }, numbers[i])
  }
}

// The last part has gone up by 1, and the others are as they were. A part that wasn't there was 0.
spec fn follows(previous: [Int], next: [Int]) -> Bool {
  every level in 0..next.size {
    next[level] == (previous.get(level) else 0) + if level == next.size - 1 { 1 } else { 0 }
  }
}

// Every heading since `above` is deeper than it, up to and including `heading`.
spec fn is_under(depths: [Depth], heading: Int, above: Int) -> Bool {
  every i in above + 1..heading + 1 { depths[i] > depths[above] }
}

pub spec fn begins_with(number: [Int], start: [Int]) -> Bool {
  start.size <= number.size and every level in 0..start.size { number[level] == start[level] }
}

// Numbers `count` items from 1, in the order of their first mentions. Those that are never
// mentioned come last, in their own order.
pub fn by_first_mention(count: Size, mentions: [Size]) -> List<Size> {
  proved require every item in mentions { item < count }

  claim result.size == count
  claim every i in 0..count { 1 <= result[i] <= count }
  claim every i in 0..count {
    every j in 0..i { result[i] != result[j] }
  }

  // An item comes before every other that hadn't been mentioned by then.
  claim every at, item in mentions {
    every other in 0..count {
      mentions[..at + 1].has(other) or result[item] < result[other]
    }
  }

  // Items with no mention keep their own order.
  claim every later in 0..count {
    every item in 0..later { mentions.has(later) or result[item] < result[later] }
  }

  // An item's number is 0 until it's given one.
  var numbers: List<Size> = List.filled(count, 0), used = 0
  for done, item in mentions {
    invariant numbers.size == count and is_numbered_up_to(numbers, used)
    invariant every i in 0..count { (numbers[i] > 0) == mentions[..done].has(i) }
    invariant follows_mentions(numbers, mentions, done)

    if numbers[item] == 0 {
      used += 1
      numbers[item] = used
    }
  }

  for item in 0..count {
    invariant numbers.size == count and is_numbered_up_to(numbers, used)
    invariant every i in 0..count { (numbers[i] > 0) == (i < item or mentions.has(i)) }
    invariant every later in 0..item {
      every i in 0..later { mentions.has(later) or numbers[i] < numbers[later] }
    }

    invariant follows_mentions(numbers, mentions, mentions.size)

    if numbers[item] == 0 {
      used += 1
      numbers[item] = used
    }
  }

  numbers
}

spec fn is_numbered_up_to(numbers: [Int], used: Int) -> Bool {
  used == numbers.count(number => number > 0)
    and (every number in numbers { 0 <= number <= used })
    and every i in 0..numbers.size {
      every j in 0..i { numbers[i] == 0 or numbers[i] != numbers[j] }
    }
}

spec fn follows_mentions(numbers: [Int], mentions: [Size], done: Int) -> Bool {
  every at in 0..done {
    numbers[mentions[at]] > 0 and every other in 0..numbers.size {
      mentions[..at + 1].has(other) or numbers[other] == 0 or numbers[mentions[at]] < numbers[other]
    }
  }
}

// Numbers items as chapter and count, given the chapter of each. Within a chapter, they go in the
// order of their first mentions, and those that are never mentioned come last, in their own order.
pub fn by_chapter(chapters: [Part], mentions: [Size]) -> List<Number> {
  proved require every item in mentions { item < chapters.size }

  claim is_counted_by_chapter(result, chapters)
  claim every item in 0..result.size {
    every other in 0..result.size {
      if chapters[item] == chapters[other] and goes_before(item, other, mentions) {
        result[item][1] < result[other][1]
      }
    }
  }

  ranks = by_first_mention(chapters.size, mentions)
  counts = counts_by_chapter(chapters, ranks)
  List.filled_by(chapters.size, item => [chapters[item], counts[item]])
}

// Counts each chapter's items from 1, in the order of their ranks.
fn counts_by_chapter(chapters: [Part], ranks: [Size]) -> List<Size> {
  require ranks.size == chapters.size

  claim result.size == chapters.size
  claim every item, count in result {
    count == 1
      or (count > 1 and any other in 0..result.size {
        chapters[other] == chapters[item] and result[other] == count - 1
      })
  }

  claim every item in 0..result.size {
    every other in 0..result.size {
      if chapters[item] == chapters[other] and ranks[item] < ranks[other] {
        result[item] < result[other]
      }
    }
  }

  keys = List.filled_by(ranks.size, item => (chapters[item], ranks[item], item)).sorted()
  order = keys.map(((_, _, item)) => item)
  prove every i in 0..order.size {
    0 <= order[i] < ranks.size and every j in 0..i { order[j] != order[i] }
  }

  prove every i in 0..order.size {
    every j in 0..i {
      chapters[order[j]] < chapters[order[i]]
        or (chapters[order[j]] == chapters[order[i]] and ranks[order[j]] <= ranks[order[i]])
    }
  }

  var counts: List<Size> = List.filled(ranks.size, 0)
  for done, item in order {
    invariant every i in 0..done {
      counts[order[i]]
        == if i > 0 and chapters[order[i - 1]] == chapters[order[i]] {
          counts[order[i - 1]] + 1
        } else {
          1
        }
    }

    invariant every i in 0..done {
      every j in 0..i {
        if chapters[order[j]] == chapters[order[i]] { counts[order[j]] < counts[order[i]] }
      }
    }

    carries_on = done > 0 and chapters[order[done - 1]] == chapters[item]
    counts[item] = if carries_on { counts[order[done - 1]] + 1 } else { 1 }
  }

  counts
}

// Each number is its item's chapter and a count. No two are the same, and each count is 1 or comes
// straight after another in its chapter.
pub spec fn is_counted_by_chapter(numbers: [Number], chapters: [Part]) -> Bool {
  numbers.size == chapters.size
    and (every item, number in numbers {
      number.size == 2 and number[0] == chapters[item] and number[1] >= 1
    })
    and (every i in 0..numbers.size {
      every j in 0..i { numbers[i] != numbers[j] }
    })
    and every number in numbers {
      number[1] == 1 or any other in numbers { other[0] == number[0] and other[1] == number[1] - 1 }
    }
}

// Notes go by their first mentions. Those that have none come last, in their own order.
pub spec fn goes_before(item: Int, other: Int, mentions: [Size]) -> Bool {
  (any at in 0..mentions.size { mentions[at] == item and not mentions[..at + 1].has(other) })
    or (item < other and not mentions.has(other))
}
