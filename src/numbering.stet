// Chooses the new numbers. An item is known here by its position among the labels of its series.

// The parts of a number, so that 2.10 is [2, 10]. `<` puts numbers in the order of an outline.
pub type Number = List<Int> where it.size >= 1

pub type Depth = Int where it >= 1

// Numbers headings, given the depth of each.
pub fn by_depth(depths: [Depth]) -> List<Number> {
  claim result.size == depths.size
  claim every i in 0..result.size { result[i].size == depths[i] }
  claim every i in 0..result.size {
    every j in 0..i { result[j] < result[i] }
  }

  var numbers = List<Number>(), previous: Number = [0]
  for depth in depths {
    invariant every number in numbers { number <= previous }

    previous = next_heading(previous, depth)
    numbers.push(previous)
  }

  numbers
}

// A level that was skipped counts as 0, so that a heading keeps its depth: 1 is followed by 1.0.1.
fn next_heading(previous: Number, depth: Depth) -> Number {
  claim result.size == depth and previous < result

  var parts = copy previous.first_items(depth)
  parts.grow_to(depth, 0)
  parts[depth - 1] += 1
  parts
}

// Numbers `count` items from 1, in the order of their first mentions. Those that are never
// mentioned come last, in their own order.
pub fn by_first_mention(count: Size, mentions: [Size]) -> List<Int> {
  require every item in mentions { item < count }

  claim result.size == count
  claim every i in 0..count { 1 <= result[i] <= count }
  claim every i in 0..count {
    every j in 0..i { result[i] != result[j] }
  }

  // An item comes before every other that hadn't been mentioned by then.
  claim every at, item in mentions {
    every other in 0..count {
      mentions[..at + 1].has(other) or result[item] < result[other]
    }
  }

  // An item's number is 0 until it's given one.
  var numbers = List.filled(count, 0), used = 0
  for done, item in mentions {
    invariant numbers.size == count and is_numbered_up_to(numbers, used)
    invariant every i in 0..count { (numbers[i] > 0) == mentions[..done].has(i) }
    invariant follows_mentions(numbers, mentions, done)

    if numbers[item] == 0 {
      used += 1
      numbers[item] = used
    }
  }

  for item in 0..count {
    invariant numbers.size == count and is_numbered_up_to(numbers, used)
    invariant every i in 0..item { numbers[i] > 0 }
    invariant follows_mentions(numbers, mentions, mentions.size)

    if numbers[item] == 0 {
      used += 1
      numbers[item] = used
    }
  }

  numbers
}

spec fn is_numbered_up_to(numbers: [Int], used: Int) -> Bool {
  used == numbers.count(number => number > 0)
    and (every number in numbers { 0 <= number <= used })
    and every i in 0..numbers.size {
      every j in 0..i { numbers[i] == 0 or numbers[i] != numbers[j] }
    }
}

spec fn follows_mentions(numbers: [Int], mentions: [Size], done: Int) -> Bool {
  every at in 0..done {
    numbers[mentions[at]] > 0 and every other in 0..numbers.size {
      mentions[..at + 1].has(other) or numbers[other] == 0 or numbers[mentions[at]] < numbers[other]
    }
  }
}
