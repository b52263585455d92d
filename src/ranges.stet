// Says which numbers a range covers, and which numbers can be written as a range.
part ranges_proof

import ./index { Index, is_ascending }
import ./numbering { Number, begins_with }

// Numbers that differ only in their last part, from `first` to `last`.
pub data Stretch { first: Number, last: Number }

// Returns what `expand` does, apart from the chapters with no items that a range of prefixed
// numbers crosses, such as 2 and 3 between 1.2 and 4.1.
pub fn listing(first: Number, last: Number, index: Index, is_prefixed: Bool) -> List<Stretch>? {
  claim (result is none) == (last < first or last.size < first.size)
  claim if result is some(found) { found.size >= 1 }
  claim if result is some(found) {
    (any stretch in found { stretch.first == first })
      and any stretch in found { stretch.last == last }
  }

  claim if result is some(found) {
    every stretch in found {
      is_stretch(stretch, index.numbers) and covers(first, last, stretch.first)
    }
  }

  claim if result is some(found) {
    every label in index.numbers {
      if covers(first, last, label) { is_listed(label, found) }
    }
  }

  claim if result is some(found) {
    every i in 0..found.size {
      every j in 0..i { found[j].first < found[i].first }
    }
  }

  claim if result is some(found) and are_under_one_parent(first, last) {
    every number: Number {
      if holds(Stretch { first, last }, number) {
        any stretch in found { holds(stretch, number) }
      }
    }
  }

  stretches = try expand(first, last, index)
  if not is_prefixed or first.size == 1 { return stretches }
  stretches.filter(stretch => stretch.first.size > 1 or index.find(stretch.first) is not :missing)
}

// Returns what a range covers, in order: each number that has a label, and each stretch that has
// none. It's none if the range may be short for another, as 21–3 and 2.1–3 may.
fn expand(first: Number, last: Number, index: Index) -> List<Stretch>? {
  claim (result is none) == (last < first or last.size < first.size)
  claim if result is some(found) { found.size >= 1 }

  // The stretches go from one end to the other, in order and skipping no number.
  claim if result is some(found) {
    is_listing(found, index.numbers) and found[0].first == first and end_of(found) == last
  }

  // They take in nothing that the range doesn't cover, and leave out no label that it does.
  claim if result is some(found) {
    (every stretch in found { covers(first, last, stretch.first) })
      and every label in index.numbers {
        if covers(first, last, label) { is_listed(label, found) }
      }
  }

  // No number is listed twice.
  claim if result is some(found) {
    every i in 0..found.size {
      every j in 0..i { found[j].first < found[i].first }
    }
  } by {
    if result is some(found) { listing_ascends(found, index.numbers) }
  }

  // Whatever the labels are, 3–5 accounts for each of 3, 4 and 5.
  claim if result is some(found) and are_under_one_parent(first, last) {
    every number: Number {
      if holds(Stretch { first, last }, number) {
        any stretch in found { holds(stretch, number) }
      }
    }
  } by {
    if result is some(found) and are_under_one_parent(first, last) {
      siblings_are_held(found, first, last, index.numbers)
    }
  }

  if last < first or last.size < first.size { return none }
  var stops = index.between(first, last).filter(number => is_covered(number, last))
  if last != first { stops.push(last) }

  prove every stop in stops { first < stop and covers(first, last, stop) }
  prove every label in index.numbers {
    if covers(first, last, label) { label == first or stops.has(label) }
  }

  var stretches: List<Stretch> = [Stretch { first, last: first }]
  for done, stop in stops {
    invariant is_listing(stretches, index.numbers) and stretches[0].first == first
    invariant end_of(stretches) == if done == 0 { first } else { stops[done - 1] }

    // Nothing outside the range is listed, and no label that it has passed is left out.
    invariant every stretch in stretches { covers(first, last, stretch.first) }
    invariant every label in index.numbers {
      if label == first or stops[..done].has(label) { is_listed(label, stretches) }
    }

    proof no_stop_between(stops, done)
    proof step_is_covered(first, last, end_of(stretches), stop)

    prove every each in stops { not (end_of(stretches) < each < stop) }
    extend_to(edit stretches, stop, index)
  }

  stretches
}

// Adds the next label, or the range's end, and any missing numbers on the way to it.
fn extend_to(edit stretches: List<Stretch>, stop: Number, index: Index) {
  require stretches.size >= 1
  proved require is_listing(stretches, index.numbers) and end_of(stretches) < stop
  proved require every label in index.numbers { not is_inside(end_of(stretches), stop, label) }

  claim stretches.size >= 1
  claim is_listing(stretches, index.numbers) and end_of(stretches) == stop
  claim if index.numbers.has(stop) { is_listed(stop, stretches) }
  claim keeps_starts(stretches, old stretches)
  claim every added in stretches[old stretches.size..] {
    added.first == stop or is_inside(end_of(old stretches), stop, added.first)
  }

  previous = stretches[stretches.size - 1].last
  for level in 0..stop.size {
    // Filling a gap leaves what was already listed in its place.
    invariant is_listing(stretches, index.numbers) and keeps_starts(stretches, old stretches)

    // Gaps are filled from the top level down, so each one follows on from the last.
    invariant has_reached(end_of(stretches), previous, stop, level)
    invariant every i in old stretches.size..stretches.size {
      is_inside(previous, stop, stretches[i].first)
    }

    if gap_between(previous, stop, level) is some(gap) {
      proof gap_is_inside(gap, previous, stop, level)
      proof gap_is_reached(gap, end_of(stretches), previous, stop, level)
      extend(edit stretches, gap, index)
    }
  }

  extend(edit stretches, Stretch { first: stop, last: stop }, index)
}

// 2–4 doesn't list 3.1, which comes with 3, and 1.3–2.2 doesn't take in the whole of 2.
fn is_covered(inner: Number, last: Number) -> Bool {
  claim result == (inner.size <= last.size and not begins_with(last, inner))

  inner.size <= last.size and inner != last[..inner.size]
}

// The numbers that have to come just before `next` at one of its levels, but after `previous`.
fn gap_between(previous: Number, next: Number, level: Size) -> Stretch? {
  require level < next.size

  claim (result is none) == (next[level] <= part_reached(previous, next, level) + 1)
  claim if result is some(gap) { is_gap(gap, previous, next, level) }

  parent = next[..level]
  has_same_parent = previous.size > level and previous[..level] == parent
  reached = if has_same_parent { previous[level] } else { 0 }
  if next[level] - reached <= 1 { return none }
  Stretch { first: parent + [reached + 1], last: parent + [next[level] - 1] }
}

// Missing numbers that are next to each other make one stretch, and so one problem.
fn extend(edit stretches: List<Stretch>, take next: Stretch, index: Index) {
  require stretches.size >= 1
  proved require is_listing(stretches, index.numbers) and is_stretch(next, index.numbers)
  proved require leads_to(end_of(stretches), next.first)

  claim stretches.size >= 1
  claim is_listing(stretches, index.numbers) and end_of(stretches) == next.last
  claim if index.numbers.has(next.first) { is_listed(next.first, stretches) }
  claim keeps_starts(stretches, old stretches)
  claim every i in old stretches.size..stretches.size { stretches[i].first == next.first }

  edit previous = stretches[stretches.size - 1]
  if index.find(next.first) is :missing
      and index.find(previous.last) is :missing
      and is_next(previous.last, next.first) {
    previous.last = next.last
  } else {
    stretches.push(next)
  }
}

fn is_next(previous: Number, next: Number) -> Bool {
  claim result == are_consecutive(previous, next)

  are_siblings(previous, next) and previous[next.size - 1] == next[next.size - 1] - 1
}

pub fn are_siblings(one: Number, other: Number) -> Bool {
  one[..one.size - 1] == other[..other.size - 1]
}

// Positions in a list, from `first` to `last`.
pub data Run { first: Size, last: Size }

// Breaks a list up wherever it isn't consecutive. A member that has no number stands alone.
pub fn runs(numbers: [Number?]) -> List<Run> {
  claim are_runs(result, numbers, numbers.size)

  var found = List<Run>()
  for at, member in numbers {
    invariant are_runs(found, numbers, at)

    if at > 0
        and numbers[at - 1] is some(previous)
        and member is some(next)
        and is_next(previous, next) {
      found[found.size - 1].last = at
    } else {
      found.push(Run { first: at, last: at })
    }
  }

  found
}

// The runs cover the first `count` numbers once each and in order. Each is consecutive, and
// couldn't be joined to the one before it.
spec fn are_runs(found: [Run], numbers: [Number?], count: Int) -> Bool {
  (if found.is_empty() {
    count == 0
  } else {
    found[0].first == 0 and found[found.size - 1].last == count - 1
  })
    and (every i in 1..found.size { found[i].first == found[i - 1].last + 1 })
    and every run in found {
      run.first <= run.last < count
        and every at in run.first..run.last + 1 { carries_on(numbers, at) == (at > run.first) }
    }
}

spec fn carries_on(numbers: [Number?], at: Int) -> Bool {
  at > 0
    and numbers[at - 1] is some(previous)
    and numbers[at] is some(next)
    and are_consecutive(previous, next)
}

spec fn are_consecutive(previous: [Int], next: [Int]) -> Bool {
  previous.size == next.size and every i in 0..next.size {
    next[i] == previous[i] + if i == next.size - 1 { 1 } else { 0 }
  }
}

pub spec fn covers(first: Number, last: Number, number: Number) -> Bool {
  number == first or number == last or is_inside(first, last, number)
}

// It's between the ends, is no deeper than the last, and doesn't contain the last.
spec fn is_inside(first: Number, last: Number, number: Number) -> Bool {
  first < number < last and number.size <= last.size and not begins_with(last, number)
}

spec fn is_listed(number: Number, stretches: [Stretch]) -> Bool {
  any stretch in stretches { stretch.first == number }
}

spec fn end_of(stretches: [Stretch]) -> Number {
  require stretches.size >= 1

  stretches[stretches.size - 1].last
}

spec fn is_listing(stretches: [Stretch], labels: [Number]) -> Bool {
  stretches.size >= 1
    and (every stretch in stretches { is_stretch(stretch, labels) })
    and every i in 1..stretches.size { leads_to(stretches[i - 1].last, stretches[i].first) }
}

// A stretch is either one number, or several that have no labels.
spec fn is_stretch(stretch: Stretch, labels: [Number]) -> Bool {
  holds(stretch, stretch.last)
    and (stretch.first == stretch.last or every label in labels { not holds(stretch, label) })
}

spec fn are_under_one_parent(one: Number, other: Number) -> Bool {
  one.size == other.size and agree(one, other, one.size - 1)
}

pub spec fn holds(stretch: Stretch, number: Number) -> Bool {
  level = number.size - 1
  stretch.first.size == number.size
    and stretch.last.size == number.size
    and agree(stretch.first, number, level)
    and agree(stretch.last, number, level)
    and stretch.first[level] <= number[level] <= stretch.last[level]
}

// `next` comes later and skips nothing, so 1.3 leads to 1.4, 2 or 2.1, but not to 1.5 or 2.2.
spec fn leads_to(previous: Number, next: Number) -> Bool {
  previous < next
    and every level in 0..next.size { next[level] <= part_reached(previous, next, level) + 1 }
}

// How far `previous` had counted at one of the levels of `next`, under the same parent.
spec fn part_reached(previous: [Int], next: [Int], level: Int) -> Int {
  if 0 <= level < previous.size and agree(previous, next, level) { previous[level] } else { 0 }
}

spec fn agree(one: [Int], other: [Int], count: Int) -> Bool {
  count <= one.size and count <= other.size and every i in 0..count { one[i] == other[i] }
}
