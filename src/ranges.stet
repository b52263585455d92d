// Says which numbers a range covers, and which numbers can be written as a range.
import ./index { Index }
import ./numbering { Number }

// Numbers that differ only in their last part, from `first` to `last`.
pub data Stretch { first: Number, last: Number }

// Returns what a range covers, in order: each number that has a label, and each stretch that has
// none. It's none if the range may be short for another, as 21–3 and 2.1–3 may.
pub fn expand(first: Number, last: Number, index: Index) -> List<Stretch>? {
  if last < first or last.size < first.size { return none }
  var stops = index.between(first, last).filter(number => is_covered(number, last))
  if last != first { stops.push(last) }

  var stretches: List<Stretch> = [Stretch { first, last: first }]
  for stop in stops {
    previous = stretches[stretches.size - 1].last
    for depth in 1..=stop.size {
      if gap_between(previous, stop[..depth]) is some(gap) { extend(edit stretches, gap, index) }
    }

    extend(edit stretches, Stretch { first: stop, last: stop }, index)
  }

  stretches
}

// 2–4 doesn't list 3.1, which comes with 3, and 1.3–2.2 doesn't take in the whole of 2.
fn is_covered(inner: Number, last: Number) -> Bool {
  inner.size <= last.size and inner != last[..inner.size]
}

// The numbers that have to come just before `next`, but after `previous`.
fn gap_between(previous: [Int], next: [Int]) -> Stretch? {
  level = next.size - 1
  parent = next[..level]
  has_same_parent = previous.size > level and previous[..level] == parent
  reached = if has_same_parent { previous[level] } else { 0 }
  if next[level] - reached <= 1 { return none }
  Stretch { first: parent + [reached + 1], last: parent + [next[level] - 1] }
}

// Missing numbers that are next to each other make one stretch, and so one problem.
fn extend(edit stretches: List<Stretch>, take next: Stretch, index: Index) {
  edit previous = stretches[stretches.size - 1]
  if index.find(next.first) is :missing
      and index.find(previous.last) is :missing
      and is_next(previous.last, next.first) {
    previous.last = next.last
  } else {
    stretches.push(next)
  }
}

fn is_next(previous: Number, next: Number) -> Bool {
  claim result == are_consecutive(previous, next)

  are_siblings(previous, next) and previous[next.size - 1] == next[next.size - 1] - 1
}

pub fn are_siblings(one: Number, other: Number) -> Bool {
  one[..one.size - 1] == other[..other.size - 1]
}

// Positions in a list, from `first` to `last`.
pub data Run { first: Size, last: Size }

// Breaks a list up wherever it isn't consecutive. A member that has no number stands alone.
pub fn runs(numbers: [Number?]) -> List<Run> {
  claim are_runs(result, numbers, numbers.size)

  var found = List<Run>()
  for at, member in numbers {
    invariant are_runs(found, numbers, at)

    if at > 0
        and numbers[at - 1] is some(previous)
        and member is some(next)
        and is_next(previous, next) {
      found[found.size - 1].last = at
    } else {
      found.push(Run { first: at, last: at })
    }
  }

  found
}

// The runs cover the first `count` numbers once each and in order. Each is consecutive, and
// couldn't be joined to the one before it.
spec fn are_runs(found: [Run], numbers: [Number?], count: Int) -> Bool {
  (if found.is_empty() {
    count == 0
  } else {
    found[0].first == 0 and found[found.size - 1].last == count - 1
  })
    and (every i in 1..found.size { found[i].first == found[i - 1].last + 1 })
    and every run in found {
      run.first <= run.last < count
        and every at in run.first..run.last + 1 { carries_on(numbers, at) == (at > run.first) }
    }
}

spec fn carries_on(numbers: [Number?], at: Int) -> Bool {
  at > 0
    and numbers[at - 1] is some(previous)
    and numbers[at] is some(next)
    and are_consecutive(previous, next)
}

spec fn are_consecutive(previous: [Int], next: [Int]) -> Bool {
  previous.size == next.size and every i in 0..next.size {
    next[i] == previous[i] + if i == next.size - 1 { 1 } else { 0 }
  }
}
