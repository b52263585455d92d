// The steps that prove what a range covers.
part of ranges

spec fn keeps_starts(stretches: [Stretch], before: [Stretch]) -> Bool {
  before.size <= stretches.size
    and every i, stretch in before { stretches[i].first == stretch.first }
}

spec fn is_gap(gap: Stretch, previous: Number, next: Number, level: Int) -> Bool {
  0 <= level < next.size
    and gap.first.size == level + 1
    and gap.last.size == level + 1
    and agree(gap.first, next, level)
    and agree(gap.last, next, level)
    and gap.first[level] == part_reached(previous, next, level) + 1
    and gap.first[level] <= gap.last[level] == next[level] - 1
}

// The gaps from `previous` to `stop` are filled above `level`, and the last one ends at `end`.
spec fn has_reached(end: Number, previous: Number, stop: Number, level: Int) -> Bool {
  (end == previous
      or (end.size <= level
        and agree(end, stop, end.size - 1)
        and end[end.size - 1] < stop[end.size - 1]))
    and every i in 0..stop.size {
      if i < level {
        stop[i] <= part_reached(end, stop, i) + 1
      } else {
        part_reached(end, stop, i) == part_reached(previous, stop, i)
      }
    }
}

proof fn no_stop_between(stops: [Number], done: Int) {
  require is_ascending(stops), 0 <= done < stops.size

  claim every i, stop in stops {
    stops[done] <= stop or (done > 0 and stop <= stops[done - 1])
  } by {
    cases i < done
  }
}

// What's inside one step of a range is inside the range.
proof fn step_is_covered(first: Number, last: Number, previous: Number, stop: Number) {
  require first <= previous, stop == last or is_inside(first, last, stop)

  claim every number: Number {
    if is_inside(previous, stop, number) { is_inside(first, last, number) }
  }
}

proof fn gap_is_inside(gap: Stretch, previous: Number, stop: Number, level: Int) {
  require is_gap(gap, previous, stop, level), previous < stop

  claim every number: Number {
    if holds(gap, number) { is_inside(previous, stop, number) }
  }

  claim holds(gap, gap.first) and holds(gap, gap.last)
}

proof fn gap_is_reached(gap: Stretch, end: Number, previous: Number, stop: Number, level: Int) {
  require is_gap(gap, previous, stop, level),
    has_reached(end, previous, stop, level),
    previous < gap.first

  claim leads_to(end, gap.first)
  claim has_reached(gap.last, previous, stop, level + 1)
}

proof fn listing_ascends(stretches: [Stretch], labels: [Number]) {
  require is_listing(stretches, labels)

  claim every i in 0..stretches.size {
    every j in 0..i { stretches[j].first < stretches[i].first }
  }

  if stretches.size > 1 {
    listing_ascends(stretches[..stretches.size - 1], labels)
    spec before = stretches[stretches.size - 2]
    prove before.first <= before.last
    prove before.first < stretches[stretches.size - 1].first
  }
}

proof fn siblings_are_held(stretches: [Stretch], first: Number, last: Number, labels: [Number]) {
  require is_listing(stretches, labels),
    stretches[0].first == first,
    are_under_one_parent(first, last)
  require every stretch in stretches { covers(first, last, stretch.first) }
  require first <= last

  claim every number: Number {
    if holds(Stretch { first, last: end_of(stretches) }, number) {
      any stretch in stretches { holds(stretch, number) }
    }
  }

  claim are_under_one_parent(first, end_of(stretches))

  if stretches.size > 1 {
    siblings_are_held(stretches[..stretches.size - 1], first, last, labels)
    only_siblings_between(first, last, stretches[stretches.size - 1].first)
  }
}

proof fn only_siblings_between(first: Number, last: Number, number: Number) {
  require are_under_one_parent(first, last), covers(first, last, number)

  claim are_under_one_parent(first, number)
}
