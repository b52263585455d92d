// Works out what each member of a reference's list points to.
import ./index { Index }
import ./numbering { Number, Part }
import ./ranges { Stretch }
import ./references { CitedNumber, Entry }
import ./report { ProblemKind }
import ./style { Series }

// A number, or the two ends of a range, that has to be marked.
pub data Broken { kind: ProblemKind, ends: Ends }

pub type Ends = List<Text> where 1 <= it.size <= 2

pub type Target = item(Size) | broken(Broken)

pub fn Target.found(self) -> Size? {
  if self is :item(item) { item } else { none }
}

// What one entry of a list points to.
pub type Members = List<Target> where it.size >= 1

pub spec fn are_within(members: [Target], item_count: Int) -> Bool {
  every member in members {
    if member is :item(item) { item < item_count }
  }
}

// `chapter` is the one that a reference to a restarting series points into.
pub fn of_entry_in(chapter: Part?, entry: Entry, index: Index, series: Series) -> Members {
  claim are_within(result, index.numbers.size)

  // Neither a lone number nor a range reaches an item of another chapter.
  claim if chapter is some(only) {
    every member in result {
      if member is :item(item) { index.numbers[item][0] == only }
    }
  }

  if chapter is some(only) {
    of_entry(entry.within(only), index, series)
  } else {
    of_entry(entry, index, series)
  }
}

pub fn of_entry(entry: Entry, index: Index, series: Series) -> Members {
  claim are_within(result, index.numbers.size)
  claim if entry.first.is_marked or (entry.range is some(marked) and marked.last.is_marked) {
    result is [:broken(_)]
  }

  // A lone number keeps the one label that has it, and a range lists those that it covers.
  claim if entry.range is none {
    result.size == 1 and is_target_of(entry.first, result[0], index.numbers)
  }

  claim if entry.range is some(span) {
    if entry.first.number is some(low)
        and span.last.number is some(high)
        and not entry.first.is_marked
        and not span.last.is_marked
        and low <= high
        and low.size <= high.size {
      are_members_of(low, high, result, index.numbers)
    } else {
      result is [:broken(_)]
    }
  }

  range = entry.range else return [of_cited(entry.first, index)]
  ends: Ends = [entry.first.written, range.last.written]
  if entry.first.is_marked or range.last.is_marked {
    return [:broken(Broken { kind: :marked_reference, ends })]
  }

  if entry.first.number is some(first)
      and range.last.number is some(last)
      and of_range(first, last, index, series) is some(members) {
    return members
  }

  [:broken(Broken { kind: :unclear_range, ends })]
}

pub fn of_range(first: Number, last: Number, index: Index, series: Series) -> Members? {
  claim (result is none) == (last < first or last.size < first.size)
  claim if result is some(members) { are_members_of(first, last, members, index.numbers) }

  stretches = try ranges.listing(first, last, index, series.by_chapter is some(:prefixed(_)))
  members =
    stretches.map(stretch => of_number(stretch.first, index, () => written_ends(stretch, series)))
  prove every at, member in members { is_lookup(stretches[at].first, member, index.numbers) }
  spec is_clean = every member in members { member is :item(_) }
  prove if is_clean {
    every at, stretch in stretches { members[at] is :item(_) and index.numbers.has(stretch.first) }
  }

  prove if is_clean {
    every stretch in stretches {
      ranges.holds(stretch, stretch.first) and stretch.first == stretch.last
    }
  }

  prove if is_clean {
    every stretch in stretches {
      every number: Number {
        if ranges.holds(stretch, number) { number == stretch.first }
      }
    }
  }

  members
}

fn written_ends(stretch: Stretch, series: Series) -> Ends {
  first = series.write(stretch.first)
  if stretch.first == stretch.last { [first] } else { [first, series.write(stretch.last)] }
}

fn of_cited(cited: CitedNumber, index: Index) -> Target {
  // A marked number never gets a target, and another only gets the one label that has it.
  claim is_target_of(cited, result, index.numbers)

  if not cited.is_marked and cited.number is some(number) {
    return of_number(number, index, () => [cited.written])
  }

  kind: ProblemKind = if cited.is_marked { :marked_reference } else { :reference_to_missing }
  :broken(Broken { kind, ends: [cited.written] })
}

fn of_number(number: Number, index: Index, ends: fn() -> Ends) -> Target {
  claim is_lookup(number, result, index.numbers)

  match index.find(number) {
    :found(item) => :item(item)
    :missing => :broken(Broken { kind: :reference_to_missing, ends: ends() })
    :duplicated => :broken(Broken { kind: :reference_to_duplicate, ends: ends() })
  }
}

spec fn is_only_holder(item: Int, number: Number, labels: [Number]) -> Bool {
  0 <= item < labels.size and every i, label in labels { (label == number) == (i == item) }
}

spec fn is_lookup(number: Number, target: Target, labels: [Number]) -> Bool {
  match target {
    :item(item) => is_only_holder(item, number, labels)
    :broken(_) => every item in 0..labels.size { not is_only_holder(item, number, labels) }
  }
}

spec fn is_target_of(cited: CitedNumber, target: Target, labels: [Number]) -> Bool {
  if not cited.is_marked and cited.number is some(number) {
    is_lookup(number, target, labels)
  } else {
    target is :broken(_)
  }
}

spec fn are_members_of(first: Number, last: Number, members: [Target], labels: [Number]) -> Bool {
  are_within(members, labels.size)
    // Its items are just those that it covers and that aren't duplicated.
    and (every item, label in labels {
      (any member in members { member is :item(each) and each == item })
        == (ranges.covers(first, last, label) and is_only_holder(item, label, labels))
    })
    // They come once each, in the order of their numbers.
    and (every i in 0..members.size {
      every j in 0..i {
        if members[j] is :item(earlier) and members[i] is :item(later) {
          labels[earlier] < labels[later]
        }
      }
    })
    // Something is marked if it covers a duplicate, or if 3–5 has no label for one of 3, 4 and 5.
    and ((any member in members { member is :broken(_) }) or is_whole(first, last, labels))
}

spec fn is_whole(first: Number, last: Number, labels: [Number]) -> Bool {
  labels.has(first)
    and labels.has(last)
    and (every item, label in labels {
      if ranges.covers(first, last, label) { is_only_holder(item, label, labels) }
    })
    and every number: Number {
      if ranges.holds(Stretch { first, last }, number) { labels.has(number) }
    }
}
