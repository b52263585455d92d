// Compares whole documents with a model that's written from NOTES.md, and uses none of the
// package's code. Everything but the numbers and what joins them has to come back byte for byte.
import renumber { ProblemKind, Row }
import ./drafts { Cite, Dialect, End, Kind, Label, Member, Piece, dotted }
import ./helpers { style }

// What one number of a list comes to, once its ranges are spelled out.
type Meaning = item(Int) | marked(Text)
data Pointer { meaning: Meaning, suffix: Text = "", flag: ProblemKind? = none }

fn has_prefix(number: [Int], start: [Int]) -> Bool { number.first_items(start.size) == start }

// The labels that a range covers, and the numbers that have to come before them. One of those
// isn't missed if the range has something under it.
fn covered(first: List<Int>, last: List<Int>, labels: [List<Int>]) -> List<List<Int>> {
  var numbers = labels.filter(
    label => first < label < last and label.size <= last.size and not has_prefix(last, label)
  )
  numbers.push(last)
  stops = copy numbers
  for stop in stops {
    for level, part in stop {
      for earlier in 1..part {
        number = stop[..level] + [earlier]
        if not stops.any(each => has_prefix(each, number)) { numbers.push(number) }
      }
    }
  }

  numbers = [first] + numbers.filter(number => number > first).sorted()
  numbers.dedup()
  numbers
}

// A marked range is spelled out if it can be, since one mark may stand for several numbers.
fn marked(first: List<Int>, last: List<Int>, flag: ProblemKind) -> List<Pointer> {
  are_siblings = first.size == last.size and has_prefix(last, first[..first.size - 1])
  texts: List<Text> = if are_siblings and first <= last {
    covered(first, last, []).map(number => dotted(number))
  } else {
    ["{dotted(first)}–{dotted(last)}"]
  }

  texts.map(text => Pointer { meaning: :marked(text), flag })
}

fn pointers(member: Member, labels: [List<Int>]) -> List<Pointer> {
  first = member.first
  last = member.last else End { number: first.number }
  var found = if first.is_marked or last.is_marked {
    marked(first.number, last.number, :marked_reference)
  } else if last.number < first.number or last.number.size < first.number.size {
    marked(first.number, last.number, :unclear_range)
  } else {
    covered(first.number, last.number, labels)
      .map(number => match labels.count(label => label == number) {
        0 => Pointer { meaning: :marked(dotted(number)), flag: :reference_to_missing }
        1 => Pointer { meaning: :item(labels.find(number) else panic("it was counted")) }
        else => Pointer { meaning: :marked(dotted(number)), flag: :reference_to_duplicate }
      })
  }

  found[0].suffix += first.suffix
  found[found.size - 1].suffix += last.suffix
  found
}

fn labels_of(pieces: [Piece], kind: Kind) -> List<Label> {
  pieces.filter_map(piece => if piece is :label(label) and label.kind == kind {
    label
  } else {
    none
  })
}

fn old_numbers(pieces: [Piece], kind: Kind) -> List<List<Int>> {
  labels_of(pieces, kind).map(label => label.number)
}

fn new_numbers(pieces: [Piece], kind: Kind) -> List<List<Int>> {
  labels = labels_of(pieces, kind)
  if kind is :section { return outline(labels) }
  var order = List<Int>()
  for piece in pieces {
    if kind is :note and piece is :cite(cite) and cite.kind == kind {
      for each in cite.members.flat_map(member => pointers(member, old_numbers(pieces, kind))) {
        if each.meaning is :item(item) { order.push_unique(item) }
      }
    }
  }

  for item in 0..labels.size { order.push_unique(item) }
  List.filled_by(labels.size, item => [1 + (order.find(item) else panic("it was pushed"))])
}

// Each part counts the headings of its depth since the last shallower one.
fn outline(headings: [Label]) -> List<List<Int>> {
  fewest = headings.map(each => each.markers).filter(markers => markers > 0).min() else 0
  depths = headings.map(each => if each.markers > 0 {
    each.markers - fewest + 1
  } else {
    each.number.size
  })

  List.filled_by(depths.size, item => List.filled_by(depths[item], level => {
    since = depths[..item + 1].find_last_where(depth => depth <= level) else 0
    depths[since..item + 1].count(depth => depth == level + 1)
  }))
}

fn read_end(text: Str) -> End {
  rest = text.trim_prefix("??")
  digits = rest[..rest.bytes.skip(0, ascii_set("0123456789."))]
  End {
    number: digits.split('.').map(part => part.to_int() else panic("no number in {text}")),
    suffix: rest[digits.size..],
    is_marked: rest != text,
  }
}

fn read_member(text: Str) -> Member {
  (first, last) = text.cut_text("–")
  Member { first: read_end(first), last: last.map(end => read_end(end)) }
}

// Reads a rewritten reference. Only its numbers, its joiners and a range's repeated words may be
// in it.
fn read_members(text: Str, cite: Cite) -> List<Member> {
  expect text.starts_with(cite.before) and text.ends_with(cite.after)
  var list = text.trim_prefix(cite.before).trim_suffix(cite.after).words().list().join(" ")
  if cite.members[0].dash.contains(cite.before) {
    for word in [cite.before.trim(), cite.after] {
      if not word.is_empty() { list = list.replace(word, "") }
    }
  }

  for dash in ["-", " to ", " through "] { list = list.replace(dash, "–") }
  for joiner in [", and ", " and ", " or "] { list = list.replace(joiner, ",") }
  list.replace(" ", "").split(',').map(member => read_member(member))
}

// A problem, with a range in its number spelled out.
data Flag { line: Int, series: Text, kind: ProblemKind, meaning: Meaning }

fn check(seed: Int, dialect: Dialect) {
  pieces = drafts.draft(seed, dialect)
  text = pieces.map(piece => piece.text()).join("")
  chosen = if dialect is :plain { style } else { renumber.markdown }
  result = renumber.apply(text, chosen)
  before = Kind.all.map(kind => old_numbers(pieces, kind))
  after = Kind.all.map(kind => new_numbers(pieces, kind))

  var rest = result.text[..], line = 1, rows = List<Row>(), flags = List<Flag>()
  for at, piece in pieces {
    var written = piece.text()
    match piece {
      :prose(_) => {}
      :label(label) => {
        series = label.kind.name
        written = dotted(after[Int(label.kind)][rows.count(row => row.series == series)])
        rows.push(Row { series, old_number: piece.text(), new_number: written, line })
        if before[Int(label.kind)].count(number => number == label.number) > 1 {
          flags.push(Flag { line, series, kind: :duplicate_label, meaning: :marked(piece.text()) })
        }
      }
      :twin(_) => written = rows[rows.size - 1].new_number
      :cite(cite) => {
        written = rest.cut_text(pieces[at + 1].text()).0
        expect meanings(read_members(written, cite), after[Int(cite.kind)])
          == meanings(cite.members, before[Int(cite.kind)])
        flags += flags_of(cite, line, before[Int(cite.kind)])
        if not pieces[at + 1].text().starts_with(".") {
          flags += doubts_of(cite, line, before[Int(cite.kind)], after[Int(cite.kind)])
        }
      }
    }

    expect rest.first_bytes(written.size) == written
    rest = rest[written.size..]
    line += piece.text().count("\n")
  }

  expect rest == ""
  expect result.table == Kind.all.flat_map(kind => rows.filter(row => row.series == kind.name))
  expect result.problems.map(problem => problem.line).is_sorted()
  expect result.problems.flat_map(spelled_out).sorted_by(place) == flags.sorted_by(place)

  again = renumber.apply(result.text, chosen)
  expect again.text == result.text
  expect again.problems.all(problem => problem.kind is :marked_reference)
}

fn meanings(members: [Member], labels: [List<Int>]) -> List<(Meaning, Text)> {
  members.flat_map(member => pointers(member, labels)).map(each => (each.meaning, each.suffix))
}

fn flags_of(cite: Cite, first_line: Int, labels: [List<Int>]) -> List<Flag> {
  var flags = List<Flag>(), line = first_line + cite.before.count("\n")
  for member in cite.members {
    line += member.joiner.count("\n")
    for each in pointers(member, labels) {
      kind = each.flag else continue
      flags.push(Flag { line, series: cite.kind.name, kind, meaning: each.meaning })
    }

    line += member.dash.count("\n")
  }

  flags
}

// For a reference whose clause goes on. A draft's lists are all plurals.
fn doubts_of(cite: Cite, first_line: Int, before: [List<Int>], after: [List<Int>]) -> List<Flag> {
  last = cite.members[cite.members.size - 1]
  if not cite.after.is_empty() or last.joiner.trim() != "," { return [] }
  :item(item) = pointers(last, before)[0].meaning else return []
  if after[item] == before[item] { return [] }
  line = first_line + Piece.cite(cite).text().count("\n") - last.dash.count("\n")
  [
    Flag {
      line,
      series: cite.kind.name,
      kind: :doubtful_number,
      meaning: :marked(dotted(last.first.number)),
    },
  ]
}

fn spelled_out(problem: renumber.Problem) -> List<Flag> {
  member = read_member(problem.number)
  marked(member.first.number, member.last?.number else member.first.number, problem.kind)
    .map(each => Flag {
      line: problem.line,
      series: problem.series,
      kind: problem.kind,
      meaning: each.meaning,
    })
}

fn place(flag: Flag) -> (Int, Text) { (flag.line, flag.series) }

test "a whole document agrees with the model" (seed: Int, dialect: Dialect) { check(seed, dialect) }

// These are the same on every run, however few inputs the test above is given.
test "the first 300 documents of each dialect agree with the model" {
  check(each(0..300), each(Dialect.all))
}
