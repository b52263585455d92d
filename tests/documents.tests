// Compares whole documents with a model that's written from NOTES.md, and uses none of the
// package's code. Everything but the numbers and what joins them has to come back byte for byte.
import renumber { ProblemKind, Row, Style }
import ./manuscripts {
  Cite, Dialect, End, Form, Forms, Kind, Label, Member, Piece, dotted, manuscript,
}
import ./helpers { style, with_series }

// What one number of a list comes to, once its ranges are spelled out.
type Meaning = item(Int) | marked(Text)
data Pointer { meaning: Meaning, suffix: Text = "", flag: ProblemKind? = none }

fn has_prefix(number: [Int], start: [Int]) -> Bool { number.first_items(start.size) == start }

// The labels that a range covers, and the numbers that have to come before them. One of those
// isn't missed if the range has something under it, or if it's a chapter between prefixed numbers.
fn covered(first: List<Int>, last: List<Int>, labels: [List<Int>], form: Form) -> List<List<Int>> {
  var numbers = labels.filter(
    label => first < label < last and label.size <= last.size and not has_prefix(last, label)
  )
  numbers.push(last)
  stops = copy numbers
  for stop in stops {
    for level, part in stop {
      if form is :prefixed and first.size > 1 and level == 0 { continue }
      for earlier in 1..part {
        number = stop[..level] + [earlier]
        if not stops.any(each => has_prefix(each, number)) { numbers.push(number) }
      }
    }
  }

  numbers = [first] + numbers.filter(number => number > first).sorted()
  numbers.dedup()
  numbers
}

// A marked range is spelled out if it can be, since one mark may stand for several numbers.
fn marked(first: List<Int>, last: List<Int>, flag: ProblemKind) -> List<Pointer> {
  are_siblings = first.size == last.size and has_prefix(last, first[..first.size - 1])
  texts: List<Text> = if are_siblings and first <= last {
    covered(first, last, [], :throughout).map(number => dotted(number))
  } else {
    ["{dotted(first)}–{dotted(last)}"]
  }

  texts.map(text => Pointer { meaning: :marked(text), flag })
}

fn pointers(member: Member, labels: [List<Int>], form: Form) -> List<Pointer> {
  first = member.first
  last = member.last else End { number: first.number }
  var found = if first.is_marked or last.is_marked {
    marked(first.number, last.number, :marked_reference)
  } else if last.number < first.number or last.number.size < first.number.size {
    marked(first.number, last.number, :unclear_range)
  } else {
    covered(first.number, last.number, labels, form)
      .map(number => match labels.count(label => label == number) {
        0 => Pointer { meaning: :marked(dotted(number)), flag: :reference_to_missing }
        1 => Pointer { meaning: :item(labels.find(number) else panic("it was counted")) }
        else => Pointer { meaning: :marked(dotted(number)), flag: :reference_to_duplicate }
      })
  }

  found[0].suffix += first.suffix
  found[found.size - 1].suffix += last.suffix
  found
}

fn labels_of(pieces: [Piece], kind: Kind) -> List<Label> {
  pieces.filter_map(piece => if piece is :label(label) and label.kind == kind {
    label
  } else {
    none
  })
}

fn old_numbers(pieces: [Piece], kind: Kind) -> List<List<Int>> {
  labels_of(pieces, kind).map(label => label.number)
}

// A heading's number begins with its chapter's, and a piece is in that of the last heading so far.
fn chapter_at(pieces: [Piece], at: Int) -> Int {
  count = labels_of(pieces[..at + 1], :section).size
  if count == 0 { 0 } else { outline(labels_of(pieces, :section))[count - 1][0] }
}

fn chapters_of_labels(pieces: [Piece], kind: Kind) -> List<Int> {
  List
    .filled_by(pieces.size, at => at)
    .filter(at => pieces[at] is :label(label) and label.kind == kind)
    .map(at => chapter_at(pieces, at))
}

// The chapter that a restarting reference points into, if any.
fn chapter_cited(pieces: [Piece], at: Int, cite: Cite) -> Int? {
  if not cite.after.is_empty() or pieces[at + 1].text().trim() is not ("of" | "in") {
    return chapter_at(pieces, at)
  }

  :cite(heading) = pieces[at + 2] else panic("a manuscript has a heading there")
  found = meanings(heading.members, old_numbers(pieces, :section), :throughout)
  :item(item) = found[0].0 else return none
  if found.any(each => each.0 != found[0].0) { return none }
  chapters_of_labels(pieces, :section)[item]
}

// Blanks out the numbers of the labels that a reference can't reach.
fn in_reach(
  numbers: [List<Int>],
  pieces: [Piece],
  at: Int,
  cite: Cite,
  form: Form,
) -> List<List<Int>> {
  if form is not :restarting { return numbers }
  chapter = chapter_cited(pieces, at, cite)
  homes = chapters_of_labels(pieces, cite.kind)
  List.filled_by(numbers.size, item => if homes[item] == chapter { numbers[item] } else { [] })
}

fn new_numbers(pieces: [Piece], kind: Kind, form: Form) -> List<List<Int>> {
  labels = labels_of(pieces, kind)
  if kind is :section { return outline(labels) }
  homes = chapters_of_labels(pieces, kind)
  var order = List<Int>()
  for at, piece in pieces {
    if kind is :note and piece is :cite(cite) and cite.kind == kind {
      reached = in_reach(old_numbers(pieces, kind), pieces, at, cite, form)
      for each in cite.members.flat_map(member => pointers(member, reached, form)) {
        :item(item) = each.meaning else continue
        if form is :throughout or homes[item] == chapter_at(pieces, at) { order.push_unique(item) }
      }
    }
  }

  for item in 0..labels.size { order.push_unique(item) }
  List.filled_by(labels.size, item => {
    rivals = order.filter(other => form is :throughout or homes[other] == homes[item])
    count = 1 + (rivals.find(item) else panic("it was pushed"))
    if form is :prefixed { [homes[item], count] } else { [count] }
  })
}

// Each part counts the headings of its depth since the last shallower one.
fn outline(headings: [Label]) -> List<List<Int>> {
  fewest = headings.map(each => each.markers).filter(markers => markers > 0).min() else 0
  depths = headings.map(each => if each.markers > 0 {
    each.markers - fewest + 1
  } else {
    each.number.size
  })

  List.filled_by(depths.size, item => List.filled_by(depths[item], level => {
    since = depths[..item + 1].find_last_where(depth => depth <= level) else 0
    depths[since..item + 1].count(depth => depth == level + 1)
  }))
}

fn read_end(text: Str) -> End {
  rest = text.trim_prefix("??")
  digits = rest[..rest.bytes.skip(0, ascii_set("0123456789."))]
  End {
    number: digits.split('.').map(part => part.to_int() else panic("no number in {text}")),
    suffix: rest[digits.size..],
    is_marked: rest != text,
  }
}

fn read_member(text: Str) -> Member {
  (first, last) = text.cut_text("–")
  Member { first: read_end(first), last: last.map(end => read_end(end)) }
}

// Reads a rewritten reference. Only its numbers, its joiners and a range's repeated words may be
// in it.
fn read_members(text: Str, cite: Cite) -> List<Member> {
  expect text.starts_with(cite.before) and text.ends_with(cite.after)
  var list = text.trim_prefix(cite.before).trim_suffix(cite.after).words().list().join(" ")
  if cite.members[0].dash.contains(cite.before) {
    for word in [cite.before.trim(), cite.after] {
      if not word.is_empty() { list = list.replace(word, "") }
    }
  }

  for dash in ["-", " to ", " through "] { list = list.replace(dash, "–") }
  for joiner in [", and ", " and ", " or "] { list = list.replace(joiner, ",") }
  list.replace(" ", "").split(',').map(member => read_member(member))
}

// A problem, with a range in its number spelled out.
data Flag { line: Int, series: Text, kind: ProblemKind, meaning: Meaning }

fn style_of(dialect: Dialect, forms: Forms) -> Style {
  var chosen = if dialect is :plain { style } else { renumber.markdown }
  for kind in Kind.all {
    chosen =
      with_series(chosen, kind.name, series => series.by_chapter = forms.of(kind).by_chapter())
  }

  chosen
}

fn check(seed: Int, dialect: Dialect, forms: Forms = Forms {}) {
  pieces = manuscript(seed, dialect, forms)
  text = pieces.map(piece => piece.text()).join("")
  chosen = style_of(dialect, forms)
  result = renumber.apply(text, chosen)
  before = Kind.all.map(kind => old_numbers(pieces, kind))
  after = Kind.all.map(kind => new_numbers(pieces, kind, forms.of(kind)))

  var rest = result.text[..], line = 1, rows = List<Row>(), flags = List<Flag>()
  for at, piece in pieces {
    var written = piece.text()
    match piece {
      :prose(_) => {}
      :label(label) => {
        series = label.kind.name
        written = dotted(after[Int(label.kind)][rows.count(row => row.series == series)])
        form = forms.of(label.kind)
        chapter: Text? = if form is :throughout { none } else { "{chapter_at(pieces, at)}" }
        rows.push(Row { series, old_number: piece.text(), new_number: written, line, chapter })
        if is_duplicated(pieces, at, label, form) {
          flags.push(Flag { line, series, kind: :duplicate_label, meaning: :marked(piece.text()) })
        }
      }
      :twin(_) => written = rows[rows.size - 1].new_number
      :cite(cite) => {
        written = rest.cut_text(pieces[at + 1].text()).0
        form = forms.of(cite.kind)
        old_labels = in_reach(before[Int(cite.kind)], pieces, at, cite, form)
        new_labels = in_reach(after[Int(cite.kind)], pieces, at, cite, form)
        expect meanings(read_members(written, cite), new_labels, form)
          == meanings(cite.members, old_labels, form)
        flags += flags_of(cite, line, old_labels, form)
        if not pieces[at + 1].text().starts_with(".") {
          flags += doubts_of(cite, line, old_labels, new_labels, form)
        }
      }
    }

    expect rest.first_bytes(written.size) == written
    rest = rest[written.size..]
    line += piece.text().count("\n")
  }

  expect rest == ""
  expect result.table == Kind.all.flat_map(kind => rows.filter(row => row.series == kind.name))
  expect result.problems.map(problem => problem.line).is_sorted()
  expect result.problems.flat_map(spelled_out).sorted_by(place) == flags.sorted_by(place)

  again = renumber.apply(result.text, chosen)
  expect again.text == result.text
  expect again.problems.all(problem => problem.kind is :marked_reference)
}

fn is_duplicated(pieces: [Piece], at: Int, label: Label, form: Form) -> Bool {
  for other, piece in pieces {
    if other != at
        and piece is :label(each)
        and (each.kind, each.number) == (label.kind, label.number)
        and (form is not :restarting or chapter_at(pieces, other) == chapter_at(pieces, at)) {
      return true
    }
  }

  false
}

fn meanings(members: [Member], labels: [List<Int>], form: Form) -> List<(Meaning, Text)> {
  members
    .flat_map(member => pointers(member, labels, form))
    .map(each => (each.meaning, each.suffix))
}

fn flags_of(cite: Cite, first_line: Int, labels: [List<Int>], form: Form) -> List<Flag> {
  var flags = List<Flag>(), line = first_line + cite.before.count("\n")
  for member in cite.members {
    line += member.joiner.count("\n")
    for each in pointers(member, labels, form) {
      kind = each.flag else continue
      flags.push(Flag { line, series: cite.kind.name, kind, meaning: each.meaning })
    }

    line += member.dash.count("\n")
  }

  flags
}

// For a reference whose clause goes on. A manuscript's lists are all plurals.
fn doubts_of(
  cite: Cite,
  first_line: Int,
  before: [List<Int>],
  after: [List<Int>],
  form: Form,
) -> List<Flag> {
  last = cite.members[cite.members.size - 1]
  if not cite.after.is_empty() or last.joiner.trim() != "," { return [] }
  :item(item) = pointers(last, before, form)[0].meaning else return []
  if after[item] == before[item] { return [] }
  line = first_line + Piece.cite(cite).text().count("\n") - last.dash.count("\n")
  [
    Flag {
      line,
      series: cite.kind.name,
      kind: :doubtful_number,
      meaning: :marked(dotted(last.first.number)),
    },
  ]
}

fn spelled_out(problem: renumber.Problem) -> List<Flag> {
  member = read_member(problem.number)
  marked(member.first.number, member.last?.number else member.first.number, problem.kind)
    .map(each => Flag {
      line: problem.line,
      series: problem.series,
      kind: problem.kind,
      meaning: each.meaning,
    })
}

fn place(flag: Flag) -> (Int, Text) { (flag.line, flag.series) }

test "a whole document agrees with the model" (seed: Int, dialect: Dialect) { check(seed, dialect) }

// These are the same on every run, however few inputs the test above is given.
test "the first 300 documents of each dialect agree with the model" {
  check(each(0..300), each(Dialect.all))
}

test "a document that's numbered by chapter agrees with the model" (
  seed: Int,
  dialect: Dialect,
  forms: Forms,
) {
  check(seed, dialect, forms)
}

test "the first 60 documents of each form agree with the model" {
  check(each(0..60), each(Dialect.all), Forms { notes: each(Form.all), figures: each(Form.all) })
}
