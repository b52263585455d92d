// Reads a document, numbers each series and writes the document again.
part pass_proof

import scan { LineIndex }
import ./chapters { Chapters }
import ./edits { Edit, Span, are_apart }
import ./faults { Fault }
import ./grammar { Grammar }
import ./labels { Label, labels_fit }
import ./layout
import ./links { Link }
import ./references { Reference, are_separate }
import ./renumbering { Renumbering }
import ./report { Problem, Renumbered, Row }
import ./rewrite { Writer }
import ./search { Found }
import ./style { Series, Style }

pub data Outcome {
  renumbered: Renumbered,

  // These are in the document's order, and each has its line at the same position in `link_lines`.
  links: List<Link>,
  link_lines: List<Int>,
} where link_lines.size == links.size

type Pass {
  text: Str,
  style: read Style,
  lines: LineIndex,
  edits: List<Edit> = [],
  table: List<Row> = [],
  problems: List<Problem> = [],
  links: List<(Span, Link)> = [],
}

pub fn run(text: Str, grammar: Grammar) -> Outcome {
  claim if succeeds and layout.split(text, grammar) returns parts {
    changes_only_numbers(
      result.renumbered.text,
      text,
      parts.labels,
      search.find(text, parts, grammar).references,
    )
  }

  claim if succeeds and layout.split(text, grammar) returns parts {
    lists_every_label(
      result.renumbered,
      text,
      parts.labels,
      search.find(text, parts, grammar).references,
      grammar.style,
    )
  }

  parts = layout.split(text, grammar)
  found = search.find(text, parts, grammar)
  renumber_all(text, grammar.style, parts.labels, found)
}

// The same, for a caller that has already read the text.
pub fn renumber_all(text: Str, style: Style, labels: [Label], contents: Found) -> Outcome {
  proved require labels_fit(labels, text, style.series.size)
  proved require are_separate(contents.references, labels, text, style.series.size)

  claim changes_only_numbers(result.renumbered.text, text, labels, contents.references)
  claim lists_every_label(result.renumbered, text, labels, contents.references, style)

  found = contents.references
  var pass = Pass { text, style, lines: LineIndex(text) }
  for position, series in style.series {
    invariant are_disjoint(pass.edits, text)
    invariant every each in pass.edits { is_number_of(each.span, labels, found, position) }
    invariant pass.table.size == labels.count(label => label.series < position)
    invariant every label in labels {
      if label.series < position {
        has_row(pass.table, label, style.series[label.series].name, text, pass.edits)
      }
    }

    own_labels = labels.filter(label => label.series == position)
    own_found = found.filter(reference => reference.series == position)
    prove every each in pass.edits { is_clear_of(each.span, own_labels, own_found) } by {
      series_are_apart(each.span, labels, found, position, text, style.series.size)
    }

    renumbering = Renumbering(series, own_labels, own_found, Chapters(series, style, labels, found))
    pass.write(renumbering, own_labels, own_found)

    own_amounts = contents.amounts.filter(amount => amount.series == position)
    pass.flag(faults.of_labels(own_labels, renumbering, text), series)
    pass.flag(faults.of_prose(own_found, own_amounts, renumbering), series)
    pass.links.append(take renumbering.links)
  }

  pass.edits.sort_by_int(each => each.span.start)
  prove are_disjoint(pass.edits, text)
  pass.problems.sort_by_int(problem => problem.line)
  pass.links.sort_by_int(((span, _)) => span.start)
  Outcome {
    links: pass.links.map(((_, link)) => link),
    link_lines: pass.links.map(((span, _)) => pass.line_of(span)),
    renumbered: Renumbered {
      text: edits.apply(text, pass.edits),
      table: pass.table,
      problems: pass.problems,
    },
  }
}

// Puts one series' new numbers in the place of its old ones.
fn Pass.write(edit self, renumbering: Renumbering, labels: [Label], found: [Reference]) {
  proved require renumbering.is_of(labels, found)
  proved require labels_fit(labels, @text, @style.series.size)
  proved require are_separate(found, labels, @text, @style.series.size)
  proved require are_disjoint(@edits, @text)
  proved require every each in @edits { is_clear_of(each.span, labels, found) }

  claim @text == old @text and are_disjoint(@edits, @text)
  claim has_added(@edits, old @edits, labels, found)
  claim @table.size == old @table.size + labels.size
  claim every row in old @table { @table.has(row) }
  claim every label in labels {
    has_row(@table, label, renumbering.series.name, @text, @edits)
  }

  Renumbering { series, chapters, homes, new_index, resolved, .. } = renumbering
  for item, label in labels {
    invariant @text == old @text and are_disjoint(@edits, @text)
    invariant has_added(@edits, old @edits, labels[..item], [])
    invariant every i in 0..item { has_row(@table, labels[i], series.name, @text, @edits) }

    chapter = series.by_chapter.map(_ => chapters.written(homes[item]))
    @relabel(label, item, series, series.write(new_index.numbers[item]), chapter)
  }

  writer = Writer { index: new_index, series, style: @style, chapters }
  for position, reference in found {
    invariant @text == old @text and has_added(@edits, old @edits, labels, found[..position])

    text = writer.list_text(reference, resolved[position])
    @edits.push(Edit { span: reference.list_span(), text })
  }
}

fn Pass.relabel(
  edit self,
  label: Label,
  item: Size,
  series: Series,
  new_number: Str,
  take chapter: Text?,
) {
  require label.number_span.is_in(@text)

  span = label.number_span
  link = Link { series: label.series, is_label: true, item }
  @edits.push(Edit { span, text: new_number })
  @links.push((span, link))
  if label.twin_span is some(twin) {
    @edits.push(Edit { span: twin, text: new_number })
    @links.push((twin, link))
  }

  old_number = span.text_in(@text)
  @table.push(Row { series: series.name, old_number, new_number, line: @line_of(span), chapter })
}

fn Pass.flag(edit self, take found: List<Fault>, series: Series) {
  for fault in take found {
    Fault { kind, number, span, .. } = take fault
    @problems.push(Problem { kind, series: series.name, number, line: @line_of(span) })
  }
}

fn Pass.line_of(self, span: Span) -> Int { @lines.line_at(span.start) }

// The output is the text, byte for byte, apart from the labels' numbers and the references' lists.
pub spec fn changes_only_numbers(
  output: Str,
  text: Str,
  labels: [Label],
  found: [Reference],
) -> Bool {
  any changes: List<Edit> {
    edits.is_spliced(output, text, changes) and are_to_numbers(changes, labels, found)
  }
}

spec fn are_to_numbers(changes: [Edit], labels: [Label], found: [Reference]) -> Bool {
  every change in changes { is_to_number(change, labels, found) }
}

spec fn is_to_number(change: Edit, labels: [Label], found: [Reference]) -> Bool {
  (any label in labels { label.has_number_at(change.span) })
    or any reference in found { change.span == reference.list_span() }
}

// The table has a row for each label and no others, with the number that the text had there and the
// one that took its place. If other changes were allowed, a row could say 7 where the text has 27.
pub spec fn lists_every_label(
  renumbered: Renumbered,
  text: Str,
  labels: [Label],
  found: [Reference],
  style: Style,
) -> Bool {
  renumbered.table.size == labels.size and any changes: List<Edit> {
    edits.is_spliced(renumbered.text, text, changes)
      and are_to_numbers(changes, labels, found)
      and every label in labels {
        style.series.get(label.series) is some(series)
          and has_row(renumbered.table, label, series.name, text, changes)
      }
  }
}

// An image and its caption are both given their row's new number.
spec fn has_row(table: [Row], label: Label, series: Str, text: Str, changes: [Edit]) -> Bool {
  any row in table {
    (any change in changes { is_row_of(row, label, series, text, change) })
      and if label.twin_span is some(twin) {
        any change in changes { change.span == twin and change.text == row.new_number }
      }
  }
}

spec fn is_row_of(row: Row, label: Label, series: Str, text: Str, change: Edit) -> Bool {
  span = label.number_span
  row.series == series
    and span.is_in(text)
    and row.old_number.bytes == text.bytes[span.start..span.end]
    and change.span == span
    and row.new_number == change.text
}
