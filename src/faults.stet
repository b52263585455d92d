// Finds what has to be reported of one series.
import ./amounts { Amount }
import ./doubts
import ./edits { Span }
import ./labels { Label }
import ./links { are_resolved }
import ./references { CitedNumber, Reference }
import ./renumbering { Renumbering }
import ./report { ProblemKind }
import ./targets { Members }

// A problem, before it's given its series and its line. `number` is the old one, as it's written.
pub data Fault { kind: ProblemKind, number: Text, span: Span }

pub fn of_labels(labels: [Label], renumbering: Renumbering, text: Str) -> List<Fault> {
  proved require renumbering.old_index.numbers.size == labels.size
  proved require every label in labels { label.number_span.is_in(text) }

  var faults = List<Fault>()
  for item, label in labels {
    if renumbering.old_index.find(renumbering.old_index.numbers[item]) is :duplicated {
      span = label.number_span
      faults.push(Fault { kind: :duplicate_label, number: span.text_in(text), span })
    }
  }

  faults
}

// They're in the text's order, with all of a reference's faults where that reference ends.
pub fn of_prose(found: [Reference], amounts: [Amount], renumbering: Renumbering) -> List<Fault> {
  proved require are_resolved(found, renumbering.resolved, renumbering.homes.size)

  Renumbering { chapters, old_index, new_index, resolved, .. } = renumbering
  var placed = List<(Size, Fault)>()
  for at, reference in found {
    scope = chapters.scope_of(reference)
    doubtful = doubts.of_reference(reference, scope, resolved[at], old_index, new_index)
    for fault in take of_targets(reference, resolved[at]) { placed.push((reference.end, fault)) }
    for cited in doubtful { placed.push((reference.end, of_doubt(cited))) }
  }

  for part in doubts.of_amounts(amounts, chapters, old_index, new_index) {
    placed.push((part.span.start, of_doubt(part)))
  }

  placed.sort_by_int(((place, _)) => place)
  placed.map(((_, fault)) => fault)
}

fn of_targets(reference: Reference, resolved: [Members]) -> List<Fault> {
  require resolved.size == reference.entries.size

  var faults = List<Fault>()
  for position, entry in reference.entries {
    for member, target in resolved[position] {
      if entry.has_member(member) and target is :broken(broken) {
        faults.push(Fault {
          kind: broken.kind,
          number: broken.ends.join("–"),
          span: entry.first.span,
        })
      }
    }
  }

  faults
}

fn of_doubt(cited: CitedNumber) -> Fault {
  Fault { kind: :doubtful_number, number: cited.written, span: cited.span }
}
