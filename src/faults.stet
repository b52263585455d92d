// Finds what has to be reported of one series.
import ./amounts { Amount }
import ./doubts
import ./edits { Span }
import ./labels { Label }
import ./links { are_resolved }
import ./references { CitedNumber, Reference }
import ./renumbering { Renumbering }
import ./report { ProblemKind }
import ./targets { Members }

// A problem, before it's given its series and its line. `number` is the old one, as it's written.
pub data Fault {
  kind: ProblemKind,
  number: Text,
  span: Span,

  // Where it comes among the faults of its line. All of a reference's come where that ends.
  place: Size,
}

pub fn of_labels(labels: [Label], renumbering: Renumbering, text: Str) -> List<Fault> {
  proved require renumbering.old_index.numbers.size == labels.size
  proved require every label in labels { label.number_span.is_in(text) }

  var faults = List<Fault>()
  for item, label in labels {
    if renumbering.old_index.find(renumbering.old_index.numbers[item]) is :duplicated {
      span = label.number_span
      faults.push(Fault {
        kind: :duplicate_label,
        number: span.text_in(text),
        span,
        place: span.start,
      })
    }
  }

  faults
}

// They're in order of their places.
pub fn of_prose(found: [Reference], amounts: [Amount], renumbering: Renumbering) -> List<Fault> {
  proved require are_resolved(found, renumbering.resolved, renumbering.homes.size)

  Renumbering { chapters, old_index, new_index, resolved, .. } = renumbering
  var faults = List<Fault>()
  for at, reference in found {
    add_broken(edit faults, reference, resolved[at])
    scope = chapters.scope_of(reference)
    for cited in doubts.of_reference(reference, scope, resolved[at], old_index, new_index) {
      faults.push(of_doubt(cited, reference.end))
    }
  }

  for part in doubts.of_amounts(amounts, chapters, old_index, new_index) {
    faults.push(of_doubt(part, part.span.start))
  }

  faults.sort_by_int(fault => fault.place)
  faults
}

fn add_broken(edit faults: List<Fault>, reference: Reference, resolved: [Members]) {
  require resolved.size == reference.entries.size

  for position, entry in reference.entries {
    for member, target in resolved[position] {
      if entry.has_member(member) and target is :broken(broken) {
        number = broken.ends.join("–")
        faults.push(Fault {
          kind: broken.kind,
          number,
          span: entry.first.span,
          place: reference.end,
        })
      }
    }
  }
}

fn of_doubt(cited: CitedNumber, place: Size) -> Fault {
  Fault { kind: :doubtful_number, number: cited.written, span: cited.span, place }
}
