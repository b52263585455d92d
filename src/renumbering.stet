// Works out what one series' references point to, and then its new numbers. It writes nothing.
import ./chapters { Chapters }
import ./edits { Span }
import ./index { Index }
import ./labels { Label }
import ./links { Link, are_resolved, mentioned_items, of_references }
import ./numbering { Part }
import ./plan
import ./references { Reference }
import ./style { Series }
import ./targets { Members }

pub data Renumbering {
  series: read Series,
  chapters: Chapters,

  // The chapter where each item stands.
  homes: List<Part>,
  old_index: Index,
  new_index: Index,

  // The targets of each reference's entries, and the links that those make.
  resolved: List<List<Members>>,
  links: List<(Span, Link)>,
}

// `labels` and `found` are the series' own.
pub fn Renumbering.new(
  series: Series,
  labels: [Label],
  found: [Reference],
  take chapters: Chapters,
) -> Renumbering {
  from series

  claim result.is_of(labels, found) and result.series.name == series.name

  old_index = Index(
    labels.map(label => numbering.within(chapters.scope_at(label.number_span.start), label.number))
  )
  resolved = found.map(reference => {
    scope = chapters.scope_of(reference)
    reference.entries.map(entry => targets.of_entry_in(scope, entry, old_index, series))
  })

  homes = labels.map(label => chapters.at(label.number_span.start))
  links = of_references(found, resolved, chapters, homes)
  mentions = mentioned_items(links)
  new_index = Index(
    if series.by_chapter is none {
      plan.new_numbers(series.order, labels, mentions)
    } else {
      plan.new_numbers_by_chapter(series.order, homes, mentions)
    }
  )

  Renumbering { series, chapters, homes, old_index, new_index, resolved, links }
}

// It has an item for each of these labels, and targets for each of these references.
pub spec fn Renumbering.is_of(self, labels: [Label], found: [Reference]) -> Bool {
  @homes.size == labels.size
    and @old_index.numbers.size == labels.size
    and @new_index.numbers.size == labels.size
    and are_resolved(found, @resolved, labels.size)
}
