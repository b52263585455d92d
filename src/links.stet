// Lists what each member of a reference points to, and which of them are mentions.
import ./chapters { Chapters }
import ./edits { Span }
import ./numbering { Part }
import ./references { Reference }
import ./targets { Members }

// What a label or a reference means, apart from its numbers. An item is a position among the
// series' labels, or none where a reference is marked. The suffix is the b of "figure 3b". It's
// boxed because there's a link for each member of a range, and few have one.
pub data Link {
  series: Size,
  is_label: Bool,
  item: Size?,
  suffix: Box<Text>? = none,

  // Whether it's a reference that could be its item's first mention.
  is_mention: Bool = false,
}

// Returns a link for each member, with the span of its entry. `resolved` has the targets of each
// reference's entries, and `homes` has the chapter of each item.
pub fn of_references(
  found: [Reference],
  resolved: [List<Members>],
  chapters: Chapters,
  homes: [Part],
) -> List<(Span, Link)> {
  proved require are_resolved(found, resolved, homes.size)

  claim are_within(result, homes.size)

  var links = List<(Span, Link)>()
  for at, reference in found {
    chapter = chapters.at(reference.list_span().start)
    for position, entry in reference.entries {
      members = resolved[at][position]
      for member, target in members {
        if not entry.has_member(member) { continue }
        link = Link {
          series: reference.series,
          is_label: false,
          item: target.found(),
          suffix: entry.suffix_of(member, members.size).map(text => Box.of(text)),

          // Only a reference in an item's own chapter counts.
          is_mention: target is :item(item) and homes[item] == chapter,
        }

        links.push((entry.span(), link))
      }
    }
  }

  links
}

pub fn mentioned_items(links: [(Span, Link)]) -> List<Size> {
  links.filter_map(((_, link)) => if link.is_mention { link.item } else { none })
}

// Each entry of each reference has its targets, which are among the items.
pub spec fn are_resolved(found: [Reference], resolved: [List<Members>], item_count: Int) -> Bool {
  resolved.size == found.size and every at, entries in resolved {
    entries.size == found[at].entries.size
      and every members in entries { targets.are_within(members, item_count) }
  }
}

spec fn are_within(links: [(Span, Link)], item_count: Int) -> Bool {
  every each in links {
    if each.1.item is some(item) { item < item_count }
  }
}
