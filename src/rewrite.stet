// Writes a reference's list with its new numbers.
import ./index { Index }
import ./numeral
import ./references { Reference }
import ./style { Style }
import ./targets { Target }

// `targets` has a list for each of the reference's entries, and `index` has the new numbers.
pub fn list_text(
  reference: Reference,
  targets: [List<Target>],
  index: Index,
  style: Style,
) -> Text {
  var text = ""
  for position, entry in reference.entries {
    text.add(entry.joiner)
    for target in targets[position] {
      text.add(match target {
        :item(item) => numeral.write(index.numbers[item])
        :broken(broken) => style.mark + broken.first
      })
    }
  }

  text
}
