// A reference may wrap from line to line, but not from one block of text into the next.
import random { Rng }
import renumber { Series, Style }
import ./helpers { pick, rewritten, rewritten_markdown, sections }

test rewritten_markdown {
  "- see section 3\n- 4 apples"   => "- see section 4\n- 4 apples"
  "1. Read this section\n2. Sign" => "1. Read this section\n2. Sign"
  "## Release notes\n2024 was"    => "## Release notes\n2024 was"
  "> this section\n>\n> 4 people" => "> this section\n>\n> 4 people"
  "- a ` b\n- section 4 `c`"      => "- a ` b\n- section 2 `c`"
}

test "a list may come straight after prose" {
  intro = each("Steps:", "Steps")
  expect rewritten_markdown("{intro}\n1. Read this section\n2. Sign").ends_with("\n2. Sign")
  expect rewritten_markdown("See section 3\n- 4 apples") == "See section 4\n- 4 apples"
  expect rewritten("{intro}\n- see section 3\n- 4 apples").ends_with("section 4\n- 4 apples")
}

test "wrapped references can look like a list" {
  expect rewritten_markdown("Section\n1. Or section\n2. So") == "Section\n1. Or section\n3. So"
  expect rewritten_markdown("12. As in section\n4. So") == "12. As in section\n2. So"
  expect rewritten("Sections 2\n- 3 or sections 2\n- 3") == "Sections 3\n- 4 or sections 3\n- 4"
}

test "a reference wraps in a quotation that opens on an item's or a note's first line" {
  (first, later) = each(("- ", "  "), ("10. - ", "      "), ("> - ", ">   "), ("[^x]: ", "    "))
  opening = each("", "[^y]: A\n") + first
  expect rewritten_markdown("{opening}> A `b\n{later}> §2` in section\n{later}> 4")
    == "{opening}> A `b\n{later}> §2` in section\n{later}> 2"
}

// Text that could carry on a reference before it, and be carried on by what comes after it. Some
// has a reference that wraps, onto a line that begins with `margin`.
fn loose_ends(edit rng: Rng, margin: Str) -> Text {
  pick(edit rng, ["4 people", "and 4", "to 4", "`§2`"])
    + pick(edit rng, ["", " in section\n{margin}4. Then", " (section\n{margin}3) or"])
    + pick(edit rng, [" section", " sections 3", " sections 2,", " a ` §4"])
}

fn list_items(edit rng: Rng, margin: Str) -> List<Text> {
  marker = pick(edit rng, ["- ", "* ", "+ ", "N. ", "N) "])
  var items = List<Text>()
  for number in 8..10 + rng.below(3) {
    opening = marker.replace("N", "{number}")
    inside = margin + " ".repeat(opening.size)
    items.push(margin + opening + loose_ends(edit rng, inside))
    if rng.below(4) == 0 {
      items.push("{inside}- {loose_ends(edit rng, inside + "  ")}")
    }
  }

  items
}

// Blocks that need no empty line between them.
fn blocks(edit rng: Rng) -> List<Text> {
  margin = pick(edit rng, ["", "", "> "])
  heading = "{margin}## On {pick(edit rng, ["this section", "sections 3", "a ` §4"])}"
  paragraph = margin + loose_ends(edit rng, margin)
  match rng.below(4) {
    0 => list_items(edit rng, margin)
    1 => [paragraph, heading, paragraph, heading] + list_items(edit rng, margin)
    2 => ["> {loose_ends(edit rng, "> ")}\n>", "> {loose_ends(edit rng, "> ")}"]
    else => [paragraph, "{margin}> {loose_ends(edit rng, margin + "> ")}"]
  }
}

test "each block is rewritten as it would be by itself" (seed: Int, is_markdown: Bool) {
  var rng = random.new(seed)
  plain = Style { series: [Series { ..sections, labels: [`{#} {n} `] }] }
  style = if is_markdown { renumber.markdown } else { plain }
  newline = pick(edit rng, ["\n", "\r\n"])
  parts = ["## 1 A\n## 4 B\n## 2 C\n## 3 D\n"] + blocks(edit rng)
  together = renumber.apply(parts.join("\n").replace("\n", newline), style).text
  apart = renumber.apply(parts.join("\n\n¦\n\n").replace("\n", newline), style).text
  expect together == apart.replace("\n\n¦\n\n".replace("\n", newline), newline)

  // Stopping at every line break would pass that, but would miss the references that wrap.
  for stale in ["section 4.", "(section 3)"] {
    expect not together.replace(">", "").words().list().join(" ").contains(stale)
  }
}
