import ./draft { Draft }
import ./reading { Reading }
import ./style { Series, Style }

const mixed = Style {
  skips_code: true,
  pairs_captions: true,
  series: [
    Series {
      name: "note",
      order: :by_first_mention,
      labels: [`[{n}]:`, `![{n}]:`],
      references: [],
      sorts_notes: true,
    },
    Series {
      name: "section",
      order: :by_depth,
      labels: [`{#} {n} `, `{n}. `],
      references: [`§{n}`],
    },
    Series { name: "figure", order: :by_position, labels: [`Figure {n}:`], references: [] },
  ],
}

// Puts each list's first note in « and », and its others in ‹ and ›.
fn outlined(text: Str) -> Text {
  var output = "", copied = 0
  for at, note in Reading(Draft(text), Grammar(mixed)).sortables[0].notes {
    expect note.first_line == text[..note.span.start].count("\n") + 1
    expect note.last_line == text[..note.span.end].count("\n") + 1
    inner = note.span.text_in(text)
    output.add(text[copied..note.span.start])
    output.add(if note.list == at { "«{inner}»" } else { "‹{inner}›" })
    copied = note.span.end
  }

  output + text[copied..]
}

fn check(expected: Str) {
  expect outlined(expected.replace("«", "").replace("»", "").replace("‹", "").replace("›", ""))
    == expected
}

test "a note runs up to a blank line or its series' next label" {
  check("a\n«[1]: b\nc»\n‹ [2]: d›\n \n\n‹[3]:›\n\ne\n«[4]: f»\n")
  check("«[1]: a\nFigure 1: b\n[1a]: c»\n\nFigure 2: d\n«[2]: e»")
  check("\u{feff}«[1]: a\r\nb»\r\n\r\n‹[2]: c›\r\n")
}

test "a note takes in paragraphs that are indented more deeply than its label" {
  check("«[1]: a\n\n b\nc\n\n\n\td»\n\n‹    [2]: e›\n\n\tf")
  check("«  [1]: a\n\n   b»\n‹[2]: c›\n\n> d")
  check("«[1]: a»\n\nb\n\n    c")
}

test "a heading ends a note and its list, however it's indented" {
  heading = each("1. A", "  1. A", "1a. A", "1A. A §1A", "# 1 A", "# A", "   ## A")
  gap = each("\n", "\n\n")
  check("«[1]: a»{gap}{heading}{gap}«[2]: b»")
}

test "what only looks like a heading doesn't end a note" {
  check("«[1]: a\n3D. b\n#c\n\n    # d»\n‹[2]: e›")
}

test "fenced code is never split, and isn't blank" {
  check(
    "«[1]: a\n```\n\n# b\n[9]: c\n\n```»\n‹[2]: d\n\n  ~~~\n\ne\n  ~~~›\n\n```\n```\n\n«[3]: f»"
  )
}

test "an image and its caption are one note" { check("«![1]: a\n\n[1]: b»\n\n‹[2]: c›\n\nd") }
