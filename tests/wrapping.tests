// A range is read whole, however it's been wrapped or typeset.
import ./helpers { rewritten_markdown }

test rewritten_markdown {
  "sections 2–\n3 say"  => "sections 3–\n4 say"
  "sections 2-\n4 say"  => "sections 3-4 and 2 say"
  "sections 2 -- 3."    => "sections 3 -- 4."
  "§2–\n§4"             => "§3–§4 and §2"
  "sections 2\u{2212}3" => "sections 3\u{2212}4"
}

// Hyphens, figure dashes, en dashes, minus signs and what's typed for them.
const dashes: List<Text> = ["-", "--", "\u{2010}", "\u{2011}", "\u{2012}", "\u{2013}", "\u{2212}"]

// Each has a ~ for its dashes.
const references: List<Text> = [
  "sections 2~3",
  "sections 1~5, 6 and 2~4",
  "§2~§4",
  "section 2~section 3",
  "sections 2a~c and 4",
  "sections 2(a)~3(b)",
  "[^1]~[^3]",
  "[^1~3]",
  "sections 2 to 4,5",
]

// An "and" that has a line break isn't moved to the end of its list, so it counts as a comma here.
fn unwrapped(text: Str) -> Text {
  text.replace(">", "").replace("and", ",").words().list().join("")
}

test "the kind of dash makes no difference" {
  reference = each(references)
  dash = each(dashes)
  expect rewritten_markdown(reference.replace("~", dash))
    == rewritten_markdown(reference.replace("~", "–")).replace("–", dash)
}

test "a line can break at any space, dash or comma" {
  dash = each(dashes)
  reference = each(references)
  line_break = each("\n", "\r\n", " \n  ", "\n> ")
  expected = unwrapped(rewritten_markdown("> {reference.replace("~", dash)} say"))
  for at, byte in reference.bytes {
    if byte is not (' ' | '~' | ',') { continue }
    wrapped = reference.first_bytes(at + 1) + line_break + reference[at + 1..]
    expect unwrapped(rewritten_markdown("> {wrapped.replace("~", dash)} say")) == expected
  }
}
