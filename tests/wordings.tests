// Two references to one series make a range, whichever of its wordings each has.
import renumber { Series, Style }
import ./helpers { in_book, outcome, outcome_under, sections }

const three = "## 1 A / ## 3 C / ## 2 B"

test outcome_under {
  three, "See §§1–§3."                  => "See §§1, §3 and §2."
  three, "sections 1 through section 3" => "sections 1, section 3 and section 2"
  three, "Section 1 to section 3"       => "Section 1 to section 2"
  "## 1 A / ## 3 C", "See §§1–§3."      => "See §§1, §??2 and §2. ¦ line 5: refers to section 2, which is missing"
}

test "a range that stays whole keeps the words of each end" {
  expect outcome_under("Figure 5: A / Figure 6: B / Figure 7: C", "See Figure 5 through Fig. 7.")
    == "See Figure 1 through Fig. 3."
}

// These are the sections of `helpers.rewritten`, except that 6 is duplicated. There's no 7.
const headings = "## 1 A / ## 4 B / ## 2 C / ## 3 D / ## 5 E / ## 6 F / ## 6 G"
const singulars: List<Text> = ["section ", "Subsection ", "§", "§ "]
const plurals: List<Text> = ["sections ", "subsections ", "§§", "§§ "]

// Each range, and what it comes to. < and > stand for the words of its two ends, and ~ for its
// dash.
const ranges: List<(Text, Text)> = [
  ("<2~>3", "<3~>4"),
  ("<1~>4", "<1, >3~>4 and >2"),
  ("<2a~>5b", "<3a~>4, >2 and >5b"),
  ("<3 (x)~>5 (y)", "<4 (x), >2 and >5 (y)"),
  ("<4~>7", "<2, >5, >??6 and >??7"),
  ("<3~>2", "<??3~>??2"),
]

fn worded(text: Str, first: Str, dash: Str, second: Str) -> Text {
  text.replace("<", first).replace("~", dash).replace(">", second)
}

test "any two wordings make a range, with the problems that one wording would give" {
  first = each(singulars + plurals)
  second = each(singulars + plurals)
  dash = each("–", " through ")
  for (range, expected) in ranges {
    (_, problems) = outcome_under(headings, worded(range, "§", "–", "§")).cut_text(" ¦")
    expect outcome_under(headings, worded("{range} say", first, dash, second))
      == worded("{expected} say ¦", first, dash, second) + (problems else panic("6 is duplicated"))
  }
}

test "a list goes on after a range in two wordings as it would after its second end alone" {
  first = each("§", "§§")
  second = each("§", "§§")
  remark = each("", " (x)")
  (last, new_last) = each(("3", "–{second}4"), ("4", "–{second}4, {second}2"))
  for rest in [", 3 say", ", 3.", " and 3, 4 say", ", 2 - 3 say", " (y), 3 (z) say", "; 3"] {
    alone = outcome_under(headings, "{second}1{rest}").trim_prefix("{second}1")
    result = outcome_under(headings, "{first}2{remark}–{second}{last}{rest}")
    expect result.replace(" and {second}", ", {second}") == "{first}3{remark}{new_last}{alone}"
  }
}

test "references to two series, or one that's closed, make no range" {
  notes = "[^1]: A / [^2]: B / [^3]: C / Table 3: D"
  (first, second) = each(("note 1", "[^3]"), ("[^1]", "note 3"), ("note 1", "table 3"))
  expect outcome_under(notes, "{first}–{second}")
    == outcome_under(notes, "{first}¦{second}").replace("¦", "–")
}

test "a range in two wordings that names a chapter stays one list" {
  expect in_book(
    "1. A / [3] [2] [1] / [1]:\n[2]:\n[3]: / 2. B / notes 1 through note 3 of section 1"
  ).ends_with(" / notes 3, 2 and 1 of section 1")
}

test "the second end's words carry a list on, even if the range comes to nothing" {
  series = Series { ..sections, references: [`§{n} `, `,{list} `] }
  expect outcome("2. a / 1. b / §1 (x),2.", Style { series: [series], outer_dashes: ["(x)"] })
    == "1. a / 2. b / §2 (x),1."
}
