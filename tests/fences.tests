// Fenced code is kept, and prose is never taken for it, whatever backticks or tildes come before
// it.
import random { Rng }
import renumber { UnclosedFence, markdown }
import ./helpers { around_code, pick, sorting, with_series }

test around_code {
  "```sh\n# 5 x\n\n[1]\n```\n# 7 y"   => "```sh\n# 5 x\n\n[1]\n```\n# 1 y"
  "````\n```\n[1]\n~~~~\n````\r\n[2]" => "````\n```\n[1]\n~~~~\n````\r\n[??2]"
  "- ~~~\n  [1]\n  ~~~\n[2]"          => "- ~~~\n  [1]\n  ~~~\n[??2]"
}

expect around_code("text\n```\n[1]") fails UnclosedFence { line: 2 }

test "a fence that's quoted or indented inside a block doesn't close it" {
  expect around_code("```\n> ```\n> [1]\n> ```\n```") == "```\n> ```\n> [1]\n> ```\n```"
  expect around_code("```\n    ```\n[1]\n    ```\n```") == "```\n    ```\n[1]\n    ```\n```"
}

expect around_code("> ```\n> a\n\n[1]\n\n```sh\nb\n```") fails UnclosedFence { line: 1 }

test "whatever is in a fenced block is kept, and the prose after it is read" {
  (opening, margin) = each(("", ""), ("> ", "> "), ("- ", "  "), ("> 10. ", ">     "), ("\t", "\t"))
  fence = each("```", "~~~~")
  inner = each("> ", ">", "    ", "\t\t", "- ", "x") + each(fence, "```", "~~~~~")
  lines = [inner + "", "# 5 [1]", "", inner + "", fence + ""].map(line => margin + line)
  block = "{opening}{fence}md\n{lines.join("\n")}"
  expect around_code("{block}\n\n[2]\n## 7 A") == "{block}\n\n[??2]\n## 1 A"
}

fn manual(note: Str, usage: Int, setup: Int) -> Text {
  "## {usage} Usage\n\nRun it.[^1]\n\n{note}\n\nSee section {usage}.\n\n"
    + "## {setup} Setup\n\n```sh\nls\n```"
}

fn check_manual(note: Str) {
  result = renumber.apply(manual(note, 2, 1), markdown)
  expect result.text == manual(note, 1, 2)
  expect result.problems == []
}

test "a fence that's shown in indented code hides nothing" {
  check_manual("[^1]: Type this.\n\nLike so:\n\n    ```")
}

test "a traceback's tildes aren't refused" {
  text = "It fails:\n\n    print(a[0] / b)\n          ~~~~~^~~\n    ZeroDivisionError"
  result = renumber.apply(text, markdown)
  expect result.text == text and result.problems == []
}

test "code can open on a footnote's first line" {
  check_manual("[^1]: ```\n    grep section 2\n    ```")
}

test "a fence that's commented out hides nothing" {
  check_manual("[^1]: Type this.\n\n<!-- ```sh\nmake\n``` -->")
}

// In what follows, "§@" is a reference that has to be updated, and "§2" is code that has to be
// kept.

fn prose(edit rng: Rng) -> Text {
  pick(edit rng, ["See §@.", "See §@, `§2` and §@.", "See §@ and ```§2```.", "A `b\n§2` §@"])
}

// A fence, or anything else that could open code if it stood in prose.
fn ticks(edit rng: Rng) -> Text {
  pick(edit rng, ["```", "```sh", "````", "~~~", "  ~~~~^~~", "- ```", "> ```", "a ` b"])
}

fn with_margin(text: Str, first: Str, later: Str) -> Text {
  first + text.replace("\n", "\n{later}")
}

fn fenced(edit rng: Rng) -> Text {
  fence = pick(edit rng, ["```", "~~~"])
  content = pick(edit rng, ["§2", "\n§2\n\n# 2 §2", "§2\n    {fence}\n§2", "<!-- §2", "§2 -->"])
  "{fence}{pick(edit rng, ["", "sh"])}\n{content}\n{fence}"
}

// The prose before it keeps it out of any list, and the prose after it ends it.
fn indented(edit rng: Rng) -> Text {
  code = if rng.below(3) == 0 { fenced(edit rng) } else { "§@\n\n{ticks(edit rng)}\n§@" }
  "Like so:\n\n{with_margin(code, "    ", "    ")}{pick(edit rng, ["\n", "\n\n"])}{prose(edit rng)}"
}

// One that begins a line may have blank lines in it.
fn comment(edit rng: Rng) -> Text {
  before = pick(edit rng, ["", "", "<!-- a --> ", "`<!--` §@ "])
  gap = if before.is_empty() { pick(edit rng, ["\n", "\n\n"]) } else { "\n" }
  content = match rng.below(4) {
    0 => " {ticks(edit rng)} "
    1 => " ```sh{gap}make\n``` "
    2 => " §@\n~~~\n§2{gap}§2\n~~~\n"
    else => "{gap}{ticks(edit rng)}{gap}§@\n"
  }

  "{before}<!--{content}-->{pick(edit rng, [" ", "\n", "\n\n"])}{prose(edit rng)}"
}

// What comes before the first line of each, and before its other lines.
const containers: List<(Text, Text)> = [
  ("> ", "> "),
  ("- ", "  "),
  ("10. ", "    "),
  ("[^x]: A\n    ", "    "),
  ("[^x]: ", "    "),
  ("[^a-long-name]:", "    "),
]

fn block(edit rng: Rng, depth: Int) -> Text {
  match rng.below(if depth == 0 { 4 } else { 6 }) {
    0 => prose(edit rng)
    1 => fenced(edit rng)
    2 => indented(edit rng)
    3 => comment(edit rng)
    else => {
      (first, later) = containers[rng.below(containers.size)]
      with_margin(blocks(edit rng, depth - 1), first, later)
    }
  }
}

fn blocks(edit rng: Rng, depth: Int) -> Text {
  List.filled_by(1 + rng.below(3), _ => block(edit rng, depth)).join("\n\n")
}

fn check(seed: Int) {
  var rng = random.new(seed)
  text = "## @ A\n\n{blocks(edit rng, 3)}\n\n## ¦ B\n\n{blocks(edit rng, 1)}".replace(
    "\n",
    pick(edit rng, ["\n", "\r\n"]),
  )
  result = renumber.apply(text.replace("@", "2").replace("¦", "1"), markdown)
  expect result.text == text.replace("@", "1").replace("¦", "2")
  expect result.problems == []
}

test "however blocks are nested, the prose is updated and the code is kept" (seed: Int) {
  check(seed)
}

// These are the same on every run, however few inputs the test above is given.
test "the first 500 nested documents have their prose updated and their code kept" {
  check(each(0..500))
}

test "a fence that never ends is refused, however deeply it's nested, and whatever comes later" {
  (outer, outer_later) = each(containers)
  (inner, inner_later) = each(containers)
  item = with_margin("{each("", "A\n\n")}```\n§2", inner, inner_later)
  text = with_margin(item, outer, outer_later)
  later =
    each("", "\n\nA\n\n```sh\nb\n```", "\n\nA\n\n```\nb\n```", "\n\n[^y]: ```\n    b\n    ```")
  expect renumber.apply(text + later, markdown) fails UnclosedFence { line: text.count("\n") }
}

test "what only looks like a comment's opening leaves the code after it alone" {
  opening = each("`<!--`\n", "Type <!-- first.\n\n", "    <!--\n\n", "```\n<!--\n```\n", "<!-->\n")
  text = "## @ A\n\n{opening}```\n§2 --> §2\n```\n§@"
  expect renumber.apply(text.replace("@", "2"), markdown).text == text.replace("@", "1")
}

test "a comment that never ends hides no fence" {
  for text in ["<!--\n```\n", "<!--\n```\n<!-- a -->"] {
    expect renumber.apply(text, markdown) fails UnclosedFence { line: 2 }
  }
}

test "a block in an item or a note is kept, even if its lines aren't all indented" {
  (first, later) = each(("- ", "  "), ("1. A\n\n    ", "    "), ("[^x]: ", "    "))
  rest = each("§2\n```", "{later}§2\n\n```", "§2\n\n# 2 §2\n~~~\n{later}```")
  text = "## @ A\n\n{first}```\n{rest}\n\nSee §@."
  expect renumber.apply(text.replace("@", "2"), markdown).text == text.replace("@", "1")
}

test "an indented block may be closed at the margin, but not by a fence that opens another" {
  code = each("§2\n```", "§@\n```\n§2\n```", "§@\n\n```\n\n§2\n```")
  text = "## @ A\n\n    ```\n    {code}{each("", "\n\nSee §@.")}"
  expect renumber.apply(text.replace("@", "2"), markdown).text == text.replace("@", "1")
}

test "a note's closing fence can be under its opening one" {
  text = "[^weir]: ~~~\n         §2\n         ~~~\n\n## @ A"
  expect renumber.apply(text.replace("@", "2"), markdown).text == text.replace("@", "1")
}

test "a note that opens with code is numbered and sorted like any other" {
  style = with_series(sorting(markdown), "note", series => series.labels.push(`[{n}]:`))
  caret = each("^", "")
  code = "```\n    [^7]\n\n    ```"
  expect renumber.apply("[^8] [^7]\n\n[{caret}7]: {code}\n[^8]: B", style).text
    == "[^1] [^2]\n\n[^1]: B\n[{caret}2]: {code}"
}

test "a fence in a note's code doesn't close it by happening to stand under the opening one" {
  text = "[^abc]: ```\n    §2\n        ```\n    §2\n    ```\n\n## @ A"
  expect renumber.apply(text.replace("@", "2"), markdown).text == text.replace("@", "1")
}
