// Each of these repeats something that makes the reader look ahead and find nothing. One takes a
// fraction of a second, but would take minutes if the reader looked again each time.
import renumber

const scraps: List<Text> = [
  "[^1]-[^1, 1]-",
  "[^1, ",
  "§1 (",
  "§§1 (a), ",
  "§§1 (a) to 1, ",
  "§1 (a)–",
  "§§1a, b, ",
  "section ",
  "1. notes\n",
  "a\n1. ",
  "## 1A a\n§1A\n",
  "§1–\n",
  "§1; 1 ",
  "§1---",
  "\u{301}",
  "> ",
  " ",
  "#",
  "1.",
  "` `` ",
  "\\`",
  "\\`` ",
]

fn main() -> u8 {
  for scrap in scraps {
    text = scrap.repeat(400_000 / scrap.size)
    started = Clock.monotonic()
    _ = renumber.apply(text, renumber.markdown)
    if Clock.monotonic() - started > 20s {
      Log.line("repeating {scrap} is too slow")
      return 1
    }
  }

  0
}
