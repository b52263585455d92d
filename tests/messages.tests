import renumber { Style }
import ./helpers { style }

fn message(text: Str, mark: Str) -> Text {
  result = renumber.apply(text, Style { ..style, mark, skips_code: true }) catch e { return "{e}" }
  result.problems.map(problem => "{problem}").join("\n")
}

test message {
  "[??3]", "??"              => "line 1: the reference to note 3 is still marked"
  "\n~~~", "??"              => "the code fence on line 2 is never closed"
  "2. B\n1. A\n§1-2-3", "??" => "line 3 would be read differently once it's renumbered"
  "[3]", "0"                 => "\"0\" can't be told apart from the numbers beside it"
}
