test write {
  [2, 10], :digits     => "2.10"
  [1994], :upper_roman => "MCMXCIV"
  [4, 2], :lower_roman => "iv.2"
  [26], :letters       => "Z"
  [28, 1], :letters    => "BB.1"
  [0, 1], :letters     => "0.1"
}

test "what's written reads back the same" {
  for numerals in Numerals.all {
    for part in 0..4100 {
      number: Number = [part, 3]
      expect read_at(write(number, numerals) + ".", 0, numerals)?.number == number
    }
  }
}

test "a word isn't a numeral" {
  word = each("", "In", "Ice", "MILD", "did", "in", "AND", "Be", "Cé")
  expect read_at(word, 0, each(Numerals.all)) is none
}
