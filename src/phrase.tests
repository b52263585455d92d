fn matched_size(phrase: Str, text: Str) -> Size? { Phrase(phrase).end_in(text, 0) }

test matched_size {
  "section ", "SECTION 3"       => 8
  "раздел ", "Раздел 3"         => 13
  "section  ", "section\r\n  3" => 11
  "section ", "section\u{a0}3"  => 9
  "section ", "section\n> > 3"  => 12
  "section ", "section > 3"     => 8
  "section ", "sections 3"      => none
  "section ", "sect"            => none
  ". ", "."                     => 1
}
