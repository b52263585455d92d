// Tells an amount, such as 4% or 2,500, from a number in a reference.
import ./edits { Span }
import ./numeral { digits }
import ./phrase { follows_space }
import ./references { CitedNumber }

// The 1,200 of "the figure 1,200". It's left alone, though its parts may have been meant as a list.
pub data Amount { series: Size, parts: List<CitedNumber> } where parts.size >= 1

pub fn Amount.end(self) -> Size { @parts[@parts.size - 1].span.end }

// What comes straight before a number. A joiner carries a list on, and a separator is what parts
// a list from a number that's left out of it.
pub type Before = words | joiner | separator

// Whether a number with no suffix begins an amount, in or after a list that nothing closes.
pub fn begins_with(cited: CitedNumber, before: Before, text: Str) -> Bool {
  require cited.span.is_in(text)

  if not is_written_like_one(cited.span, text) { return false }

  // "notes 99,100" and "notes 1,2,500" are lists.
  match before {
    :words => cited.plurality is :singular
    :joiner => follows_space(text, cited.span.start)
    :separator => true
  }
}

fn is_written_like_one(number: Span, text: Str) -> Bool {
  if text.get(number.start) is not some('0'..='9') { return false }
  match text.get(number.end) {
    some('%') => true
    some(',') => text.bytes.skip(number.end + 1, digits) == number.end + 4
    else => false
  }
}
