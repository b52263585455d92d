// Goes through a document's passages, and finds its references and its amounts.
import ./code { Code }
import ./edits { Span, are_apart }
import ./grammar { Grammar }
import ./layout { Layout }
import ./lettered { items_with_parts, of_lettered }
import ./lists { ListReader, begins_with_amount, remark_end }
import ./phrase { is_inside_word }
import ./references { Amount, Reference, are_separate, list_end }

// Each list is in the document's order.
pub data Found { references: List<Reference> = [], amounts: List<Amount> = [] }

type Match = reference(Reference, Sequel?) | amount(Amount)

// Where a list may go on, after the remark in "figures 3 (left) and 4", and which of its series'
// patterns began it. The rest is a Reference of its own, since the remark may have others in it.
data Sequel { start: Size, pattern: Size, earlier: Reference }

pub fn find(document: Str, parts: Layout, grammar: Grammar) -> Found {
  proved require parts.fits(document, grammar.style.series.size)

  claim are_separate(result.references, parts.labels, document, grammar.style.series.size)

  var found = List<Reference>(), amounts = List<Amount>()
  for done, passage in parts.passages {
    invariant every reference in found {
      done > 0 and reference.list_span().end <= parts.passages[done - 1].end
    }

    in_passage = find_in_passage(document, passage, parts.code, grammar)
    found.append(take in_passage.references)
    amounts.append(take in_passage.amounts)
  }

  with_parts = items_with_parts(parts.lettered, found)
  for done, lettered in parts.lettered {
    invariant are_separate(found, parts.labels, document, grammar.style.series.size)
    invariant every reference in found {
      every later in done..parts.lettered.size {
        are_apart(reference.list_span(), parts.lettered[later].span)
      }
    }

    if not lettered.may_be_word or with_parts.has(lettered.item()) {
      found.push(of_lettered(document, lettered))
    }
  }

  found.sort_by_int(reference => reference.end)
  Found { references: found, amounts }
}

pub fn find_in_passage(document: Str, passage: Span, found_code: Code, grammar: Grammar) -> Found {
  require passage.is_in(document)

  claim are_separate(result.references, [], document, grammar.style.series.size)
  claim every reference in result.references {
    passage.start <= reference.list_span().start and reference.list_span().end <= passage.end
  }

  text = document[..passage.end]
  var found = List<Reference>(), at = passage.start, awaited: Sequel? = none
  var amounts = List<Amount>(), unclosed_code = Set<Int>()
  while at < text.size {
    decreases text.size - at
    invariant passage.start <= at <= text.size
    invariant every reference in found {
      passage.start <= reference.list_span().start and reference.list_span().end <= at
    }

    if grammar.style.skips_code
        and code.span_end(text, at, found_code.enclosures, edit unclosed_code) is some(end) {
      at = end
      continue
    }

    match longest_at(text, at, grammar, awaited) {
      some(:reference(reference, sequel)) => {
        at = reference.end
        awaited = sequel else awaited
        found.push(reference)
      }
      some(:amount(amount)) => {
        at = amount.end()
        amounts.push(amount)
      }
      none => at += 1
    }
  }

  Found { references: found, amounts }
}

fn longest_at(text: Str, start: Size, grammar: Grammar, awaited: Sequel?) -> Match? {
  claim if result is some(:amount(found)) { start < found.end() <= text.size }
  claim if result is some(:reference(found, _)) { start < found.end <= text.size }
  claim if result is some(:reference(found, _)) {
    found.lies_after(start, text) and found.series < grammar.style.series.size
  }

  if not text.is_boundary(start) or is_inside_word(text, start) { return none }
  var longest: Reference? = none, sequel: Sequel? = none, amount: Amount? = none
  for series, patterns in grammar.patterns {
    for position, pattern in patterns.references {
      reader = ListReader { text, grammar, series, pattern }
      reference = if awaited is some(rest)
          and (rest.start, rest.earlier.series, rest.pattern) == (start, series, position) {
        reader.sequel_at(start, rest.earlier, rest.earlier.last_entry().final_plurality())
          else continue
      } else {
        list_start = pattern.before.end_in(text, start) else continue
        if begins_with_amount(pattern, text, list_start) {
          parts = reader.amount_parts_at(list_start)
          if amount is none and not parts.is_empty() { amount = Amount { series, parts } }
          continue
        }

        reader.reference_at(start, list_start) else continue
      }

      if reference.end <= (longest?.end else start) { continue }
      remark = if reference.is_closed {
        none
      } else {
        remark_end(text, list_end(reference.entries))
      }

      sequel = remark.map(end => Sequel { start: end, pattern: position, earlier: reference })
      longest = reader.with_ending(reference, remark)
    }
  }

  if longest is some(reference) { :reference(reference, sequel) } else { :amount(try amount) }
}
