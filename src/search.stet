// Goes through a document's passages, and finds its references and its amounts.
import ./amounts { Amount }
import ./code { Code }
import ./edits { Span, are_apart }
import ./grammar { Grammar }
import ./labels { Lettered }
import ./layout { Layout }
import ./lettered { reference_of, without_words }
import ./lists { ListReader, Match, Sequel }
import ./phrase { is_inside_word }
import ./references { Reference, are_separate }

// Each list is in the document's order.
pub data Found {
  references: List<Reference> = [],
  amounts: List<Amount> = [],

  // The lettered labels that aren't words. Each is among the references too.
  lettered: List<Lettered> = [],
}

pub fn find(document: Str, parts: Layout, grammar: Grammar) -> Found {
  proved require parts.fits(document, grammar.style.series.size)

  claim are_separate(result.references, parts.labels, document, grammar.style.series.size)
  claim every each in result.lettered { each.series < grammar.style.series.size }

  var found = List<Reference>(), amounts = List<Amount>()
  for done, passage in parts.passages {
    invariant every reference in found {
      done > 0 and reference.list_span().end <= parts.passages[done - 1].end
    }

    invariant every reference in found {
      every each in parts.lettered { are_apart(reference.list_span(), each.span) }
    }

    in_passage = find_in_passage(document, passage, parts.code, grammar)
    found.append(take in_passage.references)
    amounts.append(take in_passage.amounts)
  }

  counted = without_words(parts.lettered, found)
  for done, lettered in counted {
    invariant are_separate(found, parts.labels, document, grammar.style.series.size)
    invariant every reference in found {
      every later in done..counted.size { are_apart(reference.list_span(), counted[later].span) }
    }

    found.push(reference_of(lettered, document))
  }

  found.sort_by_int(reference => reference.end)
  Found { references: found, amounts, lettered: counted }
}

pub fn find_in_passage(document: Str, passage: Span, found_code: Code, grammar: Grammar) -> Found {
  require passage.is_in(document)

  claim are_separate(result.references, [], document, grammar.style.series.size)
  claim every reference in result.references {
    passage.start <= reference.list_span().start and reference.list_span().end <= passage.end
  }

  text = document[..passage.end]
  var found = List<Reference>(), at = passage.start, awaited: Sequel? = none
  var amounts = List<Amount>(), unclosed_code = Set<Int>()
  while at < text.size {
    decreases text.size - at
    invariant passage.start <= at <= text.size
    invariant every reference in found {
      passage.start <= reference.list_span().start and reference.list_span().end <= at
    }

    if grammar.style.skips_code
        and code.span_end(text, at, found_code.enclosures, edit unclosed_code) is some(end) {
      at = end
      continue
    }

    match longest_at(text, at, grammar, awaited) {
      some(:reference(reference, sequel)) => {
        at = reference.end
        awaited = sequel else awaited
        found.push(reference)
      }
      some(:amount(amount)) => {
        at = amount.end()
        amounts.push(amount)
      }
      none => at += 1
    }
  }

  Found { references: found, amounts }
}

// Of matches that reach equally far, the first wins.
fn longest_at(text: Str, start: Size, grammar: Grammar, awaited: Sequel?) -> Match? {
  claim if result is some(found) { found.lies_after(start, text, grammar.style.series.size) }

  if not text.is_boundary(start) or is_inside_word(text, start) { return none }
  var longest: Match? = none
  for series, patterns in grammar.patterns {
    for position, pattern in patterns.references {
      reader = ListReader { text, grammar, series, position, pattern }
      found = if awaited is some(sequel) and sequel.is_for(reader, start) {
        reader.match_sequel(start, sequel.earlier) else continue
      } else {
        reader.match_list(start, pattern.before.end_in(text, start) else continue) else continue
      }

      if longest is some(other) and other.reach() >= found.reach() { continue }
      longest = found
    }
  }

  longest
}
