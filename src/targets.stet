// Works out what each member of a reference's list points to.
import ./index { Index }
import ./references { Entry, Mention }
import ./report { ProblemKind }

// A number that points to no one item, as it was written.
pub data Broken { kind: ProblemKind, first: Text }

pub type Target = item(Size) | broken(Broken)

pub fn of_entry(entry: Entry, index: Index) -> List<Target> { [of_mention(entry.first, index)] }

fn of_mention(mention: Mention, index: Index) -> Target {
  // A marked number never gets a target, and another only gets the one label that has it.
  claim if result is :item(item) {
    not mention.is_marked
      and item < index.numbers.size
      and every i, number in index.numbers { (mention.number == some(number)) == (i == item) }
  }

  if mention.is_marked { return broken(:marked_reference, mention) }
  number = mention.number else return broken(:reference_to_missing, mention)
  match index.find(number) {
    :found(item) => :item(item)
    :missing => broken(:reference_to_missing, mention)
    :duplicated => broken(:reference_to_duplicate, mention)
  }
}

fn broken(kind: ProblemKind, mention: Mention) -> Target {
  :broken(Broken { kind, first: mention.written })
}
