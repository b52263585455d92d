// Compares sorted documents with a model that tries every order of every list, and uses none of the
// package's code.
import random { Rng }
import renumber { Ambiguous, Row }
import ./manuscripts { Form }
import ./helpers { pick, sorting, with_series }

// `number` is a note's old one. In `text`, each @ stands for the next of its mentions.
data Block { kind: Kind, number: Int = 0, chapter: Int, text: Text, mentions: List<Int> = [] }
type Kind = heading | prose | note

// Each block has the gap at the same position after it.
data Document { blocks: List<Block>, gaps: List<Text>, form: Form, newline: Text }

const bodies: List<Text> = [
  "a",
  "b @",
  "c\nwrapped @",
  "d @\n\n    indented @\nlazy",
  "e\n```\n\n[^1]: code\n```",
  "f\n\n\t~~~\n\n# code\n\t~~~",
]

// A note's old number is 10 more than its block's position.
fn document(seed: Int, form: Form) -> Document {
  var rng = random.new(seed), blocks = List<Block>(), gaps = List<Text>(), chapter = 0
  for at in 0..=rng.below(8) {
    roll = rng.below(10)
    if roll == 0 { chapter += 1 }
    blocks.push(match roll {
      0 => Block { kind: :heading, chapter, text: "# {chapter} Title" }
      1..=3 => Block { kind: :prose, chapter, text: pick(edit rng, ["See @ @.", "> @", "Text"]) }
      else => Block { kind: :note, number: 10 + at, chapter, text: pick(edit rng, bodies) }
    })

    if at > 0 {
      gaps.push(pick(edit rng, if roll is 1..=3 { ["\n\n", "\n \n\n"] } else { ["\n", "\n\n"] }))
    }
  }

  gaps.push(pick(edit rng, ["", "\n", "\n\n"]))
  notes = blocks.filter(block => block.kind is :note)
  for edit block in blocks {
    reached = notes.filter(note => form is not :restarting or note.chapter == block.chapter)
    if reached.is_empty() { block.text = block.text.replace("@", "x") }
    for _ in 0..block.text.count("@") {
      block.mentions.push(reached[rng.below(reached.size)].number)
    }
  }

  Document { blocks, gaps, form, newline: pick(edit rng, ["\n", "\r\n"]) }
}

fn Document.written(self, blocks: [Block], number: fn(Int) -> Text) -> Text {
  var text = ""
  for at, block in blocks {
    if block.kind is :note { text.add("[^{number(block.number)}]: ") }
    for position, piece in block.text.split('@').list() {
      if position > 0 { text.add("[^{number(block.mentions[position - 1])}]") }
      text.add(piece)
    }

    text.add(@gaps[at])
  }

  text.replace("\n", @newline)
}

// Every way of ordering each run of notes.
fn arrangements(blocks: [Block]) -> List<List<Block>> {
  var found: List<List<Block>> = [[]]
  for block in blocks {
    found = found.flat_map(earlier => {
      start = earlier.find_last_where(each => each.kind is not :note).map(at => at + 1) else 0
      places = if block.kind is :note { earlier.size - start + 1 } else { 1 }
      List.filled_by(
        places,
        back => earlier[..earlier.size - back] + [block] + earlier[earlier.size - back..],
      )
    })
  }

  found
}

// The notes in the order of their first mentions. Those with none follow in their old order.
fn Document.by_mention(self, blocks: [Block]) -> List<Block> {
  var order = List<Block>()
  for block in blocks {
    for note in block.mentions.map(number => @blocks[number - 10]) {
      if @form is :throughout or note.chapter == block.chapter { order.push_unique(note) }
    }
  }

  for note in @blocks.filter(block => block.kind is :note) { order.push_unique(note) }
  order
}

fn Document.count(self, order: [Block], number: Int) -> Int {
  note = @blocks[number - 10]
  rivals = order.filter(other => @form is :throughout or other.chapter == note.chapter)
  1 + (rivals.find(note) else panic("every note is in the order"))
}

fn Document.new_number(self, order: [Block], number: Int) -> Text {
  prefix: Text = if @form is :prefixed { "{@blocks[number - 10].chapter}." } else { "" }
  "{prefix}{@count(order, number)}"
}

// The texts whose lists rise when they're numbered by first mention, each with its notes' rows.
fn Document.answers(self) -> List<(Text, List<Row>)> {
  var answers = List<(Text, List<Row>)>()
  for blocks in arrangements(@blocks) {
    order = @by_mention(blocks)
    lists = blocks.split_where(block => block.kind is not :note)
    if not lists.all(list => list.map(note => @count(order, note.number)).is_sorted()) { continue }
    rows = @blocks.filter(block => block.kind is :note).map(note => Row {
      series: "note",
      old_number: "{note.number}",
      new_number: @new_number(order, note.number),
      line: @written(@blocks[..note.number - 10], number => "{number}").count("\n") + 1,
      chapter: if @form is :throughout { none } else { "{note.chapter}" },
    })

    answers.push((@written(blocks, number => @new_number(order, number)), rows))
  }

  answers
}

// NOTES.md lets such a document be refused, even if the self-mention would give the ring an order.
fn Document.has_ring_and_self_mention(self) -> Bool {
  @blocks.any(note => note.mentions.has(note.number)) and @blocks.any(note => {
    var reached = note.mentions.filter(number => number != note.number)
    for _ in @blocks {
      for next in reached.flat_map(number => @blocks[number - 10].mentions) {
        reached.push_unique(next)
      }
    }

    reached.has(note.number)
  })
}

fn check(seed: Int, form: Form) {
  style =
    with_series(sorting(renumber.markdown), "note", series => series.by_chapter = form.by_chapter())
  draft = document(seed, form)
  text = draft.written(draft.blocks, number => "{number}")
  result = renumber.apply(text, style) catch Ambiguous(_) {
    expect draft.answers().is_empty() or draft.has_ring_and_self_mention()
    return
  }

  expect draft.answers().has((result.text, result.table.filter(row => row.series == "note")))
  expect result.problems == []
  expect renumber.apply(result.text, style).text == result.text
}

test "a document is given an order that rises, and is only refused if there's none" (
  seed: Int,
  form: Form,
) {
  check(seed, form)
}

// These are the same on every run, however few inputs the test above is given.
test "the first 300 documents of each form are sorted as the model says" {
  check(each(0..300), each(Form.all))
}
