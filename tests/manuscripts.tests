// Generates manuscripts whose meaning is known: outlines that have been edited, with every kind of
// label and reference in one document.
import random { Rng }
import renumber { ByChapter }
import ./helpers { pick }

pub type Dialect = plain | markdown
pub type Kind = section | note | figure

// How the notes and the figures are numbered. Their chapters come from the sections.
pub type Form = throughout | prefixed | restarting
pub data Forms { notes: Form = :throughout, figures: Form = :throughout }

pub fn Form.by_chapter(self) -> ByChapter? {
  match self {
    :throughout => none
    :prefixed => :prefixed("section")
    :restarting => :restarting("section")
  }
}

pub fn Forms.of(self, kind: Kind) -> Form {
  match kind {
    :section => :throughout
    :note => @notes
    :figure => @figures
  }
}

// `markers` is how many #s a heading has, if any.
pub data Label { kind: Kind, number: List<Int>, markers: Int = 0 }

pub data End { number: List<Int>, suffix: Text = "", is_marked: Bool = false }
pub data Member { joiner: Text = "", first: End, dash: Text = "", last: End? = none }

// The members have `before` and `after` around them, and a range may repeat those.
pub data Cite { kind: Kind, before: Text, members: List<Member>, after: Text = "" }

// A twin is the second of an image and its caption.
pub type Piece = prose(Text) | label(Label) | twin(Label) | cite(Cite)

pub fn dotted(number: [Int]) -> Text { number.map(part => "{part}").join(".") }

fn End.text(self) -> Text {
  "{if @is_marked { "??" } else { "" }}{dotted(@number)}{@suffix}"
}

pub fn Member.text(self) -> Text { @first.text() + @dash + (@last?.text() else "") }

pub fn Piece.text(self) -> Text {
  match self {
    :prose(text) => text
    :label(label) | :twin(label) => dotted(label.number)
    :cite(cite) =>
      cite.before + cite.members.map(each => each.joiner + each.text()).join("") + cite.after
  }
}

type Author {
  rng: Rng,
  dialect: Dialect,
  forms: Forms,
  labels: List<Label> = [],
  pieces: List<Piece> = [],

  // The label on the last line that isn't blank, unless it's a twin, and whether it's an image.
  unpaired: (Label, Bool)? = none,
}

// The prose after each reference has a ¦, by which the result's references can be found.
pub fn manuscript(seed: Int, dialect: Dialect, forms: Forms) -> List<Piece> {
  var author = Author { rng: random.new(seed), dialect, forms }
  for kind in Kind.all { author.add_labels(kind) }
  newline = pick(edit author.rng, ["\n", "\n", "\r\n"])
  var waiting = copy author.labels
  while not waiting.is_empty() {
    // The kinds are mixed, but each keeps its order.
    kind = waiting[author.rng.below(waiting.size)].kind
    label = waiting.remove(waiting.find_where(each => each.kind == kind) else panic("it's there"))
    author.write_label(label, newline)
    if kind is :figure and author.one_in(6) { author.write_label(label, newline) }
  }

  for _ in 0..3 { author.write_sentence(newline) }
  author.pieces
}

fn Author.one_in(edit self, count: Int) -> Bool { @rng.below(count) == 0 }

// Starts from labels that are in order, and then moves, deletes, copies and demotes a few.
fn Author.add_labels(edit self, kind: Kind) {
  has_markers = kind is :section and (@dialect is :markdown or @one_in(3))
  title_levels = @rng.below(2)
  var labels = List<Label>(), number: List<Int> = [0]
  if @forms.of(kind) is :prefixed and not @one_in(4) { number = [@rng.below(2), 0] }
  for _ in 0..@rng.below(13) {
    if @forms.of(kind) is :prefixed {
      if number.size == 2 and @one_in(3) { number = [number[0] + 1 + @rng.below(2), 0] }
    } else if @forms.of(kind) is :restarting {
      if number == [4] { number = [0] }
    } else if kind is :section and not labels.is_empty() and number.size < 3 and @one_in(2) {
      number.push(0)
    } else if @one_in(2) {
      number.truncate(1 + @rng.below(number.size))
    }

    number[number.size - 1] += 1
    labels.push(Label {
      kind,
      number,
      markers: if has_markers { number.size + title_levels } else { 0 },
    })
  }

  for _ in 0..@rng.below(4) {
    if labels.is_empty() { break }
    from = @rng.below(labels.size)
    to = @rng.below(labels.size)
    match @rng.below(5) {
      0 => _ = labels.remove(from)
      1 => labels.insert(to, labels[from])
      2 if kind is :section => labels[from].markers = 1 + @rng.below(4)
      else => {
        moved = labels.remove(from)
        labels.insert(to, moved)
      }
    }
  }

  @labels += labels
}

fn Author.write_label(edit self, label: Label, newline: Str) {
  (before, after) = match (label.kind, @dialect) {
    (:section, _) if label.markers > 0 => ("#".repeat(label.markers) + " ", " On ")
    (:section, _) => (pick(edit @rng, ["", "  "]), ". On ")
    (:note, :plain) => ("[", "]: See ")
    (:note, :markdown) => ("[^", "]: See ")
    (:figure, :plain) => ("Figure ", ": As in ")
    (:figure, :markdown) => (pick(edit @rng, ["Figure ", "![Figure ", "**Figure "]), ": As in ")
  }

  is_image = before.starts_with("![")
  is_twin = @unpaired == (label, not is_image)
  @unpaired = if is_twin { none } else { (label, is_image) }
  @pieces += [:prose(before), if is_twin { :twin(label) } else { :label(label) }, :prose(after)]
  if @one_in(4) { @write_cite(" ") }
  @pieces.push(:prose("the mill{newline}{pick(edit @rng, ["", newline])}"))

  // A lettered heading or caption refers to its item.
  if label.kind is not :note and @one_in(8) {
    @unpaired = none
    members: List<Member> = [Member { first: End { number: label.number, suffix: "b" } }]
    @pieces += [:cite(Cite { kind: label.kind, before, members }), :prose("{after}¦{newline}")]
  }

  if @one_in(3) { @write_sentence(newline) }
}

fn Author.write_sentence(edit self, newline: Str) {
  @unpaired = none
  @pieces.push(:prose(pick(edit @rng, ["In 1984 ", "Été, 2–3 ", "> At intersection 1, ", "見"])))

  // In the plain style, a wrapped line that began with a number would be a heading.
  for _ in 0..=@rng.below(2) {
    @write_cite(if @dialect is :plain { " " } else { pick(edit @rng, [" ", " ", newline]) })
  }

  if @dialect is :markdown {
    @pieces.push(:prose(pick(edit @rng, [
      "",
      "`section 2` ",
      "{newline}```{newline}# 2 [^1]{newline}```",
    ])))
  }

  @pieces.push(:prose(newline))
}

fn Author.write_cite(edit self, space: Str) {
  kind = Kind.all[@rng.below(3)]
  in_words = @one_in(2)
  (singular, plural, after) = match (kind, @dialect) {
    (:section, _) => (pick(edit @rng, ["Section{space}", "§"]), "sections{space}", "")
    (:figure, _) => ("figure{space}", "Figures{space}", "")
    (:note, :plain) => ("[", "[", "]")
    (:note, :markdown) if not in_words => ("[^", "[^", "]")
    (:note, :markdown) => ("note{space}", "footnotes{space}", "")
  }

  count = 1 + @rng.below(3)
  var members = List<Member>()
  for at in 0..count {
    var member = Member { first: @end(kind) }
    if at > 0 {
      member.joiner = pick(
        edit @rng,
        if at < count - 1 {
          [", ", ",", ",{space}", ", "]
        } else {
          [", ", " and{space}", ", and ", " or "]
        },
      )
    }

    if @one_in(2) {
      last = @end(kind)
      member.last = last
      if last.number < member.first.number and not @one_in(8) {
        (member.first, member.last) = (last, member.first)
      }

      member.dash = if count == 1 and @one_in(3) {
        after + pick(edit @rng, ["–", " through "]) + singular
      } else {
        pick(edit @rng, ["–", "-", " to{space}"])
      }
    }

    members.push(member)
  }

  before = if count == 1 { singular } else { plural }
  @pieces.push(:cite(Cite { kind, before, members, after }))
  if @forms.of(kind) is not :throughout and @one_in(2) {
    @pieces.push(:prose(pick(edit @rng, [" of{space}", "{space}in "])))
    @write_chapter(space)
  }

  @pieces.push(:prose(pick(edit @rng, [". ¦", " had 2–3 ¦ "])))
}

// Usually one heading, as in "section 2.1".
fn Author.write_chapter(edit self, space: Str) {
  var members: List<Member> = [Member { first: @end(:section) }]
  if @one_in(6) {
    members.push(Member { joiner: " and ", first: @end(:section) })
  }

  @pieces.push(:cite(Cite { kind: :section, before: "section{space}", members }))
}

// Usually the number of one of the labels.
fn Author.end(edit self, kind: Kind) -> End {
  var number = @rng.choice(@labels.filter(label => label.kind == kind))?.number else [1]
  if @one_in(8) { number[number.size - 1] = @rng.below(8) }
  End {
    number,
    suffix: if @one_in(6) { pick(edit @rng, ["a", "(b)", "c(1)"]) } else { "" },
    is_marked: @one_in(30),
  }
}
