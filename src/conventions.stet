// The marking conventions, and which tags are possible under each.
//
// A boundary is the place before an item, and has that item's position. So a sequence of n tags has
// the boundaries 0 to n.

part of tagging

// When a convention marks one edge of a span. `between_twins` is only where the span touches
// another that has the same label.
type Marking = nowhere | between_twins | everywhere

table is_marked(marking: Marking, touches_twin: Bool) -> Bool {
  :nowhere       | _ => false
  :between_twins | _ => touches_twin
  :everywhere    | _ => true
}

// `bio` is also known as IOB2, and `bioes` as IOBES, BILOU or BMES.
pub table Convention | starts: Marking | ends: Marking {
  io                 | :nowhere        | :nowhere
  iob1               | :between_twins  | :nowhere
  bio                | :everywhere     | :nowhere
  ioe1               | :nowhere        | :between_twins
  ioe2               | :nowhere        | :everywhere
  bioes              | :everywhere     | :everywhere
}

// Why a tag is impossible.
pub type Fault =
  | foreign_mark   // The convention has no such mark.
  | stray          // It continues a span, and no span with its label is open.
  | unfinished     // It leaves its span open, and the next tag doesn't continue that.
  | needless_mark  // IOB1 and IOE1 only mark an edge that touches a span with the same label.
  | bad_label      // Its label doesn't equal itself, as NaN doesn't.

// Whether the tags on both sides of a boundary have the same label.
fn labels_match<L: Equal + Owned>(tags: [Tag<L>], boundary: Int) -> Bool {
  0 < boundary < tags.size
    and tags[boundary - 1] is :marked(_, before)
    and tags[boundary] is :marked(_, after)
    and before == after
}

// Whether the marks on both sides of a boundary would let one span cross it, whatever their labels.
fn marks_connect<L: Owned>(tags: [Tag<L>], boundary: Int) -> Bool {
  0 < boundary < tags.size
    and tags[boundary - 1] is :marked(before, _)
    and not before.marks_end()
    and tags[boundary] is :marked(after, _)
    and not after.marks_start()
}

// Whether one span crosses a boundary. That's the same under every convention.
fn is_crossed<L: Equal + Owned>(tags: [Tag<L>], boundary: Int) -> Bool {
  marks_connect(tags, boundary) and labels_match(tags, boundary)
}

// Whether a span starts at this tag, without the mark that the convention puts on every start.
fn lacks_start<L: Equal + Owned>(tags: [Tag<L>], at: Int, convention: Convention) -> Bool {
  require 0 <= at < tags.size

  convention.starts == :everywhere
    and tags[at] is :marked(mark, _)
    and not mark.marks_start()
    and not is_crossed(tags, at)
}

// Whether a span ends at this tag, without the mark that the convention puts on every end.
fn lacks_end<L: Equal + Owned>(tags: [Tag<L>], at: Int, convention: Convention) -> Bool {
  require 0 <= at < tags.size

  convention.ends == :everywhere
    and tags[at] is :marked(mark, _)
    and not mark.marks_end()
    and not is_crossed(tags, at + 1)
}

// Returns why the tag at `at` is impossible between its neighbors, or none if it's possible.
fn fault_at<L: Equal + Owned>(tags: [Tag<L>], at: Int, convention: Convention) -> Fault? {
  require 0 <= at < tags.size
  claim (result is none) == is_possible(tags, at, convention)
  claim if result is some(fault) {
    tags[at] is :marked(own, _) and fault == fault_of(own, continues(tags, at), convention)
  }

  :marked(mark, label) = tags[at] else return none
  if not is_label(label) { return :bad_label }
  if mark.marks_start() and convention.starts == :nowhere { return :foreign_mark }
  if mark.marks_end() and convention.ends == :nowhere { return :foreign_mark }
  if lacks_start(tags, at, convention) { return :stray }
  if lacks_end(tags, at, convention) { return :unfinished }

  if mark.marks_start() and convention.starts == :between_twins and not labels_match(tags, at) {
    return :needless_mark
  }

  if mark.marks_end() and convention.ends == :between_twins and not labels_match(tags, at + 1) {
    return :needless_mark
  }

  none
}
