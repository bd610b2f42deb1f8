// Converts between a tag on every item and labeled spans, repairs impossible sequences of tags,
// renames their labels, and carries spans across to a different division of the same material.

pub module

// An importer's release proves this line again for its own labels, of which the claims about labels
// may be false, as they are of NaN. So each guard follows from a `require` or a short claim that
// only speaks of positions, and there's no `proved require`. test/release.sh checks that.
must not panic

part src/tags
part src/conventions
part src/meaning
part src/decoding
part src/encoding
part src/losses
part src/repairing
part src/policies
part src/divisions
part src/carrying
part src/landings
part src/aligning
part src/belonging
part src/spreading
part src/coverings
part src/gathering
part src/elections
part src/doubting
part src/doubts
part src/renaming
part src/names
part src/proofs/colliding
part src/proofs/counting
part src/proofs/grouping
part src/proofs/owning
part src/proofs/placing
part src/proofs/returning
part src/proofs/runs
part src/proofs/searching
part src/proofs/sifting
part src/proofs/voting
part src/proofs/writing

// The items from `start` up to, but not including, `end`.
pub data Span<L: Owned> { start: Int, end: Int, label: L }

Span<L: Shown + Owned> is Shown {
  fn text(self) -> Text { "{@label} {@start}..{@end}" }
}

// Returns the items that the span covers. It has to lie within them.
pub fn Span.of<L: Owned, Item>(self, items: [Item]) -> [Item] {
  require 0 <= @start <= @end <= items.size

  items[@start..@end]
}

// A span ends before it starts, or doesn't lie within the `size` items that there are.
pub data OutOfRange { start: Int, end: Int, size: Int }

OutOfRange is Shown {
  fn text(self) -> Text { "the span {@start}..{@end} isn't a range within 0..{@size}" }
}

fn check_ranges<L: Owned>(spans: [Span<L>], size: Int) fails OutOfRange {
  claim if succeeds { spans.all(span => 0 <= span.start <= span.end <= size) }
  claim succeeds == are_in_range(spans, size)
  claim if fails first { is_first_out_of_range(first, spans, size) }

  for span in spans {
    if not (0 <= span.start <= span.end <= size) {
      fail OutOfRange { start: span.start, end: span.end, size }
    }
  }
}
