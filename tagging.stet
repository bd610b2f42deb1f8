// Converts between a tag on every item and labeled spans, repairs impossible sequences of tags,
// renames their labels, and carries spans across to a different division of the same material.

pub module

// An importer's release proves this line again for its own labels, of which the claims about labels
// may be false, as they are of NaN. So each guard follows from a `require` or a short claim that
// only speaks of positions, and there's no `proved require`. test/release.sh checks that.
must not panic

// The code that runs is directly in src/. The calls share these files.
part src/tags
part src/conventions
part src/divisions
part src/aligning

// Each job has a file, and gathering has a second for its doubtful spans.
part src/decoding
part src/encoding
part src/repairing
part src/renaming
part src/carrying
part src/spreading
part src/gathering
part src/doubting

// src/specs/ says what the right answers are, for the claims, and is never compiled. Each file has
// the name of the one that it judges. It deliberately calls none of the code, so that one slip
// can't change both.
part src/specs/conventions
part src/specs/aligning
part src/specs/encoding
part src/specs/repairing
part src/specs/renaming
part src/specs/carrying
part src/specs/spreading
part src/specs/gathering
part src/specs/doubting

// src/proofs/ helps the prover to get from the code to the specs, and no promise to a user depends
// on its wording. Its files are named in the same way, apart from round_trip, which serves a law in
// proved.stet.
part src/proofs/runs
part src/proofs/divisions
part src/proofs/aligning
part src/proofs/encoding
part src/proofs/repairing
part src/proofs/renaming
part src/proofs/spreading
part src/proofs/gathering
part src/proofs/round_trip

// The items from `start` up to, but not including, `end`.
pub data Span<L: Owned> { start: Int, end: Int, label: L }

Span<L: Shown + Owned> is Shown {
  fn text(self) -> Text { "{@label} {@start}..{@end}" }
}

// Returns the items that the span covers. It has to lie within them.
pub fn Span.of<L: Owned, Item>(self, items: [Item]) -> [Item] {
  require 0 <= @start <= @end <= items.size

  items[@start..@end]
}

// A span ends before it starts, or doesn't lie within the `size` items that there are.
pub data OutOfRange { start: Int, end: Int, size: Int }

OutOfRange is Shown {
  fn text(self) -> Text { "the span {@start}..{@end} isn't a range within 0..{@size}" }
}

fn check_ranges<L: Owned>(spans: [Span<L>], size: Int) fails OutOfRange {
  claim if succeeds { spans.all(span => 0 <= span.start <= span.end <= size) }
  claim succeeds == are_in_range(spans, size)
  claim if fails first { is_first_out_of_range(first, spans, size) }

  for span in spans {
    if not (0 <= span.start <= span.end <= size) {
      fail OutOfRange { start: span.start, end: span.end, size }
    }
  }
}
