// Labeled spans, and what several calls ask of a list of them.

part of tagging

// The items from `start` up to, but not including, `end`.
pub data Span<L: Owned> { start: Int, end: Int, label: L }

Span<L: Shown + Owned> is Shown {
  fn text(self) -> Text { "{@label} {@start}..{@end}" }
}

// Returns the items that the span covers. It has to lie within them.
pub fn Span.of<L: Owned, Item>(self, items: [Item]) -> [Item] {
  require 0 <= @start <= @end <= items.size

  items[@start..@end]
}

// A span ends before it starts, or doesn't lie within the `size` items that there are.
pub data OutOfRange { start: Int, end: Int, size: Int }

OutOfRange is Shown {
  fn text(self) -> Text { "the span {@start}..{@end} isn't a range within 0..{@size}" }
}

fn check_ranges<L: Owned>(spans: [Span<L>], size: Int) fails OutOfRange {
  // For importers' releases. See src/bounds.stet.
  claim if succeeds { edges_in_bounds(spans, size) }

  claim succeeds == are_in_range(spans, size)
  claim if fails first { is_first_out_of_range(first, spans, size) }

  for span in spans {
    if not (0 <= span.start <= span.end <= size) {
      fail OutOfRange { start: span.start, end: span.end, size }
    }
  }
}

// Sorts the spans by their starts, the longer first, and then in the order given.
internal fn left_to_right<L: Copy + Owned>(spans: [Span<L>]) -> List<Span<L>> {
  claim is_permutation(result, spans)
  claim are_sorted_by_start(result)
  claim result.sorted((a, b) => goes_first(a, b))
  claim keeps_ties(result, spans, (a, b) => goes_first(a, b))

  var sorted = copy spans
  sorted.sort_with((a, b) => a.start < b.start or (a.start == b.start and a.end > b.end))
  sorted
}

// Whether the second span starts where the first ends, and has its label.
fn are_twins<L: Equal + Owned>(first: Span<L>, second: Span<L>) -> Bool {
  first.end == second.start and first.label == second.label
}
