// How spans may lie over the items, and in what order they have their turns.

part of tagging

pub spec fn are_in_range<L: Owned>(spans: [Span<L>], size: Int) -> Bool {
  every span in spans { 0 <= span.start <= span.end <= size }
}

// Whether this has the edges of the first span in the list that's out of range.
pub spec fn is_first_out_of_range<L: Owned>(
  named: OutOfRange,
  spans: [Span<L>],
  size: Int,
) -> Bool {
  spans.find_where(span => not (0 <= span.start <= span.end <= size)) is some(k)
    and named.start == spans[k].start
    and named.end == spans[k].end
    and named.size == size
}

// Whether the spans each have some of the `size` items, are in order, and don't overlap.
pub spec fn is_layout<L: Owned>(spans: [Span<L>], size: Int) -> Bool {
  (every span in spans { 0 <= span.start < span.end <= size }) and every k in 0..spans.size {
    every j in 0..k { spans[j].end <= spans[k].start }
  }
}

pub spec fn is_covered<L: Owned>(at: Int, spans: [Span<L>]) -> Bool {
  any span in spans { span.start <= at < span.end }
}

spec fn are_sorted_by_start<L: Owned>(spans: [Span<L>]) -> Bool {
  every k in 0..spans.size {
    every j in 0..k { spans[j].start <= spans[k].start }
  }
}

// Whether `a` has its turn before `b`, wherever they stand in the caller's list.
pub spec fn goes_first<L: Owned>(a: Span<L>, b: Span<L>) -> Bool {
  if a.start == b.start { a.end - a.start > b.end - b.start } else { a.start < b.start }
}

pub spec fn share_an_item<L: Owned>(a: Span<L>, b: Span<L>) -> Bool {
  max(a.start, b.start) < min(a.end, b.end)
}
