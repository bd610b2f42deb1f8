// Why the spans that `place` puts on the counted pieces cover the words that they should.

part of tagging

// Whether the spans each have some words, are in order, and don't overlap.
spec fn follow_in_turn<L: Owned>(spans: [Span<L>]) -> Bool {
  (every span in spans { span.start < span.end }) and every k in 0..spans.size {
    every j in 0..k { spans[j].end <= spans[k].start }
  }
}

// Whether `moved` has just the counted pieces of the span's words.
spec fn is_moved<L: Equal + Owned>(moved: Span<L>, span: Span<L>, counted: [AlignedPiece]) -> Bool {
  0 <= moved.start < moved.end <= counted.size
    and moved.label == span.label
    and every k in 0..counted.size {
      (k < moved.start) == (counted[k].word < span.start)
        and (k < moved.end) == (counted[k].word < span.end)
    }
}

// Whether each span that has some counted pieces was placed on them, and nothing else was.
spec fn are_placed<L: Equal + Owned>(
  placed: [Span<L>],
  spans: [Span<L>],
  counted: [AlignedPiece],
) -> Bool {
  (every moved in placed {
    any span in spans { is_moved(moved, span, counted) }
  })
    and every span in spans {
      not any_seen(span.start, span.end, holders_of(counted))
        or any moved in placed { is_moved(moved, span, counted) }
    }
}

proof fn placed_spans_cover_words<L: Equal + Owned>(
  placed: [Span<L>],
  spans: [Span<L>],
  tags: [Tag<L>],
  counted: [AlignedPiece],
) {
  require are_in_order(counted), tags.size == counted.size
  require are_placed(placed, spans, counted), are_runs(placed, tags)
  claim covers_words(spans, tags, holders_of(counted))
}

// Whether `last` came from `spans[previous]`, and no later span has a seen word. If it's none, no
// span has one.
spec fn is_last_placed<L: Equal + Owned>(
  last: Span<L>?,
  previous: Int,
  spans: [Span<L>],
  counted: [AlignedPiece],
) -> Bool {
  (if last is some(moved) {
    0 <= previous < spans.size and is_moved(moved, spans[previous], counted)
  })
    and every k, span in spans {
      (last is not none and k <= previous)
        or not any_seen(span.start, span.end, holders_of(counted))
    }
}

// A span can only merge with the last one that was placed, and does if their pieces touch.
proof fn only_the_last_can_merge<L: Equal + Owned>(
  moved: Span<L>,
  k: Int,
  last: Span<L>?,
  previous: Int,
  spans: [Span<L>],
  counted: [AlignedPiece],
  convention: Convention,
) {
  require are_in_order(counted), follow_in_turn(spans), 0 <= k < spans.size
  require is_moved(moved, spans[k], counted), is_last_placed(last, previous, spans[..k], counted)

  spec holders = holders_of(counted)
  claim if last is some(before) { before.end <= moved.start }
  claim if convention == :io and last is some(before) and are_twins(before, moved) {
    would_merge(spans[previous], spans[k], holders, convention)
  } else {
    every left in spans { not would_merge(left, spans[k], holders, convention) }
  }
}
