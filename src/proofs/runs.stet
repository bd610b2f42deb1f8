// Why tags and spans determine each other, and why the tags that `write_tags` writes are possible
// and mark the spans that it was given.

part of tagging

// A sequence of tags has only one reading.
internal proof fn runs_are_unique<L: Equal + Owned>(a: [Span<L>], b: [Span<L>], tags: [Tag<L>]) {
  require are_runs(a, tags), are_runs(b, tags)
  claim a == b
}

// A convention has only one way to mark some spans.
proof fn tags_are_unique<L: Equal + Owned>(
  a: [Tag<L>],
  b: [Tag<L>],
  runs: [Span<L>],
  convention: Convention,
) {
  require a.size == b.size, are_runs(runs, a), are_runs(runs, b)
  require all_possible(a, convention), all_possible(b, convention)
  claim a == b
}

// The tag that `write_tags` gives to the item at `at` of span `k`.
spec fn written_tag<L: Equal + Owned>(
  spans: [Span<L>],
  k: Int,
  at: Int,
  convention: Convention,
) -> Tag<L> {
  require 0 <= k < spans.size

  span = spans[k]
  follows_twin = k > 0 and spans[k - 1].end == span.start and spans[k - 1].label == span.label
  precedes_twin =
    k + 1 < spans.size and spans[k + 1].start == span.end and spans[k + 1].label == span.label
  marks_start = at == span.start and is_marked(convention.starts, follows_twin)
  marks_end = at == span.end - 1 and is_marked(convention.ends, precedes_twin)
  :marked(mark_for(marks_start, marks_end), span.label)
}

// Whether the first `count` spans have been written.
spec fn are_written<L: Equal + Owned>(
  spans: [Span<L>],
  count: Int,
  tags: [Tag<L>],
  convention: Convention,
) -> Bool {
  require 0 <= count <= spans.size, is_layout(spans, tags.size)

  every k in 0..count {
    every at in spans[k].start..spans[k].end { tags[at] == written_tag(spans, k, at, convention) }
  }
}

proof fn written_span_reads_back<L: Equal + Owned>(
  spans: [Span<L>],
  k: Int,
  tags: [Tag<L>],
  convention: Convention,
) {
  require 0 <= k < spans.size, is_layout(spans, tags.size)
  require are_written(spans, spans.size, tags, convention)
  require every at in 0..tags.size { tags[at] is :outside or is_covered(at, spans) }
  claim every at in spans[k].start..spans[k].end { is_possible(tags, at, convention) }
  claim if stay_apart(spans, convention) { is_run(spans[k], tags) }
}
