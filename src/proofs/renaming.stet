// Why `rename` can look at neighboring spans to find every item where labels collide.

part of tagging

// Where two labels collide, one span ends and the next starts, and they have the same new label.
proof fn collisions_are_between_spans<L: Equal + Owned>(
  runs: [Span<L>],
  tags: [Tag<L>],
  pairs: [(L, L)],
  at: Int,
) {
  require are_runs(runs, tags)
  claim if labels_collide(tags, at, pairs) {
    any k in 1..runs.size {
      runs[k - 1].end == at
        and runs[k].start == at
        and new_label(runs[k - 1].label, pairs) == new_label(runs[k].label, pairs)
    }
  }
}
