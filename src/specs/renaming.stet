// What a table of labels should do to tags. These definitions look at items and not at spans.

part of tagging

// The label that the table gives in place of this one, or else this one.
pub spec fn new_label<L: Equal + Owned>(label: L, pairs: [(L, L)]) -> L {
  if pairs.find_where(pair => pair.0 == label) is some(k) { pairs[k].1 } else { label }
}

// Whether the table gives every label the new one that these pairs do.
spec fn LabelTable.stands_for<L: Key + Owned>(self, pairs: [(L, L)]) -> Bool {
  every label: L {
    (@new_labels.get(label) else label) == new_label(label, pairs)
  }
}

// Whether each item is outside as it was before, or has its new label.
pub spec fn have_new_labels<L: Equal + Owned>(
  after: [Tag<L>],
  before: [Tag<L>],
  pairs: [(L, L)],
) -> Bool {
  after.size == before.size and every at in 0..before.size {
    match before[at] {
      :outside => after[at] is :outside
      :marked(_, label) => has_label(after, at, new_label(label, pairs))
    }
  }
}

// Whether only a change of label parts the item at `at` from the one before it, and the table gives
// them the same one.
pub spec fn labels_collide<L: Equal + Owned>(tags: [Tag<L>], at: Int, pairs: [(L, L)]) -> Bool {
  0 < at < tags.size
    and tags[at - 1] is :marked(_, left)
    and tags[at] is :marked(_, right)
    and left != right
    and new_label(left, pairs) == new_label(right, pairs)
}

// Whether the tags mark a span with these edges, and this is its new label.
pub spec fn is_renamed_run<L: Equal + Owned>(
  span: Span<L>,
  tags: [Tag<L>],
  pairs: [(L, L)],
) -> Bool {
  0 <= span.start < span.end <= tags.size
    and tags[span.start] is :marked(_, label)
    and is_run(Span { start: span.start, end: span.end, label }, tags)
    and span.label == new_label(label, pairs)
}

// Whether the loss names the leftmost two spans that would merge.
pub spec fn is_first_renamed_merge<L: Equal + Owned>(
  loss: Loss<L>,
  tags: [Tag<L>],
  pairs: [(L, L)],
) -> Bool {
  loss.cause is :merges_with(other)
    and other.end == loss.span.start
    and is_renamed_run(other, tags, pairs)
    and is_renamed_run(loss.span, tags, pairs)
    and labels_collide(tags, other.end, pairs)
    and every at in 0..other.end { not labels_collide(tags, at, pairs) }
}
