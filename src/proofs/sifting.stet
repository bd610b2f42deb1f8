// Why the losses that `sift` lists agree with the tags that its kept spans then get.

part of tagging

// Whether the spans that were kept bear out the loss's cause.
spec fn has_grounds<L: Equal + Owned>(
  loss: Loss<L>,
  spans: [Span<L>],
  kept: [Span<L>],
  convention: Convention,
) -> Bool {
  span = loss.span
  spans.has(span) and match loss.cause {
    :empty => span.start == span.end
    :bad_label => span.label != span.label
    :overlaps(other) => kept.has(other) and share_an_item(other, span)
    :merges_with(other) => convention == :io
      and kept.has(other)
      and kept.has(span)
      and other.end == span.start
      and other.label == span.label
  }
}

// Whether each span that touches the one before it, and has its label, is listed as merging.
spec fn are_merges_listed<L: Equal + Owned>(kept: [Span<L>], losses: [Loss<L>]) -> Bool {
  every k in 1..kept.size {
    if kept[k - 1].end == kept[k].start and kept[k - 1].label == kept[k].label {
      losses.has(Loss { span: kept[k], cause: :merges_with(kept[k - 1]) })
    }
  }
}

// Since spans take turns from left to right, it's enough to look at the last one that was kept.
proof fn only_the_last_can_clash<L: Equal + Owned>(
  span: Span<L>,
  kept: [Span<L>],
  size: Int,
  convention: Convention,
) {
  require is_layout(kept, size), span.start <= span.end
  require every other in kept { other.start <= span.start }
  claim cause_of(span, kept, convention)
    == if span.start == span.end {
      :empty
    } else if kept.last() is some(previous) and span.start < previous.end {
      :overlaps(previous)
    } else if convention == :io and kept.last() is some(previous) and are_twins(previous, span) {
      :merges_with(previous)
    } else {
      none
    }
}

// In IO, a kept span is marked by itself unless it touches another that has its label.
proof fn io_spans_are_accounted_for<L: Equal + Owned>(
  kept: [Span<L>],
  tags: [Tag<L>],
  losses: [Loss<L>],
) {
  require is_layout(kept, tags.size), labels_items(kept, tags), all_possible(tags, :io)
  require are_merges_listed(kept, losses)
  claim every span in kept { is_accounted_for(span, tags, losses) }

  // The tags run on over a span's start just where it has a twin before it.
  prove every k in 0..kept.size {
    continues(tags, kept[k].start) == (k > 0 and are_twins(kept[k - 1], kept[k]))
  }

  // The same goes for its end, and then it's the twin's loss that names it.
  prove every k in 0..kept.size {
    continues(tags, kept[k].end) == (k + 1 < kept.size and are_twins(kept[k], kept[k + 1]))
  }
}
