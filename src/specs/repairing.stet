// Which spans a repair should leave, and what it should list. These definitions look only at tags.

part of tagging

// Whether the repair won't part the item at `at` from the one before it.
pub spec fn holds_on<L: Equal + Owned>(
  tags: [Tag<L>],
  at: Int,
  convention: Convention,
  policy: Policy,
) -> Bool {
  if convention == :io {
    0 <= at < tags.size and tags[at] is :marked(_, label) and has_label(tags, at - 1, label)
  } else if policy == :join and convention is :bio | :ioe2 | :bioes {
    0 < at < tags.size
      and tags[at - 1] is :marked(:begin | :inside, _)
      and tags[at] is :marked(:inside | :end, _)
  } else {
    continues(tags, at)
  }
}

// Whether the span's items hold together, and no others hold on to them, and it has the label of
// the first. In IOE2 that's the label of the last.
pub spec fn is_group<L: Equal + Owned>(
  span: Span<L>,
  tags: [Tag<L>],
  convention: Convention,
  policy: Policy,
) -> Bool {
  0 <= span.start < span.end <= tags.size
    and has_label(tags, if convention == :ioe2 { span.end - 1 } else { span.start }, span.label)
    and not holds_on(tags, span.start, convention, policy)
    and not holds_on(tags, span.end, convention, policy)
    and every at in span.start + 1..span.end { holds_on(tags, at, convention, policy) }
}

// Whether the span's tags mark each edge that the convention always marks.
pub spec fn has_edges<L: Owned>(span: Span<L>, tags: [Tag<L>], convention: Convention) -> Bool {
  require 0 <= span.start < span.end <= tags.size

  is_begun = tags[span.start] is :marked(:begin | :single, _)
  is_ended = tags[span.end - 1] is :marked(:end | :single, _)
  match convention {
    :io | :iob1 | :ioe1 => true
    :bio => is_begun
    :ioe2 => is_ended
    :bioes => is_begun and is_ended
  }
}

// Whether repairing the tags by the policy should leave this span.
pub spec fn survives<L: Equal + Owned>(
  span: Span<L>,
  tags: [Tag<L>],
  convention: Convention,
  policy: Policy,
) -> Bool {
  is_group(span, tags, convention, policy)
    and (policy != :drop or has_edges(span, tags, convention))
}

// Whether these are all the spans that the repair should leave, and no others.
pub spec fn are_survivors<L: Equal + Owned>(
  spans: [Span<L>],
  tags: [Tag<L>],
  convention: Convention,
  policy: Policy,
) -> Bool {
  (every span in spans { survives(span, tags, convention, policy) }) and every span: Span<L> {
    if survives(span, tags, convention, policy) { spans.has(span) }
  }
}

// Whether the repairs are exactly the places where the tags differ, from left to right.
pub spec fn lists_changes<L: Equal + Owned>(
  repairs: [Repair<L>],
  before: [Tag<L>],
  after: [Tag<L>],
) -> Bool {
  before.size == after.size
    and (every each in repairs {
      0 <= each.at < before.size
        and each.was == before[each.at]
        and each.now == after[each.at]
        and each.was != each.now
    })
    and (every k in 1..repairs.size { repairs[k - 1].at < repairs[k].at })
    and every at in 0..before.size {
      before[at] == after[at] or any each in repairs { each.at == at }
    }
}
