// Why the spans that `repair` settles on are the ones that its policy should leave.

part of tagging

// Whether these are all the groups of items that hold together, in order.
spec fn are_groups<L: Equal + Owned>(
  spans: [Span<L>],
  tags: [Tag<L>],
  convention: Convention,
  policy: Policy,
) -> Bool {
  is_layout(spans, tags.size)
    and (every span in spans { is_group(span, tags, convention, policy) })
    and every at in 0..tags.size { tags[at] is :outside or is_covered(at, spans) }
}

// Whether these are the groups of the items before `reached`. The last may still take in more.
spec fn are_joined_up_to<L: Equal + Owned>(
  reached: Int,
  spans: [Span<L>],
  tags: [Tag<L>],
  convention: Convention,
) -> Bool {
  0 <= reached <= tags.size
    and is_layout(spans, reached)
    and reached == (spans.last()?.end else 0)
    and (every at in 0..reached { tags[at] is :outside or is_covered(at, spans) })
    and (convention == :io or every span in spans {
      has_label(tags, if convention == :ioe2 { span.end - 1 } else { span.start }, span.label)
        and not holds_on(tags, span.start, convention, :join)
        and (span.end == reached or not holds_on(tags, span.end, convention, :join))
        and every at in span.start + 1..span.end { holds_on(tags, at, convention, :join) }
    })
}

// Two groups that share an item are the same, so a list that covers every item lacks none.
proof fn no_group_is_missed<L: Equal + Owned>(
  spans: [Span<L>],
  tags: [Tag<L>],
  convention: Convention,
  policy: Policy,
) {
  require are_groups(spans, tags, convention, policy)
  claim every span: Span<L> {
    if is_group(span, tags, convention, policy) { spans.has(span) }
  }
}

// Whether writing these spans gives the tags that the policy should. IO's spans are only merged as
// they're written, so until then they're the runs.
spec fn are_settled<L: Equal + Owned>(
  spans: [Span<L>],
  tags: [Tag<L>],
  convention: Convention,
  policy: Policy,
) -> Bool {
  if convention == :io {
    are_runs(spans, tags)
  } else {
    are_survivors(spans, tags, convention, policy)
  }
}

proof fn runs_are_settled<L: Equal + Owned>(
  runs: [Span<L>],
  tags: [Tag<L>],
  convention: Convention,
) {
  require are_runs(runs, tags)
  claim are_settled(runs, tags, convention, :keep)
}

// The spans that are read back, once the settled ones have been written, are the right ones.
proof fn settled_spans_survive<L: Equal + Owned>(
  settled: [Span<L>],
  spans: [Span<L>],
  repaired: [Tag<L>],
  tags: [Tag<L>],
  convention: Convention,
  policy: Policy,
) {
  require are_settled(settled, tags, convention, policy), repaired.size == tags.size
  require all_possible(repaired, convention), labels_items(settled, repaired)
  require are_runs(spans, repaired), convention == :io or are_runs(settled, repaired)
  claim are_survivors(spans, tags, convention, policy)

  if convention == :io {
    prove every at in 0..=tags.size { holds_on(tags, at, :io, policy) == continues(repaired, at) }
  }
}

spec fn label_at<L: Owned>(tags: [Tag<L>], at: Int) -> L? {
  if 0 <= at < tags.size and tags[at] is :marked(_, label) { label } else { none }
}

// The group that holds the item at `at`, or none if that's outside.
internal spec fn group_at<L: Equal + Owned>(
  tags: [Tag<L>],
  at: Int,
  convention: Convention,
  policy: Policy,
) -> Span<L>? {
  require 0 <= at < tags.size <= Int.max_value()
  claim (result is none) == (tags[at] is :outside)
  claim if result is some(group) {
    group.start <= at < group.end and is_group(group, tags, convention, policy)
  }

  if tags[at] is :outside { return none }
  start = group_start(tags, at, convention, policy)
  end = group_end(tags, at + 1, convention, policy)
  Span { start, end, label: try label_at(tags, if convention == :ioe2 { end - 1 } else { start }) }
}

spec fn group_start<L: Equal + Owned>(
  tags: [Tag<L>],
  at: Int,
  convention: Convention,
  policy: Policy,
) -> Int {
  require at >= 0
  decreases at
  claim 0 <= result <= at and not holds_on(tags, result, convention, policy)
  claim every i in result + 1..at + 1 { holds_on(tags, i, convention, policy) }

  if holds_on(tags, at, convention, policy) {
    group_start(tags, at - 1, convention, policy)
  } else {
    at
  }
}

spec fn group_end<L: Equal + Owned>(
  tags: [Tag<L>],
  at: Int,
  convention: Convention,
  policy: Policy,
) -> Int {
  require at <= tags.size
  decreases tags.size - at
  claim at <= result <= tags.size and not holds_on(tags, result, convention, policy)
  claim every i in at..result { holds_on(tags, i, convention, policy) }

  if holds_on(tags, at, convention, policy) {
    group_end(tags, at + 1, convention, policy)
  } else {
    at
  }
}

// Unless the policy joins them, a group's items all have its label.
internal proof fn group_has_one_label<L: Equal + Owned>(
  group: Span<L>,
  tags: [Tag<L>],
  convention: Convention,
  policy: Policy,
) {
  require is_group(group, tags, convention, policy)
  claim every at in group.start..group.end { tags[at] is not :outside }

  spec is_joined = policy == :join and convention is :bio | :ioe2 | :bioes
  claim is_joined or every at in group.start..group.end { has_label(tags, at, group.label) }

  if not is_joined { label_is_handed_on(tags, group.start, group.end) }
}

// Items that hold together by their labels have the same one.
proof fn label_is_handed_on<L: Equal + Owned>(tags: [Tag<L>], start: Int, end: Int) {
  require every at in start + 1..end { label_at(tags, at) == label_at(tags, at - 1) }
  decreases end - start
  claim every at in start..end { label_at(tags, at) == label_at(tags, start) }

  if start + 1 < end { label_is_handed_on(tags, start, end - 1) }
}
