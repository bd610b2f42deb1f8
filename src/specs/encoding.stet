// Which spans an encoding should tag and list. These definitions look at every earlier span.

part of tagging

// The spans that get tags when these take turns: each that has items, and finds all of them free.
pub spec fn tagged_of<L: Owned>(turns: [Span<L>]) -> [Span<L>] {
  span = turns.last() else return []
  tagged = tagged_of(turns[..turns.size - 1])
  is_free = every other in tagged { not share_an_item(other, span) }
  if span.start < span.end and is_free { tagged + [span] } else { tagged }
}

// Why the span is lost, if it has its turn after these have got their tags. It's none if it isn't.
pub spec fn cause_of<L: Equal + Owned>(
  span: Span<L>,
  tagged: [Span<L>],
  convention: Convention,
) -> Cause<L>? {
  if span.start == span.end { return :empty }
  if tagged.find_where(other => share_an_item(other, span)) is some(k) {
    return :overlaps(tagged[k])
  }

  if convention != :io { return none }
  k = try tagged.find_where(other => other.end == span.start and other.label == span.label)
  :merges_with(tagged[k])
}

// The losses when these spans take turns.
pub spec fn losses_of<L: Equal + Owned>(turns: [Span<L>], convention: Convention) -> [Loss<L>] {
  span = turns.last() else return []
  earlier = turns[..turns.size - 1]
  losses = losses_of(earlier, convention)
  cause = cause_of(span, tagged_of(earlier), convention) else return losses
  losses + [Loss { span, cause }]
}

// The rest says what a loss means for the tags, without looking at the rule above.

// Whether the loss is about a span that was given, and the tags bear out its cause.
pub spec fn is_real<L: Equal + Owned>(
  loss: Loss<L>,
  spans: [Span<L>],
  tags: [Tag<L>],
  convention: Convention,
) -> Bool {
  span = loss.span
  spans.has(span) and match loss.cause {
    :empty => span.start == span.end
    :bad_label => span.label != span.label
    :overlaps(other) => spans.has(other)
      and share_an_item(other, span)
      and (every at in other.start..other.end { has_label(tags, at, other.label) })
      and (convention == :io or is_run(other, tags))
    :merges_with(other) => convention == :io
      and spans.has(other)
      and other.end == span.start
      and other.label == span.label
      and continues(tags, span.start)
      and every at in other.start..span.end { has_label(tags, at, span.label) }
  }
}

// Whether the tags mark just this span, or it's listed, or a listed span merged into it.
pub spec fn is_accounted_for<L: Equal + Owned>(
  span: Span<L>,
  tags: [Tag<L>],
  losses: [Loss<L>],
) -> Bool {
  (span.start < span.end and is_run(span, tags))
    or any loss in losses { loss.span == span or loss.cause == :merges_with(span) }
}

pub spec fn is_reported<L: Equal + Owned>(span: Span<L>, losses: [Loss<L>]) -> Bool {
  any loss in losses { loss.span == span }
}
