// What spreading should tag, list and refuse. These definitions look at every word and piece.
//
// `holders` has the word of each piece that counts, in order.

part of tagging

// Whether the tags mark just these spans over the words, where each tag is for the word at the same
// position in `holders`. A span has all of its words' tags, as one run.
pub spec fn covers_words<L: Equal + Owned>(
  spans: [Span<L>],
  tags: [Tag<L>],
  holders: [Int],
) -> Bool {
  tags.size == holders.size
    and (every k in 0..tags.size { tags[k] is :outside or is_covered(holders[k], spans) })
    and every span in spans {
      every k in 0..tags.size {
        if span.start <= holders[k] < span.end {
          has_label(tags, k, span.label)
            and continues(tags, k) == (k > 0 and span.start <= holders[k - 1])
        }
      }
    }
}

// Whether any of the words from `start` up to `end` is seen.
pub spec fn any_seen(start: Int, end: Int, holders: [Int]) -> Bool {
  any word in holders { start <= word < end }
}

// Whether `kept` runs from the span's first seen word to its last, or is none if it has none.
pub spec fn is_kept<L: Equal + Owned>(kept: Span<L>?, span: Span<L>, holders: [Int]) -> Bool {
  part = kept else return not any_seen(span.start, span.end, holders)
  part.label == span.label
    and span.start <= part.start < part.end <= span.end
    and holders.has(part.start)
    and holders.has(part.end - 1)
    and not any_seen(span.start, part.start, holders)
    and not any_seen(part.end, span.end, holders)
}

// Whether the trims are those of exactly the spans that don't keep all of their words, in order.
pub spec fn lists_trims<L: Equal + Owned>(
  trims: [Trim<L>],
  spans: [Span<L>],
  holders: [Int],
) -> Bool {
  (every each in trims {
    0 <= each.index < spans.size
      and is_kept(each.kept, spans[each.index], holders)
      and each.kept != spans[each.index]
  })
    and (every k in 1..trims.size { trims[k - 1].index < trims[k].index })
    and every index, span in spans {
      is_kept(span, span, holders) or any each in trims { each.index == index }
    }
}

// Whether both spans would get tags, and nothing would then tell the right one from the left.
pub spec fn would_merge<L: Equal + Owned>(
  left: Span<L>,
  right: Span<L>,
  holders: [Int],
  convention: Convention,
) -> Bool {
  convention == :io
    and left.label == right.label
    and left.end <= right.start
    and any_seen(left.start, left.end, holders)
    and any_seen(right.start, right.end, holders)
    and not any_seen(left.end, right.start, holders)
}

pub spec fn none_merge<L: Equal + Owned>(
  spans: [Span<L>],
  holders: [Int],
  convention: Convention,
) -> Bool {
  every left in spans {
    every right in spans { not would_merge(left, right, holders, convention) }
  }
}

// Whether this names the leftmost two of the spans that would merge, as they were given.
pub spec fn is_first_merge<L: Equal + Owned>(
  loss: Loss<L>,
  spans: [Span<L>],
  holders: [Int],
  convention: Convention,
) -> Bool {
  loss.cause is :merges_with(other)
    and spans.has(other)
    and spans.has(loss.span)
    and would_merge(other, loss.span, holders, convention)
    and every left in spans {
      every right in spans {
        loss.span.start <= right.start or not would_merge(left, right, holders, convention)
      }
    }
}

// What the trims say is left of the span at `index`. That's all of it, if it isn't listed.
pub spec fn as_listed<L: Owned>(index: Int, spans: [Span<L>], trims: [Trim<L>]) -> Span<L>? {
  require 0 <= index < spans.size

  if trims.first_where(each => each.index == index) is some(listed) {
    listed.kept
  } else {
    spans[index]
  }
}

// Whether `back` has what the trims say is left of each span, and nothing else.
pub spec fn are_as_listed<L: Equal + Owned>(
  back: [Span<L>],
  spans: [Span<L>],
  trims: [Trim<L>],
) -> Bool {
  (every span in back {
    any index in 0..spans.size { as_listed(index, spans, trims) == span }
  })
    and every index in 0..spans.size {
      if as_listed(index, spans, trims) is some(span) { back.has(span) }
    }
}
