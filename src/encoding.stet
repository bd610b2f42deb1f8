// From spans to tags, reporting whatever the tags can't express.

part of tagging

// A span that wouldn't come back from the tags as it was.
pub data Loss<L: Owned> { span: Span<L>, cause: Cause<L> }

pub type Cause<L: Owned> =
  | empty                 // It has no item to put a tag on.
  | overlaps(Span<L>)     // An item has only one tag, and that other span got it.
  | merges_with(Span<L>)  // IO can't tell it from the span that it follows, which has its label.

Loss<L: Shown + Owned> is Shown {
  fn text(self) -> Text {
    match @cause {
      :empty => "the span {@span} has no items to tag"
      :overlaps(other) => "the span {@span} overlaps {other}"
      :merges_with(other) => "the span {@span} can't be told apart from {other}"
    }
  }
}

pub data Encoded<L: Owned> { tags: List<Tag<L>>, losses: List<Loss<L>> }

// Returns a tag for each of `size` items. The spans may be in any order. It fails with the first
// loss, unless `decode` would give every span back.
pub fn encode<L: Equal + Copy + Owned>(
  spans: [Span<L>],
  size: Size,
  convention: Convention,
) -> List<Tag<L>> fails OutOfRange | Loss<L> {
  Encoded { tags, losses } = encode_lossy(spans, size, convention)
  if losses.first() is some(loss) { fail loss }
  tags
}

// Like `encode`, but tags what it can, and lists the losses from left to right. Of spans that
// overlap, it keeps the one that starts first, then the longer, then the earlier in the list.
pub fn encode_lossy<L: Equal + Copy + Owned>(
  spans: [Span<L>],
  size: Size,
  convention: Convention,
) -> Encoded<L> fails OutOfRange {
  check_ranges(spans, size)

  var kept = List<Span<L>>(), losses = List<Loss<L>>()
  for span in spans.sorted_by(each => (each.start, -each.end)) {
    if span.start == span.end {
      losses.push(Loss { span, cause: :empty })
    } else if kept.last() is some(previous) and span.start < previous.end {
      losses.push(Loss { span, cause: :overlaps(previous) })
    } else {
      if convention == :io and kept.last() is some(previous) and are_twins(previous, span) {
        losses.push(Loss { span, cause: :merges_with(previous) })
      }

      kept.push(span)
    }
  }

  Encoded { tags: write_tags(kept, size, convention), losses }
}

fn are_twins<L: Equal + Owned>(first: Span<L>, second: Span<L>) -> Bool {
  first.end == second.start and first.label == second.label
}

table is_marked(marking: Marking, touches_twin: Bool) -> Bool {
  :nowhere       | _ => false
  :between_twins | _ => touches_twin
  :everywhere    | _ => true
}

table mark_for(marks_start: Bool, marks_end: Bool) -> Mark {
  true  | true  => :single
  true  | false => :begin
  false | true  => :end
  false | false => :inside
}

// The spans are in order, have items, and don't overlap.
fn write_tags<L: Equal + Copy + Owned>(
  spans: [Span<L>],
  size: Size,
  convention: Convention,
) -> List<Tag<L>> {
  var tags = List.filled(size, Tag<L>.outside)
  for k, span in spans {
    marks_start = is_marked(convention.starts, k > 0 and are_twins(spans[k - 1], span))
    marks_end = is_marked(convention.ends, k + 1 < spans.size and are_twins(span, spans[k + 1]))
    for at in span.start..span.end {
      mark = mark_for(marks_start and at == span.start, marks_end and at == span.end - 1)
      tags[at] = :marked(mark, span.label)
    }
  }

  tags
}
