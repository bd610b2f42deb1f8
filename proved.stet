// Laws about several calls. This file is only here for its proofs, and users can't import it.
import ./tagging {
  Convention, Edges, Extent, Span, can_express, carry, decode, encode, encode_lossy, is_layout,
  material_of,
}

// Spans that are in order and don't overlap come back exactly. Only IO asks anything more of them.
pub proof fn spans_come_back(spans: [Span<Text>], size: Size, convention: Convention) {
  require is_layout(spans, size)
  require convention != :io or can_express(spans, convention)
  claim decode(encode(spans, size, convention), convention) == spans

  tags = encode(spans, size, convention)
  tagging.runs_are_unique(decode(tags, convention), spans, tags)
}

// Whatever `encode` accepts comes back, though perhaps in another order.
pub proof fn nothing_is_lost_silently(spans: [Span<Text>], size: Size, convention: Convention) {
  claim if encode(spans, size, convention) returns tags {
    is_permutation(decode(tags, convention), spans)
  }

  if encode(spans, size, convention) returns tags {
    tagging.runs_are_unique(decode(tags, convention), tagging.left_to_right(spans), tags)
  }
}

// There's one loss for each span fewer that comes back. So a span that's given twice can't be lost
// behind its copy, and no loss is listed twice, or for nothing.
pub proof fn losses_add_up(spans: [Span<Text>], size: Size, convention: Convention) {
  claim if encode_lossy(spans, size, convention) returns encoded {
    decode(encoded.tags, convention).size + encoded.losses.size == spans.size
  }

  if encode_lossy(spans, size, convention) returns encoded {
    turns = tagging.left_to_right(spans)
    tagging.each_turn_counts_once(turns, size, convention)
    tagging.each_start_opens_a_run(
      tagging.tagged_of(turns),
      decode(encoded.tags, convention),
      encoded.tags,
      convention,
    )
  }
}

// The harms of carrying. Each is about one span, and `carry` claims to treat each span by itself.

// Every target item that shares material with one of the span's items ends up in the span.
pub proof fn expanding_loses_nothing(
  span: Span<Text>,
  source: [Extent],
  target: [Extent],
  own: Int,
  other: Int,
) {
  require 0 <= span.start <= own < span.end <= source.size, 0 <= other < target.size
  require max(source[own].start, target[other].start) < min(source[own].end, target[other].end)
  claim if carry([span], source, target, :expand) returns carried {
    carried.spans.size == 1 and carried.spans[0].start <= other < carried.spans[0].end
  }
}

// No target item in the span starts before all of the span's old items, or ends after them all.
pub proof fn shrinking_adds_nothing(
  span: Span<Text>,
  source: [Extent],
  target: [Extent],
  other: Int,
) {
  require 0 <= other < target.size, target[other].start < target[other].end
  claim if carry([span], source, target, :shrink) returns carried
      and carried.spans.first() is some(new)
      and new.start <= other < new.end {
    (any item in source[span.start..span.end] {
      item.start < item.end and item.start <= target[other].start
    })
      and any item in source[span.start..span.end] {
        item.start < item.end and item.end >= target[other].end
      }
  }
}

// Unless it's listed, a span arrives with its label and just the material that it had. A call that
// refuses lists nothing, so it never moves an edge.
pub proof fn no_edge_moves_silently(
  span: Span<Text>,
  source: [Extent],
  target: [Extent],
  edges: Edges,
) {
  claim if carry([span], source, target, edges) returns carried
      and (edges == :refuse or carried.adjustments.is_empty()) {
    carried.spans.size == 1
      and carried.spans[0].label == span.label
      and material_of(carried.spans[0], target) == material_of(span, source)
  }
}
