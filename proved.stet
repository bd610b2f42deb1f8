// Laws about several calls. This file is only here for its proofs, and users can't import it.
import ./tagging {
  Convention, Span, Tag, are_runs, can_express, decode, encode, is_covered, is_layout, is_run,
}

// Spans that are in order and don't overlap come back exactly. Only IO asks anything more of them.
pub proof fn spans_come_back(spans: [Span<Text>], size: Size, convention: Convention) {
  require is_layout(spans, size)
  require convention != :io or can_express(spans, convention)
  claim decode(encode(spans, size, convention), convention) == spans

  tags = encode(spans, size, convention)
  tagging.runs_are_unique(decode(tags, convention), spans, tags)
}

// Whatever `encode` accepts comes back, though perhaps in another order.
pub proof fn nothing_is_lost_silently(spans: [Span<Text>], size: Size, convention: Convention) {
  claim if encode(spans, size, convention) returns tags {
    is_permutation(decode(tags, convention), spans)
  }

  if encode(spans, size, convention) returns tags {
    tagging.runs_are_unique(decode(tags, convention), tagging.left_to_right(spans), tags)
  }
}
