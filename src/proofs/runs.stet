// Tags and spans determine each other.

part of tagging

// A sequence of tags has only one reading.
internal proof fn runs_are_unique<L: Equal + Owned>(a: [Span<L>], b: [Span<L>], tags: [Tag<L>]) {
  require are_runs(a, tags), are_runs(b, tags)
  claim a == b
}

// A convention has only one way to mark some spans.
proof fn tags_are_unique<L: Equal + Owned>(
  a: [Tag<L>],
  b: [Tag<L>],
  runs: [Span<L>],
  convention: Convention,
) {
  require a.size == b.size, are_runs(runs, a), are_runs(runs, b)
  require all_possible(a, convention), all_possible(b, convention)
  claim a == b
}
