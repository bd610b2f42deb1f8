// Why each span that's encoded either starts a run of tags, or has one loss.

part of tagging

// The starts of those of the spans that the convention tells from the span before.
internal spec fn distinct_starts<L: Equal + Owned>(
  spans: [Span<L>],
  convention: Convention,
) -> [Int] {
  span = spans.last() else return []
  earlier = spans[..spans.size - 1]
  starts = distinct_starts(earlier, convention)
  if is_absorbed(spans, spans.size - 1, convention) { starts } else { starts + [span.start] }
}

internal spec fn is_absorbed<L: Equal + Owned>(
  spans: [Span<L>],
  k: Int,
  convention: Convention,
) -> Bool {
  convention == :io
    and 0 < k < spans.size
    and spans[k - 1].end == spans[k].start
    and spans[k - 1].label == spans[k].label
}

internal proof fn each_turn_counts_once<L: Equal + Owned>(
  turns: [Span<L>],
  size: Int,
  convention: Convention,
) {
  require are_in_range(turns, size)
  require every k in 0..turns.size {
    every j in 0..k { turns[j].start <= turns[k].start }
  }

  claim is_layout(tagged_of(turns), size) and every span in tagged_of(turns) { turns.has(span) }
  claim distinct_starts(tagged_of(turns), convention).size + losses_of(turns, convention).size
    == turns.size

  if turns.last() is some(span) {
    earlier = turns[..turns.size - 1]
    each_turn_counts_once(earlier, size, convention)
  }
}

proof fn starts_are_listed_in_order<L: Equal + Owned>(
  spans: [Span<L>],
  size: Int,
  convention: Convention,
) {
  require is_layout(spans, size)

  spec starts = distinct_starts(spans, convention)
  claim starts.strictly_sorted((a, b) => a < b)
  claim every start in starts {
    any k in 0..spans.size {
      spans[k].start == start and not is_absorbed(spans, k, convention)
    }
  }

  claim every k in 0..spans.size {
    is_absorbed(spans, k, convention) or starts.has(spans[k].start)
  }

  if spans.size > 0 {
    starts_are_listed_in_order(spans[..spans.size - 1], size, convention)
  }
}

internal proof fn each_start_opens_a_run<L: Equal + Owned>(
  spans: [Span<L>],
  runs: [Span<L>],
  tags: [Tag<L>],
  convention: Convention,
) {
  require is_layout(spans, tags.size), labels_items(spans, tags), all_possible(tags, convention)
  require are_runs(runs, tags), convention == :io or are_runs(spans, tags)
  claim runs.size == distinct_starts(spans, convention).size

  starts_are_listed_in_order(spans, tags.size, convention)
  prove every k in 0..spans.size {
    continues(tags, spans[k].start) == is_absorbed(spans, k, convention)
  }

  prove every run in runs {
    any k in 0..spans.size { spans[k].start == run.start }
  }

  prove every k in 0..spans.size {
    continues(tags, spans[k].start) or any run in runs { run.start == spans[k].start }
  }

  same_members_sorted(
    runs.map(run => run.start),
    distinct_starts(spans, convention),
    (a, b) => a < b,
  )
}
