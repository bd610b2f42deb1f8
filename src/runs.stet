// Reads spans from runs of tags, and writes spans as runs of tags. Neither refuses anything, so
// each call makes its own checks first.

part of tagging

// Returns a span for each run of tags that continue one another, whether or not they're possible.
// A tag with a bad label is in no run.
fn read_runs<L: Equal + Copy + Owned>(tags: [Tag<L>]) -> List<Span<L>> {
  // For importers' releases. See src/bounds.stet.
  claim spans_in_bounds(result, tags.size)

  claim are_runs(result, tags)

  var runs = List<Span<L>>(), start = 0
  for at, tag in tags {
    invariant 0 <= start <= at and not continues(tags, start)
    invariant every i in start + 1..at + 1 { continues(tags, i) }

    // Everything before the open run has been read.
    invariant is_layout(runs, start) and every run in runs { is_run(run, tags) }
    invariant every i in 0..start { tags[i] is :outside or is_covered(i, runs) }

    if is_crossed(tags, at + 1) { continue }
    if tag is :marked(_, label) and is_label(label) {
      runs.push(Span { start, end: at + 1, label })
    }

    start = at + 1
  }

  runs
}

// Returns a tag for each of `size` items. The spans have to be in order, and not overlap.
fn write_tags<L: Equal + Copy + Owned>(
  spans: [Span<L>],
  size: Size,
  convention: Convention,
) -> List<Tag<L>> {
  require spans_in_bounds(spans, size)

  // For importers' releases. See src/bounds.stet.
  claim result.size == size

  claim if is_layout(spans, size) {
    all_possible(result, convention) and labels_items(spans, result)
  }

  claim if is_layout(spans, size) and stay_apart(spans, convention) { are_runs(spans, result) }

  var tags = List.filled(size, Tag<L>.outside)
  for k, span in spans {
    invariant tags.size == size

    // The spans so far have their tags.
    invariant if is_layout(spans, size) { are_written(spans, k, tags, convention) }

    marks_start = is_marked(convention.starts, k > 0 and are_twins(spans[k - 1], span))
    marks_end = is_marked(convention.ends, k + 1 < spans.size and are_twins(span, spans[k + 1]))
    for at in span.start..span.end {
      mark = mark_for(marks_start and at == span.start, marks_end and at == span.end - 1)
      tags[at] = :marked(mark, span.label)
    }
  }

  proof if is_layout(spans, size) {
    prove every k in 0..spans.size {
      (every at in spans[k].start..spans[k].end { is_possible(tags, at, convention) })
        and if stay_apart(spans, convention) { is_run(spans[k], tags) }
    } by {
      written_span_reads_back(spans, k, tags, convention)
    }
  }

  tags
}
