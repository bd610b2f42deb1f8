// From spans to tags, reporting whatever the tags can't express.

part of tagging

pub data Encoded<L: Owned> { tags: List<Tag<L>>, losses: List<Loss<L>> }

// Returns a tag for each of `size` items. The spans may be in any order. It fails with the first
// loss, unless `decode` would give every span back.
pub fn encode<L: Equal + Copy + Owned>(
  spans: [Span<L>],
  size: Size,
  convention: Convention,
) -> List<Tag<L>> fails OutOfRange | Loss<L> {
  // For importers' releases. See src/bounds.stet.
  claim if succeeds { result.size == size }

  claim succeeds == (are_in_range(spans, size) and can_express(spans, convention))
  claim if succeeds { all_possible(result, convention) }
  claim if succeeds { are_runs(left_to_right(spans), result) }
  claim if fails OutOfRange(first) { is_first_out_of_range(first, spans, size) }
  claim if fails Loss(first) {
    are_in_range(spans, size) and losses_of(left_to_right(spans), convention).first() == first
  }

  Encoded { tags, losses } = encode_lossy(spans, size, convention)
  if losses.first() is some(loss) { fail loss }
  tags
}

// Like `encode`, but tags what it can, and lists the losses from left to right. Of spans that
// overlap, it keeps the one that starts first, then the longer, then the earlier in the list.
pub fn encode_lossy<L: Equal + Copy + Owned>(
  spans: [Span<L>],
  size: Size,
  convention: Convention,
) -> Encoded<L> fails OutOfRange {
  // For importers' releases. See src/bounds.stet.
  claim if succeeds { result.tags.size == size }

  claim succeeds == are_in_range(spans, size)
  claim if fails first { is_first_out_of_range(first, spans, size) }
  claim if succeeds { all_possible(result.tags, convention) }
  claim if succeeds { result.losses.is_empty() == can_express(spans, convention) }
  claim if succeeds and result.losses.is_empty() { are_runs(left_to_right(spans), result.tags) }

  // No loss is made up, and none is left out, even in IO.
  claim if succeeds {
    every loss in result.losses { is_real(loss, spans, result.tags, convention) }
  }

  claim if succeeds {
    every span in spans { is_accounted_for(span, result.tags, result.losses) }
  }

  // Just which spans are listed and why, and which get tags.
  claim if succeeds { result.losses == losses_of(left_to_right(spans), convention) }
  claim if succeeds { labels_items(tagged_of(left_to_right(spans)), result.tags) }
  claim if succeeds and convention != :io { are_runs(tagged_of(left_to_right(spans)), result.tags) }

  check_ranges(spans, size)
  sorted = left_to_right(spans)

  // This can't fail. Without it, only the claims about labels would show that the sort kept the
  // spans in range, and an importer's release can't rely on those.
  check_ranges(sorted, size)
  (kept, losses) = sift(sorted, size, convention)
  tags = write_tags(kept, size, convention)
  proof if convention == :io { io_spans_are_accounted_for(kept, tags, losses) }
  Encoded { tags, losses }
}

// Returns the spans that get tags, and the losses.
fn sift<L: Equal + Copy + Owned>(
  spans: [Span<L>],
  size: Size,
  convention: Convention,
) -> (List<Span<L>>, List<Loss<L>>) {
  require edges_in_bounds(spans, size)

  // For importers' releases. See src/bounds.stet.
  claim spans_in_bounds(result.0, size)

  spec is_sorted = are_sorted_by_start(spans)
  claim if is_sorted { is_layout(result.0, size) }
  claim if is_sorted { result.1.is_empty() == can_express(spans, convention) }
  claim if is_sorted and result.1.is_empty() { result.0 == spans and stay_apart(spans, convention) }
  claim every span in spans { result.0.has(span) or is_reported(span, result.1) }
  claim if is_sorted {
    every loss in result.1 { has_grounds(loss, spans, result.0, convention) }
  }

  claim every span in result.0 { spans.has(span) }
  claim if is_sorted and convention == :io { are_merges_listed(result.0, result.1) }
  claim if is_sorted {
    result.0 == tagged_of(spans) and result.1 == losses_of(spans, convention)
  }

  var kept = List<Span<L>>(), losses = List<Loss<L>>()
  for done, span in spans {
    // Both lists are what the spans so far should give.
    invariant if is_sorted {
      kept == tagged_of(spans[..done]) and losses == losses_of(spans[..done], convention)
    }

    proof if is_sorted { only_the_last_can_clash(span, kept, size, convention) }
    if span.start == span.end {
      losses.push(Loss { span, cause: :empty })
    } else if not is_label(span.label) {
      losses.push(Loss { span, cause: :bad_label })
    } else if kept.last() is some(previous) and span.start < previous.end {
      losses.push(Loss { span, cause: :overlaps(previous) })
    } else {
      if convention == :io and kept.last() is some(previous) and are_twins(previous, span) {
        losses.push(Loss { span, cause: :merges_with(previous) })
      }

      kept.push(span)
    }
  }

  (kept, losses)
}
