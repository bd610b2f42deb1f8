// From one set of labels to another, with every span left where it is.

part of tagging

// Returns the tags with new labels. Each pair has an old label and its new one, and the first pair
// for a label is used. It fails as `decode` does, then at the first span that would get a bad
// label, and then if IO would merge two spans.
pub fn rename<L: Equal + Copy + Owned>(
  tags: [Tag<L>],
  convention: Convention,
  pairs: [(L, L)],
) -> List<Tag<L>> fails Impossible<L> | Loss<L> {
  // For importers' releases. See src/bounds.stet.
  claim if succeeds { result.size == tags.size }

  spec stays_apart = convention != :io
    or every at in 0..tags.size { not labels_collide(tags, at, pairs) }

  claim succeeds == (all_possible(tags, convention) and stays_apart)
  claim if succeeds {
    have_new_labels(result, tags, pairs) and all_possible(result, convention)
  }

  claim if succeeds {
    every at in 0..tags.size { continues(result, at) == continues(tags, at) }
  }

  claim if fails Impossible(first) { decode(tags, convention) fails own and own == first }
  claim if fails Loss(first) {
    all_possible(tags, convention) and is_first_renamed_merge(first, tags, pairs)
  }

  runs = decode(tags, convention)
  spans = runs.map(span => Span { ..span, label: look_up(span.label, pairs) })
  prove every at in 0..tags.size {
    if labels_collide(tags, at, pairs) {
      any k in 1..spans.size { spans[k].start == at and are_twins(spans[k - 1], spans[k]) }
    }
  } by {
    collisions_are_between_spans(runs, tags, pairs, at)
  }

  write_renamed(spans, tags.size, convention)
}

// A table of pairs in which a label is found at once, however many there are. It can be made once,
// and used for many calls.
pub type LabelTable<L: Key + Owned> { new_labels: Map<L, L> }

// Each pair has an old label and its new one, and the first pair for a label is used.
pub fn LabelTable.new<L: Key + Copy + Owned>(pairs: [(L, L)]) -> LabelTable<L> {
  claim result.stands_for(pairs)

  var new_labels = Map<L, L>()
  for done, (from, to) in pairs {
    invariant every label: L {
      new_labels.get(label) == pairs[..done].first_where(pair => pair.0 == label)?.1
    }

    if not new_labels.has(from) { new_labels[from] = to }
  }

  LabelTable { new_labels }
}

// Like `rename`, with the same answers and failures, but its time doesn't grow with the table.
pub fn rename_by_table<L: Key + Copy + Owned>(
  tags: [Tag<L>],
  convention: Convention,
  names: LabelTable<L>,
) -> List<Tag<L>> fails Impossible<L> | Loss<L> {
  // For importers' releases. See src/bounds.stet.
  claim if succeeds { result.size == tags.size }

  runs = decode(tags, convention)
  spans = runs.map(span => Span { ..span, label: names.new_labels.get(span.label) else span.label })
  write_renamed(spans, tags.size, convention)
}

// Returns the tags of spans that are in order and have their new labels. It fails at the first span
// with a bad label, or else at the leftmost two that IO would merge. The tags are written afresh,
// since two spans that touch may need a mark to keep them apart once they have the same label.
fn write_renamed<L: Equal + Copy + Owned>(
  spans: [Span<L>],
  size: Size,
  convention: Convention,
) -> List<Tag<L>> fails Loss<L> {
  require spans_in_bounds(spans, size)

  // For importers' releases. See src/bounds.stet.
  claim if succeeds { result.size == size }

  if spans.first_where(span => not is_label(span.label)) is some(span) {
    fail Loss { span, cause: :bad_label }
  }

  for k in 1..spans.size {
    if convention == :io and are_twins(spans[k - 1], spans[k]) {
      fail Loss { span: spans[k], cause: :merges_with(spans[k - 1]) }
    }
  }

  write_tags(spans, size, convention)
}

fn look_up<L: Equal + Copy + Owned>(label: L, pairs: [(L, L)]) -> L {
  claim result == new_label(label, pairs)

  for (from, to) in pairs {
    if from == label { return to }
  }

  label
}
