// From one set of labels to another, with every span left where it is.

part of tagging

// Returns the tags with new labels. Each pair has an old label and its new one, and the first pair
// for a label is used. It fails as `decode` does, then at the first span that would get a bad
// label, and then if IO would merge two spans.
pub fn rename<L: Equal + Copy + Owned>(
  tags: [Tag<L>],
  convention: Convention,
  pairs: [(L, L)],
) -> List<Tag<L>> fails Impossible<L> | Loss<L> {
  // It's the spans that are renamed, since two that touch may need a mark to keep them apart once
  // they have the same label.
  spans = decode(tags, convention).map(span => Span { ..span, label: look_up(span.label, pairs) })
  if spans.first_where(span => not is_label(span.label)) is some(span) {
    fail Loss { span, cause: :bad_label }
  }

  (kept, losses) = sift(spans, tags.size, convention)
  if losses.first() is some(loss) { fail loss }
  write_tags(kept, tags.size, convention)
}

fn look_up<L: Equal + Copy + Owned>(label: L, pairs: [(L, L)]) -> L {
  for (from, to) in pairs {
    if from == label { return to }
  }

  label
}
