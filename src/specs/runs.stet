// Which spans a sequence of tags marks.

part of tagging

// Whether the tags mark this span: no less of it, and no more.
pub spec fn is_run<L: Equal + Owned>(span: Span<L>, tags: [Tag<L>]) -> Bool {
  not continues(tags, span.start)
    and not continues(tags, span.end)
    and every at in span.start..span.end {
      has_label(tags, at, span.label) and (at == span.start or continues(tags, at))
    }
}

// Whether these are all the spans that the tags mark, in order.
pub spec fn are_runs<L: Equal + Owned>(spans: [Span<L>], tags: [Tag<L>]) -> Bool {
  is_layout(spans, tags.size)
    and (every span in spans { is_run(span, tags) })
    and every at in 0..tags.size { tags[at] is :outside or is_covered(at, spans) }
}

// Whether each span's items have its label, and all the other items are outside.
pub spec fn labels_items<L: Equal + Owned>(spans: [Span<L>], tags: [Tag<L>]) -> Bool {
  (every span in spans {
    every at in span.start..span.end { has_label(tags, at, span.label) }
  }) and every at in 0..tags.size { tags[at] is :outside or is_covered(at, spans) }
}
