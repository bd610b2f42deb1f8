// What tags mean, for the claims. These definitions are never compiled. They deliberately share
// nothing with the code that they judge, so that one slip can't change both. They, and the
// claims, are for label types whose values all equal themselves.

part of tagging

// Whether there's an item at `at`, and it has this label.
pub spec fn has_label<L: Equal + Owned>(tags: [Tag<L>], at: Int, label: L) -> Bool {
  0 <= at < tags.size and tags[at] is :marked(_, own) and own == label
}

// Whether the item at `at` continues the span of the one before it.
pub spec fn continues<L: Equal + Owned>(tags: [Tag<L>], at: Int) -> Bool {
  0 < at < tags.size
    and tags[at - 1] is :marked(:begin | :inside, before)
    and tags[at] is :marked(:inside | :end, label)
    and before == label
}

// Whether the convention allows the tag at `at` between its neighbors.
pub spec fn is_possible<L: Equal + Owned>(tags: [Tag<L>], at: Int, convention: Convention) -> Bool {
  require 0 <= at < tags.size

  :marked(mark, label) = tags[at] else return true
  match convention {
    :io => mark == :inside
    :iob1 => mark == :inside or (mark == :begin and has_label(tags, at - 1, label))
    :bio => mark == :begin or (mark == :inside and continues(tags, at))
    :ioe1 => mark == :inside or (mark == :end and has_label(tags, at + 1, label))
    :ioe2 => mark == :end or (mark == :inside and continues(tags, at + 1))
    :bioes => match mark {
      :begin => continues(tags, at + 1)
      :inside => continues(tags, at) and continues(tags, at + 1)
      :end => continues(tags, at)
      :single => true
    }
  }
}

// What's wrong with an impossible tag that has this mark. In BIOES an `I` may be both stray and
// unfinished, and then it's stray.
pub spec fn fault_of(mark: Mark, continues_a_span: Bool, convention: Convention) -> Fault {
  match (convention, mark) {
    (:iob1, :begin) | (:ioe1, :end) => :needless_mark
    (:bio, :inside) | (:bioes, :end) => :stray
    (:ioe2, :inside) | (:bioes, :begin) => :unfinished
    (:bioes, :inside) => if continues_a_span { :unfinished } else { :stray }
    else => :foreign_mark
  }
}

pub spec fn all_possible<L: Equal + Owned>(tags: [Tag<L>], convention: Convention) -> Bool {
  every at in 0..tags.size { is_possible(tags, at, convention) }
}

// Whether the spans each have some of the `size` items, are in order, and don't overlap.
pub spec fn is_layout<L: Owned>(spans: [Span<L>], size: Int) -> Bool {
  (every span in spans { 0 <= span.start < span.end <= size }) and every k in 0..spans.size {
    every j in 0..k { spans[j].end <= spans[k].start }
  }
}

// Whether the tags mark this span: no less of it, and no more.
pub spec fn is_run<L: Equal + Owned>(span: Span<L>, tags: [Tag<L>]) -> Bool {
  not continues(tags, span.start)
    and not continues(tags, span.end)
    and every at in span.start..span.end {
      has_label(tags, at, span.label) and (at == span.start or continues(tags, at))
    }
}

pub spec fn is_covered<L: Owned>(at: Int, spans: [Span<L>]) -> Bool {
  any span in spans { span.start <= at < span.end }
}

// Whether these are all the spans that the tags mark, in order.
pub spec fn are_runs<L: Equal + Owned>(spans: [Span<L>], tags: [Tag<L>]) -> Bool {
  is_layout(spans, tags.size)
    and (every span in spans { is_run(span, tags) })
    and every at in 0..tags.size { tags[at] is :outside or is_covered(at, spans) }
}

// Whether each span's items have its label, and all the other items are outside.
pub spec fn labels_items<L: Equal + Owned>(spans: [Span<L>], tags: [Tag<L>]) -> Bool {
  (every span in spans {
    every at in span.start..span.end { has_label(tags, at, span.label) }
  }) and every at in 0..tags.size { tags[at] is :outside or is_covered(at, spans) }
}

// Whether the tags can keep each of these spans, which are in order, apart from the next.
pub spec fn stay_apart<L: Equal + Owned>(spans: [Span<L>], convention: Convention) -> Bool {
  convention != :io or every k in 1..spans.size {
    spans[k - 1].end != spans[k].start or spans[k - 1].label != spans[k].label
  }
}

// Whether tags can express both spans, whichever comes first.
pub spec fn can_coexist<L: Equal + Owned>(a: Span<L>, b: Span<L>, convention: Convention) -> Bool {
  if convention == :io and a.label == b.label {
    a.end < b.start or b.end < a.start
  } else {
    a.end <= b.start or b.end <= a.start
  }
}

// Whether tags can express all of these spans, which may be in any order.
pub spec fn can_express<L: Equal + Owned>(spans: [Span<L>], convention: Convention) -> Bool {
  (every span in spans { span.start < span.end }) and every k in 0..spans.size {
    every j in 0..k { can_coexist(spans[j], spans[k], convention) }
  }
}

pub spec fn are_in_range<L: Owned>(spans: [Span<L>], size: Int) -> Bool {
  every span in spans { 0 <= span.start <= span.end <= size }
}

// Whether this has the edges of the first span in the list that's out of range.
pub spec fn is_first_out_of_range<L: Owned>(
  named: OutOfRange,
  spans: [Span<L>],
  size: Int,
) -> Bool {
  spans.find_where(span => not (0 <= span.start <= span.end <= size)) is some(k)
    and named.start == spans[k].start
    and named.end == spans[k].end
    and named.size == size
}

pub spec fn is_reported<L: Equal + Owned>(span: Span<L>, losses: [Loss<L>]) -> Bool {
  any loss in losses { loss.span == span }
}

// Whether the repairs are exactly the places where the tags differ, from left to right.
pub spec fn lists_changes<L: Equal + Owned>(
  repairs: [Repair<L>],
  before: [Tag<L>],
  after: [Tag<L>],
) -> Bool {
  before.size == after.size
    and (every each in repairs {
      0 <= each.at < before.size
        and each.was == before[each.at]
        and each.now == after[each.at]
        and each.was != each.now
    })
    and (every k in 1..repairs.size { repairs[k - 1].at < repairs[k].at })
    and every at in 0..before.size {
      before[at] == after[at] or any each in repairs { each.at == at }
    }
}
