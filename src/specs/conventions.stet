// What tags mean, which are possible under each convention, and which spans it can express.

part of tagging

// Whether there's an item at `at`, and it has this label.
pub spec fn has_label<L: Equal + Owned>(tags: [Tag<L>], at: Int, label: L) -> Bool {
  0 <= at < tags.size and tags[at] is :marked(_, own) and own == label
}

// Whether the item at `at` continues the span of the one before it.
pub spec fn continues<L: Equal + Owned>(tags: [Tag<L>], at: Int) -> Bool {
  0 < at < tags.size
    and tags[at - 1] is :marked(:begin | :inside, before)
    and tags[at] is :marked(:inside | :end, label)
    and before == label
}

// Whether the convention allows the tag at `at` between its neighbors.
pub spec fn is_possible<L: Equal + Owned>(tags: [Tag<L>], at: Int, convention: Convention) -> Bool {
  require 0 <= at < tags.size

  :marked(mark, label) = tags[at] else return true
  match convention {
    :io => mark == :inside
    :iob1 => mark == :inside or (mark == :begin and has_label(tags, at - 1, label))
    :bio => mark == :begin or (mark == :inside and continues(tags, at))
    :ioe1 => mark == :inside or (mark == :end and has_label(tags, at + 1, label))
    :ioe2 => mark == :end or (mark == :inside and continues(tags, at + 1))
    :bioes => match mark {
      :begin => continues(tags, at + 1)
      :inside => continues(tags, at) and continues(tags, at + 1)
      :end => continues(tags, at)
      :single => true
    }
  }
}

// What's wrong with an impossible tag that has this mark. In BIOES an `I` may be both stray and
// unfinished, and then it's stray.
pub spec fn fault_of(mark: Mark, continues_a_span: Bool, convention: Convention) -> Fault {
  match (convention, mark) {
    (:iob1, :begin) | (:ioe1, :end) => :needless_mark
    (:bio, :inside) | (:bioes, :end) => :stray
    (:ioe2, :inside) | (:bioes, :begin) => :unfinished
    (:bioes, :inside) => if continues_a_span { :unfinished } else { :stray }
    else => :foreign_mark
  }
}

pub spec fn all_possible<L: Equal + Owned>(tags: [Tag<L>], convention: Convention) -> Bool {
  every at in 0..tags.size { is_possible(tags, at, convention) }
}

// Whether the tags can keep each of these spans, which are in order, apart from the next.
pub spec fn stay_apart<L: Equal + Owned>(spans: [Span<L>], convention: Convention) -> Bool {
  convention != :io or every k in 1..spans.size {
    spans[k - 1].end != spans[k].start or spans[k - 1].label != spans[k].label
  }
}

// Whether tags can express both spans, whichever comes first.
pub spec fn can_coexist<L: Equal + Owned>(a: Span<L>, b: Span<L>, convention: Convention) -> Bool {
  if convention == :io and a.label == b.label {
    a.end < b.start or b.end < a.start
  } else {
    a.end <= b.start or b.end <= a.start
  }
}

// Whether tags can express all of these spans, which may be in any order.
pub spec fn can_express<L: Equal + Owned>(spans: [Span<L>], convention: Convention) -> Bool {
  (every span in spans { span.start < span.end }) and every k in 0..spans.size {
    every j in 0..k { can_coexist(spans[j], spans[k], convention) }
  }
}
