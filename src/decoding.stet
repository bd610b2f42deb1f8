// From tags to spans, strictly.

part of tagging

// The first tag that the convention doesn't allow where it stands.
pub data Impossible<L: Owned> { at: Int, tag: Tag<L>, fault: Fault }

Impossible<L: Shown + Owned> is Shown {
  fn text(self) -> Text {
    reason = match @fault {
      :bad_label => "has a label that doesn't equal itself"
      :foreign_mark => "has a mark that this convention doesn't use"
      :stray => "continues a span that wasn't begun"
      :unfinished => "leaves its span unfinished"
      :needless_mark => "marks an edge that touches no span with the same label"
    }

    "{@tag} at item {@at} {reason}"
  }
}

// Returns the spans that the tags mark, in order. It fails at the first impossible tag, and repairs
// nothing.
pub fn decode<L: Equal + Copy + Owned>(tags: [Tag<L>], convention: Convention) -> List<Span<L>>
    fails Impossible<L> {
  // For importers' releases. See src/bounds.stet.
  claim if succeeds { spans_in_bounds(result, tags.size) }

  claim succeeds == all_possible(tags, convention)
  claim if succeeds { are_runs(result, tags) }
  claim if fails first {
    0 <= first.at < tags.size
      and first.tag == tags[first.at]
      and not is_possible(tags, first.at, convention)
      and every at in 0..first.at { is_possible(tags, at, convention) }
  }

  claim if fails first {
    first.tag is :marked(mark, _)
      and first.fault == fault_of(mark, continues(tags, first.at), convention)
  }

  for at, tag in tags {
    if fault_at(tags, at, convention) is some(fault) { fail Impossible { at, tag, fault } }
  }

  read_runs(tags)
}
