// From tags to spans, strictly.

part of tagging

// The first tag that the convention doesn't allow where it stands.
pub data Impossible<L: Owned> { at: Int, tag: Tag<L>, fault: Fault }

Impossible<L: Shown + Owned> is Shown {
  fn text(self) -> Text {
    reason = match @fault {
      :bad_label => "has a label that doesn't equal itself"
      :foreign_mark => "has a mark that this convention doesn't use"
      :stray => "continues a span that wasn't begun"
      :unfinished => "leaves its span unfinished"
      :needless_mark => "marks an edge that touches no span with the same label"
    }

    "{@tag} at item {@at} {reason}"
  }
}

// Returns the spans that the tags mark, in order. It fails at the first impossible tag, and repairs
// nothing.
pub fn decode<L: Equal + Copy + Owned>(tags: [Tag<L>], convention: Convention) -> List<Span<L>>
    fails Impossible<L> {
  claim succeeds == all_possible(tags, convention)
  claim if succeeds { result.all(span => 0 <= span.start < span.end <= tags.size) }
  claim if succeeds { are_runs(result, tags) }
  claim if fails first {
    0 <= first.at < tags.size
      and first.tag == tags[first.at]
      and not is_possible(tags, first.at, convention)
      and every at in 0..first.at { is_possible(tags, at, convention) }
  }

  claim if fails first {
    first.tag is :marked(mark, _)
      and first.fault == fault_of(mark, continues(tags, first.at), convention)
  }

  for at, tag in tags {
    if fault_at(tags, at, convention) is some(fault) { fail Impossible { at, tag, fault } }
  }

  read_runs(tags)
}

// Returns a span for each run of tags that continue one another, whether or not they're possible.
// A tag with a bad label is in no run.
fn read_runs<L: Equal + Copy + Owned>(tags: [Tag<L>]) -> List<Span<L>> {
  claim result.all(span => 0 <= span.start < span.end <= tags.size)
  claim are_runs(result, tags)

  var runs = List<Span<L>>(), start = 0
  for at, tag in tags {
    invariant 0 <= start <= at and not continues(tags, start)
    invariant every i in start + 1..at + 1 { continues(tags, i) }

    // Everything before the open run has been read.
    invariant is_layout(runs, start) and every run in runs { is_run(run, tags) }
    invariant every i in 0..start { tags[i] is :outside or is_covered(i, runs) }

    if is_crossed(tags, at + 1) { continue }
    if tag is :marked(_, label) and is_label(label) {
      runs.push(Span { start, end: at + 1, label })
    }

    start = at + 1
  }

  runs
}
