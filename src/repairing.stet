// Turns any sequence of tags into a possible one, and lists what that took.

part of tagging

// What to do with a run of tags that lacks an edge which its convention always marks. It either
// starts with a stray continuation, or is left unfinished.
pub type Policy =
  | keep  // Make it a span of its own.
  | drop  // Put all of its items outside.
  | join  // If only a change of label parts it from its neighbor, make them one span. Else keep it.

// A tag that was changed.
pub data Repair<L: Owned> { at: Int, was: Tag<L>, now: Tag<L> }

Repair<L: Shown + Owned> is Shown {
  fn text(self) -> Text { "{@was} at item {@at} became {@now}" }
}

// The repaired tags, the spans that they mark, and each change from left to right.
pub data Repaired<L: Owned> { tags: List<Tag<L>>, spans: List<Span<L>>, repairs: List<Repair<L>> }

// Repairs the tags by the policy. Under every policy, a mark that's foreign or needless is read for
// what it says about the span's edges, and rewritten as the convention would have it. A tag
// with a bad label is put outside.
pub fn repair<L: Equal + Copy + Owned>(
  tags: [Tag<L>],
  convention: Convention,
  policy: Policy,
) -> Repaired<L> {
  // For importers' releases. See src/bounds.stet.
  claim result.tags.size == tags.size
  claim spans_in_bounds(result.spans, tags.size)
  claim repairs_in_bounds(result.repairs, tags.size)

  claim all_possible(result.tags, convention) and are_runs(result.spans, result.tags)
  claim are_survivors(result.spans, tags, convention, policy)
  claim lists_changes(result.repairs, tags, result.tags)
  claim if all_possible(tags, convention) { result.tags == tags }

  runs = read_runs(tags)
  settled = match policy {
    :keep => runs
    :drop => complete_runs(runs, tags, convention)
    :join => joined_runs(runs, tags, convention)
  }

  repaired = write_tags(settled, tags.size, convention)
  prove if all_possible(tags, convention) { repaired == tags } by {
    tags_are_unique(repaired, tags, settled, convention)
  }

  // The spans are read again, since IO merges neighbors that a foreign mark had kept apart.
  spans = read_runs(repaired)
  proof settled_spans_survive(settled, spans, repaired, tags, convention, policy)
  Repaired { spans, repairs: differences(tags, repaired), tags: repaired }
}

fn complete_runs<L: Equal + Copy + Owned>(
  runs: [Span<L>],
  tags: [Tag<L>],
  convention: Convention,
) -> List<Span<L>> {
  require spans_in_bounds(runs, tags.size)

  // For importers' releases. See src/bounds.stet.
  claim spans_in_bounds(result, tags.size)

  claim if are_runs(runs, tags) {
    is_layout(result, tags.size)
      and are_settled(result, tags, convention, :drop)
      and if all_possible(tags, convention) { result == runs }
  }

  proof if are_runs(runs, tags) { runs_are_settled(runs, tags, convention) }
  runs.filter(
    run => not lacks_start(tags, run.start, convention)
      and not lacks_end(tags, run.end - 1, convention)
  )
}

fn joined_runs<L: Equal + Copy + Owned>(
  runs: [Span<L>],
  tags: [Tag<L>],
  convention: Convention,
) -> List<Span<L>> {
  require spans_in_bounds(runs, tags.size)

  // For importers' releases. See src/bounds.stet.
  claim spans_in_bounds(result, tags.size)

  claim if are_runs(runs, tags) {
    is_layout(result, tags.size)
      and are_settled(result, tags, convention, :join)
      and if all_possible(tags, convention) { result == runs }
  }

  var joined = List<Span<L>>()
  for done, run in runs {
    spec reached = if done == 0 { 0 } else { runs[done - 1].end }

    invariant if convention == :io { joined == runs[..done] }
    invariant if are_runs(runs, tags) { are_joined_up_to(reached, joined, tags, convention) }

    if joined.last()?.end != run.start or not is_only_relabeled(tags, run.start, convention) {
      joined.push(run)
      continue
    }

    edit previous = joined[joined.size - 1]
    previous.end = run.end

    // The label comes from the edge that the convention marks, and in IOE2 that's the end.
    if convention.starts != :everywhere { previous.label = run.label }
  }

  prove if are_runs(runs, tags) and convention != :io {
    are_survivors(joined, tags, convention, :join)
  } by {
    no_group_is_missed(joined, tags, convention, :join)
  }

  joined
}

// Whether the marks carry a span over this boundary, and it's a fault that the label changes there.
// In IO, IOB1 and IOE1 it's no fault, since that's how one span follows another.
fn is_only_relabeled<L: Equal + Owned>(
  tags: [Tag<L>],
  boundary: Int,
  convention: Convention,
) -> Bool {
  marks_connect(tags, boundary)
    and (lacks_start(tags, boundary, convention) or lacks_end(tags, boundary - 1, convention))
}

fn differences<L: Equal + Copy + Owned>(before: [Tag<L>], after: [Tag<L>]) -> List<Repair<L>> {
  require before.size == after.size

  // For importers' releases. See src/bounds.stet.
  claim repairs_in_bounds(result, before.size)

  claim lists_changes(result, before, after)

  var repairs = List<Repair<L>>()
  for at, was in before {
    if was != after[at] { repairs.push(Repair { at, was, now: after[at] }) }
  }

  repairs
}
