// Carries spans from one division of the material to another.

part of tagging

// What to do with a span whose edge falls inside a target item, or where the target has no item, or
// between source items that share some material.
pub type Edges =
  | expand  // Take every item that shares some of the span's material.
  | shrink  // Take only the items that lie wholly within it, clear of its neighbors.
  | refuse  // Fail with a Mismatch.

// The span at `index` in the caller's list didn't match the target's edges. `was` is its extent, or
// none if it had no material. `now` is its new extent, or none if it was dropped.
pub data Adjustment { index: Int, was: Extent?, now: Extent? }

Adjustment is Shown {
  fn text(self) -> Text {
    was = @was else return "span {@index} had no material, and was dropped"
    now = @now else return "span {@index} at {was} was dropped"
    if now == was {
      return "span {@index} at {was} has an edge where items overlap"
    }

    "span {@index} at {was} became {now}"
  }
}

// The span at `index` in the caller's list is the first that was refused. `extent` is its own, in
// the source, or none if it has no material.
pub data Mismatch { index: Int, extent: Extent? }

Mismatch is Shown {
  fn text(self) -> Text {
    extent = @extent else return "span {@index} has no material to carry"
    "span {@index} at {extent} doesn't match the edges of the target's items"
  }
}

// The spans that weren't dropped, in the order that they were given, and what was adjusted.
pub data Carried<L: Owned> { spans: List<Span<L>>, adjustments: List<Adjustment> }

// Turns spans over the `source` items into spans over the `target` items. Each span is carried by
// itself, so they may overlap, and two that expand into the same item will.
pub fn carry<L: Copy + Owned>(
  spans: [Span<L>],
  source: [Extent],
  target: [Extent],
  edges: Edges,
) -> Carried<L> fails OutOfRange | OutOfOrder | Mismatch {
  // For importers' releases. See src/bounds.stet.
  claim if succeeds { spans_in_bounds(result.spans, target.size) }
  claim if succeeds { adjustments_in_bounds(result.adjustments, spans.size) }

  claim succeeds
    == (are_in_range(spans, source.size)
      and is_division(source)
      and is_division(target)
      and (edges != :refuse or every span in spans { edges_match(span, source, target) }))

  claim if succeeds {
    result.spans.map(span => (span.start, span.end, span.label))
      == spans.filter_map(span => landing(span, source, target, edges))
  }

  claim if succeeds {
    lists_adjustments(result.adjustments, spans, source, target, edges)
  }

  // Bad input is reported before any mismatch: the spans first, then the source, then the target.
  claim if fails OutOfRange(first) { is_first_out_of_range(first, spans, source.size) }
  claim if fails OutOfOrder(first) {
    are_in_range(spans, source.size) and is_first_bad_extent(first, source, target)
  }

  claim if fails Mismatch(first) {
    edges == :refuse
      and are_in_range(spans, source.size)
      and is_division(source)
      and is_division(target)
      and is_first_mismatch(first, spans, source, target)
  }

  check_ranges(spans, source.size)
  origin = Division(source, :source)
  destination = Division(target, :target)

  var carried = List<Span<L>>(), adjustments = List<Adjustment>()
  for index, span in spans {
    invariant carried.map(each => (each.start, each.end, each.label))
      == spans[..index].filter_map(each => landing(each, source, target, edges))

    footprint = locate(span, origin)
    (landed, is_match) = land(footprint, destination, edges)
    if not is_match {
      was = footprint?.extent
      if edges == :refuse { fail Mismatch { index, extent: was } }
      adjustments.push(Adjustment { index, was, now: landed?.extent })
    }

    if landed is some(items) {
      carried.push(Span { start: items.start, end: items.end, label: span.label })
    }
  }

  Carried { spans: carried, adjustments }
}

// Returns where a span with this footprint lands, and whether its edges matched.
fn land(footprint: Footprint?, target: Division, edges: Edges) -> (Stretch?, Bool) {
  claim is_taken(
    result.0,
    if edges == :shrink { footprint?.unshared } else { footprint?.extent },
    target.items,
    edges,
  )

  claim result.1
    == (footprint is some(own)
      and own.unshared == own.extent
      and taken_extent(own.extent, target.items, :expand) == own.extent)

  Footprint { extent, unshared } = footprint else return (none, false)
  widest = overlapping(extent, target)
  is_match = unshared == extent and widest?.extent == extent
  (if edges == :shrink { contained(unshared, target) } else { widest }, is_match)
}
