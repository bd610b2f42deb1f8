// Carries spans from one division of the material to another.

part of tagging

// What to do with a span whose edge falls inside a target item, or where the target has no item.
pub type Edges =
  | expand  // Take every item that shares some of the span's material.
  | shrink  // Take only the items that lie wholly within it.
  | refuse  // Fail with a Mismatch.

// The span at `index` in the caller's list didn't match the target's edges. `was` is its extent, or
// none if it had no material. `now` is its new extent, or none if it was dropped.
pub data Adjustment { index: Int, was: Extent?, now: Extent? }

Adjustment is Shown {
  fn text(self) -> Text {
    was = @was else return "span {@index} had no material, and was dropped"
    now = @now else return "span {@index} at {was} was dropped"
    "span {@index} at {was} became {now}"
  }
}

// The span at `index` in the caller's list was refused. `extent` is none if it has no material.
pub data Mismatch { index: Int, extent: Extent? }

Mismatch is Shown {
  fn text(self) -> Text {
    extent = @extent else return "span {@index} has no material to carry"
    "span {@index} at {extent} doesn't match the edges of the target's items"
  }
}

// The spans that weren't dropped, in the order that they were given, and what was adjusted.
pub data Carried<L: Owned> { spans: List<Span<L>>, adjustments: List<Adjustment> }

// Turns spans over the `source` items into spans over the `target` items. Each span is carried by
// itself, so they may overlap, and two that expand into the same item will.
pub fn carry<L: Copy + Owned>(
  spans: [Span<L>],
  source: [Extent],
  target: [Extent],
  edges: Edges,
) -> Carried<L> fails OutOfRange | OutOfOrder | Mismatch {
  check_ranges(spans, source.size)
  source_pieces = pieces_of(source, :source)
  target_pieces = pieces_of(target, :target)

  var carried = List<Span<L>>(), adjustments = List<Adjustment>()
  for index, span in spans {
    was = among(source_pieces, span.start, span.end)?.extent
    (landed, is_match) = land(was, target_pieces, edges)
    if not is_match {
      if edges == :refuse { fail Mismatch { index, extent: was } }
      adjustments.push(Adjustment { index, was, now: landed?.extent })
    }

    if landed is some(items) {
      carried.push(Span { start: items.start, end: items.end, label: span.label })
    }
  }

  Carried { spans: carried, adjustments }
}

// Returns where a span's material lands, and whether its edges matched.
fn land(material: Extent?, pieces: [Piece], edges: Edges) -> (Stretch?, Bool) {
  extent = material else return (none, false)
  widest = overlapping(pieces, extent)
  if widest?.extent == extent { return (widest, true) }
  (if edges == :shrink { contained(pieces, extent) } else { widest }, false)
}
