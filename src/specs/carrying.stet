// Where a carried span should land. These definitions look at every item, with no binary search.

part of tagging

// From the start of the span's first item that has material, to the end of its last.
pub spec fn material_of<L: Owned>(span: Span<L>, source: [Extent]) -> Extent? {
  if not (0 <= span.start <= span.end <= source.size) { return none }
  items = source[span.start..span.end]
  first = try items.find_where(item => has_material(item))
  last = try items.find_last_where(item => has_material(item))
  Extent { start: items[first].start, end: items[last].end }
}

// The span's material, less what the nearest item with material on each side shares of it.
pub spec fn unshared_of<L: Owned>(span: Span<L>, source: [Extent]) -> Extent? {
  material = try material_of(span, source)
  before = source[..span.start].last_where(item => has_material(item))
  after = source[span.end..].first_where(item => has_material(item))
  Extent {
    start: if before is some(item) and item.end > material.start {
      item.end
    } else {
      material.start
    },
    end: if after is some(item) and item.start < material.end { item.start } else { material.end },
  }
}

// The material that the policy looks for in the target.
pub spec fn sought<L: Owned>(span: Span<L>, source: [Extent], edges: Edges) -> Extent? {
  if edges == :shrink { unshared_of(span, source) } else { material_of(span, source) }
}

// Whether the policy takes a target item for a span that has this material.
pub spec fn takes(edges: Edges, item: Extent, material: Extent) -> Bool {
  has_material(item)
    and if edges == :shrink {
      material.start <= item.start and item.end <= material.end
    } else {
      item.start < material.end and material.start < item.end
    }
}

// The positions of the first and the last item that the policy takes.
pub spec fn taken(material: Extent?, target: [Extent], edges: Edges) -> (Int, Int)? {
  extent = try material
  first = try target.find_where(item => takes(edges, item, extent))
  last = try target.find_last_where(item => takes(edges, item, extent))
  (first, last)
}

pub spec fn taken_extent(material: Extent?, target: [Extent], edges: Edges) -> Extent? {
  (first, last) = try taken(material, target, edges)
  Extent { start: target[first].start, end: target[last].end }
}

// Whether the span has its material to itself, and the target items that share it start and end
// just where it does.
pub spec fn edges_match<L: Owned>(span: Span<L>, source: [Extent], target: [Extent]) -> Bool {
  material = material_of(span, source)
  material is not none
    and unshared_of(span, source) == material
    and taken_extent(material, target, :expand) == material
}

// The start, end and label that the span should have afterward, or none if it should be dropped.
pub spec fn landing<L: Owned>(
  span: Span<L>,
  source: [Extent],
  target: [Extent],
  edges: Edges,
) -> (Int, Int, L)? {
  (first, last) = try taken(sought(span, source, edges), target, edges)
  (first, last + 1, span.label)
}

// Whether the adjustments are those of exactly the spans whose edges don't match, in order.
pub spec fn lists_adjustments<L: Owned>(
  adjustments: [Adjustment],
  spans: [Span<L>],
  source: [Extent],
  target: [Extent],
  edges: Edges,
) -> Bool {
  (every each in adjustments {
    0 <= each.index < spans.size
      and each.was == material_of(spans[each.index], source)
      and each.now == taken_extent(sought(spans[each.index], source, edges), target, edges)
      and not edges_match(spans[each.index], source, target)
  })
    and (every k in 1..adjustments.size { adjustments[k - 1].index < adjustments[k].index })
    and every index, span in spans {
      edges_match(span, source, target) or any each in adjustments { each.index == index }
    }
}

// Whether this names the first span whose edges don't match, and has that span's own extent.
pub spec fn is_first_mismatch<L: Owned>(
  mismatch: Mismatch,
  spans: [Span<L>],
  source: [Extent],
  target: [Extent],
) -> Bool {
  0 <= mismatch.index < spans.size
    and mismatch.extent == material_of(spans[mismatch.index], source)
    and not edges_match(spans[mismatch.index], source, target)
    and every k in 0..mismatch.index { edges_match(spans[k], source, target) }
}
